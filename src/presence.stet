// Replays one log, to find who was in the room at each of its entries, as its keeper saw it.
import ./chat_log { ChatLog, Entry }
import ./events { Event }
import ./nicks

pub type Arrival =
  | joined  // The log shows them join.
  | renamed
  | found  // They were already there: they're in a list of names, or just spoke.

pub type Ending =
  | left
  | renamed
  | split
  | lost  // The log lost sight of them, and they may well have stayed.

// The time for which one connection held one nickname, in entries of the log.
pub data Stay {
  nick: Text,
  connection: Size,
  is_keeper: Bool,
  arrival: Arrival,
  from: Size,
  last_heard: Size,  // The last entry that they caused, or else `from`.
  until: Size,       // The entry that ends the stay, or the size of the log.
  ending: Ending = :lost,
  cut_off: Size? = none,  // An earlier entry, from which another log shows them out of touch.
}

pub fn Stay.present_until(self) -> Size { @cut_off else @until }

pub spec fn Stay.covers(self, entry: Int) -> Bool { @from <= entry < (@cut_off else @until) }

pub data Presence {
  stays: List<Stay> = [],  // In the order in which they begin.
  by_nick: Map<Text, List<Size>> = Map(),
  addresses: List<List<Text>> = [],  // What the log shows for each connection.
  actors: List<Size?> = [],          // For each entry, the stay of the person whom it's about.
  keepers: List<Size?> = [],         // For each entry, the keeper's stay.
  gaps: List<Size> = [],             // The entries at which the log may have missed something.
}

// The last stay under this nickname to begin by this entry. It may have ended since.
pub fn Presence.latest_stay(self, nick: Str, entry: Int) -> Size? {
  held = try @by_nick.get(nicks.key(nick))
  held.get(held.partition_point(stay => @stays[stay].from <= entry) - 1)
}

// That stay and the next under the nickname, or whichever of them there are.
pub fn Presence.stays_around(self, nick: Str, entry: Int) -> [Size] {
  held = @by_nick.get(nicks.key(nick)) else return []
  next = held.partition_point(stay => @stays[stay].from <= entry)
  held[max(next - 1, 0)..min(next + 1, held.size)]
}

// Whether the log has this nickname's holder at an entry, or saw them go and has missed nothing
// since.
pub fn Presence.knows_of(self, nick: Str, entry: Int) -> Bool {
  stay = @stays[@latest_stay(nick, entry) else return false]
  entry < stay.until or (stay.ending is not :lost and not @has_gap(stay.until, entry))
}

pub fn Presence.holder(self, nick: Str, entry: Int) -> Size? {
  stay = try @latest_stay(nick, entry)
  if entry < @stays[stay].until { stay } else { none }
}

pub fn Presence.keeper_at(self, entry: Size) -> read Stay? { @stays[try @keepers[entry]] }

// Whether the log may have missed something between these two entries.
pub fn Presence.has_gap(self, after: Int, through: Int) -> Bool {
  @gaps.get(@gaps.partition_point(gap => gap <= after)) is some(gap) and gap <= through
}

// Someone who is found in the room was there at an earlier entry too, if nothing that's happened
// since could have brought them in.
pub fn Presence.was_there_unnoticed(self, stay: Stay, earlier: Int) -> Bool {
  stay.arrival is :found
    and not @has_gap(earlier, stay.from)
    and not (@latest_stay(stay.nick, stay.from - 1) is some(before)
      and @stays[before].until > earlier)
}

// Whether an entry is put down to the right stay. A message belongs to whoever holds its nickname
// at that moment. Anyone who joins, other than the keeper, is a new connection, whatever their
// nickname, and a rename keeps the connection that had the old one.
spec fn is_actor(stays: [Stay], actor: Size?, keeper: Size?, event: Event, entry: Int) -> Bool {
  if event is not (:said(_, _) | :joined(_, _) | :renamed(some(_), _)) { return true }
  number = actor else return false
  stay = stays.get(number) else return false
  match event {
    :said(nick, _) => nicks.key(stay.nick) == nicks.key(nick) and stay.from <= entry < stay.until
    :joined(_, _) => actor == keeper
      or every earlier in 0..number { stays[earlier].connection != stay.connection }
    :renamed(some(from), _) => any earlier in 0..number {
      nicks.key(stays[earlier].nick) == nicks.key(from)
        and stays[earlier].until == entry
        and stays[earlier].connection == stay.connection
    }
    else => true
  }
}

pub spec fn Presence.has_actors_of(self, log: ChatLog) -> Bool {
  @actors.size == @keepers.size == log.entries.size and every at, entry in log.entries {
    is_actor(@stays, @actors[at], @keepers[at], entry.event, at)
  }
}

pub fn replay(log: ChatLog) -> Presence {
  claim result.has_actors_of(log)

  var room = Room {
    entry_count: log.entries.size,
    keeper_nick: log.keeper,
    departures: departures_in(log),
  }

  for at, entry in log.entries {
    invariant room.seen.actors.size == room.seen.keepers.size == at
      and room.now <= at
      and room.entry_count == log.entries.size
    invariant every done in 0..at {
      is_actor(
        room.seen.stays,
        room.seen.actors[done],
        room.seen.keepers[done],
        log.entries[done].event,
        done,
      )
    }

    room.now = at
    if entry.event is :joined(nick, address)
        and room.keepers_return(nick, address, log) is some(evidence) {
      if evidence is :doubtful { room.keeper_connection = room.new_connection() }
      room.keeper_left_at = none
      room.interrupt()
      room.keeper_nick = nick
    }

    if entry.event is not :interrupted { room.admit_keeper() }
    actor = room.apply(entry.event)
    if actor is some(stay) and room.seen.stays[stay].until > at {
      room.seen.stays[stay].last_heard = at
    }

    room.seen.actors.push(actor)
    room.seen.keepers.push(room.holder(room.keeper_nick))
  }

  room.seen
}

// Fills in the old nickname wherever the log says "You are now known as".
pub fn name_keeper(edit log: ChatLog) {
  if not log.entries.any(entry => entry.event is :renamed(none, _)) { return }
  view = replay(log)
  for at, edit entry in log.entries {
    :renamed(none, to) = entry.event else continue
    after = view.actors[at] else panic("a rename begins a stay")
    before = view.stays[..after].last_where(stay => stay.connection == view.stays[after].connection)
      else panic("a rename keeps the connection")
    entry.event = :renamed(before.nick, to)
  }
}

// The state of a replay.
type Room {
  seen: Presence = Presence { addresses: [[]] },  // The first connection is the keeper's.
  entry_count: Size,
  now: Size = 0,
  holders: Map<Text, Size> = Map(),  // The stay of everyone in the room, by nickname.
  departures: Set<(Text, Text)>,     // Each nickname and address that the log ever sees go.
  keeper_nick: Text,
  keeper_connection: Size = 0,   // It outlasts each return that's sure to be the same person's.
  keeper_left_at: Size? = none,  // Where the log saw its keeper go, if it has run on since.
}
  claim every key, stay in @holders {
    stay < @seen.stays.size
      and nicks.key(@seen.stays[stay].nick) == key
      and @seen.stays[stay].from <= @now
      and @seen.stays[stay].until == @entry_count
  }
  claim every stay in @seen.stays { stay.connection < @seen.addresses.size }
  claim @keeper_connection < @seen.addresses.size
  claim every method { @follows(old self) }

// A step of the replay only adds stays, and ends those that were open.
spec fn Room.follows(self, before: Room) -> Bool {
  @now == before.now
    and @entry_count == before.entry_count
    and @seen.actors == before.seen.actors
    and @seen.keepers == before.seen.keepers
    and @seen.addresses.size >= before.seen.addresses.size
    and @seen.stays.size >= before.seen.stays.size
    and every at, was in before.seen.stays {
      stay = @seen.stays[at]
      stay.nick == was.nick
        and stay.connection == was.connection
        and stay.from == was.from
        and stay.is_keeper == was.is_keeper
        and (stay.until == was.until or (was.until == @entry_count and stay.until == @now))
    }
}

// Returns the stay of the person whom the event is about.
fn Room.apply(edit self, event: Event) -> Size? {
  claim if @now < @entry_count {
    is_actor(@seen.stays, result, @holder(@keeper_nick), event, @now)
  }

  match event {
    :said(nick, _) => @find(nick)
    :joined(nick, address) => @join(nick, address)
    :left(nick, address) => @depart(nick, address, :left)
    :timed_out(nick, address) => @depart(nick, address, :left)
    :split_off(nick, address) => @depart(nick, address, :split)
    :rejoined(nick) => @rejoin(nick)
    :renamed(from, to) => @rename(from else @keeper_nick, to)
    :listed(present) => {
      @take_names(present)
      none
    }
    // Anyone might be among those who went, so each has to be seen again to count as present.
    :unnamed_split => {
      @end_others(Set(), :lost)
      none
    }
    :interrupted => {
      @keeper_left_at = none
      @interrupt()
      none
    }
  }
}

// How well a log shows that a join is its keeper's. A doubtful one is a new connection like any
// other, so it only counts as a member if the identity module finds that it has shown enough.
type Evidence = sure | doubtful

// A log shows its keeper's own join when they reconnect, which may be under another nickname.
fn Room.keepers_return(self, nick: Str, address: Text, log: ChatLog) -> Evidence? {
  keeper = @keeper_nick
  addresses = @seen.addresses[@keeper_connection]
  names = if log.entries.get(@now + 1)?.event is some(:listed(present)) { present } else { [] }
  has_list = not names.is_empty()
  is_only_fit = has_list and not names.any(name => name != nick and nicks.is_form_of(name, keeper))
  is_same_nick = nicks.are_same(nick, keeper)
  if is_same_nick or is_only_fit or (@holders.is_empty() and nicks.is_variant(nick, keeper)) {
    // If the log went on without its keeper, they may have been back already, as someone else.
    left_at = @keeper_left_at else return :sure
    is_unmoved = is_same_nick and (addresses.is_empty() or addresses.has(address))
    return if left_at + 1 == @now and (is_only_fit or is_unmoved) { :sure } else { :doubtful }
  }

  if has_list and not names.any(name => nicks.are_same(name, keeper)) { return :doubtful }

  // Others can share an address, and the keeper can ask for a list at any time.
  if has_list
      and addresses.has(address)
      and (@holders.is_empty() or nicks.is_form_of(nick, keeper)) {
    return :doubtful
  }

  later = log.entries[@now + if has_list { 2 } else { 1 }..]
  is_outlived =
    @departures.has((nicks.key(keeper), address)) and is_dropped_next(keeper, nick, address, later)
  if is_outlived { :doubtful } else { none }
}

fn departures_in(log: ChatLog) -> Set<(Text, Text)> {
  Set.of(log.entries.filter_map(entry => match entry.event {
    :left(nick, some(address)) | :split_off(nick, some(address)) | :timed_out(nick, address) =>
      (nicks.key(nick), copy address)
    else => none
  }))
}

// Whether the next that's seen of the keeper's nickname is the end of a connection from this
// address, which the log outlives. No log can see its own connection die, so its keeper has
// another. That's the joiner's, unless they have an unrelated nickname and a later join fits too.
fn is_dropped_next(keeper: Str, joiner: Str, address: Str, entries: [Entry]) -> Bool {
  is_unrelated = not nicks.is_form_of(joiner, keeper)
  for at, entry in entries {
    match entry.event {
      :timed_out(nick, shown) | :split_off(nick, some(shown)) if nicks.are_same(nick, keeper) =>
        return shown == address
      :left(nick, shown) if nicks.are_same(nick, keeper) => {
        return shown == address and match entries.get(at + 1)?.event {
          none | some(:interrupted) => false
          some(:joined(next, from)) => not (nicks.are_same(next, keeper) and from == address)
          else => true
        }
      }
      :said(nick, _) | :joined(nick, _) | :renamed(some(nick), _) if nicks.are_same(nick, keeper) =>
        return false
      :joined(nick, from) if is_unrelated and (from == address or nicks.is_form_of(nick, keeper)) =>
        return false
      :renamed(none, _) | :listed(_) | :interrupted => return false
      else => {}
    }
  }

  false
}

// Whoever keeps a log is in the room while it runs.
fn Room.admit_keeper(edit self) {
  if @holder(@keeper_nick) is none { _ = @begin(@keeper_nick, @keeper_connection, :found) }
}

fn Room.holder(self, nick: Str) -> Size? { @holders.get(nicks.key(nick)) }

fn Room.find(edit self, nick: Str) -> Size {
  @holder(nick) else @begin(nick, @new_connection(), :found)
}

fn Room.join(edit self, nick: Str, address: Str) -> Size {
  is_keeper = nicks.key(nick) == nicks.key(@keeper_nick)
  stay = if is_keeper { @find(nick) } else { @begin(nick, @new_connection(), :joined) }
  @seen.stays[stay].arrival = :joined
  @note_address(stay, address)
  stay
}

fn Room.rejoin(edit self, nick: Str) -> Size {
  if @seen.by_nick.get(nicks.key(nick)) is some(held)
      and held.last_where(stay => @seen.stays[stay].ending is :split | :lost) is some(before) {
    return @begin(nick, @seen.stays[before].connection, :found)
  }

  @find(nick)
}

fn Room.depart(edit self, nick: Str, address: Text?, ending: Ending) -> Size {
  stay = @find(nick)
  if address is some(shown) { @note_address(stay, shown) }
  @end(nicks.key(nick), ending)
  if @seen.stays[stay].is_keeper {
    @keeper_left_at = @now
    @interrupt()
  }

  stay
}

fn Room.rename(edit self, from: Str, to: Str) -> Size {
  before = @find(from)
  connection = @seen.stays[before].connection
  if @seen.stays[before].is_keeper { @keeper_nick = to }
  @end(nicks.key(from), :renamed)
  @begin(to, connection, :renamed)
}

fn Room.take_names(edit self, present: [Text]) {
  @end_others(Set.of(present.map(nick => nicks.key(nick))), :left)
  for nick in present { _ = @find(nick) }
}

fn Room.interrupt(edit self) {
  for key in @holders.keys() { @end(key, :lost) }
  @seen.gaps.push(@now)
}

fn Room.end_others(edit self, kept: Set<Text>, ending: Ending) {
  gone =
    @holders.keys().filter(key => not kept.has(key) and not @seen.stays[@holders[key]].is_keeper)
  for key in gone { @end(key, ending) }
}

fn Room.new_connection(edit self) -> Size {
  @seen.addresses.push([])
  @seen.addresses.size - 1
}

fn Room.note_address(edit self, stay: Size, address: Str) {
  _ = @seen.addresses[@seen.stays[stay].connection].push_unique(address)
}

fn Room.begin(edit self, nick: Str, connection: Size, arrival: Arrival) -> Size {
  proved require connection < @seen.addresses.size

  // A nickname has one holder, so if it still seems taken, the log has missed a departure.
  key = nicks.key(nick)
  @end(key, :left)

  is_keeper = key == nicks.key(@keeper_nick)
  if is_keeper { @keeper_connection = connection }
  stay = @seen.stays.size
  @seen.stays.push(Stay {
    nick,
    connection,
    is_keeper,
    arrival,
    from: @now,
    last_heard: @now,
    until: @entry_count,
  })

  @seen.by_nick.get_or_insert(key, []).push(stay)
  @holders[key] = stay
  stay
}

// Ends the stay of whoever holds the nickname with this key, if anyone does.
fn Room.end(edit self, key: Str, ending: Ending) {
  edit ended = @seen.stays[@holders.swap_remove(key) else return]
  ended.until = @now
  ended.ending = ending
}
