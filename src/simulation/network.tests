// A simulated chat network. It writes its members' logs, and keeps the truth that they come from.
// It shares no code with the program.
import random

pub const member_nicks: List<Text> = ["ada", "bob", "cy", "dee", "eve", "fay"]
pub const quorum = 4
const spare_nicks: List<Text> = ["guest", "tea", "away"]
const vote_words: List<Text> = ["+1", "-1", "+0"]

// The first three members keep logs, and only they ever chair. The first sits first.
const keeper_count = 3
pub const deputy = 1

// If addresses vary, these two members use a web gateway, and the last hasn't come at the start.
const gateway = "web@gate"
const gateway_members: List<Int> = [3, 4]
const latecomer = 5

const start_time = 19 * 3600

type Client = irssi | weechat | znc

// A stranger has no member.
data Connection {
  id: Int,
  member: Int?,
  nick: Text,
  address: Text,
  side: Int,
  known_side: Int,         // Where the servers think that they are, until a split is noticed.
  is_ghost: Bool = false,  // It's dead, and its keeper has come back before it timed out.
}

// A keeper whose connection has died is alone, on a side with a negative number.
fn Connection.is_dead(self) -> Bool { @side < 0 }

fn Connection.is_offline(self) -> Bool { @known_side < 0 }

data Logger {
  client: Client,
  clock_error: Int,
  rows: List<Text> = [],
  written_at: Int = 0,
  vouched: Set<Text> = Set(),
  arrivals: Set<(Int, Text)> = Set(),  // Each member, with each nickname that they've joined under.
  // irssi remembers the last whom it lost under each nickname.
  split_nicks: Map<Text, Int> = Map(),
  awaited: Set<Text> = Set(),  // The nicknames that a split took, until anyone joins under them.
  // The members whom a split took, until they're seen again.
  cut_off: Set<Int> = Set(),
}

pub data TrueMotion {
  wording: Text,
  chair: Int,
  rooms: List<Set<Int>> = [],      // The members on the chair's side, at each moment.
  seen_across: Set<Int> = Set(),   // Those who were ever on another side, with a keeper.
  maybe_across: Set<Int> = Set(),  // Those on any other side, or whom no log saw leave one.
  votes: Map<Int, Text> = Map(),
  saw_it_put: Set<Int>,  // The keepers who did.
  saw_it_all: Set<Int>,
  chair_dropped_out: Bool = false,
  put_at: Int,
  closed_at: Int? = none,
  is_overtaken: Bool = false,  // The chair changed while it was open.
}

// A keeper's return, and where their own log has it, as in "ada.log:57".
pub data TrueReconnection { time: Int, record: Text }

pub data TrueVote {
  member: Int?,
  word: Text,
  motion: Int?,         // The motion that was open, if the chair saw the vote.
  records: List<Text>,  // Where the logs have it, as in "ada.log:57".
  time: Int,
}

// A use of the handover word.
pub data TrueAttempt {
  records: List<Text>,
  named: Int?,
  room: Set<Int>,
  is_smaller: Bool,  // Another side has more members.
}

pub data Setup {
  has_chairs_log: Bool,
  irssi_shows_seconds: Bool = true,
  chairs_log_is_an_excerpt: Bool = false,
  max_lag: Int = 0,  // How many seconds a line may take to reach a log. None overtakes another.
  max_sides: Int = 2,
  splits_often: Bool = false,  // Splits and heals are seconds apart, and are noticed at once.
  keepers_disconnect: Bool = false,
  leaves_ghosts: Bool = false,
  notices_in_time: Bool = false,  // No link is dead for five minutes before the servers notice.
  addresses_vary: Bool = false,
  // A keeper whose log lacks joins, quits and renames that another has.
  hides_notices: Int? = none,
  chair_changes: Bool = false,       // And nobody has two connections.
  vote_prefixes: List<Text> = [""],  // What people type before a vote. It changes nothing else.
}

pub type Network {
  rng: random.Rng,
  setup: Setup,
  now: Int = start_time,
  connections: List<Connection> = [],
  loggers: List<Logger> = [],
  next_id: Int = 0,
  sides: List<Int> = [0],
  is_noticed: Bool = true,  // Whether every split is.
  all_noticed_at: Int = 0,
  is_voting: Bool = false,
  chair: Int = 0,
  logged_addresses: Set<Text> = Set(),
  left_unseen: Set<Int> = Set(),    // The members who have quit on a side with no log.
  seen_to_leave: Set<Int> = Set(),  // Those whom a log saw quit, until one sees them join.
  borrowed_at_gateway: Set<Text> = Set(),
  pub listings: List<(Int, Text)> = [],           // What the secretary adds to each member's line.
  pub nickname_listings: List<(Int, Text)> = [],  // And these, if their addresses aren't listed.
  pub motions: List<TrueMotion> = [],
  pub votes: List<TrueVote> = [],
  pub attempts: List<TrueAttempt> = [],
  pub changes: List<Text> = [],  // As the minutes should word them, without the time.
  pub failed_attempts: List<Text> = [],
  pub reconnections: List<TrueReconnection> = [],
  pub upheavals: List<Int> = [],  // When a log recorded a split, or the return of one whom it took.
}

pub fn Network.run(seed: u64, step_count: Int, setup: Setup) -> Network {
  var network = Network { rng: random.new(seed), setup }
  for _ in 0..keeper_count {
    client = Client.all[network.rng.below(3)]
    network.loggers.push(Logger { client, clock_error: network.rng.below(86_400) })
  }

  for member, nick in member_nicks {
    if setup.addresses_vary and gateway_members.has(member) {
      network.listings.push((member, gateway))
      network.join(member, nick, gateway, 0)
    } else if setup.addresses_vary and member == latecomer {
      network.join(none, "troll", network.usual_address(none), 0)
    } else {
      network.join(member, nick, network.usual_address(member), 0)
    }
  }

  if setup.chairs_log_is_an_excerpt { network.loggers[0].rows = [] }
  network.say(0, "good evening")
  for _ in 0..step_count { network.step() }
  if network.is_voting and not network.connections[network.chair].is_offline() { network.close() }
  if not network.is_noticed { network.notice_split() }

  // A log that just ends can't show that its keeper missed anything.
  for keeper in 0..keeper_count {
    network.now += 1
    if network.connections[keeper].is_offline() { network.reconnect(keeper) }
  }

  network
}

pub fn Network.logs(self) -> List<(Text, Text)> {
  @given_keepers().map(keeper => ("{member_nicks[keeper]}.log", @loggers[keeper].rows.join("")))
}

fn Network.given_keepers(self) -> List<Int> {
  if @setup.has_chairs_log { [2, 0, 1] } else { [2, 1] }
}

fn Network.step(edit self) {
  if @is_noticed { @all_noticed_at = @now }
  if @setup.notices_in_time and @now - @all_noticed_at > 240 {
    @notice_split()
    if @is_voting { @observe() }
  }

  @now += 1 + @rng.below(40)
  at = @rng.below(@connections.size)
  side = @connections[at].side

  // Until a split is noticed, people only talk.
  match @rng.below(12) {
    _ if @connections[at].is_offline() => if @is_noticed { @reconnect(at) }
    _ if @connections[at].is_ghost => {}
    7..=9 if @setup.splits_often => @change_links(side)
    10 if @setup.splits_often => @say(at, "remark {@now}")
    9..=11 if @setup.chair_changes => @contend(at)
    6..=11 if @setup.leaves_ghosts and @connections[at].is_dead() => @leave_ghost(at)
    0 | 1 if @connections[@chair].is_offline() => {}
    0 | 1 => if @is_voting { @close() } else { @put_motion() }
    2 if @connections.any(other => other.is_dead() and not other.is_offline()) => @notice_split()
    2 => @change_links(side)
    3 | 5 | 7 if @is_noticed and @setup.addresses_vary => @change_identity(at)
    3 if @is_noticed => if @free_nick(side) is some(nick) { @rename(at, nick) }
    4 if @is_noticed and at >= keeper_count => @quit(at)
    4 if @is_noticed and @setup.keepers_disconnect => @disconnect(at)
    5 if @is_noticed => if @free_nick(side) is some(nick) {
      member = @rng.below(member_nicks.size)
      is_here = @setup.chair_changes and @connections.any(other => other.member == member)
      who: Int? = if member == 0 or is_here { none } else { member }
      @join(who, nick, @usual_address(who), side)
    }
    6 => @say(at, "remark {@now}")
    else => @vote(at)
  }

  if @is_voting { @observe() }
}

fn Network.free_nick(edit self, side: Int) -> Text? {
  nicks = member_nicks + spare_nicks
  nick = nicks[@rng.below(nicks.size)]
  if @connections.any(other => other.side == side and other.nick == nick) { none } else { nick }
}

fn Network.keepers_on(self, side: Int) -> List<Int> {
  @given_keepers()
    .filter(keeper => keeper < @connections.size and @connections[keeper].side == side)
}

// Those who log it when this connection joins, quits or is renamed.
fn Network.keepers_told_of(self, at: Int, side: Int) -> List<Int> {
  keepers = @keepers_on(side)
  if keepers.size == 1 or @now == start_time { return keepers }
  keepers.filter(keeper => keeper != @setup.hides_notices or keeper == at)
}

fn Network.members_on(self, side: Int) -> Set<Int> {
  Set.of(@connections.filter_map(other => if other.side == side { other.member } else { none }))
}

fn Network.observe(edit self) {
  side = @connections[@chair].side
  room = @members_on(side)
  is_offline = @connections[@chair].is_offline()
  watching = if is_offline { Set<Int>() } else { Set.of(@keepers_on(side)) }
  far_sides = @sides.filter(other => other != side and not @keepers_on(other).is_empty())
  across = far_sides.flat_map(other => @members_on(other).keys())
  elsewhere = @connections.filter_map(other => if other.side == side { none } else { other.member })
  edit motion = @motions[@motions.size - 1]
  motion.seen_across.extend(across)
  motion.maybe_across.extend(elsewhere + @left_unseen.keys())
  if is_offline { motion.chair_dropped_out = true }
  motion.rooms.push(room)
  motion.saw_it_all = motion.saw_it_all.intersection(watching)
}

fn Network.put_motion(edit self) {
  wording = "item {@motions.size}"
  watching = Set.of(@keepers_on(@connections[@chair].side))
  @say(@chair, "#motion {wording}")
  @motions.push(TrueMotion {
    wording,
    chair: @chair,
    saw_it_put: watching,
    saw_it_all: watching,
    put_at: @now,
  })

  @is_voting = true
}

fn Network.close(edit self) {
  @say(@chair, "#close")
  @motions[@motions.size - 1].closed_at = @now
  @is_voting = false
}

// Someone acts as if they were the chair, or tries to change who is, where a log can see it.
fn Network.contend(edit self, drawn: Int) {
  at = if @rng.below(2) == 0 { drawn } else { @rng.below(keeper_count) }
  side = @connections[at].side
  if @keepers_on(side).is_empty() { return }
  match @rng.below(6) {
    0 => if at != @chair {
      @say(at, if @rng.below(2) == 0 { "#close" } else { "#motion rival {@now}" })
    }
    1 | 2 => @attempt(at, none)
    else => @attempt(at, copy @connections[@rng.below(@connections.size)].nick)
  }
}

fn Network.attempt(edit self, at: Int, nick: Text?) {
  typist = copy @connections[at]
  named = if nick is some(wanted) {
    @connections.first_where(other => other.side == typist.side and other.nick == wanted)?.member
  } else {
    typist.member
  }

  room = @members_on(typist.side)
  watching = @keepers_on(typist.side)
  is_takeover = at != @chair and (at == 0 or at == deputy) and named == at
  cut_off = @loggers[if watching.has(at) { at } else { watching[0] }].cut_off.difference(
    @seen_to_leave
  ).size
  is_smaller = @sides.any(other => @members_on(other).size > room.size)

  // If the far side has grown, only a log from there can show it.
  is_outgrown = is_takeover and is_smaller and room.size > cut_off
  far_keepers = @given_keepers().filter(keeper => not watching.has(keeper))
  if is_outgrown and far_keepers.is_empty() { return }
  if at == @chair and named is some(member) and member >= keeper_count { return }
  @say(at, "#chair {nick else ""}")
  records = watching.map(keeper => @last_line(keeper))
  @attempts.push(TrueAttempt { records, named, room, is_smaller })
  cited = records[0]
  name = if typist.member is some(member) {
    member_nicks[member]
  } else {
    "someone named {typist.nick}"
  }

  sitting = member_nicks[@chair]
  refusal: Text = if at == @chair {
    if named is some(member) {
      return @seat(member, "{sitting} handed the chair to {member_nicks[member]} ({cited}).")
    }

    "no member in the room had the nickname {nick else ""}"
  } else if not is_takeover {
    "{name} had no right to change it"
  } else if room.has(@chair) {
    "{sitting} was in the room"
  } else if room.size <= cut_off or is_smaller {
    "that side of the split wasn't the larger"
  } else {
    return @seat(at, "{name} took the chair from {sitting} ({cited}).")
  }

  @failed_attempts.push("! The chair didn't change, since {refusal} ({cited}).")
}

fn Network.seat(edit self, member: Int, record: Str) {
  if member == @chair { return }
  @chair = member
  @changes.push(record)
  if @is_voting { @motions[@motions.size - 1].is_overtaken = true }
  @is_voting = false
}

fn Network.vote(edit self, at: Int) {
  word = vote_words[@rng.below(3)]
  voter = @connections[at]
  @say(at, "{@setup.vote_prefixes[@now % @setup.vote_prefixes.size]}{word}")
  is_seen = @is_voting and voter.side == @connections[@chair].side
  motion: Int? = if is_seen { @motions.size - 1 } else { none }
  if motion is some(open) and voter.member is some(member) { @motions[open].votes[member] = word }
  records = @keepers_on(voter.side).map(keeper => @last_line(keeper))
  @votes.push(TrueVote { member: voter.member, word, motion, records, time: @now })
}

fn Network.last_line(self, keeper: Int) -> Text {
  "{member_nicks[keeper]}.log:{@loggers[keeper].rows.size}"
}

fn Network.change_links(edit self, side: Int) {
  if @setup.max_sides == 1 { return }
  if @sides.size == 1 or (@sides.size < @setup.max_sides and @rng.below(2) == 0) {
    @split(side)
  } else if @is_noticed {
    @heal()
  } else {
    @notice_split()
  }
}

// Breaks one side in two, or in three if there may be so many. That can only go unnoticed if each
// part has a log to show when it began.
fn Network.split(edit self, side: Int) {
  was_split = @sides.size > 1
  var parts: List<Int> = [side]
  while @sides.size < @setup.max_sides and (parts.size == 1 or @rng.below(2) == 0) {
    parts.push(@sides[@sides.size - 1] + 1)
    @sides.push(parts[parts.size - 1])
  }

  var sides = @connections.map(connection => connection.side)
  for at in 1..sides.size {
    if sides[at] == side { sides[at] = parts[@rng.below(parts.size)] }
  }

  is_logged = parts.all(part => @given_keepers().any(keeper => sides[keeper] == part))
  if not is_logged and was_split {
    // With nothing between them, two splits look like one, and the earlier date goes for both.
    @notice_split()
    for keeper in @given_keepers() { @say(keeper, "keeper {keeper} at {@now}") }
  }

  for keeper in @keepers_on(side) {
    for at, other in @connections {
      if other.side == side and sides[at] != sides[keeper] and other.member is some(member) {
        _ = @loggers[keeper].cut_off.add(member)
      }
    }
  }

  for at, part in sides { @connections[at].side = part }
  @is_noticed = false
  if @rng.below(2) == 0 or not is_logged or @setup.splits_often { @notice_split() }
}

fn Network.notice_split(edit self) {
  @is_noticed = true
  for lost in copy @connections {
    for keeper in @given_keepers() {
      watcher = copy @connections[keeper]
      if watcher.known_side != lost.known_side or watcher.side == lost.side { continue }
      if watcher.is_dead() { continue }
      if lost.is_dead() {
        @write_quit(keeper, lost, "Ping timeout")
        continue
      }

      @upheavals.push(@now)
      _ = @loggers[keeper].awaited.add(lost.nick)
      @loggers[keeper].split_nicks[lost.nick] = lost.id
      @write(
        keeper,
        "-!- Netsplit a.net <-> b.net quits: {lost.nick}",
        "<--\t{lost.nick} ({lost.address}) has quit (a.net b.net)",
        "*** Quits: {lost.nick} ({lost.address}) (a.net b.net)",
      )
    }
  }

  for keeper in @given_keepers() {
    if @connections[keeper].is_dead() and not @connections[keeper].is_offline() {
      @write_interruption(keeper)
    }
  }

  @connections.retain(connection => not connection.is_ghost)
  for edit connection in @connections { connection.known_side = connection.side }
}

// A keeper's connection dies. That too can go unnoticed, if logs from both sides can show it.
fn Network.disconnect(edit self, keeper: Int) {
  if @watched_sides(except: keeper).is_empty() { return }
  side = @connections[keeper].side
  is_logged = @given_keepers().has(keeper) and @keepers_on(side).size > 1
  @connections[keeper].side = -1 - keeper
  @is_noticed = false
  if @rng.below(2) == 0 or not is_logged { @notice_split() }
}

fn Network.watched_sides(self, except: Int) -> List<Int> {
  @sides.filter(side => @keepers_on(side).any(keeper => keeper != except))
}

// The keeper returns to a side that has a log, since a list of names alone can't show who has taken
// a nickname meanwhile.
fn Network.reconnect(edit self, keeper: Int) {
  @return_to(
    @rng.choice(@watched_sides(except: keeper)) else panic("some log is always running"),
    keeper,
  )
}

// The keeper gives up on a dead connection before the servers do. They miss a line first, since one
// who missed nothing was as good as there.
fn Network.leave_ghost(edit self, keeper: Int) {
  ghost = Connection { ..@connections[keeper], is_ghost: true }
  @say(@keepers_on(ghost.known_side)[0], "remark {@now}")
  @connections[keeper].known_side = ghost.side
  if @is_voting { @observe() }
  @connections.push(ghost)
  @write_interruption(keeper)
  @return_to(ghost.known_side, keeper)
}

fn Network.nicks_on(self, side: Int) -> List<Text> {
  @connections.filter(other => other.known_side == side).map(other => other.nick)
}

// A client adds underscores to its nickname, if that's been taken.
fn Network.return_to(edit self, side: Int, keeper: Int) {
  var who = Connection { ..@connections[keeper], id: @next_id, side, known_side: side }
  while @nicks_on(side).has(who.nick) { who.nick += "_" }
  @next_id += 1
  @connections[keeper] = who
  @loggers[keeper].split_nicks = Map()
  if @given_keepers().has(keeper) {
    record = "{member_nicks[keeper]}.log:{@loggers[keeper].rows.size + 1}"
    @reconnections.push(TrueReconnection { time: @now, record })
  }

  @announce(keeper)
}

// Joins two of the sides.
fn Network.heal(edit self) {
  var pair = copy @sides
  while pair.size > 2 { _ = pair.remove(@rng.below(pair.size)) }
  for at in 0..@connections.size {
    who = copy @connections[at]
    if pair.has(who.side)
        and @connections[..at].any(other => pair.has(other.side) and other.nick == who.nick) {
      @rename(at, "collided{@now}_{at}")
    }
  }

  for back in @connections.filter(connection => pair.has(connection.side)) {
    for keeper in @keepers_on(pair[0] + pair[1] - back.side) {
      if back.member is some(member) { _ = @loggers[keeper].cut_off.swap_remove(member) }
      if @loggers[keeper].awaited.swap_remove(back.nick) { @upheavals.push(@now) }
      if @loggers[keeper].client is :irssi
          and @loggers[keeper].split_nicks.get(back.nick) == back.id {
        @upheavals.push(@now)
        @write(keeper, "-!- Netsplit over, joins: {back.nick}", "", "")
      } else {
        @write_join(keeper, back)
      }

      @loggers[keeper].split_nicks.retain((_, id) => id != back.id)
    }
  }

  for edit connection in @connections {
    if connection.side != pair[1] { continue }
    connection.side = pair[0]
    connection.known_side = pair[0]
  }

  @sides.retain(side => side != pair[1])
}

// Someone is renamed, reconnects or arrives, in any way that leaves the logs able to tell who it
// is.
fn Network.change_identity(edit self, at: Int) {
  who = copy @connections[at]
  wanted = member_nicks[latecomer]
  is_free = @connections.all(other => other.side != who.side or other.nick != wanted)
  nick = if is_free and @rng.below(3) == 0 { wanted } else { @free_nick(who.side) else return }
  owner = member_nicks.find(nick)
  is_gateways = owner is some(member) and gateway_members.has(member)
  is_first = owner == latecomer and not @logged_addresses.has(@usual_address(latecomer))
  is_logged = not @keepers_on(who.side).is_empty()

  // At the gateway, only the nickname tells a member, so it can't change hands during a split.
  if is_gateways and @sides.size > 1 { return }
  is_gateway_member = who.address == gateway and who.member is not none
  may_move = not is_gateway_member
    and not is_lodger(who)
    and (not is_first or @logged_addresses.has(who.address))
  match @rng.below(6) {
    0 | 1 if may_move => {
      if who.address == gateway { _ = @borrowed_at_gateway.add(nick) }
      @rename(at, nick)
    }
    2 if may_move and at >= keeper_count => {
      if is_gateways and who.address == gateway and not @borrowed_at_gateway.has(nick) { return }
      @quit(at)
      if @is_voting { @observe() }
      @join(who.member, nick, who.address, who.side)
    }
    3 if is_gateways => if not @borrowed_at_gateway.has(nick) {
      @join(owner, nick, gateway, who.side)
    }
    3 if is_first => if is_logged and @rng.below(4) == 0 {
      @join(latecomer, nick, @usual_address(latecomer), who.side)
    }
    3 if owner is some(member) and member != 0 => @join(member, nick, "{nick}@{@now}", who.side)
    4 if owner is none and @rng.below(2) == 0 => @join(none, nick, gateway, who.side)
    4 if not is_first => @join(none, nick, @usual_address(none), who.side)
    5 if owner is some(member) and member != latecomer and not is_gateways =>
      @join(none, "{nick}cat{@next_id}", @usual_address(member), who.side)
    else => {}
  }
}

// A stranger at a member's address. With the member's nickname too, they couldn't be told apart.
fn is_lodger(who: Connection) -> Bool { who.member is none and who.address.ends_with("@home") }

// Each stranger has a new one.
fn Network.usual_address(self, member: Int?) -> Text {
  if member is some(known) { "{member_nicks[known]}@home" } else { "x@{@next_id}.example" }
}

fn Network.join(edit self, member: Int?, nick: Str, address: Str, side: Int) {
  connection = Connection { id: @next_id, member, nick, address, side, known_side: side }
  @next_id += 1
  @connections.push(connection)
  @announce(@connections.size - 1)
}

fn Network.announce(edit self, at: Int) {
  who = copy @connections[at]
  for keeper in @keepers_told_of(at, who.side) {
    @write_join(keeper, who)
    if keeper == at {
      present = @nicks_on(who.side)
      row = "[ {present.join("] [ ")}]"
      @write(keeper, row, "--\tNicks #fork: [{present.join(" ")}]", row)
    }
  }
}

// ZNC writes nothing.
fn Network.write_interruption(edit self, keeper: Int) {
  match @loggers[keeper].client {
    :irssi => @loggers[keeper].rows.push("--- Log closed\n")
    :weechat => @write(keeper, "", "--\tirc: disconnected from server", "")
    :znc => {}
  }
}

fn Network.write_join(edit self, keeper: Int, who: Connection) {
  _ = @loggers[keeper].awaited.swap_remove(who.nick)
  if who.member is some(member) {
    _ = @loggers[keeper].cut_off.swap_remove(member)
    _ = @seen_to_leave.swap_remove(member)
  }

  @write(
    keeper,
    "-!- {who.nick} [{who.address}] has joined #fork",
    "-->\t{who.nick} ({who.address}) has joined #fork",
    "*** Joins: {who.nick} ({who.address})",
  )

  // The secretary vouches for a member's new address where each log first shows it.
  _ = @logged_addresses.add(who.address)
  if who.member is some(member)
      and who.address != gateway
      and who.address != @usual_address(member)
      and @loggers[keeper].vouched.add(who.address) {
    @listings.push((member, @last_line(keeper)))
  }

  // An address that isn't listed won't do for a nickname that's new to its member.
  if who.member is some(member)
      and who.nick.trim_suffix("_") != member_nicks[member]
      and @loggers[keeper].arrivals.add((member, who.nick)) {
    @nickname_listings.push((member, @last_line(keeper)))
  }
}

fn Network.quit(edit self, at: Int) {
  who = @connections.remove(at)
  for keeper in @keepers_told_of(at, who.side) { @write_quit(keeper, who, "bye") }
  member = who.member else return
  if @keepers_on(who.side).is_empty() {
    _ = @left_unseen.add(member)
  } else {
    _ = @seen_to_leave.add(member)
  }
}

fn Network.write_quit(edit self, keeper: Int, who: Connection, reason: Str) {
  @write(
    keeper,
    "-!- {who.nick} [{who.address}] has quit [{reason}]",
    "<--\t{who.nick} ({who.address}) has quit ({reason})",
    "*** Quits: {who.nick} ({who.address}) ({reason})",
  )
}

fn Network.rename(edit self, at: Int, nick: Str) {
  notice = "{@connections[at].nick} is now known as {nick}"
  @connections[at].nick = nick
  for keeper in @keepers_told_of(at, @connections[at].side) {
    if keeper == at {
      @write(
        keeper,
        "-!- You're now known as {nick}",
        "--\tYou are now known as {nick}",
        "*** {notice}",
      )
    } else {
      @write(keeper, "-!- {notice}", "--\t{notice}", "*** {notice}")
    }
  }
}

fn Network.say(edit self, at: Int, message: Str) {
  nick = copy @connections[at].nick
  for keeper in @keepers_on(@connections[at].side) {
    @write(keeper, "< {nick}> {message}", "{nick}\t{message}", "<{nick}> {message}")
  }
}

fn Network.write(edit self, keeper: Int, irssi: Str, weechat: Str, znc: Str) {
  lag = if @setup.max_lag == 0 { 0 } else { @rng.below(@setup.max_lag + 1) }
  edit logger = @loggers[keeper]
  logger.written_at = max(logger.written_at, @now + lag)
  time = logger.written_at + logger.clock_error
  clock =
    "{(time / 3600 % 24).zero_pad(2)}:{(time / 60 % 60).zero_pad(2)}:{(time % 60).zero_pad(2)}"
  logger.rows.push(match logger.client {
    :irssi => "{if @setup.irssi_shows_seconds { clock[..] } else { clock[..5] }} {irssi}\n"
    :weechat => "2027-01-0{1 + time / 86_400} {clock}\t{weechat}\n"
    :znc => "[{clock}] {znc}\n"
  })
}
