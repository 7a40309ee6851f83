// Finds when each split really began.
//
// Servers take minutes to notice a dead link, and until they do, each side's log still shows the
// other side in the room. Only a log from the other side can show that it had stopped listening.
import ./chat_log { ChatLog, Place, detection_time, max_lag, minute_allowance, ordinary_lag }
import ./nicks
import ./partings { Contact }
import ./presence { Ending, Presence, Stay }
import ./timeline { Timeline }
import ./visitors { Visitors }

// Stays of one log that end for one cause: a split, a gap in the log, or one person's quit.
// Those that last to the end of the log are one too, whose entry is the log's size.
pub data Departure { entry: Size, stays: List<Size> }

pub fn departures(log: ChatLog, view: Presence) -> List<Departure> {
  // A split takes an entry for each person, and they all belong with the first.
  var causes = List<Size>()
  for at, entry in log.entries {
    continues = at > 0
      and entry.event.is_split()
      and log.entries[at - 1].event.is_split()
      and entry.time - log.entries[causes[at - 1]].time <= max_lag
    causes.push(if continues { causes[at - 1] } else { at })
  }

  causes.push(log.entries.size)
  var by_cause = Map<Size, List<Size>>()
  for number, stay in view.stays {
    if stay.is_keeper or stay.ending is :renamed { continue }
    by_cause.get_or_insert(causes[stay.until], []).push(number)
  }

  by_cause.map((entry, stays) => Departure { entry, stays }).sorted_by(departure => departure.entry)
}

// A split, as one side saw it.
pub data Split {
  noticed: Place,
  began: Place?,     // The first line that the other side missed, if that came earlier.
  lost: List<Text>,  // By nickname.
}

// Lists the splits in order, leaving out those that only repeat another log from the same side.
pub fn list(timeline: Timeline, views: [Presence]) -> List<Split> {
  var found = List<Split>(), listed = Set<Int>()
  for log, view in views {
    for departure in departures(timeline.logs[log], view) {
      noticed = timeline.logs[log].entries.get(departure.entry) else continue
      if not noticed.event.is_split() { continue }
      stays = departure.stays.map(stay => view.stays[stay])
      positions = stays.map(stay => timeline.positions[log][stay.until])
      if positions.all(position => listed.has(position)) { continue }
      listed.extend(positions)
      found.push(Split {
        noticed: Place { log, entry: departure.entry },
        began: stays.filter_map(stay => stay.cut_off).min().map(entry => Place { log, entry }),
        lost: stays.map(stay => stay.nick),
      })
    }
  }

  found.sorted_by(split => timeline.position(split.noticed))
}

spec fn differ_only_in_cutoffs(views: [Presence], others: [Presence]) -> Bool {
  views.size == others.size and every log, view in views {
    other = others[log]
    view.actors == other.actors
      and view.keepers == other.keepers
      and view.stays.size == other.stays.size
      and every at, stay in view.stays { stay == Stay { ..other.stays[at], cut_off: stay.cut_off } }
  }
}

// Marks each stay that another log shows to have been cut off before its own log noticed.
pub fn backdate(timeline: Timeline, edit views: List<Presence>, visitors: Visitors) {
  claim differ_only_in_cutoffs(views, old views)

  for log in 0..views.size {
    shared = timeline.shared_entries(log)
    for departure in departures(timeline.logs[log], views[log]) {
      var contacts = List<Contact>()  // The last line that it shares with each other log.
      for other, pairs in shared {
        if other == log { continue }
        (ours, theirs) = last_contact(timeline, log, other, pairs, departure.entry) else continue
        contacts.push(Contact {
          ours: Place { log, entry: ours },
          theirs: Place { log: other, entry: theirs },
        })
      }

      if contacts.all(contact => contact.ours.entry + 1 == departure.entry) { continue }
      found = contacts.flat_map(contact => cutoffs(timeline, views, visitors, departure, contact))

      // A room can fall into three parts at two times, so a log from one's own part is believed
      // first.
      for stay, own in found.group_by(cutoff => cutoff.stay) {
        best = own.min_by(cutoff => (not cutoff.is_from_own_side, cutoff.missed))
          else panic("a group isn't empty")
        if best.missed < departure.entry { views[log].stays[stay].cut_off = best.missed }
      }
    }

    for other, pairs in shared {
      if other == log { continue }
      for gap in copy views[other].gaps {
        Ghost { stay, back } =
          ghost_of(timeline, views, Place { log: other, entry: gap }, log) else continue
        contact = last_contact(timeline, log, other, pairs, back)?.0 else 0
        last_seen = max(contact, views[log].stays[stay].last_heard)
        missed = after_heal(timeline, Place { log, entry: last_seen })
        if missed < min(back, views[log].stays[stay].present_until()) {
          views[log].stays[stay].cut_off = missed
        }
      }
    }
  }
}

// A keeper may be back, under another nickname, before their dead connection times out. The logs
// are together again by then, so its departure shows nothing.
data Ghost {
  stay: Size,  // The dead connection's, in a log that saw the keeper come back.
  back: Size,  // That log's entry for their return.
}

// What the watcher's log has of a connection that died at this gap in its keeper's own log.
fn ghost_of(timeline: Timeline, views: [Presence], gap: Place, watcher: Size) -> Ghost? {
  (own, view) = (views[gap.log], views[watcher])
  entries = timeline.logs[gap.log].entries
  resumed =
    gap.entry + try entries[gap.entry..].find_where(entry => entry.event is not :interrupted)
  if gap.entry == 0 or not own.gaps.has(resumed) or not entries[resumed].event.is_join() {
    return none
  }

  keeper = try own.keeper_at(gap.entry - 1)
  back = try timeline.entry_in(watcher, timeline.positions[gap.log][resumed])
  number = try view.holder(keeper.nick, back)
  stay = view.stays[number]
  addresses = own.addresses[keeper.connection]
  if not may_be_from(view, stay, addresses) or stay.is_keeper or stay.last_heard >= back {
    return none
  }

  // It's another connection of theirs if the dead one has timed out, or was across a split.
  has_timed_out = view.latest_stay(keeper.nick, stay.from - 1) is some(before)
    and view.stays[before].ending is :left
    and may_be_from(view, view.stays[before], addresses)
    and timeline.time(Place { log: watcher, entry: view.stays[before].until })
      >= timeline.time(Place { ..gap, entry: keeper.last_heard })
  was_apart = timeline.follows_split(Place { ..gap, entry: gap.entry - 1 }, watcher)
    and view.keeper_at(back) is some(other)
    and own.holder(other.nick, gap.entry - 1) is none
  if has_timed_out or was_apart { none } else { Ghost { stay: number, back } }
}

fn may_be_from(view: Presence, stay: Stay, addresses: [Text]) -> Bool {
  shown = view.addresses[stay.connection]
  shown.is_empty() or shown.any(address => addresses.has(address))
}

// What one other log shows of a stay that departs.
data Cutoff {
  stay: Size,
  missed: Size,  // The first entry that it can't have seen.
  is_from_own_side: Bool,
}

// Returns each log's entry for the last line that they share before our entry `before`.
//
// If the other log lacks a sentence, a "+1" or a "#close" after it only looks shared. That happens
// when logs only show minutes, and the word is repeated after the heal.
fn last_contact(
  timeline: Timeline,
  log: Size,
  other: Size,
  shared: [(Size, Size)],
  before: Size,
) -> (Size, Size)? {
  (last, _) = try shared.get(shared.partition_point(pair => pair.0 < before) - 1)
  var trusted_before = before
  for at, entry in reverse timeline.logs[log].entries[..last + 1] {
    if entry.event is not :said(_, _) { break }
    if not entry.is_sentence() { continue }
    if timeline.entry_in(other, timeline.positions[log][at]) is not none { break }
    trusted_before = at
  }

  shared.get(shared.partition_point(pair => pair.0 < trusted_before) - 1)
}

// If the other log's keeper is among those who depart, they all lost touch after the last contact.
fn cutoffs(
  timeline: Timeline,
  views: [Presence],
  visitors: Visitors,
  departure: Departure,
  contact: Contact,
) -> List<Cutoff> {
  Contact { ours, theirs } = contact
  view = views[ours.log]
  other_view = views[theirs.log]
  their_keeper = other_view.keeper_at(theirs.entry) else return []

  // Someone whom the log first meets as they depart was never heard.
  heard = departure.stays.map(number => {
    entry = view.stays[number].last_heard
    if entry < departure.entry { max(entry, ours.entry) } else { ours.entry }
  })

  // If any of them was heard later, the link still worked, and only that keeper had dropped out.
  anyone_heard = heard.max() else panic("a departure has a stay")
  heard_at = timeline.time(Place { log: ours.log, entry: anyone_heard })
  noticed = Place { log: ours.log, entry: departure.entry }
  ending = view.stays[departure.stays[0]].ending
  their_loss = counterpart(timeline, views, noticed, ending, theirs, heard_at)
    else ghost_of(timeline, views, noticed, theirs.log)?.back

  // A keeper who returns and is lost again before a sentence is shared is only known by nickname.
  is_mutual = view.keeper_at(ours.entry) is some(keeper)
    and other_view.holder(keeper.nick, theirs.entry) is not none
  at_contact = if is_mutual { view.holder(their_keeper.nick, ours.entry) } else { none }
  keeper_addresses = other_view.addresses[their_keeper.connection]
  is_theirs = departure.stays.map(number => {
    stay = view.stays[number]
    visitors.of(ours.log, stay) == visitors.of(theirs.log, their_keeper)
      or (number == at_contact
        and view.addresses[stay.connection].any(address => keeper_addresses.has(address)))
      or (ends_unseen(timeline, ours.log, stay, theirs.log)
        and their_loss is some(entry)
        and other_view.holder(stay.nick, entry - 1) is some(holder)
        and other_view.stays[holder].is_keeper)
  })

  // A log that merely ends says nothing about what its keeper saw afterward.
  first_missed = Place { log: ours.log, entry: heard[is_theirs.find(true) else return []] + 1 }
  their_end = timeline.time(timeline.last_of(theirs.log))
  was_listening = first_missed.entry < departure.entry
    and their_end > max(timeline.time(theirs), timeline.time(first_missed))
  if their_loss is none and not was_listening { return [] }

  // Those whom the other log still has once it has noticed the split went with its keeper.
  settled = their_loss.map(entry => end_of_split(timeline.logs[theirs.log], entry))
  List.filled_by(departure.stays.size, at => {
    stay = departure.stays[at]
    is_from_own_side = is_theirs[at]
      or (settled is some(entry) and other_view.holder(view.stays[stay].nick, entry) is not none)
    last_seen = if is_from_own_side { max(heard[at], first_missed.entry - 1) } else { anyone_heard }
    missed = after_heal(timeline, Place { log: ours.log, entry: last_seen })
    Cutoff { stay, missed, is_from_own_side }
  })
}

// Whether a stay of this log ends in a split, a timeout or a gap that the other log doesn't share.
fn ends_unseen(timeline: Timeline, log: Size, stay: Stay, other: Size) -> Bool {
  position = timeline.positions[log].get(stay.until) else return false
  stay.ending is :lost
    or (stay.ending is not :renamed and timeline.entry_in(other, position) is none)
}

// The last of the run of entries that a split takes, given one of them.
fn end_of_split(log: ChatLog, entry: Size) -> Int {
  rest = log.entries[entry..]
  entry + (rest.find_where(other => not other.event.is_split()) else rest.size) - 1
}

// The entry after this one, or after all the joins of a heal, since they're one event, even if lag
// has spread them out.
fn after_heal(timeline: Timeline, place: Place) -> Size {
  entries = timeline.logs[place.log].entries
  for at in place.entry..entries.size {
    delay = entries[at].time - entries[place.entry].time
    is_part = entries[at].event.is_join()
      and (delay == 0 or (delay <= ordinary_lag and timeline.is_heal(Place { ..place, entry: at })))
    if not is_part { return max(at, place.entry + 1) }
  }

  entries.size
}

// Whether one broken link can end a stay in this way in our log, and in that way in theirs. A
// keeper who times out is seen to leave, and their own log has a gap.
table is_one_break(ours: Ending, theirs: Ending) -> Bool {
  :split or :lost | :split => true
  :lost           | :left  => true
  :left           | :lost  => true
  _               | _      => false
}

// The entry, after the last contact, at which the other log loses our keeper in the same split.
// A loss from before `heard_at`, when the link still worked, belongs to an earlier one, and a loss
// of a keeper who only rejoined them after our departure belongs to a later one.
fn counterpart(
  timeline: Timeline,
  views: [Presence],
  departure: Place,
  ending: Ending,
  theirs: Place,
  heard_at: Int,
) -> Size? {
  view = views[departure.log]
  our_keeper = try view.keeper_at(departure.entry - 1)
  (earliest, latest) = time_of_loss(timeline, departure, ending)
  other_view = views[theirs.log]
  losses = (try other_view.by_nick.get(nicks.key(our_keeper.nick))).filter_map(number => {
    stay = other_view.stays[number]
    is_loss = is_one_break(ending, stay.ending)
      and (stay.ending is :split or ends_unseen(timeline, theirs.log, stay, departure.log))
    if not is_loss or stay.until <= theirs.entry { return none }
    (from, to) = time_of_loss(timeline, Place { ..theirs, entry: stay.until }, stay.ending)
    met = timeline.time(Place { ..theirs, entry: stay.from })
    is_later = stay.from > theirs.entry and met > latest + minute_allowance
    if to < heard_at - minute_allowance or is_later { return none }
    (max(max(from - latest, earliest - to), 0), stay.until)
  })

  (gap, entry) = try losses.min()
  if gap <= detection_time { entry } else { none }
}

// The earliest and latest times at which a log lost someone whose stay ends at this entry. A gap
// may have begun at any time between the entries on either side of it.
fn time_of_loss(timeline: Timeline, place: Place, ending: Ending) -> (Int, Int) {
  if ending is not :lost { return (timeline.time(place), timeline.time(place)) }
  resumed = Place { ..place, entry: min(place.entry + 1, timeline.last_of(place.log).entry) }
  (timeline.time(Place { ..place, entry: place.entry - 1 }), timeline.time(resumed))
}
