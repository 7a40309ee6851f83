// Finds the joins, quits and renames that one log lacks and another has. A client can be set to
// ignore them, and its log would then keep people in the room who have gone.
//
// That takes two steps. This module finds what a log lacks, by comparing it with each other log.
// Then own_account.stet, which needs the whole list, says which of those it's given.
import ./chat_log { ChatLog, Entry, Place, detection_time, ordinary_lag }
import ./nicks
import ./own_account
import ./partings { Contact, Pair, Stretch }
import ./presence { Presence }
import ./timeline { Timeline }

// For each log, the other logs' entries that it should have had, in order.
pub fn find(timeline: Timeline, views: [Presence]) -> List<List<Place>> {
  var by_line = List.filled(views.size, Map<Int, Place>())
  for other in 0..views.size {
    for log, shared in timeline.shared_entries(other) {
      if log == other { continue }
      for notice in lacked_notices(Pair { timeline, views, log, other }, shared) {
        _ = by_line[log].get_or_insert(timeline.position(notice), notice)
      }
    }
  }

  lacked = by_line.map(notices => notices.keys().sorted().map(line => notices[line]))
  own_account.accepted(timeline, views, lacked)
}

// A log lacks a notice if that was due to it, and it doesn't have it in another form.
fn lacked_notices(pair: Pair, shared: [(Size, Size)]) -> List<Place> {
  var stretches = pair.stretches(shared)
  stretches.retain(stretch => stretch.theirs.any(place => is_due(pair, place, stretch)))
  if stretches.is_empty() { return [] }

  own = OwnNotices(pair)
  stretches.flat_map(stretch => {
    listed = listed_arrivals(pair, stretch)
    stretch.theirs.filter(place => {
      is_due(pair, place, stretch) and not listed.has(place.entry) and not own.has_like(pair, place)
    })
  })
}

// Whether an entry of the other log's is a notice that this log should have had too.
fn is_due(pair: Pair, place: Place, stretch: Stretch) -> Bool {
  is_notice_while_running(pair, place)
    and (is_in_company(pair, place, stretch)
      or (stretch.last_together is some(since)
        and is_missed_departure(pair, place, since, stretch)))
}

fn is_notice_while_running(pair: Pair, place: Place) -> Bool {
  pair.event(place).subject() is not none
    and 0 < pair.timeline.slot_in(pair.log, place) <= pair.timeline.logs[pair.log].last_event()
}

// Lag can spread out the joins and renames of a heal, which only one side sees.
fn is_in_company(pair: Pair, notice: Place, stretch: Stretch) -> Bool {
  spread = if pair.event(notice).arrival() is none { 0 } else { ordinary_lag }
  stretch.is_in_company
    and (stretch.last_sign_apart is not some(time) or pair.timeline.time(notice) > time + spread)
}

// Whoever quits or is renamed has given up their nickname on every side. So it's an omission if
// they were in both rooms at `since`, and the log still has them later, when it should know better.
fn is_missed_departure(pair: Pair, notice: Place, since: Contact, stretch: Stretch) -> Bool {
  event = pair.event(notice)
  (view, other_view) = (pair.views[pair.log], pair.views[pair.other])
  if event.is_join() or event.is_split() { return false }
  slot = pair.timeline.slot_in(pair.log, notice)
  if event.arrival() is some(taken) and view.holder(taken, slot - 1) is not none { return false }

  nick = event.subject() else panic("a notice has a subject")
  ours = view.stays[view.holder(nick, since.ours.entry) else return false]
  theirs = other_view.stays[other_view.holder(nick, since.theirs.entry) else return false]
  is_kept =
    not stretch.is_last and ours.until > stretch.end.ours.entry and ours.ending is not :split
  theirs.until == notice.entry and not ours.is_keeper and (ours.last_heard >= slot or is_kept)
}

// The other log's entries for arrivals that this one already has in a list of names, since the
// other stamps them a moment later. A nickname that has been given up meanwhile is someone new.
fn listed_arrivals(pair: Pair, stretch: Stretch) -> Set<Size> {
  view = pair.views[pair.log]
  is_first = not pair.timeline.is_in(pair.other, stretch.start.ours)
  var listed = Set<Size>(), vacated = Set<Text>()
  for notice in stretch.theirs {
    if not is_notice_while_running(pair, notice) { continue }
    event = pair.event(notice)
    if event.arrival() is some(nick)
        and not vacated.has(nicks.key(nick))
        and view.holder(nick, pair.timeline.slot_in(pair.log, notice) - 1) is some(holder)
        and (is_first or view.stays[holder].from > stretch.start.ours.entry) {
      _ = listed.add(notice.entry)
    } else {
      _ = vacated.add(nicks.key(event.subject() else panic("a notice has a subject")))
    }
  }

  listed
}

// The log's notices that weren't paired with any of the other's.
type OwnNotices { by_key: Map<Text, List<Place>>, shows_splits: Bool }

fn OwnNotices.new(pair: Pair) -> OwnNotices {
  // The first entry may be the keeper's own join, from before the other log began.
  last = pair.timeline.last_of(pair.log)
  OwnNotices {
    by_key: pair.unshared(Place { ..last, entry: 1 }, last, pair.other)
      .filter(place => pair.event(place).subject() is not none)
      .group_by(place => pair.event(place).key() else panic("a notice has a key")),
    shows_splits: pair.timeline.upheavals[pair.log].any(upheaval => not upheaval.is_heal),
  }
}

// If the log has a notice's like at about that time, the two have only been misaligned. So has a
// split, if the log shows any of its own.
fn OwnNotices.has_like(self, pair: Pair, notice: Place) -> Bool {
  if @shows_splits and pair.event(notice).is_split() { return true }
  alike = @by_key.get(pair.event(notice).key() else panic("a notice has a key")) else return false
  timeline = pair.timeline
  time = timeline.time(notice)
  next = alike.partition_point(place => timeline.time(place) < time - detection_time)
  alike.get(next) is some(place) and timeline.time(place) <= time + detection_time
}

// Gives each log a copy of these entries of the others, which are in order.
pub fn fill_in(timeline: Timeline, omissions: [List<Place>]) -> Timeline {
  var logs = List<ChatLog>(), positions = List<List<Int>>()
  var fits = copy timeline.fits, lines = copy timeline.lines
  for number, log in timeline.logs {
    by_slot = omissions[number].group_by(place => timeline.slot_in(number, place))
    var entries = List<Entry>(), own_lines = List<Int>()
    for at, entry in log.entries {
      for place in by_slot.get(at) else [] {
        time =
          (timeline.time(place) - fits[number].offset).clamp(log.entries[at - 1].time, entry.time)
        lines[timeline.position(place)].places.push(Place { log: number, entry: entries.size })
        own_lines.push(timeline.position(place))
        entries.push(Entry {
          ..timeline.entry(place),
          time,
          copied_from: timeline.logs[place.log].name,
        })
      }

      line = timeline.positions[number][at]
      for edit place in lines[line].places {
        if place.log == number { place.entry = entries.size }
      }

      if timeline.fits[number].disagrees_from == at { fits[number].disagrees_from = entries.size }
      own_lines.push(line)
      entries.push(entry)
    }

    logs.push(ChatLog { ..log, entries })
    positions.push(own_lines)
  }

  Timeline(logs, fits, lines, positions)
}
