// Finds the joins, quits and renames that one log lacks and another has. A client can be set to
// ignore them, and its log would then keep people in the room who have gone.
import ./chat_log { Place, detection_time, ordinary_lag }
import ./events { Event }
import ./nicks
import ./own_account
import ./partings { Contact }
import ./presence { Presence }
import ./timeline { Timeline }

// For each log, the other logs' entries that it should have had, in order.
pub fn find(timeline: Timeline, views: [Presence]) -> List<List<Place>> {
  var by_line = List.filled(views.size, Map<Int, Place>())
  for source in 0..views.size {
    for log, shared in timeline.shared_entries(source) {
      if log == source { continue }
      pair = Pair { timeline, views, log, source }
      for place in pair.without_misaligned(pair.omissions(shared)) {
        _ = by_line[log].get_or_insert(timeline.position(place), place)
      }
    }
  }

  lacked = by_line.map(notices => notices.keys().sorted().map(line => notices[line]))
  own_account.accepted(timeline, views, lacked)
}

// A log, and a source that may have more.
data Pair { timeline: read Timeline, views: [Presence], log: Size, source: Size }

// What lies between two lines that the logs share, or before the first, or after the last.
data Stretch {
  start: Contact,
  end: Contact,
  is_last: Bool,
  ours: List<Place>,     // The log's entries that the source lacks.
  theirs: List<Place>,   // The source's that the log lacks.
  notices: List<Place>,  // Those of them that may be omissions.
}

// Whether the logs were on one side at the same time. Once a line shows that they are, it holds
// onward until something may have parted them, and back to the last sign that they were apart.
type Company =
  | unconfirmed
  | together
  | likely_together  // The source shows an upset, which the log seems to have come through.

// `shared` has the source's entry and the log's, for each line that they share.
fn Pair.omissions(self, shared: [(Size, Size)]) -> List<Place> {
  var found = List<Place>(), if_together = List<Place>()
  var company = Company.unconfirmed, last_together: Contact? = none
  for at in 0..=shared.size {
    (after, before) = (shared.get(at - 1), shared.get(at))
    if company is :together and after is some(last) and before == (last.0 + 1, last.1 + 1) {
      last_together = @contact(last.0 + 1, last.1 + 1)
      continue
    }

    stretch = @stretch(after, before)
    if company is not :unconfirmed and @may_part(stretch) {
      company = :unconfirmed
      if_together.clear()
    }

    var notices = @without_known_arrivals(stretch)
    if company is :unconfirmed {
      if last_together is some(since) {
        found.extend(stretch.notices.filter(notice => @is_missed_departure(notice, since, stretch)))
      }

      if @last_sign_apart(stretch) is some(time) {
        if_together.clear()
        notices.retain(notice => @is_clear_of(notice, time))
      }
    } else if stretch.theirs.any(place => @is_upset(place, stretch)) {
      company = :likely_together
    }

    if_together.append(notices)
    if company is not :together
        and not stretch.is_last
        and @shows_together(stretch.end, last_together) {
      company = :together
    }

    if company is :together {
      found.append(replace(edit if_together, []))
      last_together = stretch.end
    }
  }

  if company is :likely_together { found + if_together } else { found }
}

fn Pair.event(self, place: Place) -> read Event { @timeline.entry(place).event }

fn Pair.contact(self, theirs: Size, ours: Size) -> Contact {
  Contact { ours: Place { log: @log, entry: ours }, theirs: Place { log: @source, entry: theirs } }
}

fn Pair.stretch(self, after: (Size, Size)?, before: (Size, Size)?) -> Stretch {
  first = after else (0, 0)
  last = before else (@timeline.logs[@source].last_event(), @timeline.logs[@log].last_event())
  (start, end) = (@contact(first.0, first.1), @contact(last.0, last.1))
  theirs = @unshared(start.theirs, end.theirs, @log)
  Stretch {
    start,
    end,
    is_last: before is none,
    ours: @unshared(start.ours, end.ours, @source),
    theirs,
    notices: theirs.filter(place => @may_be_omitted(place)),
  }
}

// One log's entries from one place through another, which the other log lacks.
fn Pair.unshared(self, from: Place, through: Place, other: Size) -> List<Place> {
  var places = List<Place>()
  for entry in from.entry..=through.entry {
    if not @timeline.is_in(other, Place { ..from, entry }) { places.push(Place { ..from, entry }) }
  }

  places
}

// Whether it's a notice from while the log was running.
fn Pair.may_be_omitted(self, place: Place) -> Bool {
  @event(place).subject() is not none
    and 0 < @timeline.slot_in(@log, place) <= @timeline.logs[@log].last_event()
}

// If the log has a notice's like at about that time, the two have only been misaligned. So has a
// split, if the log shows any of its own.
fn Pair.without_misaligned(self, notices: [Place]) -> List<Place> {
  if notices.is_empty() { return [] }

  // The first entry may be the keeper's own join, from before the source began.
  last = @timeline.last_of(@log)
  own = @unshared(Place { ..last, entry: 1 }, last, @source)
    .group_by(place => @event(place).key() else "")
  shows_splits = @timeline.upheavals[@log].any(upheaval => not upheaval.is_heal)
  notices.filter(notice => {
    if shows_splits and @event(notice).is_split() { return false }
    alike = own.get(@event(notice).key() else panic("a notice has a key")) else return true
    time = @timeline.time(notice)
    next = alike.partition_point(place => @timeline.time(place) < time - detection_time)
    alike.get(next) is not some(place) or @timeline.time(place) > time + detection_time
  })
}

// A word can be said on both sides of a split, so that takes a sentence, or a keeper's entrance. A
// minute is allowed for that, and no more, since it can be taken for their join at a later heal.
fn Pair.shows_together(self, contact: Contact, last_together: Contact?) -> Bool {
  Contact { ours, theirs } = contact
  is_entrance = [ours, theirs].any(place => @timeline.logs[place.log].enters_at(place.entry))
    and (@timeline.time(ours) - @timeline.time(theirs)).abs() <= 60
  (is_entrance or @timeline.entry(ours).is_sentence())
    and not partings.may_only_look_shared(@timeline, contact)
    and not partings.has_lost_a_keeper(@views, contact)
    and not @is_still_split(contact, last_together?.ours.entry else 0)
}

// Whether the log has had a split since this entry that the source lacks, and that hasn't healed,
// or that took someone whom only the source has now.
fn Pair.is_still_split(self, contact: Contact, since: Size) -> Bool {
  upheavals = @timeline.upheavals[@log]
  until = upheavals.partition_point(upheaval => upheaval.entry <= contact.ours.entry)
  for at, upheaval in reverse upheavals[..until] {
    place = Place { log: @log, entry: upheaval.entry }
    if place.entry < since or @timeline.slot_in(@source, place) == 0 { break }
    if upheaval.is_heal or @timeline.is_in(@source, place) { continue }
    if at + 1 == until { return true }
    if @event(place) is :split_off(nick, _)
        and @views[@log].holder(nick, contact.ours.entry) is none
        and @views[@source].holder(nick, contact.theirs.entry) is not none {
      return true
    }
  }

  false
}

fn Pair.has_gap(self, stretch: Stretch) -> Bool {
  Stretch { start, end, .. } = stretch

  // The source may end with its own keeper's quit, after which it can't have missed anything.
  resumed_by = if @event(end.theirs).is_join() { end.theirs.entry } else { end.theirs.entry - 1 }
  @views[@log].has_gap(start.ours.entry, end.ours.entry)
    or @views[@source].has_gap(start.theirs.entry, resumed_by)
}

fn Pair.is_about_keeper(self, place: Place, stretch: Stretch) -> Bool {
  [stretch.start.ours, stretch.end.ours].any(own => {
    @views[@log].keeper_at(own.entry) is some(keeper) and @event(place).is_about(keeper.nick)
  })
}

// Whether the log's lacking this entry may be the first sign of a split or a dead connection.
fn Pair.is_upset(self, place: Place, stretch: Stretch) -> Bool {
  @event(place) is :said(_, _) or @event(place).is_split() or @is_about_keeper(place, stretch)
}

// Whether logs that were together at the start of a stretch may not have stayed so.
fn Pair.may_part(self, stretch: Stretch) -> Bool {
  Stretch { ours, theirs, .. } = stretch
  if @has_gap(stretch)
      or ours.any(place => @event(place).is_split() or @event(place).is_join())
      or theirs.any(place => @event(place) is :unnamed_split) {
    return true
  }

  if ours.any(place => @event(place) is :said(_, _))
      and theirs.any(place => @event(place) is :said(_, _) or @event(place).is_split()) {
    return true
  }

  // A keeper who is seen to go may be typing into a dead connection. But if a shared line follows,
  // they were back, though their log doesn't show that.
  theirs.first_where(place => @is_about_keeper(place, stretch)) is some(first)
    and (stretch.is_last or @event(first).is_split() or @event(first).is_join())
}

// The latest time in a stretch at which the logs seem to be apart, or to be meeting.
fn Pair.last_sign_apart(self, stretch: Stretch) -> Int? {
  if @has_gap(stretch) {
    return [stretch.end.ours, stretch.end.theirs].map(end => @timeline.time(end)).max()
  }

  ours = stretch.ours.filter(place => {
    @event(place) is :said(_, _) or @event(place).is_split() or @event(place).is_join()
  })

  theirs = stretch.theirs.filter(place => {
    @event(place) is :said(_, _) or @is_about_keeper(place, stretch)
  })

  (ours + theirs).map(place => @timeline.time(place)).max()
}

// Lag can spread out the joins and renames of a heal, which only one side sees.
fn Pair.is_clear_of(self, notice: Place, time: Int) -> Bool {
  @timeline.time(notice) > time + if @event(notice).arrival() is none { 0 } else { ordinary_lag }
}

// A list of names may already have someone whose arrival the source stamps a moment later.
fn Pair.without_known_arrivals(self, stretch: Stretch) -> List<Place> {
  view = @views[@log]
  is_first = not @timeline.is_in(@source, stretch.start.ours)
  var kept = List<Place>(), vacated = Set<Text>()
  for notice in stretch.notices {
    if @event(notice).arrival() is some(nick)
        and not vacated.has(nicks.key(nick))
        and view.holder(nick, @timeline.slot_in(@log, notice) - 1) is some(holder)
        and (is_first or view.stays[holder].from > stretch.start.ours.entry) {
      continue
    }

    _ = vacated.add(nicks.key(@event(notice).subject() else panic("a notice has a subject")))
    kept.push(notice)
  }

  kept
}

// Whoever quits or is renamed has given up their nickname on every side. So it's an omission if
// they were in both rooms at `since`, and the log still has them later, when it should know better.
fn Pair.is_missed_departure(self, notice: Place, since: Contact, stretch: Stretch) -> Bool {
  event = @event(notice)
  (view, source_view, slot) = (@views[@log], @views[@source], @timeline.slot_in(@log, notice))
  if event.is_join()
      or event.is_split()
      or (event.arrival() is some(taken) and view.holder(taken, slot - 1) is not none) {
    return false
  }

  nick = event.subject() else panic("a notice has a subject")
  ours = view.stays[view.holder(nick, since.ours.entry) else return false]
  theirs = source_view.stays[source_view.holder(nick, since.theirs.entry) else return false]
  is_kept =
    not stretch.is_last and ours.until > stretch.end.ours.entry and ours.ending is not :split
  theirs.until == notice.entry and not ours.is_keeper and (ours.last_heard >= slot or is_kept)
}
