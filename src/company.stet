// Follows two logs from one shared line to the next, to find when they were in company, which is on
// one side and both listening. Either may lack its joins and quits.
part of partings

// A log, and another that may have more.
pub data Pair { timeline: read Timeline, views: [Presence], log: Size, other: Size }

// What lies between two lines that the logs share, or before the first, or after the last.
pub data Stretch {
  start: Contact,
  end: Contact,
  is_last: Bool,
  ours: List<Place>,               // The log's entries that the other lacks.
  theirs: List<Place>,             // The other's that the log lacks.
  is_in_company: Bool = false,     // They were together in it, after any `last_sign_apart`.
  last_sign_apart: Int? = none,    // A time in it, by the first log's clock.
  last_together: Contact? = none,  // An earlier line, if they may have parted since.
}

// What's known so far. Once a line shows that the logs are together, that holds onward until
// something may have parted them, and back to the last sign that they were apart.
type Company =
  | unconfirmed
  | together
  | likely_together  // The other log shows an upset, which this one seems to have come through.

// The stretches in which the other log has more, in order. `shared` has the other's entry and the
// log's, for each line that they share.
pub fn Pair.stretches(self, shared: [(Size, Size)]) -> List<Stretch> {
  var found = List<Stretch>()
  var settled = 0  // How many of those are judged. The rest wait for a line to confirm them.
  var company = Company.unconfirmed, last_together: Contact? = none
  for at in 0..=shared.size {
    (after, before) = (shared.get(at - 1), shared.get(at))
    if company is :together and after is some(last) and before == (last.0 + 1, last.1 + 1) {
      last_together = @contact(last.0 + 1, last.1 + 1)
      continue
    }

    var stretch = @stretch(after, before)
    if company is not :unconfirmed and @may_part(stretch) {
      company = :unconfirmed
      settled = found.size
    }

    if company is :unconfirmed {
      stretch.last_together = last_together
      stretch.last_sign_apart = @last_sign_apart(stretch)
      if stretch.last_sign_apart is not none { settled = found.size }
    } else if stretch.theirs.any(place => @is_upset(place, stretch)) {
      company = :likely_together
    }

    if company is not :together
        and not stretch.is_last
        and @shows_together(stretch.end, last_together) {
      company = :together
    }

    if company is :together { last_together = stretch.end }
    is_confirmed = company is :together or (company is :likely_together and stretch.is_last)
    if not stretch.theirs.is_empty() { found.push(stretch) }
    if is_confirmed {
      for edit waiting in found[settled..] { waiting.is_in_company = true }
      settled = found.size
    }
  }

  found
}

pub fn Pair.event(self, place: Place) -> read Event { @timeline.entry(place).event }

fn Pair.contact(self, theirs: Size, ours: Size) -> Contact {
  Contact { ours: Place { log: @log, entry: ours }, theirs: Place { log: @other, entry: theirs } }
}

fn Pair.stretch(self, after: (Size, Size)?, before: (Size, Size)?) -> Stretch {
  first = after else (0, 0)
  last = before else (@timeline.logs[@other].last_event(), @timeline.logs[@log].last_event())
  (start, end) = (@contact(first.0, first.1), @contact(last.0, last.1))
  Stretch {
    start,
    end,
    is_last: before is none,
    ours: @unshared(start.ours, end.ours, @other),
    theirs: @unshared(start.theirs, end.theirs, @log),
  }
}

// One log's entries from one place through another, which the other log lacks.
pub fn Pair.unshared(self, from: Place, through: Place, other: Size) -> List<Place> {
  var places = List<Place>()
  for entry in from.entry..=through.entry {
    if not @timeline.is_in(other, Place { ..from, entry }) { places.push(Place { ..from, entry }) }
  }

  places
}

// A word can be said on both sides of a split, so that takes a sentence, or a keeper's entrance. A
// minute is allowed for that, and no more, since it can be taken for their join at a later heal.
fn Pair.shows_together(self, contact: Contact, last_together: Contact?) -> Bool {
  Contact { ours, theirs } = contact
  is_entrance = [ours, theirs].any(place => @timeline.logs[place.log].enters_at(place.entry))
    and (@timeline.time(ours) - @timeline.time(theirs)).abs() <= minute_allowance
  (is_entrance or @timeline.entry(ours).is_sentence())
    and not may_only_look_shared(@timeline, contact)
    and not has_lost_a_keeper(@views, contact)
    and not @is_still_split(contact, last_together?.ours.entry else 0)
}

// Whether the log has had a split since this entry that the other lacks, and that hasn't healed, or
// that took someone whom only the other has now.
fn Pair.is_still_split(self, contact: Contact, since: Size) -> Bool {
  upheavals = @timeline.upheavals[@log]
  until = upheavals.partition_point(upheaval => upheaval.entry <= contact.ours.entry)
  for at, upheaval in reverse upheavals[..until] {
    place = Place { log: @log, entry: upheaval.entry }
    if place.entry < since or @timeline.slot_in(@other, place) == 0 { break }
    if upheaval.is_heal or @timeline.is_in(@other, place) { continue }
    if at + 1 == until { return true }
    if @event(place) is :split_off(nick, _)
        and @views[@log].holder(nick, contact.ours.entry) is none
        and @views[@other].holder(nick, contact.theirs.entry) is not none {
      return true
    }
  }

  false
}

fn Pair.has_gap(self, stretch: Stretch) -> Bool {
  Stretch { start, end, .. } = stretch

  // The other log may end with its own keeper's quit, after which it can't have missed anything.
  resumed_by = if @event(end.theirs).is_join() { end.theirs.entry } else { end.theirs.entry - 1 }
  @views[@log].has_gap(start.ours.entry, end.ours.entry)
    or @views[@other].has_gap(start.theirs.entry, resumed_by)
}

fn Pair.is_about_keeper(self, place: Place, stretch: Stretch) -> Bool {
  [stretch.start.ours, stretch.end.ours].any(own => {
    @views[@log].keeper_at(own.entry) is some(keeper) and @event(place).is_about(keeper.nick)
  })
}

// Whether the log's lacking this entry may be the first sign of a split or a dead connection.
fn Pair.is_upset(self, place: Place, stretch: Stretch) -> Bool {
  @event(place) is :said(_, _) or @event(place).is_split() or @is_about_keeper(place, stretch)
}

// Whether logs that were together at the start of a stretch may not have stayed so.
fn Pair.may_part(self, stretch: Stretch) -> Bool {
  Stretch { ours, theirs, .. } = stretch
  if @has_gap(stretch)
      or ours.any(place => @event(place).is_split() or @event(place).is_join())
      or theirs.any(place => @event(place) is :unnamed_split) {
    return true
  }

  if ours.any(place => @event(place) is :said(_, _))
      and theirs.any(place => @event(place) is :said(_, _) or @event(place).is_split()) {
    return true
  }

  // A keeper who is seen to go may be typing into a dead connection. But if a shared line follows,
  // they were back, though their log doesn't show that.
  theirs.first_where(place => @is_about_keeper(place, stretch)) is some(first)
    and (stretch.is_last or @event(first).is_split() or @event(first).is_join())
}

// The latest time in a stretch at which the logs seem to be apart, or to be meeting.
fn Pair.last_sign_apart(self, stretch: Stretch) -> Int? {
  if @has_gap(stretch) {
    return [stretch.end.ours, stretch.end.theirs].map(end => @timeline.time(end)).max()
  }

  ours = stretch.ours.filter(place => {
    @event(place) is :said(_, _) or @event(place).is_split() or @event(place).is_join()
  })

  theirs = stretch.theirs.filter(place => {
    @event(place) is :said(_, _) or @is_about_keeper(place, stretch)
  })

  (ours + theirs).map(place => @timeline.time(place)).max()
}
