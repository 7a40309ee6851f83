// What the logs show of members who are on another side of a split.
import ./chat_log { Place }
import ./exits
import ./meeting { Meeting }
import ./motions { Motion, Witness }
import ./nicks
import ./partings
import ./presence { Stay }

// For each log, the arrivals by which a member is back from a split, as their connection and entry.
// Any other is a second connection, which says nothing about the one that was lost.
pub fn find_returns(meeting: Meeting) -> List<Set<(Size, Size)>> {
  List.filled_by(meeting.views.size, log => {
    var returns = Set<(Size, Size)>(), lost_visitors = Set<Size>()
    var lost_marks = Set<(Size, Text)>()  // By member, each nickname's key and each address.
    for stay in meeting.views[log].stays {
      member = meeting.member_in(log, stay) else continue
      visitor = meeting.visitors.of(log, stay)
      marks = meeting.visitors.all[visitor].addresses + [nicks.key(stay.nick)]
      if lost_visitors.has(visitor) or marks.any(mark => lost_marks.has((member, mark))) {
        _ = returns.add((stay.connection, stay.from))
      }

      if stay.ending is :split | :lost {
        _ = lost_visitors.add(visitor)
        lost_marks.extend(marks.map(mark => (member, copy mark)))
      }
    }

    returns
  })
}

fn is_return(meeting: Meeting, log: Int, stay: Stay) -> Bool {
  stay.arrival is not :renamed
    and meeting.returns.get(log) is some(returns)
    and returns.has((stay.connection, stay.from))
}

spec fn has_left(meeting: Meeting, log: Int, stay: Stay, entry: Int) -> Bool {
  Size.of(log) is some(known)
    and meeting.timeline.line_of(log, entry) is some(line)
    and exits.has_left(meeting, known, stay, line)
}

// A split or a dead link takes this stay of the member's, and by that entry nothing has made it
// good. For a split that takes their return, and for a dead link any connection that outlasts it.
// It's no loss once another log has seen them leave.
pub spec fn is_loss(meeting: Meeting, log: Int, member: Int, lost: Stay, entry: Int) -> Bool {
  meeting.owner_of(log, lost) == member
    and (lost.ending is :split or lost.cut_off is not none)
    and not has_left(meeting, log, lost, entry)
    and every stay in meeting.stays_of(log) {
      not (meeting.owner_of(log, stay) == member
        and stay.from <= entry
        and if lost.ending is :split {
          is_return(meeting, log, stay) and stay.from > lost.until
        } else {
          stay.present_until() > lost.present_until()
        })
    }
}

// A split takes a connection of the member's from the log by the entry `through`, and they haven't
// come back between that split and the entry `from`.
pub spec fn is_lost(meeting: Meeting, log: Int, member: Int, from: Int, through: Int) -> Bool {
  any lost in meeting.stays_of(log) {
    lost.ending is :split
      and lost.present_until() <= through
      and is_loss(meeting, log, member, lost, from)
  }
}

// The log has lost any connection of the member's by this entry, to a split or a dead link.
pub spec fn is_cut_off(meeting: Meeting, log: Int, member: Int, entry: Int) -> Bool {
  any lost in meeting.stays_of(log) {
    lost.present_until() <= entry and is_loss(meeting, log, member, lost, entry)
  }
}

// The members who are across a split from the chair at some time during a vote.
pub fn during(meeting: Meeting, motion: Motion) -> Set<Int> {
  claim every member: Int {
    if is_lost(meeting, motion.witness.log, member, motion.witness.from, motion.witness.through) {
      result.has(member)
    }
  }

  witness = motion.witness
  var members = lost_to_splits(meeting, witness.opening(), witness.through)

  // The witness may have missed a split, but it may also have seen the member leave since.
  left_at = last_losses(meeting, witness.opening(), stay => stay.ending is :left)
  for other in motion.others {
    lost_at = last_losses(meeting, other.opening(), _ => true)
    for member in lost_to_splits(meeting, other.opening(), other.from) {
      if not (left_at.get(member) is some(line) and line > lost_at[member]) {
        _ = members.add(member)
      }
    }
  }

  records = meeting.timeline.lines[meeting.timeline.position(witness.opening())].places
  members.union(seen_elsewhere(meeting, records)).union(arriving_elsewhere(meeting, witness))
}

// The members whom a split takes from a log by the entry `through`, unless they're back by `start`.
pub fn lost_to_splits(meeting: Meeting, start: Place, through: Int) -> Set<Int> {
  claim every member: Int {
    result.has(member) == is_lost(meeting, start.log, member, start.entry, through)
  }

  losses(meeting, start, through, only_splits: true)
}

pub fn cut_off_at(meeting: Meeting, place: Place) -> Set<Int> {
  claim every member: Int {
    result.has(member) == is_cut_off(meeting, place.log, member, place.entry)
  }

  losses(meeting, place, place.entry, only_splits: false)
}

// The members with a loss by the entry `through` that nothing has made good by `start`.
fn losses(meeting: Meeting, start: Place, through: Int, only_splits: Bool) -> Set<Int> {
  claim every member: Int {
    result.has(member) == any lost in meeting.stays_of(start.log) {
      (lost.ending is :split or not only_splits)
        and lost.present_until() <= through
        and is_loss(meeting, start.log, member, lost, start.entry)
    }
  }

  stays = meeting.views[start.log].stays
  var returns = Map<Int, Int>(), ends = Map<Int, Int>()  // The latest entry of each, by member.
  for at, stay in stays {
    invariant every member: Int {
      every entry: Size {
        ((returns.get(member) else 0) > entry) == any done in stays[..at] {
          meeting.owner_of(start.log, done) == member
            and done.from <= start.entry
            and is_return(meeting, start.log, done)
            and done.from > entry
        }
      }
    }

    invariant every member: Int {
      every entry: Size {
        ((ends.get(member) else 0) > entry) == any done in stays[..at] {
          meeting.owner_of(start.log, done) == member
            and done.from <= start.entry
            and done.present_until() > entry
        }
      }
    }

    if stay.from > start.entry { continue }
    member = meeting.member_in(start.log, stay) else continue
    ends[member] = max(ends.get(member) else 0, stay.present_until())
    if is_return(meeting, start.log, stay) {
      returns[member] = max(returns.get(member) else 0, stay.from)
    }
  }

  line = meeting.timeline.position(start)
  var members = Set<Int>()
  for at, stay in stays {
    invariant every member: Int {
      members.has(member) == any lost in stays[..at] {
        (lost.ending is :split or not only_splits)
          and lost.present_until() <= through
          and is_loss(meeting, start.log, member, lost, start.entry)
      }
    }

    is_split = stay.ending is :split
    if stay.present_until() > through or (not is_split and (only_splits or stay.cut_off is none)) {
      continue
    }

    member = meeting.member_in(start.log, stay) else continue
    is_made_good = if is_split {
      (returns.get(member) else 0) > stay.until
    } else {
      (ends.get(member) else 0) > stay.present_until()
    }

    is_still_lost = not is_made_good and not exits.has_left(meeting, start.log, stay, line)
    prove is_loss(meeting, start.log, member, stay, start.entry) == is_still_lost
    if is_still_lost { _ = members.add(member) }
  }

  members
}

// The members who turn up in another log during a vote, where the witness can't see it. If the logs
// are known to be apart, that goes by the time, since a join can be taken for the one at the heal.
fn arriving_elsewhere(meeting: Meeting, witness: Witness) -> Set<Int> {
  timeline = meeting.timeline
  (put, end) = (witness.opening(), witness.ending())
  var members = Set<Int>()
  for log in 0..meeting.views.size {
    members.add_all(members_in(meeting, log, stay => {
      if stay.present_until() <= stay.from { return false }
      arrival = Place { log, entry: stay.from }
      if stay.from > 0
          and timeline.follows_split(Place { log, entry: stay.from - 1 }, witness.log) {
        return timeline.time(put) <= timeline.time(arrival) <= timeline.time(end)
      }

      line = timeline.position(arrival)
      timeline.position(put) < line < timeline.position(end)
        and timeline.entry_in(witness.log, line) is none
    }))
  }

  members
}

fn members_in(meeting: Meeting, log: Size, is_wanted: fn(Stay) -> Bool) -> Set<Int> {
  Set.of(meeting.views[log].stays.filter_map(stay => {
    if is_wanted(stay) { Int(try meeting.member_in(log, stay)) } else { none }
  }))
}

// For each member, the last line by this place at which its log lost one of these stays of theirs.
pub fn last_losses(meeting: Meeting, place: Place, is_wanted: fn(Stay) -> Bool) -> Map<Int, Int> {
  var lines = Map<Int, Int>()
  for stay in meeting.views[place.log].stays {
    if stay.present_until() > place.entry or not is_wanted(stay) { continue }
    line = meeting.timeline.position(Place { ..place, entry: stay.present_until() })
    edit last = lines.get_or_insert(meeting.member_in(place.log, stay) else continue, line)
    last = max(last, line)
  }

  lines
}

// The members in the rooms of the logs that have none of these records of a message. Nothing else
// shows a split to someone who connects during it.
pub fn seen_elsewhere(meeting: Meeting, records: [Place]) -> Set<Int> {
  timeline = meeting.timeline
  var members = Set<Int>()
  for log, view in meeting.views {
    if records.any(place => place.log == log) { continue }
    next = timeline.slot_in(log, records[0])
    entries = timeline.logs[log].entries
    last = entries[..next].find_last_where(entry => entry.event is not :interrupted) else continue
    if next < entries.size and view.keepers[last] is not none and not view.has_gap(last, next) {
      members.add_all(members_in(meeting, log, stay => stay.from < next <= stay.present_until()))
    } else {
      members.add_all(left_elsewhere(meeting, Place { log, entry: last }, records))
    }
  }

  members
}

// The members in the last room of a log that stopped here, if that was across a split from these
// records, and no heal has come between. A log has no more lines once its side falls quiet.
fn left_elsewhere(meeting: Meeting, stop: Place, records: [Place]) -> Set<Int> {
  // A keeper's own quit ends every stay, but the others are still there.
  has_quit = meeting.views[stop.log].keepers[stop.entry] is none
  room = meeting.views[stop.log].stays.filter(stay => {
    stay.from <= stop.entry
      and (stay.present_until() > stop.entry
        or (has_quit and stay.present_until() == stop.entry and stay.ending is :lost))
  })

  nicknames = Set.of(room.filter_map(stay => {
    (Int(try meeting.member_in(stop.log, stay)), nicks.key(stay.nick))
  }))

  members = Set.of(nicknames.keys().map(used => used.0))
  if not records.any(near => partings.stopped_across_split(meeting, stop, members, near))
      or records.any(near => has_healed(meeting, stop, nicknames, near)) {
    return Set()
  }

  line = meeting.timeline.position(records[0])
  Set.of(room.filter_map(stay => {
    if exits.has_left(meeting, stop.log, stay, line) { return none }
    Int(try meeting.member_in(stop.log, stay))
  }))
}

// Whether the near log shows a heal that brings anyone from a stopped log's last room, which has
// these members under these nicknames. If it isn't waiting for any of them, it can't tell a heal
// from an ordinary join.
fn has_healed(meeting: Meeting, stop: Place, room: Set<(Int, Text)>, near: Place) -> Bool {
  members = Set.of(room.keys().map(used => used.0))
  from = meeting.timeline.slot_in(near.log, partings.last_apart(meeting, stop, near.log))
  may_be_heal = meeting.timeline.heals_by(Place { ..near, entry: max(from - 1, 0) }, near.entry)
    or not lost_to_splits(meeting, near, near.entry).has_any(members)
  meeting.views[near.log].stays.any(stay => {
    member = meeting.member_in(near.log, stay) else return false
    from <= stay.from <= near.entry
      and if is_return(meeting, near.log, stay) {
        members.has(member)
      } else {
        may_be_heal and stay.arrival is not :renamed and room.has((member, nicks.key(stay.nick)))
      }
  })
}
