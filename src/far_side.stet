// What the logs show of members who are on another side of a split.
import ./chat_log { Place }
import ./meeting { Meeting }
import ./motions { Motion, Witness }
import ./presence { Stay }

// A split takes a connection of the member's from the log by the entry `through`, and they haven't
// come again between that split and the entry `from`.
pub spec fn is_lost(meeting: Meeting, log: Int, member: Int, from: Int, through: Int) -> Bool {
  stays = meeting.stays_of(log)
  any lost in stays {
    meeting.owner_of(log, lost) == member
      and lost.ending is :split
      and (lost.cut_off else lost.until) <= through
      and every stay in stays {
        not (meeting.owner_of(log, stay) == member
          and stay.arrival is not :renamed
          and lost.until < stay.from <= from)
      }
  }
}

// The members who are across a split from the chair at some time during a vote.
pub fn during(meeting: Meeting, motion: Motion) -> Set<Int> {
  claim every member: Int {
    if is_lost(meeting, motion.witness.log, member, motion.witness.from, motion.witness.through) {
      result.has(member)
    }
  }

  witness = motion.witness
  var members = lost_to_splits(meeting, witness.opening(), witness.through)

  // The witness may have missed a split, but it may also have seen the member leave since.
  left_at = last_losses(meeting, witness.opening(), stay => stay.ending is :left)
  for other in motion.others {
    lost_at = last_losses(meeting, other.opening(), stay => stay.ending is :split)
    for member in lost_to_splits(meeting, other.opening(), other.from) {
      if not (left_at.get(member) is some(line) and line > lost_at[member]) {
        _ = members.add(member)
      }
    }
  }

  records = meeting.timeline.lines[meeting.timeline.position(witness.opening())].places
  members
    .union(seen_elsewhere(meeting, records))
    .union(left_elsewhere(meeting, witness.opening()))
    .union(arriving_elsewhere(meeting, witness))
}

// The members whom a split takes from a log by the entry `through`, unless they're back by `start`.
fn lost_to_splits(meeting: Meeting, start: Place, through: Int) -> Set<Int> {
  claim every member: Int {
    if is_lost(meeting, start.log, member, start.entry, through) { result.has(member) }
  }

  stays = meeting.views[start.log].stays
  var arrivals = Map<Int, Int>()  // The entry at which each member last came.
  for stay in stays {
    invariant every member, back in arrivals {
      back <= start.entry and any other in stays {
        meeting.owner_of(start.log, other) == member
          and other.arrival is not :renamed
          and other.from == back
      }
    }

    if stay.from > start.entry or stay.arrival is :renamed { continue }
    arrivals[meeting.member_in(start.log, stay) else continue] = stay.from
  }

  Set.of(stays.filter_map(stay => {
    if stay.ending is not :split or stay.present_until() > through { return none }
    member = Int(try meeting.member_in(start.log, stay))
    if arrivals.get(member) is some(back) and back > stay.until { none } else { member }
  }))
}

// The members in the last room of each log that ended across a split, unless a heal has brought any
// of them to this one since. A log has no more lines once its side falls quiet.
fn left_elsewhere(meeting: Meeting, place: Place) -> Set<Int> {
  timeline = meeting.timeline
  var members = Set<Int>()
  for log in 0..meeting.views.size {
    last = timeline.last_of(log)
    end = timeline.position(last)
    if end >= timeline.position(place) or not timeline.follows_split(last, place.log) { continue }
    room = members_in(meeting, log, stay => stay.present_until() > last.entry)
    next = timeline.positions[place.log].partition_point(position => position <= end)
    arrivals = members_in(meeting, place.log, stay => next <= stay.from <= place.entry)
    is_healed = timeline.heals_by(Place { ..place, entry: max(next - 1, 0) }, place.entry)
      and room.has_any(arrivals)
    if not is_healed { members.add_all(room) }
  }

  members
}

// The members who turn up in another log during a vote, where the witness can't see it. If the logs
// are known to be apart, that goes by the time, since a join can be taken for the one at the heal.
fn arriving_elsewhere(meeting: Meeting, witness: Witness) -> Set<Int> {
  timeline = meeting.timeline
  (put, end) = (witness.opening(), witness.ending())
  var members = Set<Int>()
  for log in 0..meeting.views.size {
    members.add_all(members_in(meeting, log, stay => {
      if stay.present_until() <= stay.from { return false }
      arrival = Place { log, entry: stay.from }
      if stay.from > 0
          and timeline.follows_split(Place { log, entry: stay.from - 1 }, witness.log) {
        return timeline.time(put) <= timeline.time(arrival) <= timeline.time(end)
      }

      line = timeline.position(arrival)
      timeline.position(put) < line < timeline.position(end)
        and timeline.entry_in(witness.log, line) is none
    }))
  }

  members
}

fn members_in(meeting: Meeting, log: Size, is_wanted: fn(Stay) -> Bool) -> Set<Int> {
  Set.of(meeting.views[log].stays.filter_map(stay => {
    if is_wanted(stay) { Int(try meeting.member_in(log, stay)) } else { none }
  }))
}

// For each member, the last line by this place at which its log lost one of these stays of theirs.
pub fn last_losses(meeting: Meeting, place: Place, is_wanted: fn(Stay) -> Bool) -> Map<Int, Int> {
  var lines = Map<Int, Int>()
  for stay in meeting.views[place.log].stays {
    if stay.present_until() > place.entry or not is_wanted(stay) { continue }
    line = meeting.timeline.position(Place { ..place, entry: stay.present_until() })
    edit last = lines.get_or_insert(meeting.member_in(place.log, stay) else continue, line)
    last = max(last, line)
  }

  lines
}

// The members in the rooms of the logs that were running, and have none of these records of a
// message. Nothing else shows a split to someone who connects during it.
pub fn seen_elsewhere(meeting: Meeting, records: [Place]) -> Set<Int> {
  line = meeting.timeline.position(records[0])
  var members = Set<Int>()
  for log, view in meeting.views {
    if records.any(place => place.log == log) { continue }
    positions = meeting.timeline.positions[log]
    next = positions.partition_point(position => position < line)
    if next == positions.size or view.has_gap(next - 1, next) { continue }
    members.add_all(members_in(meeting, log, stay => stay.from < next <= stay.present_until()))
  }

  members
}
