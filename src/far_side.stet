// Who seems to be on another side of a split, going by the rooms of logs that run there, or that
// stopped there. These are guesses, which are only tested. A log's own losses are in losses.stet.
import ./chat_log { Place }
import ./exits
import ./losses
import ./meeting { Meeting }
import ./motions { Motion, Witness }
import ./nicks
import ./partings
import ./presence { Stay }

// The members who are across a split from the chair at some time during a vote.
pub fn during(meeting: Meeting, motion: Motion) -> Set<Int> {
  claim every member: Int {
    Witness { log, from, through, .. } = motion.witness
    if losses.is_lost_to_split(meeting, log, member, from, through) { result.has(member) }
  }

  witness = motion.witness
  put = witness.opening()
  others = motion.others.map(other => other.opening())
  lost_there = losses.lost_by_others(meeting, put, others, other => {
    losses.lost_to_splits(meeting, other, other.entry)
  })

  losses.lost_to_splits(meeting, put, witness.through)
    .union(lost_there)
    .union(seen_elsewhere(meeting, meeting.timeline.lines[meeting.timeline.position(put)].places))
    .union(arriving_elsewhere(meeting, witness))
}

// The members who turn up in another log during a vote, where the witness can't see it. If the logs
// are known to be apart, that goes by the time, since a join can be taken for the one at the heal.
fn arriving_elsewhere(meeting: Meeting, witness: Witness) -> Set<Int> {
  timeline = meeting.timeline
  (put, end) = (witness.opening(), witness.ending())
  var members = Set<Int>()
  for log in 0..meeting.views.size {
    members.add_all(members_in(meeting, log, stay => {
      if stay.present_until() <= stay.from { return false }
      arrival = Place { log, entry: stay.from }
      if stay.from > 0
          and timeline.follows_split(Place { log, entry: stay.from - 1 }, witness.log) {
        return timeline.time(put) <= timeline.time(arrival) <= timeline.time(end)
      }

      line = timeline.position(arrival)
      timeline.position(put) < line < timeline.position(end)
        and timeline.entry_in(witness.log, line) is none
    }))
  }

  members
}

fn members_in(meeting: Meeting, log: Size, is_wanted: fn(Stay) -> Bool) -> Set<Int> {
  Set.of(meeting.views[log].stays.filter_map(stay => {
    if is_wanted(stay) { Int(try meeting.member_in(log, stay)) } else { none }
  }))
}

// The members in the rooms of the logs that have none of these records of a message. Nothing else
// shows a split to someone who connects during it.
pub fn seen_elsewhere(meeting: Meeting, records: [Place]) -> Set<Int> {
  timeline = meeting.timeline
  var members = Set<Int>()
  for log, view in meeting.views {
    if records.any(place => place.log == log) { continue }
    next = timeline.slot_in(log, records[0])
    entries = timeline.logs[log].entries
    last = entries[..next].find_last_where(entry => entry.event is not :interrupted) else continue
    if next < entries.size and view.keepers[last] is not none and not view.has_gap(last, next) {
      members.add_all(members_in(meeting, log, stay => stay.from < next <= stay.present_until()))
    } else {
      members.add_all(left_elsewhere(meeting, Place { log, entry: last }, records))
    }
  }

  members
}

// The members in the last room of a log that stopped here, if that was across a split from these
// records, and no heal has come between. A log has no more lines once its side falls quiet.
fn left_elsewhere(meeting: Meeting, stop: Place, records: [Place]) -> Set<Int> {
  // A keeper's own quit ends every stay, but the others are still there.
  has_quit = meeting.views[stop.log].keepers[stop.entry] is none
  room = meeting.views[stop.log].stays.filter(stay => {
    stay.from <= stop.entry
      and (stay.present_until() > stop.entry
        or (has_quit and stay.present_until() == stop.entry and stay.ending is :lost))
  })

  nicknames = Set.of(room.filter_map(stay => {
    (Int(try meeting.member_in(stop.log, stay)), nicks.key(stay.nick))
  }))

  members = Set.of(nicknames.keys().map(used => used.0))
  if not records.any(near => partings.stopped_across_split(meeting, stop, members, near))
      or records.any(near => has_healed(meeting, stop, nicknames, near)) {
    return Set()
  }

  line = meeting.timeline.position(records[0])
  Set.of(room.filter_map(stay => {
    if exits.has_left(meeting, stop.log, stay, line) { return none }
    Int(try meeting.member_in(stop.log, stay))
  }))
}

// Whether the near log shows a heal that brings anyone from a stopped log's last room, which has
// these members under these nicknames. If it isn't waiting for any of them, it can't tell a heal
// from an ordinary join.
fn has_healed(meeting: Meeting, stop: Place, room: Set<(Int, Text)>, near: Place) -> Bool {
  members = Set.of(room.keys().map(used => used.0))
  from = meeting.timeline.slot_in(near.log, partings.last_apart(meeting, stop, near.log))
  may_be_heal = meeting.timeline.heals_by(Place { ..near, entry: max(from - 1, 0) }, near.entry)
    or not losses.lost_to_splits(meeting, near, near.entry).has_any(members)
  meeting.views[near.log].stays.any(stay => {
    member = meeting.member_in(near.log, stay) else return false
    from <= stay.from <= near.entry
      and if losses.is_return(meeting, near.log, stay) {
        members.has(member)
      } else {
        may_be_heal and stay.arrival is not :renamed and room.has((member, nicks.key(stay.nick)))
      }
  })
}
