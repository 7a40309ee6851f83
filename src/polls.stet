// Reads the attendance and the votes for a motion out of its witness's log, and counts them.
import ./chat_log { Place }
import ./meeting { Meeting, Remark }
import ./motions { Motion, Witness }
import ./tally { Ballot, Room, Tally }

pub type Outcome = decided(tally.Verdict) | left_open | out_of_sight

pub data Poll {
  motion: Motion,
  saw_it_put: Room,
  cut_off: Set<Int>,  // The members whom a split had taken from the chair when the vote ended.
  tally: Tally,
  outcome: Outcome,
}

pub fn take_all(meeting: Meeting) -> List<Poll> {
  motions.find(meeting).map(motion => take_poll(meeting, motion))
}

fn take_poll(meeting: Meeting, take motion: Motion) -> Poll {
  // A motion is only carried if it was closed, and had both its quorum and its majority.
  claim if result.outcome is :decided(:carried) {
    result.motion.witness.end is :closed
      and result.tally.together.size >= meeting.rules.quorum
      and result.tally.votes.has_majority(meeting.rules.majority)
  }

  own_rooms = rooms_during(meeting, motion.witness)
  overlooked = overlooked_members(meeting, motion, own_rooms)
  rooms = own_rooms.map(room => room.union(overlooked))
  counted = tally.count(
    meeting.roll.members.size,
    rooms,
    ballots(motion.witness.remarks),
    meeting.rules.quorum,
    meeting.rules.majority,
  )
  outcome: Outcome = match motion.witness.end {
    :closed => :decided(counted.verdict)
    :left_open => :left_open
    :out_of_sight => :out_of_sight
  }

  cut_off = split_away(meeting, motion.witness.ending(), rooms[rooms.size - 1])
  Poll { motion, saw_it_put: rooms[0], cut_off, tally: counted, outcome }
}

// The members' votes among these remarks.
pub fn ballots(remarks: [Remark]) -> List<Ballot> {
  remarks.filter_map(remark => {
    :vote(choice) = remark.meaning else return none
    Ballot { member: try remark.member, choice }
  })
}

// The members in the witness's room when the motion is put, and after each change until it ends.
fn rooms_during(meeting: Meeting, witness: Witness) -> List<Room> {
  var changes = List<(Int, Int, Int)>()  // An entry, a member, and one connection more or fewer.
  for stay in meeting.views[witness.log].stays {
    until = stay.present_until()
    if stay.from > witness.through or until <= max(stay.from, witness.from) { continue }
    member = meeting.member_in(witness.log, stay) else continue
    changes.push((max(stay.from, witness.from), member, 1))
    if until <= witness.through { changes.push((until, member, -1)) }
  }

  changes.sort()
  var rooms = List<Room>(), connections = Map<Int, Int>()
  for at_one_entry in changes.chunks_by(change => change.0) {
    for (_, member, step) in at_one_entry { connections.get_or_insert(member, 0) += step }
    rooms.push(Set.of(connections.filter_map((member, count) => if count > 0 {
      member
    } else {
      none
    })))
  }

  rooms
}

// A log with no list of names only knows of those who speak or move. Returns the members whom
// another log shows with the chair for the whole vote, unless a log from that side saw them go.
fn overlooked_members(meeting: Meeting, motion: Motion, own_rooms: [Room]) -> Set<Int> {
  witness = motion.witness
  var members = Set<Int>(), lost = split_away(meeting, witness.opening(), own_rooms[0])
  if not witness.is_whole() { return members }
  lost_here = copy lost
  close = meeting.timeline.position(witness.ending())
  for other in motion.others {
    if not other.is_whole() or meeting.timeline.position(other.ending()) != close { continue }
    rooms = rooms_during(meeting, other)

    // A chair with a connection on each side of a split can put and close a motion on both.
    lost_there = split_away(meeting, other.opening(), rooms[0])
    if lost_there.has_any(own_rooms[0]) { continue }
    if meeting.keeper_at(other.opening()) is some(keeper) and lost_here.has(keeper) { continue }
    lost.add_all(lost_there)
    members.add_all(rooms[0].filter(member => rooms.all(room => room.has(member))))
  }

  for stay in meeting.views[witness.log].stays {
    if stay.until > witness.from
        and stay.present_until() <= witness.through
        and stay.ending is not :renamed
        and meeting.member_in(witness.log, stay) is some(member) {
      _ = lost.add(member)
    }
  }

  members.difference(lost)
}

// The members who aren't in the room at this entry, and whose latest connection was lost in a
// split.
fn split_away(meeting: Meeting, place: Place, room: Room) -> Set<Int> {
  var members = Set<Int>()
  for stay in meeting.views[place.log].stays {
    if stay.from > place.entry { break }
    member = meeting.member_in(place.log, stay) else continue
    if stay.present_until() <= place.entry and (stay.ending is :split or stay.cut_off is not none) {
      _ = members.add(member)
    } else {
      _ = members.swap_remove(member)
    }
  }

  members.difference(room)
}
