// Reads the attendance and the votes for a motion out of its witness's log, and counts them.
import ./chat_log { Place }
import ./meeting { Meeting, Remark }
import ./motions { Motion, Witness }
import ./tally { Ballot, Choice, Room, Tally }

pub type Outcome = decided(tally.Verdict) | left_open | out_of_sight

pub data Poll {
  motion: Motion,
  saw_it_put: Room,
  cut_off: Set<Int>,  // The members whom a split had taken from the chair when the vote ended.
  tally: Tally,
  outcome: Outcome,
}

pub fn take_all(meeting: Meeting) -> List<Poll> {
  motions.find(meeting).map(motion => take_poll(meeting, motion))
}

fn take_poll(meeting: Meeting, take motion: Motion) -> Poll {
  // A motion is only carried if it was closed, and had both its quorum and its majority.
  claim if result.outcome is :decided(:carried) {
    result.motion.witness.end is :closed
      and result.tally.together.size >= meeting.rules.quorum
      and result.tally.votes.has_majority(meeting.rules.majority)
  }

  // A member's vote is the last that they typed in the witness's log while the vote was open.
  claim result.motion.witness == old motion.witness
  claim every member, vote in result.tally.votes.by_member {
    is_last_vote(meeting, result.motion.witness, member, vote)
  }

  own_rooms = rooms_during(meeting, motion.witness)
  overlooked = overlooked_members(meeting, motion, own_rooms)
  rooms = own_rooms.map(room => room.union(overlooked))
  remarks = motion.witness.remarks(meeting)
  prove every member in 0..meeting.roll.members.size {
    is_last_vote(meeting, motion.witness, member, last_vote(remarks, member))
  } by {
    last_remark_is_last_entry(meeting, motion.witness, remarks, member)
  }

  counted = tally.count(
    meeting.roll.members.size,
    rooms,
    ballots(remarks),
    meeting.rules.quorum,
    meeting.rules.majority,
  )
  outcome: Outcome = match motion.witness.end {
    :closed => :decided(counted.verdict)
    :left_open => :left_open
    :out_of_sight => :out_of_sight
  }

  cut_off = split_away(meeting, motion.witness.ending(), rooms[rooms.size - 1])
  Poll { motion, saw_it_put: rooms[0], cut_off, tally: counted, outcome }
}

spec fn votes_at(meeting: Meeting, log: Int, entry: Int, member: Int) -> Bool {
  meeting.choice_at(log, entry) is not none and meeting.typist_of(log, entry) == member
}

spec fn is_last_vote(meeting: Meeting, witness: Witness, member: Int, vote: Choice?) -> Bool {
  opaque

  if vote is none {
    return every entry in witness.from + 1..witness.through + 1 {
      not votes_at(meeting, witness.log, entry, member)
    }
  }

  any entry in witness.from + 1..witness.through + 1 {
    meeting.typist_of(witness.log, entry) == member
      and meeting.choice_at(witness.log, entry) == vote
      and every later in entry + 1..witness.through + 1 {
        not votes_at(meeting, witness.log, later, member)
      }
  }
}

spec fn is_vote_by(remark: Remark, member: Int) -> Bool {
  remark.choice() is not none and remark.member == member
}

spec fn last_vote(remarks: [Remark], member: Int) -> Choice? {
  claim (result is none) == every remark in remarks { not is_vote_by(remark, member) }
  claim result is none or any at, remark in remarks {
    remark.member == member
      and remark.choice() == result
      and every later in at + 1..remarks.size { not is_vote_by(remarks[later], member) }
  }

  last = try remarks.last()
  if is_vote_by(last, member) {
    last.choice()
  } else {
    last_vote(remarks[..remarks.size - 1], member)
  }
}

proof fn last_remark_is_last_entry(
  meeting: Meeting,
  witness: Witness,
  remarks: [Remark],
  member: Int,
) {
  require meeting.has_remarks(witness.log, witness.from + 1, witness.through + 1, remarks)
  claim is_last_vote(meeting, witness, member, last_vote(remarks, member))
}

// The members' votes among these remarks.
pub fn ballots(remarks: [Remark]) -> List<Ballot> {
  claim every member: Int {
    tally.last_choice(result, member) == last_vote(remarks, member)
  }

  var found = List<Ballot>()
  for at, remark in remarks {
    invariant every member: Int {
      tally.last_choice(found, member) == last_vote(remarks[..at], member)
    }

    :vote(choice) = remark.meaning else continue
    found.push(Ballot { member: remark.member else continue, choice })
  }

  found
}

// The members in the witness's room when the motion is put, and after each change until it ends.
fn rooms_during(meeting: Meeting, witness: Witness) -> List<Room> {
  var changes = List<(Int, Int, Int)>()  // An entry, a member, and one connection more or fewer.
  for stay in meeting.views[witness.log].stays {
    until = stay.present_until()
    if stay.from > witness.through or until <= max(stay.from, witness.from) { continue }
    member = meeting.member_in(witness.log, stay) else continue
    changes.push((max(stay.from, witness.from), member, 1))
    if until <= witness.through { changes.push((until, member, -1)) }
  }

  changes.sort()
  var rooms = List<Room>(), connections = Map<Int, Int>()
  for at_one_entry in changes.chunks_by(change => change.0) {
    for (_, member, step) in at_one_entry { connections.get_or_insert(member, 0) += step }
    rooms.push(Set.of(connections.filter_map((member, count) => if count > 0 {
      member
    } else {
      none
    })))
  }

  rooms
}

// A log with no list of names only knows of those who speak or move. Returns the members whom
// another log shows with the chair for the whole vote, unless a log from that side saw them go.
fn overlooked_members(meeting: Meeting, motion: Motion, own_rooms: [Room]) -> Set<Int> {
  witness = motion.witness
  var members = Set<Int>(), lost = split_away(meeting, witness.opening(), own_rooms[0])
  if not witness.is_whole() { return members }
  lost_here = copy lost
  close = meeting.timeline.position(witness.ending())
  for other in motion.others {
    if not other.is_whole() or meeting.timeline.position(other.ending()) != close { continue }
    rooms = rooms_during(meeting, other)

    // A chair with a connection on each side of a split can put and close a motion on both.
    lost_there = split_away(meeting, other.opening(), rooms[0])
    if lost_there.has_any(own_rooms[0]) { continue }
    if meeting.keeper_at(other.opening()) is some(keeper) and lost_here.has(keeper) { continue }
    lost.add_all(lost_there)
    members.add_all(rooms[0].filter(member => rooms.all(room => room.has(member))))
  }

  for stay in meeting.views[witness.log].stays {
    if stay.until > witness.from
        and stay.present_until() <= witness.through
        and stay.ending is not :renamed
        and meeting.member_in(witness.log, stay) is some(member) {
      _ = lost.add(member)
    }
  }

  members.difference(lost)
}

// The members who aren't in the room at this entry, and whose latest connection was lost in a
// split.
fn split_away(meeting: Meeting, place: Place, room: Room) -> Set<Int> {
  var members = Set<Int>()
  for stay in meeting.views[place.log].stays {
    if stay.from > place.entry { break }
    member = meeting.member_in(place.log, stay) else continue
    if stay.present_until() <= place.entry and (stay.ending is :split or stay.cut_off is not none) {
      _ = members.add(member)
    } else {
      _ = members.swap_remove(member)
    }
  }

  members.difference(room)
}
