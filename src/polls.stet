// Reads the attendance and the votes for a motion out of its witness's log, and counts them.
import ./attendance
import ./far_side
import ./losses
import ./meeting { Meeting, Remark }
import ./motions { Motion, Witness }
import ./tally { Ballot, Choice, Room, Tally }

pub type Outcome = decided(tally.Verdict) | left_open | out_of_sight | chair_changed

pub data Poll {
  motion: Motion,
  saw_it_put: Room,
  cut_off: Set<Int>,  // The members whom a split or a dead link had taken, when the vote ended.
  across: Set<Int>,   // If there are proxies, those who were across a split at any time in it.
  tally: Tally,
  outcome: Outcome,
}

pub fn take_all(meeting: Meeting) -> List<Poll> {
  motions.find(meeting).map(motion => take_poll(meeting, motion))
}

fn take_poll(meeting: Meeting, take motion: Motion) -> Poll {
  // A motion is only carried if it was closed, and had both its quorum and its majority.
  claim if result.outcome is :decided(:carried) {
    result.motion.witness.end is :closed
      and result.tally.together.size >= meeting.rules.quorum
      and result.tally.votes.has_majority(meeting.rules.majority)
  }

  // No vote has a result unless it was closed.
  claim if result.outcome is :decided(_) { result.motion.witness.end is :closed }

  // Nor is one that was closed ever denied the result that it earned.
  claim if result.motion.witness.end is :closed {
    has_quorum = result.tally.together.size >= meeting.rules.quorum
    (result.outcome is :decided(:no_quorum)) != has_quorum
      and (result.outcome is :decided(:carried))
        == (has_quorum and result.tally.votes.has_majority(meeting.rules.majority))
      and result.outcome is :decided(_)
  }

  // A member's own vote is the last that they typed in the witness's log while the vote was open.
  claim result.tally.votes.by_member.size == meeting.roll.members.size
  claim result.motion.witness == old motion.witness
  claim every member in 0..meeting.roll.members.size {
    is_last_vote(meeting, result.motion.witness, member, result.tally.votes.own(member))
  }

  // A member who typed none has their holder's, if the rules name one, and no other.
  claim result.tally.votes.follow_holders()
  claim every member, holder in result.tally.votes.holders {
    holder
      == if result.tally.votes.own(member) is none {
        meeting.rules.proxies.holders.get(member)
      } else {
        none
      }
  }

  // All who make the quorum were on the chair's side at one moment, or else their holders were, and
  // the witness hadn't lost the givers themselves to a split.
  claim any room: Room {
    Witness { log, from, through, .. } = old motion.witness
    attendance.is_one_side(meeting, old motion, room) and every member in result.tally.together {
      room.has(member)
        or (result.tally.counted_through(member) is some(holder)
          and room.has(holder)
          and not losses.is_lost_to_split(meeting, log, member, from, through))
    }
  }

  rooms = attendance.rooms_with_chair(meeting, motion)
  remarks = motion.witness.remarks(meeting)
  prove every member in 0..meeting.roll.members.size {
    is_last_vote(meeting, motion.witness, member, last_vote(remarks, member))
  } by {
    last_remark_is_last_entry(meeting, motion.witness, remarks, member)
  }

  across = if meeting.rules.proxies.holders.is_empty() {
    Set<Int>()
  } else {
    far_side.during(meeting, motion)
  }

  counted = tally.count(
    meeting.roll.members.size,
    rooms,
    ballots(remarks),
    meeting.rules.proxies,
    across,
    meeting.rules.quorum,
    meeting.rules.majority,
  )
  outcome: Outcome = match motion.witness.end {
    :closed => :decided(counted.verdict)
    :left_open => :left_open
    :out_of_sight => :out_of_sight
    :chair_changed => :chair_changed
  }

  cut_off = attendance.cut_off_from(meeting, motion.witness.ending(), rooms[rooms.size - 1])
  Poll { motion, saw_it_put: rooms[0], cut_off, across, tally: counted, outcome }
}

spec fn votes_at(meeting: Meeting, log: Int, entry: Int, member: Int) -> Bool {
  meeting.choice_at(log, entry) is not none and meeting.typist_of(log, entry) == member
}

spec fn is_last_vote(meeting: Meeting, witness: Witness, member: Int, vote: Choice?) -> Bool {
  opaque

  if vote is none {
    return every entry in witness.from + 1..witness.through + 1 {
      not votes_at(meeting, witness.log, entry, member)
    }
  }

  any entry in witness.from + 1..witness.through + 1 {
    meeting.typist_of(witness.log, entry) == member
      and meeting.choice_at(witness.log, entry) == vote
      and every later in entry + 1..witness.through + 1 {
        not votes_at(meeting, witness.log, later, member)
      }
  }
}

spec fn is_vote_by(remark: Remark, member: Int) -> Bool {
  remark.choice() is not none and remark.member == member
}

spec fn last_vote(remarks: [Remark], member: Int) -> Choice? {
  claim (result is none) == every remark in remarks { not is_vote_by(remark, member) }
  claim result is none or any at, remark in remarks {
    remark.member == member
      and remark.choice() == result
      and every later in at + 1..remarks.size { not is_vote_by(remarks[later], member) }
  }

  last = try remarks.last()
  if is_vote_by(last, member) {
    last.choice()
  } else {
    last_vote(remarks[..remarks.size - 1], member)
  }
}

proof fn last_remark_is_last_entry(
  meeting: Meeting,
  witness: Witness,
  remarks: [Remark],
  member: Int,
) {
  require meeting.has_remarks(witness.log, witness.from + 1, witness.through + 1, remarks)
  claim is_last_vote(meeting, witness, member, last_vote(remarks, member))
}

// The members' votes among these remarks.
pub fn ballots(remarks: [Remark]) -> List<Ballot> {
  claim every member: Int {
    tally.last_choice(result, member) == last_vote(remarks, member)
  }

  var found = List<Ballot>()
  for remark in remarks {
    :vote(choice) = remark.meaning else continue
    found.push(Ballot { member: remark.member else continue, choice })
  }

  found
}
