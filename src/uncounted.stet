// Finds every vote, in any log, that isn't in a tally, and says why not.
import ./chat_log { Place }
import ./meeting { Meeting, Remark }
import ./motions { Motion, Witness }
import ./partings { Contact }
import ./tally { Choice }

pub type Reason =
  | not_a_member
  | unseen       // The chair's side doesn't have it.
  | unconfirmed  // No log shows whether the chair saw it.
  | no_vote_open
  | on_a_rival_motion  // It answers a motion that the chair didn't put.

pub data UncountedVote { remark: Remark, choice: Choice, motion: Size?, reason: Reason }

// What a voter takes to be the question, going by a log from their side. A later case is better
// evidence, if several logs have the vote.
type Question = none_known | rival | motion(Size)

table weight(question: Question) -> Int {
  :none_known => 0
  :rival      => 1
  :motion(_)  => 2
}

// Each log's record of a remark. Two logs can have the same words at about the same time and still
// not be recording one remark, if each side of a split has its own holder of the nickname.
fn records_of(meeting: Meeting, remark: Remark) -> List<Place> {
  ours = remark.place
  meeting.timeline.lines[meeting.timeline.position(ours)].places.filter(theirs => {
    meeting.speaker_at(theirs) == remark.member
      and not partings.have_separate_remarks(meeting, Contact { ours, theirs })
  })
}

// What identifies a vote, whichever log it was read from. One line can hold a vote from each side
// of a split, and their first records tell them apart.
data VoteKey { line: Int, first_log: Size, member: Size?, choice: Choice }

spec fn VoteKey.fits(self, meeting: Meeting, log: Int, entry: Int) -> Bool {
  meeting.timeline.line_of(log, entry) == @line
    and meeting.typist_of(log, entry) == @member
    and meeting.choice_at(log, entry) == @choice
}

fn key_of(meeting: Meeting, remark: Remark, choice: Choice) -> VoteKey {
  claim if meeting.has_remark(remark.place.log, remark) and remark.choice() == choice {
    result.fits(meeting, remark.place.log, remark.place.entry)
  }

  line = meeting.timeline.position(remark.place)
  VoteKey { line, first_log: records_of(meeting, remark)[0].log, member: remark.member, choice }
}

fn entry_in(meeting: Meeting, witness: Witness, remark: Remark) -> Size? {
  records_of(meeting, remark).first_where(place => place.log == witness.log)?.entry
}

// A member cast this vote in a witness's log while its motion was open.
spec fn is_counted(meeting: Meeting, motions: [Motion], key: VoteKey) -> Bool {
  key.member is not none and any motion in motions {
    any entry in motion.witness.from + 1..motion.witness.through + 1 {
      key.fits(meeting, motion.witness.log, entry)
    }
  }
}

spec fn is_listed(meeting: Meeting, votes: [UncountedVote], key: VoteKey) -> Bool {
  any vote in votes {
    key.fits(meeting, vote.remark.place.log, vote.remark.place.entry)
      and vote.remark.member == key.member
      and vote.choice == key.choice
  }
}

pub fn find(meeting: Meeting, motions: [Motion]) -> List<UncountedVote> {
  // Every vote in every log is either counted or listed here, as the same line of the timeline,
  // from the same member and with the same choice.
  claim every log in 0..meeting.views.size {
    every entry: Int {
      meeting.choice_at(log, entry) is none or any key: VoteKey {
        key.fits(meeting, log, entry)
          and (is_counted(meeting, motions, key) or is_listed(meeting, result, key))
      }
    }
  }

  // The minutes print a warning under its motion, so that has to exist.
  claim every vote in result { vote.motion is not some(number) or number < motions.size }

  var found = List<UncountedVote>(), heard = Set<VoteKey>()
  for number, motion in motions {
    for remark in motion.witness.remarks(meeting) {
      invariant every key in heard {
        is_counted(meeting, motions, key) or is_listed(meeting, found, key)
      }

      :vote(choice) = remark.meaning else continue
      _ = heard.add(key_of(meeting, remark, choice))
      if remark.member is none {
        found.push(UncountedVote { remark, choice, motion: number, reason: :not_a_member })
      }
    }
  }

  votes = all_votes(meeting, motions)
  for key, (remark, question) in votes {
    invariant every known in heard {
      is_counted(meeting, motions, known) or is_listed(meeting, found, known)
    }

    invariant every known, _ in votes {
      _rest.has(known) or is_counted(meeting, motions, known) or is_listed(meeting, found, known)
    }

    if heard.has(key) { continue }
    (motion, reason) = explain(meeting, motions, remark, question)
    found.push(UncountedVote { remark, choice: key.choice, motion, reason })
  }

  found.sorted_by(vote => meeting.timeline.position(vote.remark.place))
}

type Votes = Map<VoteKey, (Remark, Question)>

spec fn are_keyed(meeting: Meeting, votes: Votes) -> Bool {
  every key, (remark, _) in votes {
    key.fits(meeting, remark.place.log, remark.place.entry) and remark.member == key.member
  }
}

spec fn has_vote(meeting: Meeting, votes: Votes, log: Int, entry: Int) -> Bool {
  meeting.choice_at(log, entry) is none or any key, _ in votes { key.fits(meeting, log, entry) }
}

fn all_votes(meeting: Meeting, motions: [Motion]) -> Votes {
  claim are_keyed(meeting, result)
  claim every log in 0..meeting.views.size {
    every entry: Int { has_vote(meeting, result, log, entry) }
  }

  var votes = Votes()
  for log in 0..meeting.views.size {
    var question = Question.none_known
    remarks = meeting.remarks(log)
    for at, remark in remarks {
      invariant are_keyed(meeting, votes)
      invariant every done in 0..log {
        every entry: Int { has_vote(meeting, votes, done, entry) }
      }

      invariant every done in remarks[..at] { has_vote(meeting, votes, log, done.place.entry) }

      if remark.meaning is :vote(choice) {
        edit known = votes.get_or_insert(key_of(meeting, remark, choice), (remark, question))
        if weight(question) > weight(known.1) { known = (remark, question) }
      } else {
        question = question_after(meeting, motions, remark, question)
      }
    }
  }

  votes
}

fn question_after(
  meeting: Meeting,
  motions: [Motion],
  remark: Remark,
  before: Question,
) -> Question {
  position = meeting.timeline.position(remark.place)
  is_chair = meeting.is_by_chair(remark)
  match remark.meaning {
    :motion(_) if is_chair =>
      :motion(latest_motion(meeting, motions, position) else panic("it's a motion"))
    // With the chair in the room, someone else's motion doesn't displace the open one.
    :motion(_)
      if before is :motion(open)
        and meeting.are_in_one_term(motions[open].witness.opening(), remark.place)
        and entry_in(meeting, motions[open].witness, remark) is not none => before
    :motion(_) => :rival
    :close if is_chair or before is :rival => :none_known
    :handover(_) if before is :motion(_) and meeting.chairs.changes_at(position) => :none_known
    else => before
  }
}

fn latest_motion(meeting: Meeting, motions: [Motion], position: Int) -> Size? {
  put = motions.partition_point(
    motion => meeting.timeline.position(motion.witness.opening()) <= position
  )
  Size.of(put - 1)
}

fn explain(
  meeting: Meeting,
  motions: [Motion],
  remark: Remark,
  question: Question,
) -> (Size?, Reason) {
  position = meeting.timeline.position(remark.place)
  number = match question {
    :rival => return (none, :on_a_rival_motion)
    :motion(open) => open
    // Word of a motion can cross a split by other means, so go by the time.
    :none_known => latest_motion(meeting, motions, position) else return (none, :no_vote_open)
  }

  witness = motions[number].witness
  if witness.end is :chair_changed {
    was_open = meeting.are_in_one_term(witness.opening(), remark.place)
    return (number, if was_open { :unconfirmed } else { :no_vote_open })
  }

  if witness.end is not :closed and question is :motion(_) { return (number, :unconfirmed) }
  is_outside = if entry_in(meeting, witness, remark) is some(entry) {
    not witness.from < entry <= witness.through
  } else {
    question is :none_known and position > meeting.timeline.position(witness.ending())
  }

  if is_outside { return (number, :no_vote_open) }
  (number, if witness.end is :closed { :unseen } else { :unconfirmed })
}
