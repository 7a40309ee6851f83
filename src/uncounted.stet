// Finds every vote, in any log, that isn't in a tally, and says why not.
import ./chat_log { Place }
import ./meeting { Meeting, Remark }
import ./motions { Motion, Witness }
import ./tally { Choice }

pub type Reason =
  | not_a_member
  | unseen       // The chair's side doesn't have it.
  | unconfirmed  // No log shows whether the chair saw it.
  | no_vote_open
  | on_a_rival_motion  // It answers a motion that the chair didn't put.

pub data UncountedVote { remark: Remark, choice: Choice, motion: Size?, reason: Reason }

// What a voter takes to be the question, going by a log from their side. A later case is better
// evidence, if several logs have the vote.
type Question = none_known | rival | motion(Size)

table weight(question: Question) -> Int {
  :none_known => 0
  :rival      => 1
  :motion(_)  => 2
}

// Each log's record of a remark. Two logs can have the same words at about the same time and still
// not be recording one remark, if each side of a split has its own holder of the nickname.
fn records_of(meeting: Meeting, remark: Remark) -> List<Place> {
  ours = remark.place
  meeting.timeline.lines[meeting.timeline.position(ours)].places.filter(theirs => {
    meeting.speaker_at(theirs) == remark.member
      and not is_split_from(meeting, ours, theirs)
      and not is_split_from(meeting, theirs, ours)
  })
}

fn is_split_from(meeting: Meeting, ours: Place, theirs: Place) -> Bool {
  view = meeting.views[ours.log]
  keeper = meeting.views[theirs.log].keeper_at(theirs.entry) else panic("a message has a keeper")
  has_keeper = view.holder(keeper.nick, ours.entry) is some(stay)
    and meeting.member_in(ours.log, view.stays[stay]) == meeting.member_in(theirs.log, keeper)
  meeting.timeline.follows_split(ours, theirs.log)
    and (not has_keeper or lacks_previous_message(meeting, ours, theirs.log))
}

// A keeper's second connection can look like their return. But after a heal, both logs have every
// message.
fn lacks_previous_message(meeting: Meeting, ours: Place, other: Size) -> Bool {
  timeline = meeting.timeline
  earlier = timeline.logs[ours.log].entries[..ours.entry]
  at = earlier.find_last_where(entry => entry.event is :said(_, _) or entry.event.is_join())
    else return false
  not earlier[at].event.is_join()
    and timeline.entry_in(other, timeline.positions[ours.log][at]) is none
}

// A remark is known by its first record, whichever log it was read from.
fn key_of(meeting: Meeting, remark: Remark) -> Place { records_of(meeting, remark)[0] }

fn entry_in(meeting: Meeting, witness: Witness, remark: Remark) -> Size? {
  records_of(meeting, remark).first_where(place => place.log == witness.log)?.entry
}

pub fn find(meeting: Meeting, motions: [Motion]) -> List<UncountedVote> {
  var found = List<UncountedVote>(), heard = Set<Place>()
  for number, motion in motions {
    for remark in motion.witness.remarks(meeting) {
      :vote(choice) = remark.meaning else continue
      _ = heard.add(key_of(meeting, remark))
      if remark.member is none {
        found.push(UncountedVote { remark, choice, motion: number, reason: :not_a_member })
      }
    }
  }

  for key, (remark, question) in all_votes(meeting, motions) {
    :vote(choice) = remark.meaning else panic("these are votes")
    if heard.has(key) { continue }
    (motion, reason) = explain(meeting, motions, remark, question)
    found.push(UncountedVote { remark, choice, motion, reason })
  }

  found.sorted_by(vote => meeting.timeline.position(vote.remark.place))
}

fn all_votes(meeting: Meeting, motions: [Motion]) -> Map<Place, (Remark, Question)> {
  var votes = Map<Place, (Remark, Question)>()
  for log in 0..meeting.views.size {
    var question = Question.none_known
    for remark in meeting.remarks(log) {
      if remark.meaning is :vote(_) {
        edit known = votes.get_or_insert(key_of(meeting, remark), (remark, question))
        if weight(question) > weight(known.1) { known = (remark, question) }
      } else {
        question = question_after(meeting, motions, remark, question)
      }
    }
  }

  votes
}

fn question_after(
  meeting: Meeting,
  motions: [Motion],
  remark: Remark,
  before: Question,
) -> Question {
  position = meeting.timeline.position(remark.place)
  is_chair = remark.member == meeting.rules.chair
  match remark.meaning {
    :motion(_) if is_chair =>
      :motion(latest_motion(meeting, motions, position) else panic("it's a motion"))
    // With the chair in the room, someone else's motion doesn't displace the open one.
    :motion(_)
      if before is :motion(open) and entry_in(meeting, motions[open].witness, remark) is not none =>
        before
    :motion(_) => :rival
    :close if is_chair or before is :rival => :none_known
    else => before
  }
}

fn latest_motion(meeting: Meeting, motions: [Motion], position: Int) -> Size? {
  put = motions.partition_point(
    motion => meeting.timeline.position(motion.witness.opening()) <= position
  )
  Size.of(put - 1)
}

fn explain(
  meeting: Meeting,
  motions: [Motion],
  remark: Remark,
  question: Question,
) -> (Size?, Reason) {
  position = meeting.timeline.position(remark.place)
  number = match question {
    :rival => return (none, :on_a_rival_motion)
    :motion(open) => open
    // Word of a motion can cross a split by other means, so go by the time.
    :none_known => latest_motion(meeting, motions, position) else return (none, :no_vote_open)
  }

  witness = motions[number].witness
  if witness.end is not :closed and question is :motion(_) { return (number, :unconfirmed) }
  is_outside = if entry_in(meeting, witness, remark) is some(entry) {
    not witness.from < entry <= witness.through
  } else {
    question is :none_known and position > meeting.timeline.position(witness.ending())
  }

  if is_outside { return (number, :no_vote_open) }
  (number, if witness.end is :closed { :unseen } else { :unconfirmed })
}
