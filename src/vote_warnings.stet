// What the secretary should check about the votes.
import ./chat_log { Place }
import ./meeting { Meeting, Remark }
import ./motions { Motion }
import ./polls { Poll }
import ./tally { Choice, Votes }
import ./uncounted { Reason, UncountedVote }

pub data Warning {
  motion: Size? = none,  // None if it's about the meeting as a whole.
  text: Text,
}

pub fn find(meeting: Meeting, all: [Poll]) -> List<Warning> {
  // Every vote that isn't counted gets a warning.
  claim every vote in uncounted.find(meeting, all.map(poll => poll.motion)) {
    any warning in result {
      warning.motion == vote.motion and warning.text == describe(meeting, vote)
    }
  }

  left_out = uncounted.find(meeting, all.map(poll => poll.motion))
  var warnings =
    left_out.map(vote => Warning { motion: vote.motion, text: describe(meeting, vote) })
  for number, poll in all {
    unseen = left_out.filter(vote => vote.motion == number and vote.reason is :unseen)
    var texts = changed_votes(meeting, poll) + crossed_votes(meeting, poll.motion)
    if effect_of(meeting, poll, unseen) is some(effect) { texts.insert(0, effect) }
    for text in take texts { warnings.push(Warning { motion: number, text }) }
  }

  warnings + unclear_votes(meeting, all)
}

table circumstance(reason: Reason) -> Str {
  :not_a_member      => "but isn't known to be a member"
  :unseen            => "where the chair couldn't see it"
  :unconfirmed       => "but no log shows that the chair saw it"
  :no_vote_open      => "when no vote was open"
  :on_a_rival_motion => "on a motion that the chair didn't put"
}

table stance(choice: Choice) -> Str {
  :yes     => "voted for"
  :no      => "voted against"
  :abstain => "abstained"
}

fn describe(meeting: Meeting, vote: UncountedVote) -> Text {
  "Not counted: {speaker(meeting, vote.remark)} {stance(vote.choice)}, {circumstance(vote.reason)} ({meeting.timeline.time_and_line(vote.remark.place)})."
}

pub fn speaker(meeting: Meeting, remark: Remark) -> Text {
  if remark.member is some(member) { meeting.name(member) } else { "someone named {remark.nick}" }
}

// Says whether the unseen members' votes would have turned the majority. It never touches the
// quorum, since they were on another side.
fn effect_of(meeting: Meeting, poll: Poll, unseen: [UncountedVote]) -> Text? {
  if poll.outcome is not :decided(:carried | :defeated) { return none }
  if unseen.all(vote => vote.remark.member is none) { return none }

  var remarks = poll.motion.witness.remarks(meeting) + unseen.map(vote => vote.remark)
  remarks.sort_by_int(remark => meeting.timeline.position(remark.place))
  votes = Votes.of(meeting.roll.members.size, polls.ballots(remarks), meeting.rules.proxies)
  majority = meeting.rules.majority
  effect = if votes.has_majority(majority) == poll.tally.votes.has_majority(majority) {
    "which wouldn't change the result"
  } else {
    "which WOULD CHANGE THE RESULT"
  }

  "With the votes that the chair couldn't see, it would be {votes.total(:yes)} for and {votes.total(:no)} against, {effect}."
}

// Lag can give each log its own order for a vote and the close, and only the chair's order counts.
fn crossed_votes(meeting: Meeting, motion: Motion) -> List<Text> {
  if motion.witness.is_chairs or motion.witness.end is not :closed { return [] }
  timeline = meeting.timeline
  motion.witness.remarks(meeting).filter_map(remark => {
    if remark.meaning is not :vote(_) { return none }
    name = meeting.name(try remark.member)
    outside = motion.others.filter_map(other => {
      entry = try timeline.entry_in(other.log, timeline.position(remark.place))
      is_outside = entry < other.from or (other.end is :closed and entry > other.through)
      if is_outside { Place { log: other.log, entry } } else { none }
    })

    "{name}'s vote is counted, but another log has it outside the vote ({timeline.time_and_line(try outside.first())}). Only the chair's log can show whether it came in time."
  })
}

fn changed_votes(meeting: Meeting, poll: Poll) -> List<Text> {
  var texts = List<Text>(), earlier = Map<Size, Choice>()
  for remark in poll.motion.witness.remarks(meeting) {
    member = remark.member else continue
    :vote(choice) = remark.meaning else continue
    if earlier.get(member) is some(before) and before != choice {
      texts.push(
        "{meeting.name(member)} changed their vote, and the last one stands ({meeting.timeline.time_and_line(remark.place)})."
      )
    }

    earlier[member] = choice
  }

  texts
}

// What a member may have meant as a vote, in any log that had a motion open.
fn unclear_votes(meeting: Meeting, all: [Poll]) -> List<Warning> {
  timeline = meeting.timeline
  openings = all.map(poll => timeline.position(poll.motion.witness.opening()))
  var found = Map<(Int, Size), Warning>()  // By line and member.
  for log in 0..meeting.views.size {
    var open: Size? = none
    for remark in meeting.remarks(log) {
      member = remark.member else continue
      line = timeline.position(remark.place)
      match remark.meaning {
        :motion(_) if meeting.is_by_chair(remark) => open = openings.find(line)
        :close if meeting.is_by_chair(remark) => open = none
        :unclear_vote
            if open is some(number)
              and meeting.are_in_one_term(all[number].motion.witness.opening(), remark.place) => {
          text = "Not counted: {meeting.name(member)} began a sentence with a voting word ({timeline.time_and_line(remark.place)})."
          _ = found.get_or_insert((line, member), Warning { motion: open, text })
        }
        else => {}
      }
    }
  }

  found.keys().sorted().map(key => found[key])
}
