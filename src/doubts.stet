// Finds the quorums that may be wrong for want of a log from the other side.
//
// A link can be dead for minutes before anyone notices, so a vote is counted again as if each link
// had died as early as the logs allow.
import ./attendance { Span }
import ./chat_log { Place, detection_time }
import ./meeting { Meeting }
import ./motions { Witness }
import ./nicks
import ./polls { Poll }
import ./splits { Departure }
import ./tally

pub data Doubt {
  members: List<Int>,
  noticed: Place,  // Where the log first loses one of them.
}

// `departures` are those of the witness's log.
pub fn about_quorum(meeting: Meeting, poll: Poll, departures: [Departure]) -> Doubt? {
  if poll.outcome is not :decided(:carried | :defeated) { return none }
  witness = poll.motion.witness
  var cuts = Map<Size, Int>(), doubted = Set<Int>(), noticed: Place? = none
  for departure in departures[
    departures.partition_point(earlier => earlier.entry <= witness.from)..
  ] {
    missed = earliest_missed(meeting, witness, departure) else continue
    for number in departure.stays {
      stay = meeting.views[witness.log].stays[number]
      member = meeting.member_in(witness.log, stay) else continue
      if missed >= stay.present_until() or not poll.tally.together.has(member) { continue }
      cuts[number] = missed
      _ = doubted.add(member)
      noticed = noticed else Place { log: witness.log, entry: departure.entry }
    }
  }

  doubt = Doubt { members: doubted.keys().sorted(), noticed: try noticed }
  if has_quorum_without(meeting, poll, cuts, doubted) { none } else { doubt }
}

// The first entry of the vote that those who depart may have missed, if their link had died.
fn earliest_missed(meeting: Meeting, witness: Witness, departure: Departure) -> Int? {
  entries = meeting.timeline.logs[witness.log].entries
  cause = try entries.get(departure.entry)

  // A log may stop long before its keeper is back.
  noticed_at = if cause.event.is_join() { entries[departure.entry - 1].time } else { cause.time }
  first =
    max(witness.from, entries.partition_point(entry => entry.time < noticed_at - detection_time))
  if first > witness.through { return none }

  stays = departure.stays.map(stay => meeting.views[witness.log].stays[stay])
  if cause.event is not :timed_out(_, _) and stays.all(stay => stay.ending is :left) { return none }

  // Those whom irssi leaves unnamed may be on this side, so they say nothing about the link.
  far = stays.filter(stay => stay.ending is :split or not cause.event.is_split())
  heard = far
    .filter_map(stay => if stay.last_heard < departure.entry { stay.last_heard } else { none })
    .max()
  far_nicks = Set.of(far.map(stay => nicks.key(stay.nick)))
  var missed = departure.entry
  while missed > first
      and missed - 1 != heard
      and not is_logged_by(meeting, Place { log: witness.log, entry: missed - 1 }, far_nicks) {
    missed -= 1
  }

  if missed <= witness.through { missed } else { none }
}

// Whether a line is in the log of someone with one of these nicknames.
fn is_logged_by(meeting: Meeting, place: Place, keys: Set<Text>) -> Bool {
  meeting.timeline.lines[meeting.timeline.position(place)].places.any(other => {
    meeting.views[other.log].keeper_at(other.entry) is some(keeper)
      and keys.has(nicks.key(keeper.nick))
  })
}

// `cuts` has an earlier end for some of the witness's stays, which are the doubted members'.
fn has_quorum_without(
  meeting: Meeting,
  poll: Poll,
  cuts: Map<Size, Int>,
  doubted: Set<Int>,
) -> Bool {
  witness = poll.motion.witness
  var across = copy poll.across
  var spans = List<Span>(), overlooked = poll.saw_it_put.difference(doubted), changes = Set<Int>()
  for number, stay in meeting.views[witness.log].stays {
    if stay.from > witness.through or stay.present_until() <= witness.from { continue }
    member = meeting.member_in(witness.log, stay) else continue
    span = Span { member, from: stay.from, until: cuts.get(number) else stay.present_until() }
    if cuts.has(number) and stay.ending is :split { _ = across.add(member) }
    if span.from <= witness.from { _ = overlooked.swap_remove(member) }
    changes.extend([max(span.from, witness.from), span.until])
    spans.push(span)
  }

  rooms = changes.keys()
    .filter(entry => witness.from <= entry <= witness.through)
    .map(entry => attendance.room_at(spans, entry).union(overlooked))
  rules = meeting.rules
  ballots = polls.ballots(witness.remarks(meeting))
  recount = tally.count(
    meeting.roll.members.size, rooms, ballots, rules.proxies, across, rules.quorum, rules.majority,
  )
  recount.verdict is not :no_quorum
}
