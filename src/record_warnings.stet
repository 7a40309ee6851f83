// What the secretary should check about the record itself: who is who, and what the logs may miss.
import ./chat_log { Place }
import ./meeting { Meeting }
import ./motions { Witness }
import ./polls { Poll }
import ./splits { Departure }
import ./vote_warnings { Warning }

pub fn find(meeting: Meeting, all: [Poll]) -> List<Warning> {
  var general = borrowed_nicknames(meeting) + motions_by_others(meeting)
  for log in 0..meeting.views.size { general += faults_of_log(meeting, log) }

  var warnings = general.map(text => Warning { text })
  departures = List.filled_by(
    meeting.views.size,
    log => splits.departures(meeting.timeline.logs[log], meeting.views[log]),
  )
  for number, poll in all {
    witness = poll.motion.witness
    if witness.end is :closed and not witness.is_unbroken {
      text = "The chair's log has a gap during this vote, and no other log covers it."
      warnings.push(Warning { motion: number, text })
    }

    if poll.outcome is :decided(:no_quorum)
        and not (poll.motion.others + [witness]).any(account => knows_everyone(meeting, account)) {
      text = "No log has a list of who was in the room, so members who kept silent may be missing."
      warnings.push(Warning { motion: number, text })
    }

    if shaky_quorum(meeting, poll, departures[witness.log]) is some(text) {
      warnings.push(Warning { motion: number, text })
    }
  }

  warnings
}

// Whether the log has had a list of names, and has kept track of everyone since.
fn knows_everyone(meeting: Meeting, witness: Witness) -> Bool {
  entries = meeting.timeline.logs[witness.log].entries[..witness.from]
  at = entries.find_last_where(entry => entry.event is :listed(_) | :unnamed_split)
    else return false
  entries[at].event is :listed(_) and not meeting.views[witness.log].has_gap(at, witness.from)
}

fn borrowed_nicknames(meeting: Meeting) -> List<Text> {
  var texts = List<Text>()
  for number, visitor in meeting.visitors.all {
    identity = meeting.identities[number]
    for at, used in visitor.nick_uses {
      owner = meeting.roll.nick_owner(used.nick) else continue
      if identity == owner { continue }
      who = if at == 0 { "Someone" } else { "Someone who arrived as {visitor.nick_uses[0].nick}" }
      from = if visitor.addresses.is_empty() {
        ""
      } else {
        " from {visitor.addresses.join(" and ")}"
      }

      treatment = if identity is some(member) {
        "They count as {meeting.name(member)}"
      } else {
        "They aren't counted"
      }

      name = meeting.name(owner)
      texts.push(
        "{who}{from} used {name}'s nickname {used.nick} at {chat_log.clock_time(meeting.timeline.time(used.place))}. {treatment}. If it was {name}, add {meeting.timeline.cite(used.place)} to that member's line in {meeting.roll.file}."
      )
    }
  }

  texts
}

fn motions_by_others(meeting: Meeting) -> List<Text> {
  var by_position = Map<Int, Text>()
  for log in 0..meeting.views.size {
    for remark in meeting.remarks(log) {
      :motion(wording) = remark.meaning else continue
      if remark.member == meeting.rules.chair { continue }
      place = meeting.timeline.time_and_line(remark.place)
      text = "Not minuted: a motion by {vote_warnings.speaker(meeting, remark)}, who isn't the chair ({place}): {wording}"
      _ = by_position.get_or_insert(meeting.timeline.position(remark.place), text)
    }
  }

  by_position.keys().sorted().map(position => by_position[position])
}

fn faults_of_log(meeting: Meeting, number: Size) -> List<Text> {
  log = meeting.timeline.logs[number]
  fit = meeting.timeline.fits[number]
  var texts = List<Text>()
  if log.unreadable.first() is some(first) {
    texts.push(
      "Skipped {log.unreadable.size.with_noun("line", "lines")} in no known format, from {log.name}:{first}."
    )
  }

  if fit.is_guess {
    texts.push(
      "{log.name} shares no sentence with the logs before it, so its clock is taken as it stands."
    )
  }

  if fit.disagrees_from is some(entry) {
    place = meeting.timeline.cite(Place { log: number, entry })
    texts.push(
      "The clock seems to jump near {place}, so motions and votes there may appear twice. Cut the log into two files at the jump."
    )
  }

  if meeting.views[number].stays.all(
    stay => not stay.is_keeper or meeting.member_in(number, stay) is none
  ) {
    texts.push(
      "The keeper of {log.name} isn't known to be a member. Is the file named after their nickname?"
    )
  }

  texts
}

// With no log from the other side, a split that's noticed just after a vote may have begun before
// it.
fn shaky_quorum(meeting: Meeting, poll: Poll, departures: [Departure]) -> Text? {
  if poll.outcome is not :decided(:carried | :defeated) { return none }
  witness = poll.motion.witness
  entries = meeting.timeline.logs[witness.log].entries
  for departure in departures[
    departures.partition_point(earlier => earlier.entry <= witness.through)..
  ] {
    noticed = try entries.get(departure.entry)
    if noticed.time > entries[witness.through].time + chat_log.detection_time { break }
    stays = departure.stays.map(stay => meeting.views[witness.log].stays[stay])
    if stays.all(stay => stay.ending is :left)
        or stays.any(stay => witness.from < stay.last_heard < departure.entry) {
      continue
    }

    gone = Set.of(stays.filter_map(stay => meeting.member_in(witness.log, stay)))
    is_confirmed = poll.motion.others.any(other => {
      other.end is :closed
        and meeting.keeper_at(other.opening()) is some(keeper)
        and gone.has(keeper)
    })

    silent = poll.tally.together.filter(
      member => gone.has(member) and poll.tally.votes.by_member[member] is none
    )
    if not is_confirmed and poll.tally.together.size - silent.size < meeting.rules.quorum {
      place = meeting.timeline.time_and_line(Place { log: witness.log, entry: departure.entry })
      names = silent.map(member => meeting.name(member)).join(", ")
      return "The quorum depends on {names}, who said nothing and were lost to the log soon after ({place}). They may have been cut off already. A log from one of them would settle it."
    }
  }

  none
}
