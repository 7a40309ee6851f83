// What the secretary should check about the record itself: who is who, and what the logs may miss.
import ./chat_log { ChatLog, Place }
import ./doubts { Doubt }
import ./handovers { FailedAttempt }
import ./meeting { Meeting }
import ./motions { Witness }
import ./nicks
import ./polls { Poll }
import ./presence { Presence }
import ./reconnections
import ./splits
import ./vote_warnings { Warning }

pub fn find(meeting: Meeting, all: [Poll]) -> List<Warning> {
  var general = borrowed_nicknames(meeting) + shared_addresses(meeting) + motions_by_others(meeting)
  for log in 0..meeting.views.size { general += faults_of_log(meeting, log) }
  general += meeting.failed_attempts.map(attempt => describe_attempt(meeting, attempt))

  var warnings = general.map(text => Warning { text })
  departures = List.filled_by(
    meeting.views.size,
    log => splits.departures(meeting.timeline.logs[log], meeting.views[log]),
  )
  doubtful_joins = reconnections.near_each(meeting, all.map(poll => poll.motion.witness))
  for number, poll in all {
    witness = poll.motion.witness
    if witness.end is :closed and not witness.is_unbroken {
      text = "The chair's log has a gap during this vote, and no other log covers it."
      warnings.push(Warning { motion: number, text })
    }

    if poll.outcome is :decided(:no_quorum)
        and not (poll.motion.others + [witness]).any(account => knows_everyone(meeting, account)) {
      text = "No log has a list of who was in the room, so members who kept silent may be missing."
      warnings.push(Warning { motion: number, text })
    }

    if doubts.about_quorum(meeting, poll, departures[witness.log]) is some(doubt) {
      warnings.push(Warning { motion: number, text: describe(meeting, doubt) })
    }

    for join in doubtful_joins[number] {
      text = "Check this vote against the timeline, since a log's keeper reconnected beside a split or a heal ({meeting.timeline.time_and_line(join)})."
      warnings.push(Warning { motion: number, text })
    }
  }

  warnings
}

// Whether the log has had a list of names, and has kept track of everyone since.
fn knows_everyone(meeting: Meeting, witness: Witness) -> Bool {
  entries = meeting.timeline.logs[witness.log].entries[..witness.from]
  at = entries.find_last_where(entry => entry.event is :listed(_) | :unnamed_split)
    else return false
  entries[at].event is :listed(_) and not meeting.views[witness.log].has_gap(at, witness.from)
}

fn borrowed_nicknames(meeting: Meeting) -> List<Text> {
  var texts = List<Text>()
  for number, visitor in meeting.visitors.all {
    identity = meeting.identities[number]
    for at, used in visitor.nick_uses {
      owner = meeting.roll.nick_owner(used.nick) else continue
      if identity == owner { continue }
      who = if at == 0 { "Someone" } else { "Someone who arrived as {visitor.nick_uses[0].nick}" }
      from = if visitor.addresses.is_empty() {
        ""
      } else {
        " from {visitor.addresses.join(" and ")}"
      }

      treatment = if identity is some(member) {
        "They count as {meeting.name(member)}"
      } else {
        "They aren't counted"
      }

      texts.push(
        "{who}{from} used {meeting.name(owner)}'s nickname {used.nick} at {chat_log.clock_time(meeting.timeline.time(used.place))}. {treatment}. {how_to_vouch(meeting, owner, used.place)}"
      )
    }
  }

  texts
}

// Those who came from an address that a member had used, and so were left out for their nickname.
fn shared_addresses(meeting: Meeting) -> List<Text> {
  timeline = meeting.timeline
  own_lines = first_own_lines(meeting)
  var texts = List<Text>(), first_users = Map<Text, (Int, Size)>()  // From which line, and who.
  for number, visitor in meeting.visitors.all {
    if meeting.identities[number] is some(member) {
      for address in visitor.addresses {
        user = (visitor.start_at(address), member)
        edit first = first_users.get_or_insert(address, user)
        if user.0 < first.0 { first = user }
      }

      continue
    }

    arrival = visitor.nick_uses[0]
    address = visitor.addresses.first_where(address => {
      first_users.get(address) is some((start, _)) and start <= timeline.position(arrival.place)
    }) else continue

    line = own_lines.get(number) else panic("a line shows their address")
    is_cited = visitor.nick_uses.any(used => {
      meeting.roll.nick_owner(used.nick) is not none
        and (used.place == arrival.place or used.place == line)
    })

    if is_cited { continue }
    member = first_users[address].1
    texts.push(
      "Someone arrived as {arrival.nick} from {meeting.name(member)}'s address {address} at {chat_log.clock_time(timeline.time(arrival.place))}. They aren't counted. {how_to_vouch(meeting, member, line)}"
    )
  }

  texts
}

// For each visitor who isn't a member, the first line that's about them alone. A voucher needs one,
// and a list of names won't do.
fn first_own_lines(meeting: Meeting) -> Map<Size, Place> {
  timeline = meeting.timeline
  var lines = Map<Size, Place>()
  for log, view in meeting.views {
    for entry, actor in view.actors {
      visitor = meeting.visitors.of(log, view.stays[actor else continue])
      if meeting.identities[visitor] is not none or timeline.logs[log].shares_line(entry) {
        continue
      }

      place = Place { log, entry }
      edit first = lines.get_or_insert(visitor, place)
      if timeline.position(place) < timeline.position(first) { first = place }
    }
  }

  lines
}

fn how_to_vouch(meeting: Meeting, member: Size, place: Place) -> Text {
  "If it was {meeting.name(member)}, add {meeting.timeline.cite(place)} to that member's line in {meeting.roll.file}."
}

fn motions_by_others(meeting: Meeting) -> List<Text> {
  var by_position = Map<Int, Text>()
  for log in 0..meeting.views.size {
    for remark in meeting.remarks(log) {
      :motion(wording) = remark.meaning else continue
      if meeting.is_by_chair(remark) { continue }
      place = meeting.timeline.time_and_line(remark.place)
      text = "Not minuted: a motion by {vote_warnings.speaker(meeting, remark)}, who isn't the chair ({place}): {wording}"
      _ = by_position.get_or_insert(meeting.timeline.position(remark.place), text)
    }
  }

  by_position.keys().sorted().map(position => by_position[position])
}

fn describe_attempt(meeting: Meeting, attempt: FailedAttempt) -> Text {
  reason = match attempt.obstacle {
    :no_right => "{vote_warnings.speaker(meeting, attempt.remark)} had no right to change it"
    :no_such_member(nick) => "no member in the room had the nickname {nick}"
    :chair_in_room(chair) => "{meeting.name(chair)} was in the room"
    :side_not_larger => "that side of the split wasn't the larger"
  }

  "The chair didn't change, since {reason} ({meeting.timeline.time_and_line(attempt.remark.place)})."
}

fn faults_of_log(meeting: Meeting, number: Size) -> List<Text> {
  log = meeting.timeline.logs[number]
  fit = meeting.timeline.fits[number]
  var texts = List<Text>()
  if log.unreadable.first() is some(first) {
    texts.push(
      "Skipped {log.unreadable.size.with_noun("line", "lines")} in no known format, from {log.name}:{first}."
    )
  }

  if fit.is_guess {
    texts.push(
      "{log.name} shares no sentence with the logs before it, so its clock is taken as it stands."
    )
  }

  if fit.disagrees_from is some(entry) {
    place = meeting.timeline.cite(Place { log: number, entry })
    texts.push(
      "The clock seems to jump near {place}, so motions and votes there may appear twice. Cut the log into two files at the jump."
    )
  }

  if meeting.views[number].stays.all(
    stay => not stay.is_keeper or meeting.member_in(number, stay) is none
  ) {
    texts.push(
      "The keeper of {log.name} isn't known to be a member. Is the file named after their nickname?"
    )
  }

  if absence_of_keeper(log, meeting.views[number]) is some((nick, entry)) {
    place = meeting.timeline.cite(Place { log: number, entry })
    texts.push(
      "The keeper of {log.name} is counted as {nick}, who isn't in the room at {place}. Name the log after its keeper's nickname, and cut it into two files wherever they came back under another."
    )
  }

  texts
}

// The first entry that the supposed keeper can't have logged, and their nickname. It's a list of
// names that lacks them, or comes after they've gone and before they're back.
fn absence_of_keeper(log: ChatLog, view: Presence) -> (Str, Size)? {
  for at, entry in log.entries {
    keeper = view.keeper_at(at) else continue
    is_unlisted =
      entry.event is :listed(present) and not present.any(nick => nicks.are_same(nick, keeper.nick))
    has_gone = keeper.from == at
      and keeper.arrival is :found
      and view.actors.get(at - 1) is some(some(last))
      and view.stays[last].is_keeper
    if is_unlisted or has_gone { return (keeper.nick, at) }
  }

  none
}

fn describe(meeting: Meeting, doubt: Doubt) -> Text {
  names = doubt.members.map(member => meeting.name(member)).join(", ")
  place = meeting.timeline.time_and_line(doubt.noticed)
  "The quorum depends on {names}, who said nothing just before the log lost them ({place}). They may have been cut off already. A log from one of them would settle it."
}
