// Writes the draft minutes, as plain text.
import printf
import ./chat_log { Place }
import ./meeting { Meeting }
import ./nicks
import ./polls { Outcome, Poll }
import ./record_warnings
import ./splits
import ./tally { Choice, Votes }
import ./vote_warnings

const page_width = 80
const continuation = "      "

pub fn write(meeting: Meeting) -> Text {
  all = polls.take_all(meeting)
  var page = Page {}
  write_preamble(edit page, meeting)
  write_attendance(edit page, meeting)
  write_changes(edit page, meeting)
  write_splits(edit page, meeting)
  warnings = vote_warnings.find(meeting, all) + record_warnings.find(meeting, all)
  for at, poll in all {
    write_motion(edit page, meeting, at + 1, poll)
    for warning in warnings {
      if warning.motion == at { page.item("! {warning.text}") }
    }
  }

  if all.is_empty() { page.heading("The logs show no motion put by the chair.") }
  general = warnings.filter(warning => warning.motion is none)
  if not general.is_empty() { page.heading("OTHER WARNINGS") }
  for warning in general { page.item("! {warning.text}") }
  page.text
}

fn write_preamble(edit page: Page, meeting: Meeting) {
  rules = meeting.rules
  page.heading("DRAFT MINUTES: {rules.title}")
  page.item("Chair: {meeting.name(rules.chair)}")
  if rules.deputy is some(deputy) { page.item("Deputy: {meeting.name(deputy)}") }
  page.item("Quorum: {rules.quorum} of {meeting.roll.members.size.with_noun("member", "members")}")
  page.item("Majority: {rules.majority.describe()} of the votes for and against")
  holders = rules.proxies.holders
  if not holders.is_empty() {
    page.list(
      "Proxies",
      holders.keys().sorted().map(giver => marked(meeting, giver, holders[giver])),
    )
  }

  page.heading("LOGS")
  for number, log in meeting.timeline.logs {
    first = meeting.timeline.time(Place { log: number, entry: 0 })
    last = meeting.timeline.time(meeting.timeline.last_of(number))
    clock = if number == 0 {
      "all times are by its clock"
    } else {
      clock_error(meeting.timeline.fits[number].offset)
    }

    page.item("{log.name}: {chat_log.clock_time(first)} to {chat_log.clock_time(last)} ({clock})")
  }
}

// Whole days are left out, since most logs have no dates.
fn clock_error(offset: Int) -> Text {
  error = chat_log.nearest_time(-offset, 0)
  if error == 0 { return "its clock agrees" }
  "its clock is {chat_log.clock_time(error.abs())} {if error > 0 { "ahead" } else { "behind" }}"
}

fn write_attendance(edit page: Page, meeting: Meeting) {
  var used = List.filled(meeting.roll.members.size, Map<Text, Text>()), others = List<Text>()
  for number, visitor in meeting.visitors.all {
    if meeting.identities[number] is some(member) {
      for known in visitor.nick_uses {
        _ = used[member].get_or_insert(nicks.key(known.nick), known.nick)
      }
    } else {
      others.push(visitor.nick_uses.map(known => known.nick).join("/"))
    }
  }

  page.heading("ATTENDANCE")
  var absent = List<Text>()
  for member, nicknames in used {
    if nicknames.is_empty() {
      absent.push(meeting.name(member))
    } else {
      page.item("{meeting.name(member)}, as {nicknames.values().join(", ")}")
    }
  }

  page.list("Members not seen", absent)
  page.list("Others, not counted", Set.of(others).keys())
}

fn write_changes(edit page: Page, meeting: Meeting) {
  if not meeting.chairs.changes.is_empty() { page.heading("CHANGES OF CHAIR") }
  for change in meeting.chairs.changes {
    (from, to) = (meeting.name(change.from), meeting.name(change.to))
    deed = if change.is_takeover {
      "{to} took the chair from {from}"
    } else {
      "{from} handed the chair to {to}"
    }

    page.item("{deed} ({meeting.timeline.time_and_line(change.place)}).")
  }
}

fn write_splits(edit page: Page, meeting: Meeting) {
  found = splits.list(meeting.timeline, meeting.views)
  if not found.is_empty() { page.heading("SPLITS, FROM EACH SIDE THAT HAS A LOG") }
  for split in found {
    var label = "At {meeting.timeline.time_and_line(split.noticed)}"
    if split.began is some(place) {
      label += ", but out of touch from {meeting.timeline.time_and_line(place)}"
    }

    page.item(label)
    page.list("Lost", split.lost, indent: "    ")
  }
}

table result_of(outcome: Outcome) -> Str {
  :decided(:carried)   => "CARRIED"
  :decided(:defeated)  => "DEFEATED"
  :decided(:no_quorum) => "NOT DECIDED, for lack of a quorum"
  :left_open           => "UNKNOWN, since no log shows the chair closing the vote"
  :out_of_sight        => "UNKNOWN, since no log stayed with the chair until the vote was closed"
  :chair_changed       => "UNKNOWN, since the chair changed before it was closed"
}

claim every outcome: Outcome {
  result_of(outcome).starts_with("CARRIED") == (outcome is :decided(:carried))
}

fn write_motion(edit page: Page, meeting: Meeting, number: Int, poll: Poll) {
  witness = poll.motion.witness
  page.heading("MOTION {number}: {poll.motion.wording}")
  page.item("Result: {result_of(poll.outcome)}")
  if not meeting.chairs.changes.is_empty() {
    page.item("Chair: {meeting.name(meeting.chair_at(witness.opening()))}")
  }

  page.item("Put: {meeting.timeline.time_and_line(witness.opening())}")
  label = if witness.end is :closed { "Closed" } else { "Followed until" }
  page.item("{label}: {meeting.timeline.time_and_line(witness.ending())}")
  if not witness.is_chairs {
    page.item("As seen from the chair's side, and not in the chair's own log")
  }

  page.list("Could see it put", names(meeting, member => poll.saw_it_put.has(member)))
  cut_off = names(meeting, member => poll.cut_off.has(member))
  if not cut_off.is_empty() { page.list("Cut off from the chair by the end", cut_off) }
  page.list(
    "Toward the quorum of {meeting.rules.quorum}",
    poll.tally.together.map(member => marked(meeting, member, poll.tally.counted_through(member))),
  )
  for choice in Choice.all {
    page.list(choice.heading, voters(meeting, poll.tally.votes, choice))
  }
}

fn voters(meeting: Meeting, votes: Votes, choice: Choice) -> List<Text> {
  // Every name that's listed is a voter's, with the mark if the vote is by proxy.
  claim every name in result {
    any member, vote in votes.by_member {
      vote == choice and name == marked(meeting, member, votes.holders[member])
    }
  }

  claim result.size == votes.total(choice)

  var found = List<Text>()
  for member, vote in votes.by_member {
    if vote == choice { found.push(marked(meeting, member, votes.holders[member])) }
  }

  found
}

// A member's name, with that of whoever acts for them by proxy.
fn marked(meeting: Meeting, member: Int, holder: Size?) -> Text {
  claim holder is not some(other) or result == "{meeting.name(member)} (by {meeting.name(other)})"
  claim holder is not none or result == meeting.name(member)

  name = meeting.name(member)
  if holder is some(other) { "{name} (by {meeting.name(other)})" } else { name }
}

fn names(meeting: Meeting, is_wanted: fn(Int) -> Bool) -> List<Text> {
  var found = List<Text>()
  for number, member in meeting.roll.members {
    if is_wanted(number) { found.push(member.name) }
  }

  found
}

// All text goes through `fill`, so nothing from a log can send codes to the terminal.
type Page { text: Text = "" }

fn Page.heading(edit self, heading: Str) {
  if not @text.is_empty() { @text.add("\n") }
  @fill("", heading.words().list())
}

fn Page.item(edit self, item: Str) { @fill("  ", item.words().list()) }

// No name is broken across lines.
fn Page.list(edit self, label: Str, items: [Text], indent: Str = "  ") {
  if items.is_empty() { return @fill(indent, ["{label}: none"]) }
  var pieces: List<Text> = ["{label} ({items.size}):"]
  for at, item in items {
    pieces.push(if at + 1 < items.size { "{item}," } else { item })
  }

  @fill(indent, pieces.map(piece => piece[..]))
}

// Continuation lines are indented furthest, so a long motion can't imitate a line of the minutes.
fn Page.fill(edit self, indent: Str, pieces: [Str]) {
  var width = 0
  for at, piece in pieces {
    safe = printf.replace_control_chars(piece)
    if at == 0 {
      @text.add(indent)
      width = indent.size
    } else if width + 1 + safe.char_count() > page_width {
      @text.add("\n{continuation}")
      width = continuation.size
    } else {
      @text.add(" ")
      width += 1
    }

    @text.add(safe)
    width += safe.char_count()
  }

  @text.add("\n")
}
