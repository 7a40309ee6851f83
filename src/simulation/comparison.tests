// Rebuilds a simulated meeting from its logs, and compares it with what really happened. What's
// expected is counted here, from the network's own record, and never by the program's code.
import ../chat_log
import ../meeting { Meeting }
import ../minutes
import ../polls { Poll }
import ../printed
import ../roll
import ../rules
import ../tally { Choice, Verdict }
import ./network { Network, Setup, TrueMotion }

// `absentees` are more members, who never come.
pub fn rebuilt(
  truth: Network,
  lists_addresses: Bool = true,
  only_log: Str? = none,
  absentees: [Text] = [],
  more_rules: Str = "",
) -> Meeting {
  var lines = (network.member_nicks + absentees).map(nick => if lists_addresses {
    "{nick}: {nick}, {nick}@home"
  } else {
    "{nick}: {nick}"
  })

  listings = if lists_addresses { truth.listings } else { truth.listings + truth.nickname_listings }
  for (member, item) in listings { lines[member].add(", {item}") }
  members = roll.parse("members", lines.join("\n"))
  deputy = network.member_nicks[network.deputy]
  agreed = "chair: ada\ndeputy: {deputy}\nquorum: {network.quorum}\n{more_rules}"
  given = truth.logs().filter(((name, _)) => only_log is not some(wanted) or name == wanted)
  logs = given.map(((name, text)) => chat_log.parse(name, text))
  meeting.rebuild(members, rules.parse("rules", agreed, members), logs)
}

pub table word_for(choice: Choice) -> Str {
  :yes     => "+1"
  :no      => "-1"
  :abstain => "+0"
}

fn expect_true_tally(poll: Poll, motion: TrueMotion) {
  for member, vote in poll.tally.votes.by_member {
    expect (vote.map(choice => word_for(choice)) else "") == (motion.votes.get(member) else "")
  }

  expect motion.rooms.any(room => poll.tally.together.all(member => room.has(member)))
}

fn expect_true_account(poll: Poll, motion: TrueMotion) {
  expect poll.motion.wording == motion.wording
  if motion.is_overtaken {
    expect poll.outcome is :chair_changed
    if not motion.saw_it_all.is_empty() { expect_true_tally(poll, motion) }
    return
  }

  if motion.chair_dropped_out and poll.outcome is :decided(_) {
    // The chair's log resumes after its gap, and can't show who stayed through that.
    expect poll.motion.witness.is_chairs and not poll.motion.witness.is_unbroken
    expect_true_tally(poll, motion)
    expect poll.tally.together.size <= true_attendance(motion)
    return
  }

  if motion.saw_it_all.is_empty() {
    expect poll.outcome is not :decided(_)
    return
  }

  expect poll.saw_it_put == motion.rooms[0]
  expect_true_tally(poll, motion)
  expect poll.tally.together.size == true_attendance(motion)
  expect poll.outcome == :decided(true_verdict(motion))
}

pub fn true_attendance(motion: TrueMotion) -> Int {
  gathered = motion.rooms.map(room => {
    room.count(member => motion.votes.has(member) or motion.rooms.all(other => other.has(member)))
  })

  gathered.max() else panic("a motion has a room")
}

pub fn true_verdict(motion: TrueMotion) -> Verdict {
  if true_attendance(motion) < network.quorum { return :no_quorum }
  is_won =
    motion.votes.count((_, word) => word == "+1") > motion.votes.count((_, word) => word == "-1")
  if is_won { :carried } else { :defeated }
}

// What a reader sees under each motion that some log followed to its close, and that no other is
// given a result.
fn expect_true_printing(found: Meeting, truth: Network) {
  page = printed.unwrapped(minutes.write(found))
  expect untimed_lines(page, [" the chair to ", " the chair from "]) == truth.changes
  expect untimed_lines(page, ["The chair didn't change"]) == truth.failed_attempts
  for motion in truth.motions {
    section = printed.motion_section(page, motion.wording) else continue
    expect (section[1] == "Chair: {network.member_nicks[motion.chair]}") != truth.changes.is_empty()
    if motion.is_overtaken {
      expect section[0] == "Result: UNKNOWN, since the chair changed before it was closed"
      continue
    }

    if motion.saw_it_all.is_empty() {
      expect motion.chair_dropped_out or section[0].starts_with("Result: UNKNOWN")
      continue
    }

    expect section[0] == "Result: {printed_result(true_verdict(motion))}"
    toward = "Toward the quorum of {network.quorum} ({true_attendance(motion)}):"
    expect section.any(line => line.starts_with(toward))
    printed.expect_voters(section, word => {
      voters = motion.votes.keys().sorted().filter(member => motion.votes[member] == word)
      voters.map(member => network.member_nicks[member])
    })
  }
}

// The lines that have any of these phrases, without the times in what they cite.
fn untimed_lines(page: Str, phrases: [Str]) -> List<Text> {
  page.lines().filter_map(line => {
    if not phrases.any(phrase => line.contains(phrase)) { return none }
    (text, cited) = line.trim().cut_last('(')
    "{text}({try (try cited).cut(' ').1}"
  })
}

table printed_result(verdict: Verdict) -> Str {
  :carried   => "CARRIED"
  :defeated  => "DEFEATED"
  :no_quorum => "NOT DECIDED, for lack of a quorum"
}

// The printed warnings of votes that weren't counted, each under the line that it cites.
fn reports_in(found: Meeting) -> Map<Text, Text> {
  var reports = Map<Text, Text>()
  for item in printed.unwrapped(minutes.write(found)).lines() {
    report = item.strip_prefix("  ! Not counted: ") else continue
    line = (report.cut_last(' ').1 else panic("a report cites a line")).trim_suffix(").")
    expect not reports.has(line)
    reports[line] = report
  }

  reports
}

table stance(word: Str) -> Str {
  "+1" => "voted for"
  "-1" => "voted against"
  else => "abstained"
}

pub type Misreport = missing | repeated | needless | misworded

// The minutes should report each logged vote that the chair didn't count, once. They should report
// no other, unless no log followed its motion.
pub fn misreports(found: Meeting, truth: Network) -> List<(Misreport, Text)> {
  var reports = reports_in(found), faults = List<(Misreport, Text)>()
  for vote in truth.votes {
    line = vote.records.first() else continue
    var own = List<Text>()
    for record in vote.records {
      if reports.swap_remove(record) is some(report) { own.push(report) }
    }

    speaker = if vote.member is some(member) { network.member_nicks[member] } else { "someone" }
    if not own.all(text => text.starts_with("{speaker} ") and text.contains(stance(vote.word))) {
      faults.push((:misworded, line))
    }

    if own.size > 1 { faults.push((:repeated, line)) }
    if vote.member is none or vote.motion is none {
      if own.is_empty() { faults.push((:missing, line)) }
    } else if vote.motion is some(open) and not truth.motions[open].saw_it_all.is_empty() {
      if not own.is_empty() { faults.push((:needless, line)) }
    }
  }

  faults + reports.keys().map(line => (Misreport.needless, line))
}

pub fn expect_true_meeting(seed: u64, setup: Setup) {
  truth = Network.run(seed, 120, setup)
  found = rebuilt(truth, lists_addresses: not setup.addresses_vary)
  all = polls.take_all(found)
  logged = truth.motions.filter(motion => not motion.saw_it_put.is_empty())
  expect all.size == logged.size
  for at, poll in all { expect_true_account(poll, logged[at]) }
  expect_true_printing(found, truth)
  expect misreports(found, truth) == []
}

// The harder case: irssi shows only minutes, and the membership list has only nicknames.
pub fn expect_true_motions(seed: u64) {
  truth = Network.run(seed, 120, Setup { has_chairs_log: true, irssi_shows_seconds: false })
  found = rebuilt(truth, lists_addresses: false)
  all = polls.take_all(found)
  expect all.size == truth.motions.size
  for at, poll in all { expect_true_account(poll, truth.motions[at]) }
  expect misreports(found, truth) == []
}

// Without its joins and its list of names, the chair's log may miss silent members, but no more.
pub fn expect_true_votes(seed: u64) {
  truth = Network.run(seed, 120, Setup { has_chairs_log: true, chairs_log_is_an_excerpt: true })
  found = rebuilt(truth)
  all = polls.take_all(found)
  expect all.size == truth.motions.size
  for at, poll in all {
    motion = truth.motions[at]
    expect_true_tally(poll, motion)
    expect motion.rooms[0].has_all(poll.saw_it_put)
  }

  expect misreports(found, truth) == []
}

// No result rests on a vote or a member that the chair didn't have. That has to hold even where the
// logs can't show every detail.
pub fn expect_sound_results(found: Meeting, truth: Network) {
  for poll in polls.take_all(found) {
    if poll.outcome is not :decided(_) { continue }
    motion = truth.motions.first_where(motion => motion.wording == poll.motion.wording)
      else panic("nobody put this motion")
    expect_true_tally(poll, motion)
    if poll.outcome is :decided(:carried) { expect true_verdict(motion) == :carried }
  }
}

pub fn expect_rightful_chairs(seed: u64, setup: Setup) {
  truth = Network.run(seed, 120, setup)
  found = rebuilt(truth)
  for change in found.chairs.changes {
    attempt = truth.attempts.first_where(
      attempt => attempt.records.has(found.timeline.cite(change.place))
    ) else panic("nobody typed this")
    expect attempt.named == change.to
    expect not change.is_takeover or not (attempt.room.has(change.from) or attempt.is_smaller)
  }
}

pub fn expect_doubts(seed: u64, setup: Setup) {
  truth = Network.run(seed, 120, setup)
  found = rebuilt(truth, only_log: "ada.log")
  page = minutes.write(found)
  for at, poll in polls.take_all(found) {
    // Once the only log has had a gap, nicknames may have changed hands unseen.
    if found.views[0].has_gap(0, poll.motion.witness.through) { break }
    motion = truth.motions[at]
    if true_verdict(motion) is not :no_quorum { continue }
    section = printed.motion_section(page, motion.wording) else panic("the chair logs every motion")
    if section.has("Result: CARRIED") or section.has("Result: DEFEATED") {
      expect section.any(line => line.starts_with("! The quorum depends on"))
    }
  }
}

// The lines that a motion's warnings cite as reconnections to check.
pub fn reconnections_under(page: Str, motion: TrueMotion) -> List<Text> {
  section = printed.motion_section(page, motion.wording) else return []
  section.filter_map(line => {
    cited = try line.strip_prefix("! Check this vote against the timeline")
    "{(try cited.cut_last(' ').1).trim_suffix(").")}"
  })
}

pub fn expect_reconnections(seed: u64, leaves_ghosts: Bool) {
  setup = Setup { has_chairs_log: true, keepers_disconnect: true, leaves_ghosts }
  truth = Network.run(seed, 120, setup)
  page = minutes.write(rebuilt(truth))
  for motion in truth.motions {
    near = truth.reconnections.filter(back => {
      motion.put_at - 300 <= back.time
        and (motion.closed_at is not some(closed) or back.time <= closed + 300)
    })

    // A log may take other joins for a heal too, but only a real reconnection is ever cited.
    cited = reconnections_under(page, motion)
    expect cited == near.map(back => back.record).filter(record => cited.has(record))
    for back in near {
      if truth.upheavals.any(time => (time - back.time).abs() <= 120) {
        expect cited.has(back.record)
      }
    }
  }
}

// Every log is complete, irssi's show only minutes, and lag spreads out the joins of a heal.
pub fn stormy(max_sides: Int) -> Setup {
  Setup {
    has_chairs_log: true,
    irssi_shows_seconds: false,
    max_lag: 2,
    max_sides,
    splits_often: true,
  }
}

// The joins and renames that any log is given from another.
pub fn given_arrivals(seed: u64, setup: Setup) -> List<Text> {
  rebuilt(Network.run(seed, 120, setup)).timeline.logs.flat_map(log => {
    log.entries.filter_map(entry => {
      if entry.copied_from is none or entry.event.arrival() is none { return none }
      "{log.name}: {entry.event.describe()}"
    })
  })
}

// How a motion's room or quorum can be wrong about one member.
pub type Miscount = added | dropped

pub fn miscounts(seed: u64, setup: Setup, only_log: Str? = none) -> List<Miscount> {
  truth = Network.run(seed, 120, setup)
  var found = List<Miscount>()
  for poll in polls.take_all(rebuilt(truth, only_log: only_log)) {
    motion = truth.motions.first_where(motion => motion.wording == poll.motion.wording)
      else panic("nobody put this motion")
    together = Set.of(poll.tally.together)
    if not motion.rooms[0].has_all(poll.saw_it_put)
        or not motion.rooms.any(room => room.has_all(together)) {
      _ = found.push_unique(:added)
    }

    stayers = motion.rooms[0].filter(member => motion.rooms.all(room => room.has(member)))
    if poll.outcome is :decided(_) and not together.has_all(stayers) {
      _ = found.push_unique(:dropped)
    }
  }

  found
}
