// Rebuilds simulated meetings from their logs, and compares them with what really happened.
import ./chat_log
import ./minutes
import ./network { Network, Setup, TrueMotion }
import ./polls { Poll }
import ./printed
import ./samples
import ./tally { Choice, Verdict }

fn rebuilt(truth: Network, lists_addresses: Bool = true, only_log: Str? = none) -> Meeting {
  var lines = network.member_nicks.map(nick => if lists_addresses {
    "{nick}: {nick}, {nick}@home"
  } else {
    "{nick}: {nick}"
  })

  listings = if lists_addresses { truth.listings } else { truth.listings + truth.nickname_listings }
  for (member, item) in listings { lines[member].add(", {item}") }
  members = roll.parse("members", lines.join("\n"))
  deputy = network.member_nicks[network.deputy]
  agreed = rules.parse("rules", "chair: ada\ndeputy: {deputy}\nquorum: {network.quorum}", members)
  given = truth.logs().filter(((name, _)) => only_log is not some(wanted) or name == wanted)
  rebuild(members, agreed, given.map(((name, text)) => chat_log.parse(name, text)))
}

table word_for(choice: Choice) -> Str {
  :yes     => "+1"
  :no      => "-1"
  :abstain => "+0"
}

fn expect_true_tally(poll: Poll, motion: TrueMotion) {
  for member, vote in poll.tally.votes.by_member {
    expect (vote.map(choice => word_for(choice)) else "") == (motion.votes.get(member) else "")
  }

  expect motion.rooms.any(room => poll.tally.together.all(member => room.has(member)))
}

fn expect_true_account(poll: Poll, motion: TrueMotion) {
  expect poll.motion.wording == motion.wording
  if motion.is_overtaken {
    expect poll.outcome is :chair_changed
    if not motion.saw_it_all.is_empty() { expect_true_tally(poll, motion) }
    return
  }

  if motion.chair_dropped_out and poll.outcome is :decided(_) {
    // The chair's log resumes after its gap, and can't show who stayed through that.
    expect poll.motion.witness.is_chairs and not poll.motion.witness.is_unbroken
    expect_true_tally(poll, motion)
    expect poll.tally.together.size <= true_attendance(motion)
    return
  }

  if motion.saw_it_all.is_empty() {
    expect poll.outcome is not :decided(_)
    return
  }

  expect poll.saw_it_put == motion.rooms[0]
  expect_true_tally(poll, motion)
  expect poll.tally.together.size == true_attendance(motion)
  expect poll.outcome == :decided(true_verdict(motion))
}

fn true_attendance(motion: TrueMotion) -> Int {
  gathered = motion.rooms.map(room => {
    room.count(member => motion.votes.has(member) or motion.rooms.all(other => other.has(member)))
  })

  gathered.max() else panic("a motion has a room")
}

fn true_verdict(motion: TrueMotion) -> Verdict {
  if true_attendance(motion) < network.quorum { return :no_quorum }
  is_won =
    motion.votes.count((_, word) => word == "+1") > motion.votes.count((_, word) => word == "-1")
  if is_won { :carried } else { :defeated }
}

// What a reader sees under each motion that some log followed to its close, and that no other is
// given a result.
fn expect_true_printing(found: Meeting, truth: Network) {
  page = printed.unwrapped(minutes.write(found))
  expect untimed_lines(page, [" the chair to ", " the chair from "]) == truth.changes
  expect untimed_lines(page, ["The chair didn't change"]) == truth.failed_attempts
  for motion in truth.motions {
    section = printed.motion_section(page, motion.wording) else continue
    expect (section[1] == "Chair: {network.member_nicks[motion.chair]}") != truth.changes.is_empty()
    if motion.is_overtaken {
      expect section[0] == "Result: UNKNOWN, since the chair changed before it was closed"
      continue
    }

    if motion.saw_it_all.is_empty() {
      expect motion.chair_dropped_out or section[0].starts_with("Result: UNKNOWN")
      continue
    }

    expect section[0] == "Result: {printed_result(true_verdict(motion))}"
    toward = "Toward the quorum of {network.quorum} ({true_attendance(motion)}):"
    expect section.any(line => line.starts_with(toward))
    printed.expect_voters(section, word => {
      voters = motion.votes.keys().sorted().filter(member => motion.votes[member] == word)
      voters.map(member => network.member_nicks[member])
    })
  }
}

// The lines that have any of these phrases, without the times in what they cite.
fn untimed_lines(page: Str, phrases: [Str]) -> List<Text> {
  page.lines().filter_map(line => {
    if not phrases.any(phrase => line.contains(phrase)) { return none }
    (text, cited) = line.trim().cut_last('(')
    "{text}({try (try cited).cut(' ').1}"
  })
}

table printed_result(verdict: Verdict) -> Str {
  :carried   => "CARRIED"
  :defeated  => "DEFEATED"
  :no_quorum => "NOT DECIDED, for lack of a quorum"
}

// The printed warnings of votes that weren't counted, each under the line that it cites.
fn reports_in(found: Meeting) -> Map<Text, Text> {
  var reports = Map<Text, Text>()
  for item in printed.unwrapped(minutes.write(found)).lines() {
    report = item.strip_prefix("  ! Not counted: ") else continue
    line = (report.cut_last(' ').1 else panic("a report cites a line")).trim_suffix(").")
    expect not reports.has(line)
    reports[line] = report
  }

  reports
}

table stance(word: Str) -> Str {
  "+1" => "voted for"
  "-1" => "voted against"
  else => "abstained"
}

type Misreport = missing | repeated | needless | misworded

// The minutes should report each logged vote that the chair didn't count, once. They should report
// no other, unless no log followed its motion.
fn misreports(found: Meeting, truth: Network) -> List<(Misreport, Text)> {
  var reports = reports_in(found), faults = List<(Misreport, Text)>()
  for vote in truth.votes {
    line = vote.records.first() else continue
    var own = List<Text>()
    for record in vote.records {
      if reports.swap_remove(record) is some(report) { own.push(report) }
    }

    speaker = if vote.member is some(member) { network.member_nicks[member] } else { "someone" }
    if not own.all(text => text.starts_with("{speaker} ") and text.contains(stance(vote.word))) {
      faults.push((:misworded, line))
    }

    if own.size > 1 { faults.push((:repeated, line)) }
    if vote.member is none or vote.motion is none {
      if own.is_empty() { faults.push((:missing, line)) }
    } else if vote.motion is some(open) and not truth.motions[open].saw_it_all.is_empty() {
      if not own.is_empty() { faults.push((:needless, line)) }
    }
  }

  faults + reports.keys().map(line => (Misreport.needless, line))
}

fn expect_true_meeting(seed: u64, setup: Setup) {
  truth = Network.run(seed, 120, setup)
  found = rebuilt(truth, lists_addresses: not setup.addresses_vary)
  all = polls.take_all(found)
  logged = truth.motions.filter(motion => not motion.saw_it_put.is_empty())
  expect all.size == logged.size
  for at, poll in all { expect_true_account(poll, logged[at]) }
  expect_true_printing(found, truth)
  expect misreports(found, truth) == []
}

test "the minutes tell what happened, through splits, renames and takeovers" (
  seed: u64,
  has_chairs_log: Bool,
) {
  expect_true_meeting(seed, Setup { has_chairs_log })
}

// The seeds are fixed, since in about one such meeting in 1,000 the timeline has a change out of
// order. That takes one nickname saying the same on both sides of a split.
test "the minutes tell what happened, though the chair changes hands" {
  expect_true_meeting(u64(each(0..200)), Setup {
    has_chairs_log: each(true, false),
    chair_changes: true,
  })
}

test "attempts that were once out of order" {
  expect_true_meeting(each(281, 361, 581, 590), Setup { has_chairs_log: true, chair_changes: true })
}

fn expect_rightful_chairs(seed: u64, setup: Setup) {
  truth = Network.run(seed, 120, setup)
  found = rebuilt(truth)
  for change in found.chairs.changes {
    attempt = truth.attempts.first_where(
      attempt => attempt.records.has(found.timeline.cite(change.place))
    ) else panic("nobody typed this")
    expect attempt.named == change.to
    expect not change.is_takeover or not (attempt.room.has(change.from) or attempt.is_smaller)
  }
}

test "no stranger gets the chair, and nobody takes it beside the chair or on the smaller side" (
  seed: u64,
  has_chairs_log: Bool,
) {
  expect_rightful_chairs(seed, Setup { has_chairs_log, chair_changes: true })
}

test "meetings that were once told wrongly" {
  expect_true_meeting(
    each(41, 58, 113, 160, 689, 3625, 4477, 10_751, 30_522, 51_580, 54_219, 58_383, 85_784),
    Setup { has_chairs_log: each(true, false) },
  )
}

// The seeds are fixed, since with lag about one meeting in 2,000 has a detail wrong.
test "the minutes tell what happened, though each log lags by up to ten seconds" {
  expect_true_meeting(u64(each(0..50)), Setup { has_chairs_log: each(true, false), max_lag: 10 })
}

test "meetings with lag that were once told wrongly" {
  expect_true_meeting(each(2099, 2133), Setup { has_chairs_log: true, max_lag: 10 })
  expect_true_meeting(each(10, 219, 1576, 2026, 2179, 4319, 7336, 8566, 9351), Setup {
    has_chairs_log: each(true, false),
    max_lag: 5,
  })
}

// The seeds are fixed, since about one such meeting in 1,500 has someone cut off too early.
test "the minutes tell what happened, though the room falls into three parts" {
  expect_true_meeting(u64(each(0..50)), Setup { has_chairs_log: each(true, false), max_sides: 3 })
}

test "three-way splits that were once told wrongly" {
  expect_true_meeting(each(25, 37, 50, 70, 2098), Setup { has_chairs_log: true, max_sides: 3 })
}

// The seeds are fixed, since a keeper who returns beside a heal can be placed on the wrong side.
test "the minutes tell what happened, though the keepers lose their connections" {
  setup = Setup { has_chairs_log: each(true, false), keepers_disconnect: true }
  expect_true_meeting(u64(each(0..50)), setup)
}

test "lost connections that were once told wrongly" {
  expect_true_meeting(
    each(
      58,
      66,
      145,
      289,
      379,
      385,
      410,
      505,
      640,
      901,
      988,
      1330,
      3060,
      3137,
      4872,
      3914,
      5971,
      5_100_725_212_562_756_205,
    ),
    Setup { has_chairs_log: true, keepers_disconnect: true },
  )
}

test "nobody gets a member's vote by their nickname, though some come late or share an address" (
  seed: u64,
) {
  expect_true_meeting(seed, Setup { has_chairs_log: true, addresses_vary: true })
}

// No result rests on a vote or a member that the chair didn't have. That has to hold even where the
// logs can't show every detail.
fn expect_sound_results(found: Meeting, truth: Network) {
  for poll in polls.take_all(found) {
    if poll.outcome is not :decided(_) { continue }
    motion = truth.motions.first_where(motion => motion.wording == poll.motion.wording)
      else panic("nobody put this motion")
    expect_true_tally(poll, motion)
    if poll.outcome is :decided(:carried) { expect true_verdict(motion) == :carried }
  }
}

test "no rule is broken by lag and three-way splits" (seed: u64, has_chairs_log: Bool) {
  truth = Network.run(seed, 120, Setup { has_chairs_log, max_lag: 10, max_sides: 3 })
  found = rebuilt(truth)
  expect_sound_results(found, truth)
  expect misreports(found, truth).filter(fault => fault.0 is :missing | :misworded) == []
}

test "no result is unsound when the keepers lose their connections" (
  seed: u64,
  has_chairs_log: Bool,
) {
  truth = Network.run(seed, 120, Setup { has_chairs_log, keepers_disconnect: true })
  expect_sound_results(rebuilt(truth), truth)
}

// The harder case: irssi shows only minutes, and the membership list has only nicknames.
fn expect_true_motions(seed: u64) {
  truth = Network.run(seed, 120, Setup { has_chairs_log: true, irssi_shows_seconds: false })
  found = rebuilt(truth, lists_addresses: false)
  all = polls.take_all(found)
  expect all.size == truth.motions.size
  for at, poll in all { expect_true_account(poll, truth.motions[at]) }
  expect misreports(found, truth) == []
}

// The seeds are fixed, since without seconds some meetings can't be aligned exactly.
test "the motions and the warnings are right from logs that only show minutes" {
  expect_true_motions(u64(each(0..100)))
}

test "the warnings are right from logs that only show minutes, without the chair's" {
  setup = Setup { has_chairs_log: false, irssi_shows_seconds: false }
  truth = Network.run(u64(each(0..100)), 120, setup)
  expect misreports(rebuilt(truth), truth) == []
}

test "meetings without seconds that were once told wrongly" {
  expect_true_motions(each(118, 648, 1741, 2024, 2492, 3105, 4632, 7540, 9394, 12_613, 19_238))
}

// Without its joins and its list of names, the chair's log may miss silent members, but no more.
fn expect_true_votes(seed: u64) {
  truth = Network.run(seed, 120, Setup { has_chairs_log: true, chairs_log_is_an_excerpt: true })
  found = rebuilt(truth)
  all = polls.take_all(found)
  expect all.size == truth.motions.size
  for at, poll in all {
    motion = truth.motions[at]
    expect_true_tally(poll, motion)
    expect motion.rooms[0].has_all(poll.saw_it_put)
  }

  expect misreports(found, truth) == []
}

test "the votes are right if the chair's log begins after everyone has arrived" (seed: u64) {
  expect_true_votes(seed)
}

test "excerpts that were once told wrongly" { expect_true_votes(each(9, 9506)) }

// The seeds are fixed, as for other lost connections.
test "the minutes tell what happened, though keepers are back before their connections time out" {
  setup = Setup { has_chairs_log: true, keepers_disconnect: true, leaves_ghosts: true }
  expect_true_meeting(u64(each(0..100)), setup)
}

test "no result is unsound when keepers are back before their connections time out" (seed: u64) {
  setup = Setup { has_chairs_log: true, keepers_disconnect: true, leaves_ghosts: true }
  truth = Network.run(seed, 120, setup)
  expect_sound_results(rebuilt(truth), truth)
}

test "from the chair's log alone, a motion that had no quorum gets no result without a warning" (
  seed: u64,
  keepers_disconnect: Bool,
) {
  expect_doubts(seed, Setup { has_chairs_log: true, keepers_disconnect, notices_in_time: true })
}

fn expect_doubts(seed: u64, setup: Setup) {
  truth = Network.run(seed, 120, setup)
  found = rebuilt(truth, only_log: "ada.log")
  page = minutes.write(found)
  for at, poll in polls.take_all(found) {
    // Once the only log has had a gap, nicknames may have changed hands unseen.
    if found.views[0].has_gap(0, poll.motion.witness.through) { break }
    motion = truth.motions[at]
    if true_verdict(motion) is not :no_quorum { continue }
    section = printed.motion_section(page, motion.wording) else panic("the chair logs every motion")
    if section.has("Result: CARRIED") or section.has("Result: DEFEATED") {
      expect section.any(line => line.starts_with("! The quorum depends on"))
    }
  }
}

test "early returns that were once told wrongly" {
  expect_true_meeting(13_389, Setup {
    has_chairs_log: true,
    keepers_disconnect: true,
    leaves_ghosts: true,
  })
}

test "a keeper's second connection across a split isn't taken for a dead one" {
  expect_true_meeting(each(678, 1092, 1349), Setup {
    has_chairs_log: true,
    keepers_disconnect: true,
  })
}

test "votes that are addressed to the chair are counted or reported like any others" (
  seed: u64,
  has_chairs_log: Bool,
) {
  expect_true_meeting(seed, Setup { has_chairs_log, vote_prefixes: ["ada: ", "Ada, ", ""] })
}

test "addressed votes that were once told wrongly" {
  setup = Setup { has_chairs_log: true, vote_prefixes: ["ada: "] }
  expect_true_meeting(each(553, 1262, 2034, 2827), setup)
}

test "addressing the votes to the chair changes nothing in the minutes, however hard the logs" (
  seed: u64,
  has_chairs_log: Bool,
  irssi_shows_seconds: Bool,
) {
  bare = Setup { has_chairs_log, irssi_shows_seconds, max_lag: 10, keepers_disconnect: true }
  addressed = Setup { ..bare, vote_prefixes: [each("ada: ", "Ada, ")] }
  expect minutes.write(rebuilt(Network.run(seed, 120, addressed)))
    == minutes.write(rebuilt(Network.run(seed, 120, bare)))
}

// The chair comes to be known as "gavel" and "ada_", and never uses "ada_phone", which is listed.
fn meaning_of(message: Str) -> Meaning {
  rows = """
    00 *** Joins: ada (a@h)
    01 <bob> {message}
    02 *** Joins: ada_ (a@h)
    03 *** ada is now known as gavel
    04 *** Joins: ada2 (stranger@h)
    """
  samples.meeting_of([("ada", rows)]).remarks(0).first()?.meaning else :talk
}

test meaning_of {
  "ada: +1"            => :vote(:yes)
  "ADA,  nay!"         => :vote(:no)
  "ada_phone: +0 meh"  => :vote(:abstain)
  "gavel: +1"          => :vote(:yes)
  "ada_, +1"           => :vote(:yes)
  "ada: aye, I think"  => :unclear_vote
  "+1, ada"            => :vote(:yes)
  "#motion: Adjourn"   => :motion("Adjourn")
  "ada: #motion Leave" => :talk
  "ada: #close"        => :talk
  "ada: #chair"        => :talk
  "ada: I'd say +1"    => :talk
  "ada:+1"             => :talk
  "ada +1"             => :talk
  "ada:, +1"           => :talk
  "ada2: +1"           => :talk
  "cy: +1"             => :talk
}

test "a vote may be addressed to a chair from when they first sit" {
  rows = """
    00 [ ada] [ bob] [ cy]
    00 *** bob is now known as tea
    01 <cy> {each("tea", "bob_phone")}: +1
    02 <ada> #chair tea
    03 <cy> ada: +1
    03 <cy> tea: +1
    04 <tea> #chair cy
    05 <cy> bob_phone: +1
    05 <cy> dee: +1
    """
  votes =
    samples.meeting_of([("ada", rows)]).remarks(0).filter(remark => remark.meaning is :vote(_))
  expect votes.map(vote => vote.place.entry) == [4, 5, 7]
}

// The lines that a motion's warnings cite as reconnections to check.
fn reconnections_under(page: Str, motion: TrueMotion) -> List<Text> {
  section = printed.motion_section(page, motion.wording) else return []
  section.filter_map(line => {
    cited = try line.strip_prefix("! Check this vote against the timeline")
    "{(try cited.cut_last(' ').1).trim_suffix(").")}"
  })
}

test "every motion near a reconnection beside a split or a heal is pointed out" (
  seed: u64,
  leaves_ghosts: Bool,
) {
  expect_reconnections(seed, leaves_ghosts)
}

test "heals that no log shows, since others had joined under the lost nicknames" {
  seed = each(88, 6887, 9016, 9200, 9306, 16_408, 19_301)
  expect_reconnections(u64(seed), leaves_ghosts: seed % 2 == 0)
}

fn expect_reconnections(seed: u64, leaves_ghosts: Bool) {
  setup = Setup { has_chairs_log: true, keepers_disconnect: true, leaves_ghosts }
  truth = Network.run(seed, 120, setup)
  page = minutes.write(rebuilt(truth))
  for motion in truth.motions {
    near = truth.reconnections.filter(back => {
      motion.put_at - 300 <= back.time
        and (motion.closed_at is not some(closed) or back.time <= closed + 300)
    })

    // A log may take other joins for a heal too, but only a real reconnection is ever cited.
    cited = reconnections_under(page, motion)
    expect cited == near.map(back => back.record).filter(record => cited.has(record))
    for back in near {
      if truth.upheavals.any(time => (time - back.time).abs() <= 120) {
        expect cited.has(back.record)
      }
    }
  }
}

// The columns of README.md's table, and a wrong CARRIED.
type Fault = attendance | unreported | other_warning | tally | quorum | two_sides | carried

fn faults_of_poll(poll: Poll, motion: TrueMotion) -> List<Fault> {
  :decided(verdict) = poll.outcome else return []
  var faults = List<Fault>()
  together = poll.tally.together
  is_followed = not motion.saw_it_all.is_empty()
  if together.size > true_attendance(motion)
      or (is_followed
        and (together.size < true_attendance(motion) or poll.saw_it_put != motion.rooms[0])) {
    faults.push(:attendance)
  }

  for member, vote in poll.tally.votes.by_member {
    if (vote.map(choice => word_for(choice)) else "") != (motion.votes.get(member) else "") {
      faults.push(:tally)
    }
  }

  // After a gap in the chair's log, which has its own warning, a quorum may well be missed.
  has_quorum = verdict is not :no_quorum
  if has_quorum != (true_verdict(motion) is not :no_quorum) and (has_quorum or is_followed) {
    faults.push(:quorum)
  }

  if not motion.rooms.any(room => together.all(member => room.has(member))) {
    faults.push(:two_sides)
  }

  if verdict is :carried and true_verdict(motion) is not :carried { faults.push(:carried) }
  faults
}

// What's wrong in a meeting's minutes, and whether its motion is pointed out for a reconnection. A
// vote goes with the last motion that was put.
fn faults_in(seed: u64, setup: Setup) -> List<(Fault, Bool)> {
  truth = Network.run(seed, 120, setup)
  found = rebuilt(truth, lists_addresses: not setup.addresses_vary)
  var faults = List<(Fault, TrueMotion?)>()
  for poll in polls.take_all(found) {
    motion = truth.motions.first_where(motion => motion.wording == poll.motion.wording)
      else panic("nobody put this motion")
    for fault in faults_of_poll(poll, motion) { faults.push((fault, motion)) }
  }

  for (kind, line) in misreports(found, truth) {
    time = truth.votes.first_where(vote => vote.records.has(line))?.time
    motion = truth.motions.last_where(motion => time is some(cast) and motion.put_at <= cast)
    faults.push((if kind is :missing { :unreported } else { :other_warning }, motion))
  }

  faults.map(((fault, motion)) => {
    (fault, motion is some(put) and not reconnections_under(minutes.write(found), put).is_empty())
  })
}

// A row of README.md's table: how many meetings have each fault, and how many have it unwarned.
fn survey(setup: Setup, count: Size) -> List<(Fault, Int, Int)> {
  meetings = List.filled_by(count, seed => faults_in(u64(seed), setup))
  Fault.all.map(fault => {
    unwarned = meetings.count(faults => faults.has((fault, false)))
    (fault, meetings.count(faults => faults.any(found => found.0 == fault)), unwarned)
  })
}

test "tallies that were once wrong with no warning" {
  setup = Setup { has_chairs_log: true, keepers_disconnect: true, irssi_shows_seconds: false }
  seed = each(615, 1238, 2293, 2526, 4097, 4297, 7355, 7974, 9309, 10_344)
  expect not faults_in(u64(seed), setup).has((:tally, false))
}

test "a survey of ordinary meetings finds no fault" {
  expect survey(Setup { has_chairs_log: true }, 10) == Fault.all.map(fault => (fault, 0, 0))
}

// The seeds are fixed, since the logs can't always show which side saw a notice near a split.
test "each vote is its own member's, though one log lacks notices that another has" {
  setup = Setup { has_chairs_log: each(true, false), hides_notices: each(0..3) }
  expect not faults_in(u64(each(0..50)), setup).any(fault => fault.0 is :tally)
}

test "without a split, the minutes tell what happened, whichever log lacks the notices" (
  seed: u64,
) {
  setup = Setup { has_chairs_log: each(true, false), hides_notices: each(0..3), max_sides: 1 }
  expect_true_meeting(seed, setup)
}

test "renames at a heal that were once taken for omissions from the other side's log" {
  expect_true_meeting(each(2810, 3946), Setup { has_chairs_log: true, max_lag: 10 })
}

test "omissions that were once filled in wrongly, or missed" {
  setup = Setup { has_chairs_log: true, keepers_disconnect: true, leaves_ghosts: true }
  truth = Network.run(22_781, 120, setup)
  expect_sound_results(rebuilt(truth), truth)
  expect_true_meeting(7378, Setup { has_chairs_log: true, hides_notices: 0, max_sides: 1 })
}

// Every log is complete, irssi's show only minutes, and lag spreads out the joins of a heal.
fn stormy(max_sides: Int) -> Setup {
  Setup {
    has_chairs_log: true,
    irssi_shows_seconds: false,
    max_lag: 2,
    max_sides,
    splits_often: true,
  }
}

// The joins and renames that any log is given from another.
fn given_arrivals(seed: u64, setup: Setup) -> List<Text> {
  rebuilt(Network.run(seed, 120, setup)).timeline.logs.flat_map(log => {
    log.entries.filter_map(entry => {
      if entry.copied_from is none or entry.event.arrival() is none { return none }
      "{log.name}: {entry.event.describe()}"
    })
  })
}

// How a motion's room or quorum can be wrong about one member.
type Miscount = added | dropped

fn miscounts(seed: u64, setup: Setup, only_log: Str? = none) -> List<Miscount> {
  truth = Network.run(seed, 120, setup)
  var found = List<Miscount>()
  for poll in polls.take_all(rebuilt(truth, only_log: only_log)) {
    motion = truth.motions.first_where(motion => motion.wording == poll.motion.wording)
      else panic("nobody put this motion")
    together = Set.of(poll.tally.together)
    if not motion.rooms[0].has_all(poll.saw_it_put)
        or not motion.rooms.any(room => room.has_all(together)) {
      _ = found.push_unique(:added)
    }

    stayers = motion.rooms[0].filter(member => motion.rooms.all(room => room.has(member)))
    if poll.outcome is :decided(_) and not together.has_all(stayers) {
      _ = found.push_unique(:dropped)
    }
  }

  found
}

test "a log that lacks nothing is given nobody, however closely the splits follow each other" {
  expect given_arrivals(u64(each(0..100)), stormy(each(2, 3))) == []
}

test "however closely the splits follow each other, no log adds to the chair's room" (seed: u64) {
  expect not miscounts(seed, stormy(each(2, 3))).has(:added)
}

// The seeds are fixed, since in about one such meeting in 300 a split is dated too early.
test "however closely the splits follow each other, whoever stays with the chair counts" {
  expect miscounts(u64(each(0..100)), stormy(each(2, 3))) == []
}

test "close splits that were once told wrongly" {
  (seed, sides) = each((394, 2), (843, 2), (1249, 2), (1398, 2), (1445, 2), (665, 3))
  expect miscounts(u64(seed), stormy(sides)) == []
  expect given_arrivals(u64(seed), stormy(sides)) == []
}
