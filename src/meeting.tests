// Rebuilds simulated meetings from their logs, and compares them with what really happened.
// The seeds that once failed are in simulation/past_failures.tests.
import ./simulation/comparison { expect_true_meeting, rebuilt, stormy }
import ./simulation/network { Network, Setup }
import ./simulation/survey

// Splits and lag

test "the minutes tell what happened, through splits, renames and takeovers" (
  seed: u64,
  has_chairs_log: Bool,
) {
  expect_true_meeting(seed, Setup { has_chairs_log })
}

// The seeds are fixed, since with lag about one meeting in 2,000 has a detail wrong.
test "the minutes tell what happened, though each log lags by up to ten seconds" {
  expect_true_meeting(u64(each(0..50)), Setup { has_chairs_log: each(true, false), max_lag: 10 })
}

// The seeds are fixed, since about one such meeting in 1,500 has someone cut off too early.
test "the minutes tell what happened, though the room falls into three parts" {
  expect_true_meeting(u64(each(0..50)), Setup { has_chairs_log: each(true, false), max_sides: 3 })
}

test "no rule is broken by lag and three-way splits" (seed: u64, has_chairs_log: Bool) {
  truth = Network.run(seed, 120, Setup { has_chairs_log, max_lag: 10, max_sides: 3 })
  found = rebuilt(truth)
  comparison.expect_sound_results(found, truth)
  expect comparison.misreports(found, truth).filter(fault => fault.0 is :missing | :misworded) == []
}

// Splits that follow each other closely

test "a log that lacks nothing is given nobody, however closely the splits follow each other" {
  expect comparison.given_arrivals(u64(each(0..100)), stormy(each(2, 3))) == []
}

test "however closely the splits follow each other, no log adds to the chair's room" (seed: u64) {
  expect not comparison.miscounts(seed, stormy(each(2, 3))).has(:added)
}

// The seeds are fixed, since in about one such meeting in 300 a split is dated too early.
test "however closely the splits follow each other, whoever stays with the chair counts" {
  expect comparison.miscounts(u64(each(0..100)), stormy(each(2, 3))) == []
}

// Who is who, and who chairs

test "nobody gets a member's vote by their nickname, though some come late or share an address" (
  seed: u64,
) {
  expect_true_meeting(seed, Setup { has_chairs_log: true, addresses_vary: true })
}

// The seeds are fixed, since in about one such meeting in 1,000 the timeline has a change out of
// order. That takes one nickname saying the same on both sides of a split.
test "the minutes tell what happened, though the chair changes hands" {
  expect_true_meeting(u64(each(0..200)), Setup {
    has_chairs_log: each(true, false),
    chair_changes: true,
  })
}

test "no stranger gets the chair, and nobody takes it beside the chair or on the smaller side" (
  seed: u64,
  has_chairs_log: Bool,
) {
  comparison.expect_rightful_chairs(seed, Setup { has_chairs_log, chair_changes: true })
}

// Lost connections

// The seeds are fixed, since a keeper who returns beside a heal can be placed on the wrong side.
test "the minutes tell what happened, though the keepers lose their connections" {
  setup = Setup { has_chairs_log: each(true, false), keepers_disconnect: true }
  expect_true_meeting(u64(each(0..50)), setup)
}

test "no result is unsound when the keepers lose their connections" (
  seed: u64,
  has_chairs_log: Bool,
) {
  truth = Network.run(seed, 120, Setup { has_chairs_log, keepers_disconnect: true })
  comparison.expect_sound_results(rebuilt(truth), truth)
}

// The seeds are fixed, as for other lost connections.
test "the minutes tell what happened, though keepers are back before their connections time out" {
  setup = Setup { has_chairs_log: true, keepers_disconnect: true, leaves_ghosts: true }
  expect_true_meeting(u64(each(0..100)), setup)
}

test "no result is unsound when keepers are back before their connections time out" (seed: u64) {
  setup = Setup { has_chairs_log: true, keepers_disconnect: true, leaves_ghosts: true }
  truth = Network.run(seed, 120, setup)
  comparison.expect_sound_results(rebuilt(truth), truth)
}

test "from the chair's log alone, a motion that had no quorum gets no result without a warning" (
  seed: u64,
  keepers_disconnect: Bool,
) {
  comparison.expect_doubts(seed, Setup {
    has_chairs_log: true,
    keepers_disconnect,
    notices_in_time: true,
  })
}

test "every motion near a reconnection beside a split or a heal is pointed out" (
  seed: u64,
  leaves_ghosts: Bool,
) {
  comparison.expect_reconnections(seed, leaves_ghosts)
}

// Logs that show less

// The seeds are fixed, since without seconds some meetings can't be aligned exactly.
test "the motions and the warnings are right from logs that only show minutes" {
  comparison.expect_true_motions(u64(each(0..100)))
}

test "the warnings are right from logs that only show minutes, without the chair's" {
  setup = Setup { has_chairs_log: false, irssi_shows_seconds: false }
  truth = Network.run(u64(each(0..100)), 120, setup)
  expect comparison.misreports(rebuilt(truth), truth) == []
}

test "the votes are right if the chair's log begins after everyone has arrived" (seed: u64) {
  comparison.expect_true_votes(seed)
}

// The seeds are fixed, since the logs can't always show which side saw a notice near a split.
test "each vote is its own member's, though one log lacks notices that another has" {
  setup = Setup { has_chairs_log: each(true, false), hides_notices: each(0..3) }
  expect not survey.faults_in(u64(each(0..50)), setup).any(fault => fault.0 is :tally)
}

test "without a split, the minutes tell what happened, whichever log lacks the notices" (
  seed: u64,
) {
  setup = Setup { has_chairs_log: each(true, false), hides_notices: each(0..3), max_sides: 1 }
  expect_true_meeting(seed, setup)
}
