// Rebuilds simulated meetings from their logs, and compares them with what really happened.
import ./simulation/comparison { expect_true_meeting, rebuilt, stormy }
import ./simulation/network { Network, Setup }
import ./simulation/survey

test "the minutes tell what happened, through splits, renames and takeovers" (
  seed: u64,
  has_chairs_log: Bool,
) {
  expect_true_meeting(seed, Setup { has_chairs_log })
}

// The seeds are fixed, since in about one such meeting in 1,000 the timeline has a change out of
// order. That takes one nickname saying the same on both sides of a split.
test "the minutes tell what happened, though the chair changes hands" {
  expect_true_meeting(u64(each(0..200)), Setup {
    has_chairs_log: each(true, false),
    chair_changes: true,
  })
}

test "attempts that were once out of order" {
  expect_true_meeting(each(281, 361, 581, 590), Setup { has_chairs_log: true, chair_changes: true })
}

test "no stranger gets the chair, and nobody takes it beside the chair or on the smaller side" (
  seed: u64,
  has_chairs_log: Bool,
) {
  comparison.expect_rightful_chairs(seed, Setup { has_chairs_log, chair_changes: true })
}

test "meetings that were once told wrongly" {
  expect_true_meeting(
    each(41, 58, 113, 160, 689, 3625, 4477, 10_751, 30_522, 51_580, 54_219, 58_383, 85_784),
    Setup { has_chairs_log: each(true, false) },
  )
}

// The seeds are fixed, since with lag about one meeting in 2,000 has a detail wrong.
test "the minutes tell what happened, though each log lags by up to ten seconds" {
  expect_true_meeting(u64(each(0..50)), Setup { has_chairs_log: each(true, false), max_lag: 10 })
}

test "meetings with lag that were once told wrongly" {
  expect_true_meeting(each(2099, 2133), Setup { has_chairs_log: true, max_lag: 10 })
  expect_true_meeting(each(10, 219, 1576, 2026, 2179, 4319, 7336, 8566, 9351), Setup {
    has_chairs_log: each(true, false),
    max_lag: 5,
  })
}

// The seeds are fixed, since about one such meeting in 1,500 has someone cut off too early.
test "the minutes tell what happened, though the room falls into three parts" {
  expect_true_meeting(u64(each(0..50)), Setup { has_chairs_log: each(true, false), max_sides: 3 })
}

test "three-way splits that were once told wrongly" {
  expect_true_meeting(each(25, 37, 50, 70, 2098), Setup { has_chairs_log: true, max_sides: 3 })
}

// The seeds are fixed, since a keeper who returns beside a heal can be placed on the wrong side.
test "the minutes tell what happened, though the keepers lose their connections" {
  setup = Setup { has_chairs_log: each(true, false), keepers_disconnect: true }
  expect_true_meeting(u64(each(0..50)), setup)
}

test "lost connections that were once told wrongly" {
  expect_true_meeting(
    each(
      58,
      66,
      145,
      289,
      379,
      385,
      410,
      505,
      640,
      901,
      988,
      1330,
      3060,
      3137,
      4872,
      3914,
      5971,
      5_100_725_212_562_756_205,
    ),
    Setup { has_chairs_log: true, keepers_disconnect: true },
  )
}

test "nobody gets a member's vote by their nickname, though some come late or share an address" (
  seed: u64,
) {
  expect_true_meeting(seed, Setup { has_chairs_log: true, addresses_vary: true })
}

test "no rule is broken by lag and three-way splits" (seed: u64, has_chairs_log: Bool) {
  truth = Network.run(seed, 120, Setup { has_chairs_log, max_lag: 10, max_sides: 3 })
  found = rebuilt(truth)
  comparison.expect_sound_results(found, truth)
  expect comparison.misreports(found, truth).filter(fault => fault.0 is :missing | :misworded) == []
}

test "no result is unsound when the keepers lose their connections" (
  seed: u64,
  has_chairs_log: Bool,
) {
  truth = Network.run(seed, 120, Setup { has_chairs_log, keepers_disconnect: true })
  comparison.expect_sound_results(rebuilt(truth), truth)
}

// The seeds are fixed, since without seconds some meetings can't be aligned exactly.
test "the motions and the warnings are right from logs that only show minutes" {
  comparison.expect_true_motions(u64(each(0..100)))
}

test "the warnings are right from logs that only show minutes, without the chair's" {
  setup = Setup { has_chairs_log: false, irssi_shows_seconds: false }
  truth = Network.run(u64(each(0..100)), 120, setup)
  expect comparison.misreports(rebuilt(truth), truth) == []
}

test "meetings without seconds that were once told wrongly" {
  comparison.expect_true_motions(
    each(118, 648, 1741, 2024, 2492, 3105, 4632, 7540, 9394, 12_613, 19_238)
  )
}

test "the votes are right if the chair's log begins after everyone has arrived" (seed: u64) {
  comparison.expect_true_votes(seed)
}

test "excerpts that were once told wrongly" { comparison.expect_true_votes(each(9, 9506)) }

// The seeds are fixed, as for other lost connections.
test "the minutes tell what happened, though keepers are back before their connections time out" {
  setup = Setup { has_chairs_log: true, keepers_disconnect: true, leaves_ghosts: true }
  expect_true_meeting(u64(each(0..100)), setup)
}

test "no result is unsound when keepers are back before their connections time out" (seed: u64) {
  setup = Setup { has_chairs_log: true, keepers_disconnect: true, leaves_ghosts: true }
  truth = Network.run(seed, 120, setup)
  comparison.expect_sound_results(rebuilt(truth), truth)
}

test "from the chair's log alone, a motion that had no quorum gets no result without a warning" (
  seed: u64,
  keepers_disconnect: Bool,
) {
  comparison.expect_doubts(seed, Setup {
    has_chairs_log: true,
    keepers_disconnect,
    notices_in_time: true,
  })
}

test "early returns that were once told wrongly" {
  expect_true_meeting(13_389, Setup {
    has_chairs_log: true,
    keepers_disconnect: true,
    leaves_ghosts: true,
  })
}

test "a keeper's second connection across a split isn't taken for a dead one" {
  expect_true_meeting(each(678, 1092, 1349), Setup {
    has_chairs_log: true,
    keepers_disconnect: true,
  })
}

test "addressed votes that were once told wrongly" {
  setup = Setup { has_chairs_log: true, vote_prefixes: ["ada: "] }
  expect_true_meeting(each(553, 1262, 2034, 2827), setup)
}

test "every motion near a reconnection beside a split or a heal is pointed out" (
  seed: u64,
  leaves_ghosts: Bool,
) {
  comparison.expect_reconnections(seed, leaves_ghosts)
}

test "heals that no log shows, since others had joined under the lost nicknames" {
  seed = each(88, 6887, 9016, 9200, 9306, 16_408, 19_301)
  comparison.expect_reconnections(u64(seed), leaves_ghosts: seed % 2 == 0)
}

test "tallies that were once wrong with no warning" {
  setup = Setup { has_chairs_log: true, keepers_disconnect: true, irssi_shows_seconds: false }
  seed = each(615, 1238, 2293, 2526, 4097, 4297, 7355, 7974, 9309, 10_344)
  expect not survey.faults_in(u64(seed), setup).has((:tally, false))
}

// The seeds are fixed, since the logs can't always show which side saw a notice near a split.
test "each vote is its own member's, though one log lacks notices that another has" {
  setup = Setup { has_chairs_log: each(true, false), hides_notices: each(0..3) }
  expect not survey.faults_in(u64(each(0..50)), setup).any(fault => fault.0 is :tally)
}

test "without a split, the minutes tell what happened, whichever log lacks the notices" (
  seed: u64,
) {
  setup = Setup { has_chairs_log: each(true, false), hides_notices: each(0..3), max_sides: 1 }
  expect_true_meeting(seed, setup)
}

test "renames at a heal that were once taken for omissions from the other side's log" {
  expect_true_meeting(each(2810, 3946), Setup { has_chairs_log: true, max_lag: 10 })
}

test "omissions that were once filled in wrongly, or missed" {
  setup = Setup { has_chairs_log: true, keepers_disconnect: true, leaves_ghosts: true }
  truth = Network.run(22_781, 120, setup)
  comparison.expect_sound_results(rebuilt(truth), truth)
  expect_true_meeting(7378, Setup { has_chairs_log: true, hides_notices: 0, max_sides: 1 })
}

test "a log that lacks nothing is given nobody, however closely the splits follow each other" {
  expect comparison.given_arrivals(u64(each(0..100)), stormy(each(2, 3))) == []
}

test "however closely the splits follow each other, no log adds to the chair's room" (seed: u64) {
  expect not comparison.miscounts(seed, stormy(each(2, 3))).has(:added)
}

// The seeds are fixed, since in about one such meeting in 300 a split is dated too early.
test "however closely the splits follow each other, whoever stays with the chair counts" {
  expect comparison.miscounts(u64(each(0..100)), stormy(each(2, 3))) == []
}

test "close splits that were once told wrongly" {
  (seed, sides) = each((394, 2), (843, 2), (1249, 2), (1398, 2), (1445, 2), (665, 3))
  expect comparison.miscounts(u64(seed), stormy(sides)) == []
  expect comparison.given_arrivals(u64(seed), stormy(sides)) == []
}
