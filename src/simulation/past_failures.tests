// The seeds of simulated meetings that once failed. When a drawn seed finds a bug, keep it here.
import ./comparison { expect_true_meeting, rebuilt, stormy }
import ./network { Network, Setup }
import ./survey

test "meetings that were once told wrongly" {
  expect_true_meeting(
    each(41, 58, 113, 160, 689, 3625, 4477, 10_751, 30_522, 51_580, 54_219, 58_383, 85_784),
    Setup { has_chairs_log: each(true, false) },
  )
}

test "meetings with lag that were once told wrongly" {
  expect_true_meeting(each(2099, 2133), Setup { has_chairs_log: true, max_lag: 10 })
  expect_true_meeting(each(10, 219, 1576, 2026, 2179, 4319, 7336, 8566, 9351), Setup {
    has_chairs_log: each(true, false),
    max_lag: 5,
  })
}

test "three-way splits that were once told wrongly" {
  expect_true_meeting(each(25, 37, 50, 70, 2098), Setup { has_chairs_log: true, max_sides: 3 })
}

test "close splits that were once told wrongly" {
  (seed, sides) = each((394, 2), (843, 2), (1249, 2), (1398, 2), (1445, 2), (665, 3))
  expect comparison.miscounts(u64(seed), stormy(sides)) == []
  expect comparison.given_arrivals(u64(seed), stormy(sides)) == []
}

test "meetings without seconds that were once told wrongly" {
  comparison.expect_true_motions(
    each(118, 648, 1741, 2024, 2492, 3105, 4632, 7540, 9394, 12_613, 19_238)
  )
}

test "excerpts that were once told wrongly" { comparison.expect_true_votes(each(9, 9506)) }

test "lost connections that were once told wrongly" {
  expect_true_meeting(
    each(
      58,
      66,
      145,
      289,
      379,
      385,
      410,
      505,
      640,
      901,
      988,
      1330,
      3060,
      3137,
      4872,
      3914,
      5971,
      5_100_725_212_562_756_205,
    ),
    Setup { has_chairs_log: true, keepers_disconnect: true },
  )
}

test "early returns that were once told wrongly" {
  expect_true_meeting(13_389, Setup {
    has_chairs_log: true,
    keepers_disconnect: true,
    leaves_ghosts: true,
  })
}

test "a keeper's second connection across a split isn't taken for a dead one" {
  expect_true_meeting(each(678, 1092, 1349), Setup {
    has_chairs_log: true,
    keepers_disconnect: true,
  })
}

test "heals that no log shows, since others had joined under the lost nicknames" {
  seed = each(88, 6887, 9016, 9200, 9306, 16_408, 19_301)
  comparison.expect_reconnections(u64(seed), leaves_ghosts: seed % 2 == 0)
}

test "tallies that were once wrong with no warning" {
  setup = Setup { has_chairs_log: true, keepers_disconnect: true, irssi_shows_seconds: false }
  seed = each(615, 1238, 2293, 2526, 4097, 4297, 7355, 7974, 9309, 10_344)
  expect not survey.faults_in(u64(seed), setup).has((:tally, false))
}

test "renames at a heal that were once taken for omissions from the other side's log" {
  expect_true_meeting(each(2810, 3946), Setup { has_chairs_log: true, max_lag: 10 })
}

test "omissions that were once filled in wrongly, or missed" {
  setup = Setup { has_chairs_log: true, keepers_disconnect: true, leaves_ghosts: true }
  truth = Network.run(22_781, 120, setup)
  comparison.expect_sound_results(rebuilt(truth), truth)
  expect_true_meeting(7378, Setup { has_chairs_log: true, hides_notices: 0, max_sides: 1 })
}

test "attempts that were once out of order" {
  expect_true_meeting(each(281, 361, 581, 590), Setup { has_chairs_log: true, chair_changes: true })
}

test "addressed votes that were once told wrongly" {
  setup = Setup { has_chairs_log: true, vote_prefixes: ["ada: "] }
  expect_true_meeting(each(553, 1262, 2034, 2827), setup)
}
