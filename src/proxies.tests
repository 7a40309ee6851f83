// Counts simulated meetings with proxies, and compares their minutes with what really happened.
import ./minutes
import ./printed
import ./simulation/comparison
import ./simulation/network { Network, Setup, TrueMotion }

// The last member never comes.
const names: List<Text> = network.member_nicks + ["gus"]
const absentee = 6

// `holders` is by giver.
fn minutes_of(truth: Network, holders: Map<Int, Int>) -> Text {
  more_rules = holders.map((giver, holder) => "proxy: {names[giver]} -> {names[holder]}\n").join("")
  found = comparison.rebuilt(truth, absentees: names[absentee..], more_rules: more_rules)
  printed.unwrapped(minutes.write(found))
}

// The absentee gives a proxy, and so does one of those who come.
fn holders_for(seed: u64) -> Map<Int, Int> {
  giver = Int(seed % 6)
  others = [0, 1, 2, 3, 4, 5].filter(member => member != giver)
  Map.of_pairs([(absentee, others[Int(seed / 6 % 5)]), (giver, others[Int(seed / 30 % 5)])])
}

fn acting_for(motion: TrueMotion, holders: Map<Int, Int>, member: Int) -> Int {
  if motion.votes.has(member) { member } else { holders.get(member) else member }
}

// The most who count at one moment, if these members only do while they're in the room.
fn attendance(motion: TrueMotion, holders: Map<Int, Int>, across: Set<Int>) -> Int {
  sizes = motion.rooms.map(room => {
    present = room.filter(
      member => motion.votes.has(member) or motion.rooms.all(other => other.has(member))
    )
    represented = holders.keys().filter(giver => {
      present.has(acting_for(motion, holders, giver)) and (room.has(giver) or not across.has(giver))
    })

    present.union(Set.of(represented)).size
  })

  sizes.max() else panic("a motion has a room")
}

fn voters(motion: TrueMotion, holders: Map<Int, Int>, word: Str) -> List<Text> {
  var found = List<Text>()
  for member, name in names {
    actor = acting_for(motion, holders, member)
    if motion.votes.get(actor) is some(cast) and cast == word {
      found.push(if actor == member { name } else { "{name} (by {names[actor]})" })
    }
  }

  found
}

fn expect_true_proxies(seed: u64, has_chairs_log: Bool) {
  truth = Network.run(seed, 120, Setup { has_chairs_log })
  holders = holders_for(seed)
  page = minutes_of(truth, holders)
  for motion in truth.motions {
    if motion.saw_it_all.is_empty() { continue }
    section = printed.motion_section(page, motion.wording) else panic("a log has the motion")
    printed.expect_voters(section, word => voters(motion, holders, word))

    // The logs can't always show who is on another side, or that they have since left.
    toward = section.first_where(line => line.starts_with("Toward")) else panic("it's always there")
    count = toward.split(',').count()
    expect attendance(motion, holders, motion.maybe_across) <= count
    expect count <= attendance(motion, holders, motion.seen_across)

    is_won = voters(motion, holders, "+1").size > voters(motion, holders, "-1").size
    expect (section[0] == "Result: CARRIED") == (count >= network.quorum and is_won)
  }
}

// The seeds are fixed, since about one meeting in 50,000 is misaligned. In 22,479, a giver has one
// nickname on both sides of a split, and their two quits are taken for one line.
test "proxies follow their holders, and never add the far side to a quorum" {
  expect_true_proxies(u64(each(0..360)), each(true, false))
}

test "givers on the far side who were once counted" {
  expect_true_proxies(each(4529, 8128, 11_554, 15_178, 16_763), each(true, false))
}

fn without_counts(page: Str) -> List<Text> {
  counts: List<Text> = ["Proxies", "Result", "Toward", "For", "Against", "Abstained"]
    + ["! With the votes", "! The quorum depends", "! No log has a list"]
  page.lines().filter_map(line => {
    if counts.any(label => line.trim().starts_with(label)) { none } else { "{line}" }
  })
}

test "proxies change no attendance, no change of chair and no report of a vote" (seed: u64) {
  truth = Network.run(seed, 120, Setup { has_chairs_log: true, chair_changes: true })
  expect without_counts(minutes_of(truth, holders_for(seed)))
    == without_counts(minutes_of(truth, Map()))
}
