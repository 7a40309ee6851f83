import ./chat_log
import ./polls
import ./samples

// What Ada's log is given from the others, and where each is cited.
fn filled_in(logs: [(Str, Str)]) -> List<Text> {
  timeline = samples.meeting_of(logs).timeline
  log = timeline.logs.find_where(log => log.name == "ada.log") else panic("Ada keeps a log")
  var found = List<Text>()
  for at, entry in timeline.logs[log].entries {
    if entry.copied_from is none { continue }
    found.push("{entry.event.describe()} {timeline.cite(Place { log, entry: at })}")
  }

  found
}

const names = "00 [ ada] [ bob] [ cy] [ dee] [ troll]\n"
const start = names + "01 <ada> good evening\n"
const vote = "10 <ada> #motion A\n11 <bob> -1\n12 <ada> #close\n"

test "a stranger never gets the vote of a member whose nickname another log shows them taking" {
  swap = each(
    "03 *** Quits: bob (b@h) (bye)\n04 *** Joins: bob (x@h)\n",
    "03 *** Quits: bob (b@h) (Ping timeout)\n04 *** troll is now known as bob\n",
    "03 *** bob is now known as tea\n04 *** troll is now known as bob\n",
    "03 *** bob was kicked by cy (out)\n04 *** Joins: bob (x@h)\n",
    "03 *** Quits: bob (b@h) (a.net b.net)\n04 *** Joins: bob (x@h)\n",
  )

  // The logs may share no line before it, or none after it, and Ada's may not know of Bob.
  (ada, cy) = each(
    (start + vote, start + swap + vote),
    (names + vote, names + swap + vote),
    ("01 <ada> good evening\n" + vote, start + swap + vote),
    (start + vote, start + swap.replace("a.net b.net", "bye")),
  )
  logs = each([("ada", ada[..]), ("cy", cy[..])], [("cy", cy[..]), ("ada", ada[..])])
  expect polls.take_all(samples.meeting_of(logs))[0].tally.votes.by_member[1] is none
}

test "a stranger never gets the vote of a keeper whose log doesn't show that she reconnected" {
  back = "05 *** Joins: ada_ (a@h)\n10 <ada_> #motion A\n11 <ada> -1\n12 <ada_> #close"
  cy = start + "03 *** Quits: ada (a@h) (Ping timeout)\n04 *** Joins: ada (x@h)\n" + back
  [poll] = polls.take_all(samples.meeting_of([("ada", start + back), ("cy", cy)]))
    else panic("Ada put a motion")
  expect poll.tally.votes.by_member[0] is none
}

test "a member who is back is given their return as well as their quit" {
  rest = each(vote, "")
  cy = start + "03 *** Quits: bob (b@h) (bye)\n04 *** Joins: bob (b@h)\n" + rest
  expect filled_in([("ada", start + vote), ("cy", cy)])
    == ["bob leaves cy.log:3", "bob (b@h) joins cy.log:4"]
}

test "a split is filled in from the same side, and nothing from the far side but a departure" {
  (lost, expected) = each(
    ("dee", ["dee is split off cy.log:3", "eve (e@h) joins cy.log:4", "troll leaves cy.log:5"][..]),
    ("ada", ["troll leaves cy.log:5"][..]),
  )
  rows = "03 *** Joins: eve (e@h)\n04 *** Quits: troll (t@h) (bye)\n"
  heal = if lost == "ada" { "05 *** Joins: ada (a@h)\n" } else { "" }
  cy = start + "02 *** Quits: {lost} (x@h) (a.net b.net)\n" + rows + heal + vote
  expect filled_in([("ada", start + vote), ("cy", cy)]).join(", ") == expected.join(", ")
}

test "nothing is filled in while a log is disconnected, or after it may have been" {
  (ada, cy) = each(
    ("05 *** Joins: ada (a@h)\n" + vote, "05 *** Joins: ada (a@h)\n" + vote),
    (vote, "05 *** Quits: ada (a@h) (Ping timeout)"),
  )
  expect filled_in([("ada", start + ada), ("cy", start + "03 *** Joins: eve (e@h)\n" + cy)]) == []
}

test "someone who is already in a list of names doesn't join again" {
  cy = "00:00 [ ada] [ cy]\n00:06 *** Joins: bob (b@h)\n" + vote
  expect filled_in([("ada", "00:05 [ ada] [ bob] [ cy]\n" + vote), ("cy", cy)]) == []
}

test "near a split that it shows, a log is given no join, unless that follows on from a quit" {
  (rows, expected) = each(
    ("04 *** Joins: eve (e@h)\n", ""),
    ("04:01 *** Joins: eve (e@h)\n", "eve (e@h) joins cy.log:4"),
    ("03 *** Quits: eve (e@h) (bye)\n", ""),
    ("03 *** bob is now known as tea\n", "bob is now tea cy.log:4"),
    (
      "03 *** Quits: bob (b@h) (bye)\n03 *** Joins: bob (x@h)\n",
      "bob leaves cy.log:4, bob (x@h) joins cy.log:5",
    ),
  )
  split = start + "02 *** Quits: dee (d@h) (a.net b.net)\n"
  expect filled_in([("ada", split + vote), ("cy", split + rows + vote)]).join(", ") == expected
}

test "a log that lacks a notice away from its split is given any near it, except a heal's join" {
  (row, expected) = each(
    ("03 *** Joins: eve (e@h)\n", "eve (e@h) joins cy.log:4, troll leaves cy.log:5"),
    ("03 *** Joins: dee (x@h)\n", "dee (x@h) joins cy.log:4, troll leaves cy.log:5"),
    ("03 *** Joins: dee (d@h)\n", "troll leaves cy.log:5"),
  )
  split = start + "02 *** Quits: dee (d@h) (a.net b.net)\n"
  cy = split + row + "08 *** Quits: troll (t@h) (bye)\n" + vote
  expect filled_in([("ada", split + vote), ("cy", cy)]).join(", ") == expected
}

// What Bob's log has if he and Cy are split off separately, and all meet again during a vote. It
// sees the others join in this order, and all but the first of them `delay` seconds late.
fn far_side_of_heal(order: [Str], delay: Int) -> Text {
  var rows = start.replace("troll", "eve")
  for nick in order { rows += "02 *** Quits: {nick} ({nick}@h) (b.net a.net)\n" }
  for at, nick in order {
    time = chat_log.clock_time(6 * 60 + if at == 0 { 0 } else { delay })
    rows += "{time[3..]} *** Joins: {nick} ({nick}@h)\n"
  }

  rows + "08 <dee> welcome back\n09 <ada> #close"
}

test "whoever stays with the chair counts, however the far side sees them join at a heal" {
  split = "02 *** Quits: bob (bob@h) (a.net b.net)\n02 *** Quits: cy (cy@h) (a.net c.net)\n"
  heal = "06 *** Joins: bob (bob@h)\n06 *** Joins: cy (cy@h)\n"
  near = start.replace("troll", "eve")
    + "{split}05 <ada> #motion A\n{heal}08 <dee> welcome back\n09 <ada> #close"
  var order: List<Str> = ["ada", "dee", "eve"]
  order.insert(each(0..=3), "cy")
  far = far_side_of_heal(order, each(0, 1, 60))

  // Either of the logs on Ada's side may lack every notice, so long as one shows who was split off.
  bare = near.replace(split, "").replace(heal, "")
  (ada, eve) = each((near[..], near[..]), (bare[..], near[..]), (near[..], bare[..]))
  var logs: List<(Str, Str)> = [("ada", ada), ("eve", eve)]
  logs.insert(each(0..=2), ("bob", far))
  expect polls.take_all(samples.meeting_of(logs))[0].tally.together == [0, 3, 4]
}

test "a log that lacks every notice isn't given the far side's heal, though it runs past a minute" {
  near =
    start.replace("troll", "eve") + "05 <ada> #motion A\n08 <dee> welcome back\n09 <ada> #close"
  far = far_side_of_heal(["ada", "cy", "dee", "eve"], 60)
  meeting = samples.meeting_of([("ada", near), ("eve", near), ("bob", far)])
  expect polls.take_all(meeting)[0].tally.together.has(4)
}

test "a stranger who joins under a lost nickname is no part of a heal, and is still filled in" {
  split = each(
    "02 -!- Netsplit a.net <-> b.net quits: ada, bob\n",
    "02 *** Quits: ada (a@h) (a.net b.net)\n02 *** Quits: bob (b@h) (a.net b.net)\n",
  )
  cy = start + split + "04 *** Joins: ada (a@h)\n05 *** Joins: bob (x@h)\n" + vote
  meeting = samples.meeting_of([("ada", start + vote), ("cy", cy)])
  expect filled_in([("ada", start + vote), ("cy", cy)])
    .any(row => row.starts_with("bob (x@h) joins"))
  expect polls.take_all(meeting)[0].tally.votes.by_member[1] is none
}
