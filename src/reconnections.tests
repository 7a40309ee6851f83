import ./samples

// For each motion, the lines of the reconnections that put it in doubt.
fn cited_in(logs: [(Str, Str)]) -> List<Text> {
  found = samples.meeting_of(logs)
  near_each(found, motions.find(found).map(motion => motion.witness))
    .map(joins => joins.map(join => found.timeline.cite(join)).join(" "))
}

const start = "00 [ ada] [ bob] [ cy] [ dee]\n00 <ada> good evening\n"
const vote = "20 <ada> #motion A\n21 <ada> #close\n"
const split = "*** Quits: dee (d@h) (a.net b.net)"

fn back_at(time: Str) -> Text { "{time} *** Joins: bob (b@h)\n{time} [ ada] [ bob] [ cy]\n" }

test "a reconnection is doubtful up to two minutes either side of a split or a heal in any log" {
  (time, is_beside) = each(("17:59", false), ("18:00", true), ("22:00", true), ("22:01", false))
  rows = each(
    "{time} {split}",
    "{time} -!- Netsplit a.net <-> b.net quits: (+1 more)",
    "01 {split}\n{time} *** Joins: dee (d@h)",
    "01 {split}\n{time} *** Joins: dee (d@h)\n{time} [ cy] [ dee]",
    "{time} -!- Netsplit over, joins: dee",
  )
  expect cited_in([("ada", start + vote), ("bob", start + back_at("20:00")), ("cy", start + rows)])
    == [if is_beside { "bob.log:3" } else { "" }]
}

test "it puts in doubt a motion that's open up to five minutes either side of it" {
  (time, is_near) =
    each(("14:59", false), ("15:00", true), ("20:30", true), ("26:00", true), ("26:01", false))
  bob = start + "{time} {split}\n" + back_at(time)
  expect cited_in([("ada", start + vote), ("bob", bob)]) == [if is_near { "bob.log:4" } else { "" }]
}

test "a motion that isn't followed to its close is open until the chair is seen to move on" {
  (rows, expected) = each(
    ("", "bob.log:4"),
    ("24:59 <ada> #close\n", ""),
    ("25:00 <ada> #close\n", "bob.log:5"),
    ("24:59 <ada> #motion B\n", ""),
    ("24:59 <ada> #chair cy\n", ""),
    ("25:00 <ada> #chair cy\n", "bob.log:5"),
  )
  ada = start + "01 <ada> #motion A"
  bob = start + rows + "30 {split}\n" + back_at("30")
  expect cited_in([("ada", ada), ("bob", bob)])[0] == expected
}

test "a keeper's first join isn't a reconnection" {
  first = each("", "19 -!- Irssi: hello\n", "19 -!- irc: disconnected from server\n")
  bob = first + back_at("19") + "19 {split}\n" + vote
  expect cited_in([("ada", start + vote), ("bob", bob)]) == [""]
}

test "a log's own keeper's join isn't a heal, and nor is a join that just comes before a list of names" {
  other = each(
    "19 *** Joins: cy (c@h)\n19 [ ada] [ cy]",
    start + "19 *** Joins: cy (c@h)\n19 [ ada] [ cy]",
    start + "19 *** Joins: eve (e@h)\n19 [ ada] [ cy] [ eve]",
    start + "01 *** Quits: cy (c@h) (a.net b.net)\n19 *** Joins: cy (c@h)",
  )
  expect cited_in([("ada", start + vote), ("bob", start + back_at("19")), ("cy", other)]) == [""]
}

test "a keeper's return is a heal to a log that had lost them to a split" {
  ada = start + "01 *** Quits: bob (b@h) (a.net b.net)\n19 *** Joins: bob (b@h)\n" + vote
  expect cited_in([("ada", ada), ("bob", start + back_at("19"))]) == ["bob.log:3"]
}

test "each reconnection is cited once, in order of time, whatever its log's clock says" {
  ada = start + "19 {split}\n" + vote
  bob = start + back_at("18") + back_at("20")
  cy = "30 <ada> good evening\n49 *** Joins: cy (c@h)"
  expect cited_in([("ada", ada), ("bob", bob), ("cy", cy)]) == ["bob.log:3 cy.log:2 bob.log:5"]
}
