import ./samples

// Each change, and then each attempt that failed, with the line that it cites.
fn rulings_in(logs: [(Str, Str)]) -> List<Text> {
  found = samples.meeting_of(logs)
  changes = found.chairs.changes.map(change => {
    "{found.name(change.from)} to {found.name(change.to)} {found.timeline.cite(change.place)}"
  })

  changes + found.failed_attempts.map(failed => {
    "{failed.obstacle.describe()} {found.timeline.cite(failed.remark.place)}"
  })
}

fn Obstacle.describe(self) -> Text {
  match self {
    :no_right => "no right"
    :no_such_member(nick) => "no {nick}"
    :chair_in_room(_) => "in the room"
    :side_not_larger => "not larger"
  }
}

const start = "00 [ ada] [ bob] [ cy] [ dee] [ eve]\n00 <ada> good evening\n"

test "only the sitting chair hands over" {
  rows = start + "01 <ada> #chair cy\n02 <ada> #chair dee\n03 <bob> #chair dee\n04 <cy> #chair DEE!"
  expect rulings_in([("ada", rows)])
    == ["Ada to Cy ada.log:3", "Cy to Dee ada.log:6", "no right ada.log:4", "no right ada.log:5"]
}

test "a chair who names themself does nothing" {
  words = each("#chair", "#chair ada", "#chair ada_phone")
  expect rulings_in([("ada", start + "01 *** Joins: ada_phone (a@h)\n02 <ada> {words}")]) == []
}

test "a nickname names whoever is using it in the room" {
  (rows, expected) = each(
    ("01 *** cy is now known as tea\n01 *** dee is now known as cy", "Ada to Dee"),
    ("01 *** cy is now known as tea\n01 *** Joins: cy (stranger@h)", "no cy"),
    ("01 *** cy is now known as tea\n01 <tea> brb", "no cy"),
    ("01 *** Quits: cy (c@h) (a.net b.net)\n01 <dee> oh", "no cy"),
    ("01 *** Quits: cy (c@h) (bye)\n01 *** Joins: cy (c@h)", "Ada to Cy"),
  )
  expect rulings_in([("ada", start + rows + "\n02 <ada> #chair cy")]) == ["{expected} ada.log:5"]
}

test "the chair can't be handed to someone whom a split had taken, though nobody had noticed" {
  ada = start + "02 <ada> #chair cy\n03 *** Quits: cy (c@h) (a.net b.net)"
  cy = start + "03 *** Quits: ada (a@h) (a.net b.net)"
  expect rulings_in([("ada", ada), ("cy", cy)]) == ["no cy ada.log:3"]
}

test "a line is judged once, and cites the first given log, in whatever order they were aligned" {
  early = "00 <ada> good evening"
  late = "01 [ ada] [ cy] [ dee]\n02 <dee> #chair\n03 <ada> #chair cy"
  expect rulings_in([("eve", early), ("dee", late), ("ada", "{early}\n{late}")])
    == ["Ada to Cy dee.log:3", "no right dee.log:2"]
}

test "a stranger on the far side doesn't hide the chair's handover, by typing the same" {
  ada = start + "01 *** Quits: eve (e@h) (a.net b.net)\n03 <ada> #chair cy"
  eve = start + "01 *** Quits: ada (a@h) (a.net b.net)\n02 *** Joins: ada (x@h)\n03 <ada> #chair cy"
  expect rulings_in([("eve", eve), ("ada", ada)]) == ["Ada to Cy ada.log:4", "no right eve.log:5"]
}

fn split(nicks: Str) -> Text { "01 -!- Netsplit a.net <-> b.net quits: {nicks}\n" }

const ada_quits = "01 *** Quits: ada (a@h) (bye)\n"

test "the deputy takes over by naming themself, and in no other way" {
  (row, expected) = each(
    ("<bob> #chair", "Ada to Bob"),
    ("<bob> #chair Bob, I suppose", "Ada to Bob"),
    ("<bob> #chair bob_phone", "Ada to Bob"),
    ("<bob> #chair cy", "no right"),
    ("<bob> #chair nobody", "no right"),
    ("<cy> #chair", "no right"),
    ("<cy> #chair bob", "no right"),
  )
  rows = start + ada_quits + "01 *** Joins: bob_phone (b@h)\n02 {row}"
  expect rulings_in([("eve", rows)]) == ["{expected} eve.log:5"]
}

test "a stranger under the deputy's nickname can't take over, and one under the chair's is no bar" {
  rows = start + ada_quits + """
    02 *** Joins: ada (x@h)
    02 *** bob is now known as tea
    02 *** Joins: bob (y@h)
    03 <bob> #chair
    04 <tea> #chair
    """
  expect rulings_in([("eve", rows)]) == ["Ada to Bob eve.log:8", "no right eve.log:7"]
}

test "any connection of the chair's in the room stops a takeover" {
  rows = start + "00 *** Joins: ada_phone (a@h)\n" + split("ada") + "02 <bob> #chair"
  expect rulings_in([("bob", rows)]) == ["in the room bob.log:5"]
}

test "a takeover needs more members in the room than a split has cut off" {
  (rows, expected) = each(
    (split("ada, cy") + "01 <dee> hello", "Ada to Bob"),
    (split("ada, cy, dee") + "01 <eve> hello", "not larger"),
    (split("ada, cy") + "01 *** Quits: dee (d@h) (bye)", "not larger"),
    (split("ada, cy, dee") + "01 -!- Netsplit over, joins: cy", "Ada to Bob"),
    (split("ada, cy, dee") + "01 [ bob] [ bob_phone] [ eve] [ guest] [ troll]", "not larger"),
    (split("ada, cy, guest, troll") + "01 <dee> hello", "Ada to Bob"),
    (ada_quits + "01 [ bob]", "Ada to Bob"),
  )
  expect rulings_in([("bob", start + rows + "\n02 <bob> #chair")]) == ["{expected} bob.log:5"]
}

test "a split counts from when another log shows that it began" {
  bob = start + "02 <bob> #chair\n03 *** Quits: ada (a@h) (a.net b.net)"
  ada = start + "03 -!- Netsplit a.net <-> b.net quits: bob, cy, dee, eve"
  expect rulings_in([("bob", bob)]) == ["in the room bob.log:3"]
  expect rulings_in([("bob", bob), ("ada", ada)]) == ["Ada to Bob bob.log:3"]
}

test "silent members count for a takeover, if another log with the line has them" {
  rows = split("ada") + "02 <bob> #chair"
  bob = "00 <ada> good evening\n" + rows
  expect rulings_in([("bob", bob)]) == ["not larger bob.log:3"]
  expect rulings_in([("bob", bob), ("cy", start + rows)]) == ["Ada to Bob bob.log:3"]
}

test "a chair who has been replaced across a split can't hand over, or take the chair back" {
  bob = start + split("ada, eve") + "02 <bob> #chair"
  ada = start + split("bob, cy, dee") + "03 <ada> #chair eve\n04 <ada> #chair"
  expect rulings_in([("ada", ada), ("bob", bob)])
    == ["Ada to Bob bob.log:4", "no right ada.log:4", "not larger ada.log:5"]
}

test "a silent chair is in the room, if they're found there and nothing has brought them in" {
  (rows, expected) = each(
    ("03 <ada> I'm still here", "in the room"),
    ("03 *** Quits: ada (a@h) (bye)", "in the room"),
    ("03 [ ada] [ bob]", "in the room"),
    ("03 *** Joins: ada (a@h)", "Ada to Bob"),
    ("03 -!- Netsplit over, joins: ada", "Ada to Bob"),
    ("03 -!- Netsplit over, joins: cy (+1 more)\n03 <ada> hello", "Ada to Bob"),
    ("03 *** Joins: bob (b@h)\n03 [ ada] [ bob]", "Ada to Bob"),
  )
  expect rulings_in([("bob", "02 <bob> #chair\n{rows}")]) == ["{expected} bob.log:1"]
}

test "a chair whom a split took is away until they're seen again" {
  rows = start + split("ada") + "02 <bob> #chair\n03 <ada> I'm back"
  expect rulings_in([("bob", rows)]) == ["Ada to Bob bob.log:4"]
}

test "another log shows a silent chair in the room, but can't keep one whom the typist saw go" {
  attempt = "01 <bob> anyone there?\n01 <bob> #chair\n"
  expect rulings_in([("bob", attempt), ("cy", start + attempt)]) == ["in the room bob.log:2"]
  expect rulings_in([("cy", start + attempt + ada_quits), ("bob", start + ada_quits + attempt)])
    == ["Ada to Bob cy.log:4"]
}

test "a chair whose own log has the attempt was in the room" {
  bob = start + split("ada") + "04 <bob> #chair\n04 -!- Netsplit over, joins: ada"
  ada = start + "01 *** Quits: bob (b@h) (a.net b.net)\n04 *** Joins: bob (b@h)\n04 <bob> #chair"
  expect rulings_in([("bob", bob), ("ada", ada)]) == ["in the room bob.log:4"]
}

test "the chair can be handed to a member who has kept silent so far" {
  rows = "00 <ada> good evening\n02 <ada> #chair cy\n"
  expect rulings_in([("ada", rows)]) == ["no cy ada.log:2"]
  expect rulings_in([("ada", rows + "03 *** Joins: cy (c@h)")]) == ["no cy ada.log:2"]
  expect rulings_in([("ada", rows + "03 <cy> thank you")]) == ["Ada to Cy ada.log:2"]
  expect rulings_in([("ada", rows), ("dee", "00 [ ada] [ cy] [ dee]\n" + rows)])
    == ["Ada to Cy ada.log:2"]
}

test "another log with the line shows a split from before the typist's began" {
  rows = "02 *** Joins: bob (b@h)\n02 [ bob] [ cy]\n02 <bob> anyone there?\n03 <bob> #chair"
  cy = "00 [ ada] [ cy] [ dee]\n" + split("ada, dee") + rows
  expect rulings_in([("bob", rows), ("cy", cy)]) == ["not larger bob.log:4"]
}

test "a member whom another log lost to a split isn't cut off, once the typist has seen them leave" {
  rows = "04 <bob> just us, then\n05 <bob> #chair"
  bob = start + split("cy") + "02 [ bob]\n03 *** Joins: cy (c@h)\n" + rows
  cy = start
    + "01 *** Quits: bob (b@h) (a.net b.net)\n"
    + split("ada, dee, eve")
    + "03 *** Joins: bob (b@h)\n"
    + rows
  expect rulings_in([("bob", bob), ("cy", cy)]) == ["Ada to Bob bob.log:7"]
}

test "a deputy who reconnects on the smaller side can't take over, if a log shows the other side" {
  bob = start + "02 *** Joins: bob (b@h)\n02 [ bob] [ cy]\n03 <bob> #chair"
  (rows, expected) = each(
    ("04 <ada> shall we go on?", "not larger"),
    ("", "not larger"),
    ("04 *** Joins: ada (a@h)", "not larger"),
    ("02 *** Quits: dee (d@h) (bye)\n02 *** Quits: eve (e@h) (bye)\n04 <ada> hello?", "Ada to Bob"),
  )
  expect rulings_in([("bob", bob), ("ada", start + split("bob, cy") + rows)])
    == ["{expected} bob.log:5"]
}

test "a phone that comes and goes, at any time, doesn't take its member off the far side" {
  var rows: List<Text> = [
    "*** Quits: eve (e@h) (bye)",
    "*** Quits: cy (c@h) (a.net b.net)",
    each("-!- Netsplit a.net <-> b.net quits: ada", "*** Quits: ada (a@h) (a.net b.net)"),
    "<dee> where did they go?",
  ]
  joins_at = each(0..=4)
  rows.insert(joins_at, "*** Joins: ada_phone (a@mobile)")
  rows.insert(each(joins_at + 1..=5), "*** Quits: ada_phone (a@mobile) (bye)")
  log = start + rows.map(row => "01 {row}\n").join("") + "02 <bob> #chair"
  expect rulings_in([("bob", log)]) == ["not larger bob.log:9"]
}

test "a far side's last room stands until the split heals, however its log stops" {
  newcomers = ["dee", "eve"][..each(0..=2)]
  opening = "00 [ ada] [ bob] [ cy]\n00 <ada> good evening\n"
  joins = newcomers.map(nick => "02 *** Joins: {nick} ({nick}@h)\n").join("")

  // Ada's log may have begun after the split, or have seen the heal.
  is_healed = each(true, false)
  far = each(opening + split("bob, cy"), "02 [ ada]\n") + joins + each("", "03 <ada> we'll wait\n")
  sees_heal = is_healed and each(true, false)
  heal = if sees_heal { "05 *** Joins: bob (bob@h)\n05 *** Joins: cy (cy@h)\n" } else { "" }
  ada = far + heal + each("", "06 -!- irc: disconnected from server")

  // After a heal, they all go home.
  var bob = opening + split("ada")
  for notice in if is_healed { ["05 *** Joins", "07 *** Quits"][..] } else { [] } {
    for nick in ["ada"] + newcomers { bob += "{notice}: {nick} ({nick}@h) (bye)\n" }
  }

  bob += "10 <bob> #chair"
  logs = each([("ada", ada[..]), ("bob", bob[..])], [("bob", bob[..]), ("ada", ada[..])])
  ruling = if newcomers.size == 2 and not is_healed { "not larger" } else { "Ada to Bob" }
  expect rulings_in(logs) == ["{ruling} bob.log:{bob.lines().size}"]
}

test "it's no heal if a newcomer crosses over, and no far side if a log ended before" {
  opening = "00 [ ada] [ bob]\n00 <ada> good evening\n"
  joins = "02 *** Joins: cy (c@h)\n02 *** Joins: dee (d@h)\n02 *** Joins: eve (e@h)\n"
  bob = opening + split("ada") + "05 *** Joins: eve (e@h)\n10 <bob> #chair"
  expect rulings_in([("ada", opening + split("bob") + joins), ("bob", bob)])
    == ["not larger bob.log:5"]

  gone = "01 *** Quits: dee (d@h) (bye)\n01 *** Quits: eve (e@h) (bye)\n"
  expect rulings_in([("eve", start), ("bob", start + gone + split("ada") + "02 <bob> #chair")])
    == ["Ada to Bob bob.log:6"]
}

test "whoever has left the far side doesn't count against a takeover, though its first log stopped" {
  (rows, expected) = each(
    ("02 *** Quits: dee (d@h) (bye)\n", "not larger"),
    ("02 *** Quits: dee (d@h) (bye)\n03 *** Quits: eve (e@h) (bye)\n", "Ada to Bob"),
  )
  far = start + split("bob, cy")
  bob = start + split("ada, dee, eve") + "05 <bob> #chair"
  expect rulings_in([("bob", bob), ("ada", far + rows), ("dee", far)]) == ["{expected} bob.log:4"]
}
