import ./samples { warnings_in }

const start = "00 [ ada] [ bob] [ cy]\n01 <ada> #motion A\n02 <ada> +1\n"

test "a borrowed nickname is reported, with how to vouch for it" {
  rows =
    start + "03 *** Quits: bob (b@h) (bye)\n04 *** Joins: bob (x@h)\n05 *** cy is now known as dee"
  expect warnings_in(find, [("ada", rows)]) == [
    "Someone who arrived as cy used Dee's nickname dee at 19:05:00. They count as Cy. If it was Dee, add ada.log:6 to that member's line in members.",
    "Someone from x@h used Bob's nickname bob at 19:04:00. They aren't counted. If it was Bob, add ada.log:5 to that member's line in members.",
  ]
}

test "someone at a member's address is reported once, at a line that can be vouched for" {
  (rows, line) = each(
    ("04 *** Joins: x (b@h)\n05 <x> hello", 2),
    ("04 [ ada] [ bob] [ x]\n05 <x> hello", 3),
    ("04 -!- Netsplit over, joins: x, y", 3),
  )
  log = "03 *** Joins: bob (b@h)\n{rows}\n06 *** Quits: x (b@h) (bye)"
  expect warnings_in(find, [("ada", log)]) == [
    "Someone arrived as x from Bob's address b@h at 19:04:00. They aren't counted. If it was Bob, add ada.log:{line} to that member's line in members.",
  ]
}

test "nobody is reported for an address that a member only comes to later" {
  rows = "00 *** Joins: ada (a@h)\n01 *** Joins: x (web@gate)\n02 *** Joins: ada (web@gate)"
  expect warnings_in(find, [("ada", rows)]) == []
}

test "a line that's cited for a member's nickname isn't cited again for an address" {
  (rows, openings) = each(
    ("04 *** Joins: cy (b@h)", "Someone from"),
    ("04 *** x is now known as cy", "Someone who"),
    ("04 *** Joins: x (b@h)\n05 *** x is now known as cy", "Someone who, Someone arrived"),
  )
  log = "03 *** Joins: bob (b@h)\n{rows}\n06 *** Quits: cy (b@h) (bye)"
  expect warnings_in(find, [("ada", log)])
      .map(text => text.words().list()[..2].join(" "))
      .join(", ")
    == openings
}

test "a motion by someone else is reported once" {
  rows = start + "03 <bob> #motion Adjourn"
  expect warnings_in(find, [("ada", rows), ("bob", rows)])
    == ["Not minuted: a motion by Bob, who isn't the chair (19:03:00, ada.log:4): Adjourn"]
}

test "a log that's partly unreadable, can't be aligned or is misnamed is reported" {
  expect warnings_in(find, [("ada", start), ("meeting", "30 <x> hello\n31 what?\n32 what?")]) == [
    "Skipped 2 lines in no known format, from meeting.log:2.",
    "meeting.log shares no sentence with the logs before it, so its clock is taken as it stands.",
    "The keeper of meeting.log isn't known to be a member. Is the file named after their nickname?",
  ]
}

test "a lack of quorum is doubted if no log knows who was in the room" {
  vote = "01 <ada> #motion A\n03 <ada> #close"
  unknown = each("", "00 [ ada] [ bob]\n00 -!- Netsplit a.net <-> b.net quits: (+1 more)\n")
  expect warnings_in(find, [("ada", unknown + vote)])
    == ["No log has a list of who was in the room, so members who kept silent may be missing."]
  expect warnings_in(find, [("ada", "00 [ ada]\n" + vote)]) == []
}

test "a gap in the chair's log is reported" {
  expect warnings_in(find, [("ada", start + "03 *** Joins: ada (a@h)\n04 <ada> #close")])
    == ["The chair's log has a gap during this vote, and no other log covers it."]
}

test "a reconnection beside a split is pointed out after a motion's other warnings" {
  rows = "02 *** Quits: cy (c@h) (a.net b.net)\n03 *** Joins: ada (a@h)\n04 <ada> #close"
  expect warnings_in(find, [("ada", start + rows)]).map(text => text.cut(',').0)
    == ["The chair's log has a gap during this vote", "Check this vote against the timeline"]
}

test "a quorum is doubted if it rests on silent members who are split off just afterward" {
  closed = start + "03 <ada> #close\n"
  split = "-!- Netsplit a.net <-> b.net quits: bob, cy"
  [warning] = warnings_in(find, [("ada", "{closed}05 {split}")]) else panic("expected one warning")
  expect warning.starts_with("The quorum depends on Bob, Cy, who said nothing")

  expect warnings_in(find, [("ada", "{closed}09 {split}")]) == []
  expect warnings_in(find, [("ada", "{closed}04 <cy> good\n05 {split}")]) == []
  expect warnings_in(find, [("ada", "{closed}05 {split}"), ("bob", closed)]) == []
}

test "a quorum is doubted if it needs anyone who may have been cut off already" {
  rest = each(
    // The split is noticed during the vote, and Cy has gone by the time that it heals.
    "02 <cy> +1\n02 *** Quits: cy (c@h) (bye)\n03 *** Quits: bob (b@h) (a.net b.net)\n"
      + "04 *** Joins: bob (b@h)\n04 <bob> +1\n05 <ada> #close",
    // Either could be spared, but not both.
    "02 *** Joins: dee (d@h)\n02 <dee> +1\n03 <ada> #close\n04 *** Quits: bob (b@h) (a.net b.net)\n"
      + "04 <ada> oh\n04 *** Quits: cy (c@h) (a.net b.net)",
    "02 <cy> +1\n03 <ada> #close\n03 *** Quits: bob (b@h) (Ping timeout: 240 seconds)",
  )
  expect warnings_in(find, [("ada", start + rest)])
    .any(text => text.starts_with("The quorum depends on Bob"))
}

test "a quorum is doubted if it needs a silent holder's proxy, and not if other proxies make it" {
  rows = start + "03 <ada> #close\n05 -!- Netsplit a.net <-> b.net quits: bob, cy"
  expect warnings_in(find, [("ada", rows)], "proxy: Dee -> Ada\nproxy: Eve -> Bob")[0]
    .starts_with("The quorum depends on Bob, Cy, who")
  expect warnings_in(find, [("ada", rows)], "proxy: Dee -> Ada\nproxy: Eve -> Ada") == []
}

test "a quorum is doubted if a giver may have been across a split, and not if they time out" {
  (reason, count) = each(("a.net b.net", 1), ("Ping timeout", 0))
  rows = start + "02 <bob> +1\n03 <ada> #close\n05 *** Quits: cy (c@h) ({reason})"
  expect warnings_in(find, [("ada", rows)], "proxy: Cy -> Bob").size == count
}

test "a log that's named after an absent member is reported" {
  rows = "00 [ ada] [ cy]\n01 <ada> #motion A\n02 <cy> +1\n03 <ada> #close"
  expect warnings_in(find, [("ada", rows), ("bob", rows)]) == [
    "The keeper of bob.log is counted as bob, who isn't in the room at bob.log:1. Name the log after its keeper's nickname, and cut it into two files wherever they came back under another.",
  ]
}

test "a log is reported just when it goes on without its keeper" {
  (rows, is_wrong) = each(
    ("00 [ ada] [ cy]", true),
    ("00 *** Quits: bob (b@h) (Ping timeout)", true),
    ("00 *** Quits: bob (b@h) (a.net b.net)", true),
    ("00 *** bob was kicked by ada (out)", true),
    ("00 [ ada] [ BOB]", false),
    ("00 *** Joins: bob_ (b@h)\n00 [ ada] [ bob_]", false),
    ("00 *** bob is now known as tea\n00 [ ada] [ tea]", false),
    ("00 *** bob was kicked by ada (out)\n00 *** Joins: bob (b@h)", false),
  )
  warnings = warnings_in(find, [("bob", "00 <bob> hello\n{rows}\n01 <ada> welcome")])
  expect warnings.any(text => text.contains("who isn't in the room")) == is_wrong
}
