// Votes that are left with another member.
import server/scenarios { run_command, write_file }
import ../main {
  all_but_eve_attend, expect_minutes, four_members, heading, minutes_command, refusal, with_tool,
}

test "proxies that can't be used are refused" with scenarios {
  (proxies, message) = each(
    ("Dee -> Zed", "3: no member is named Zed"),
    ("Dee Bob", "3: expected who gives the proxy, an arrow and who holds it, as in Dee -> Bob"),
    ("Dee -> Bob\nproxy: Dee -> Cy", "4: Dee gives two proxies"),
    ("Bob -> Cy\nproxy: Dee -> Bob", "4: Bob both gives and holds a proxy"),
  )
  with_tool(() => {
    write_file("members.txt", four_members)
    write_file("rules.txt", "chair: Ada\nquorum: 3\nproxy: {proxies}\n")
    expect run_command("{minutes_command} ada.log") == refusal("rules.txt:{message}")
  })
}

test "a proxy is in the giver's place, and its name is never broken" with scenarios {
  ada = """
    [19:00:00] *** Joins: ada (ada@ada.example)
    [19:00:10] *** Joins: bob (bob@bob.example)
    [19:00:20] *** Joins: cy (cy@cy.example)
    [19:01:00] <ada> #motion Adopt the name
    [19:01:10] <bob> +1
    [19:01:20] <cy> -1
    [19:02:00] <ada> #close
    """
  expected = """
    DRAFT MINUTES: Founding meeting
      Chair: Ada Okafor
      Quorum: 4 of 5 members
      Majority: more than 1/2 of the votes for and against
      Proxies (1): Dee Ray (by Bob Lindqvist)

    LOGS
      ada.log: 19:00:00 to 19:02:00 (all times are by its clock)

    ATTENDANCE
      Ada Okafor, as ada
      Bob Lindqvist, as bob
      Cy Young, as cy
      Members not seen (2): Dee Ray, Eve Stone
      Others, not counted: none

    MOTION 1: Adopt the name
      Result: CARRIED
      Put: 19:01:00, ada.log:4
      Closed: 19:02:00, ada.log:7
      Could see it put (3): Ada Okafor, Bob Lindqvist, Cy Young
      Toward the quorum of 4 (4): Ada Okafor, Dee Ray (by Bob Lindqvist),
          Bob Lindqvist, Cy Young
      For (2): Dee Ray (by Bob Lindqvist), Bob Lindqvist
      Against (1): Cy Young
      Abstained: none

    """
  expect_minutes(
    "chair: Ada Okafor\nquorum: 4\nproxy: Dee Ray -> Bob Lindqvist\n",
    [("ada.log", ada)],
    expected,
    members: "Ada Okafor: ada\nDee Ray: dee\nBob Lindqvist: bob\nCy Young: cy\nEve Stone: eve\n",
  )
}

test "a holder's changed or late vote gets one warning" with scenarios {
  ada = """
    [19:00:00] *** Joins: ada (ada@ada.example)
    [19:00:10] *** Joins: bob (bob@bob.example)
    [19:00:20] *** Joins: cy (cy@cy.example)
    [19:01:00] <ada> #motion Adopt the logo
    [19:01:10] <bob> +1
    [19:01:20] <cy> +1
    [19:01:30] <ada> +1
    [19:01:40] <bob> -1
    [19:02:00] <ada> #close
    [19:02:30] <bob> +1
    """
  expected = """
    {heading(quorum: "3 of 5")}
      Proxies (2): Dee (by Bob), Eve (by Bob)

    LOGS
      ada.log: 19:00:00 to 19:02:30 (all times are by its clock)

    ATTENDANCE
      Ada, as ada
      Bob, as bob
      Cy, as cy
      Members not seen (2): Dee, Eve
      Others, not counted: none

    MOTION 1: Adopt the logo
      Result: DEFEATED
      Put: 19:01:00, ada.log:4
      Closed: 19:02:00, ada.log:9
      Could see it put (3): Ada, Bob, Cy
      Toward the quorum of 3 (5): Ada, Bob, Cy, Dee (by Bob), Eve (by Bob)
      For (2): Ada, Cy
      Against (3): Bob, Dee (by Bob), Eve (by Bob)
      Abstained: none
      ! Not counted: Bob voted for, when no vote was open (19:02:30, ada.log:10).
      ! Bob changed their vote, and the last one stands (19:01:40, ada.log:8).

    """
  expect_minutes(
    "chair: Ada\nquorum: 3\nproxy: Eve -> Bob\nproxy: Dee -> Bob\n",
    [("ada.log", ada)],
    expected,
  )
}

test "a proxy follows a holder who keeps silent, abstains or leaves" with scenarios {
  ada = """
    [19:00:00] *** Joins: ada (ada@ada.example)
    [19:00:10] *** Joins: bob (bob@bob.example)
    [19:00:20] *** Joins: cy (cy@cy.example)
    [19:01:00] <ada> #motion Adopt the name
    [19:01:10] <cy> +1
    [19:02:00] <ada> #close
    [19:03:00] <ada> #motion Adopt the logo
    [19:03:10] <bob> +0
    [19:03:20] <cy> +1
    [19:04:00] <ada> #close
    [19:04:30] *** Quits: bob (bob@bob.example) (Quit: bye)
    [19:04:40] *** Joins: eve (eve@eve.example)
    [19:05:00] <ada> #motion Adopt the motto
    [19:05:10] <cy> +1
    [19:05:20] <eve> +1
    [19:06:00] <ada> #close
    """
  expected = """
    {heading(quorum: "4 of 5")}
      Proxies (1): Dee (by Bob)

    LOGS
      ada.log: 19:00:00 to 19:06:00 (all times are by its clock)

    ATTENDANCE
      Ada, as ada
      Bob, as bob
      Cy, as cy
      Eve, as eve
      Members not seen (1): Dee
      Others, not counted: none

    MOTION 1: Adopt the name
      Result: CARRIED
      Put: 19:01:00, ada.log:4
      Closed: 19:02:00, ada.log:6
      Could see it put (3): Ada, Bob, Cy
      Toward the quorum of 4 (4): Ada, Bob, Cy, Dee (by Bob)
      For (1): Cy
      Against: none
      Abstained: none

    MOTION 2: Adopt the logo
      Result: CARRIED
      Put: 19:03:00, ada.log:7
      Closed: 19:04:00, ada.log:10
      Could see it put (3): Ada, Bob, Cy
      Toward the quorum of 4 (4): Ada, Bob, Cy, Dee (by Bob)
      For (1): Cy
      Against: none
      Abstained (2): Bob, Dee (by Bob)

    MOTION 3: Adopt the motto
      Result: NOT DECIDED, for lack of a quorum
      Put: 19:05:00, ada.log:13
      Closed: 19:06:00, ada.log:16
      Could see it put (3): Ada, Cy, Eve
      Toward the quorum of 4 (3): Ada, Cy, Eve
      For (2): Cy, Eve
      Against: none
      Abstained: none
      ! No log has a list of who was in the room, so members who kept silent may be
          missing.

    """
  expect_minutes("chair: Ada\nquorum: 4\nproxy: Dee -> Bob\n", [("ada.log", ada)], expected)
}

test "a holder who is cut off takes the proxy along" with scenarios {
  ada = """
    [19:00:00] *** Joins: ada (ada@ada.example)
    [19:00:10] *** Joins: bob (bob@bob.example)
    [19:00:20] *** Joins: cy (cy@cy.example)
    [19:00:30] *** Joins: eve (eve@eve.example)
    [19:00:40] <ada> good evening to all
    [19:01:00] <ada> #motion Adopt the name
    [19:01:10] *** Quits: bob (bob@bob.example) (*.net *.split)
    [19:01:20] <ada> +1
    [19:01:30] <cy> +1
    [19:01:40] <eve> +0
    [19:02:00] <ada> #close
    """
  bob = """
    [19:00:10] *** Joins: bob (bob@bob.example)
    [19:00:20] *** Joins: cy (cy@cy.example)
    [19:00:30] *** Joins: eve (eve@eve.example)
    [19:00:40] <ada> good evening to all
    [19:01:00] <ada> #motion Adopt the name
    [19:01:10] *** Quits: ada (ada@ada.example) (*.net *.split)
    [19:01:10] *** Quits: cy (cy@cy.example) (*.net *.split)
    [19:01:10] *** Quits: eve (eve@eve.example) (*.net *.split)
    [19:01:50] <bob> -1
    """
  expected = """
    {heading(quorum: "3 of 5")}
      Proxies (1): Dee (by Bob)

    LOGS
      ada.log: 19:00:00 to 19:02:00 (all times are by its clock)
      bob.log: 19:00:10 to 19:01:50 (its clock agrees)

    ATTENDANCE
      Ada, as ada
      Bob, as bob
      Cy, as cy
      Eve, as eve
      Members not seen (1): Dee
      Others, not counted: none

    SPLITS, FROM EACH SIDE THAT HAS A LOG
      At 19:01:10, ada.log:7
        Lost (1): bob
      At 19:01:10, bob.log:6
        Lost (3): cy, eve, ada

    MOTION 1: Adopt the name
      Result: CARRIED
      Put: 19:01:00, ada.log:6
      Closed: 19:02:00, ada.log:11
      Could see it put (4): Ada, Bob, Cy, Eve
      Cut off from the chair by the end (1): Bob
      Toward the quorum of 3 (3): Ada, Cy, Eve
      For (2): Ada, Cy
      Against: none
      Abstained (1): Eve
      ! Not counted: Bob voted against, where the chair couldn't see it (19:01:50,
          bob.log:9).
      ! With the votes that the chair couldn't see, it would be 2 for and 2 against,
          which WOULD CHANGE THE RESULT.

    """
  expect_minutes(
    "chair: Ada\nquorum: 3\nproxy: Dee -> Bob\n",
    [("ada.log", ada), ("bob.log", bob)],
    expected,
  )
}

test "a giver who goes home from the far side counts by her holder" with scenarios {
  ada = """
    19:00:00 [ ada] [ bob] [ cy] [ dee]
    19:01:00 <ada> Good evening, all
    19:02:00 -!- Netsplit a.net <-> b.net quits: cy, dee
    19:05:00 -!- Netsplit over, joins: cy
    19:05:30 <cy> Back again, sorry
    19:10:00 <ada> #motion Adopt the charter
    19:10:10 <bob> +1
    19:10:20 <cy> +1
    19:11:00 <ada> #close
    """
  cy = """
    19:00:00 [ ada] [ bob] [ cy] [ dee]
    19:01:00 <ada> Good evening, all
    19:02:00 -!- Netsplit a.net <-> b.net quits: ada, bob
    19:03:00 -!- dee [d@d] has quit [Quit: Bob has my vote]
    19:05:00 -!- Netsplit over, joins: ada, bob
    19:05:30 <cy> Back again, sorry
    19:10:00 <ada> #motion Adopt the charter
    19:10:10 <bob> +1
    19:10:20 <cy> +1
    19:11:00 <ada> #close
    """
  expected = """
    {heading(quorum: "4 of 5")}
      Proxies (1): Dee (by Bob)

    LOGS
      ada.log: 19:00:00 to 19:11:00 (all times are by its clock)
      cy.log: 19:00:00 to 19:11:00 (its clock agrees)

    {all_but_eve_attend}

    SPLITS, FROM EACH SIDE THAT HAS A LOG
      At 19:02:00, ada.log:3
        Lost (2): cy, dee
      At 19:02:00, cy.log:3
        Lost (2): ada, bob

    MOTION 1: Adopt the charter
      Result: CARRIED
      Put: 19:10:00, ada.log:6
      Closed: 19:11:00, ada.log:9
      Could see it put (3): Ada, Bob, Cy
      Toward the quorum of 4 (4): Ada, Bob, Cy, Dee (by Bob)
      For (3): Bob, Cy, Dee (by Bob)
      Against: none
      Abstained: none

    """
  expect_minutes(
    "chair: Ada\nquorum: 4\nproxy: Dee -> Bob\n",
    [("ada.log", ada), ("cy.log", cy)],
    expected,
  )
}

test "proxies play no part in a takeover" with scenarios {
  bob = """
    [19:00:00] *** Joins: bob (bob@bob.example)
    [19:00:10] *** Joins: ada (ada@ada.example)
    [19:00:20] *** Joins: cy (cy@cy.example)
    [19:00:30] *** Joins: eve (eve@eve.example)
    [19:01:00] <ada> #motion Adopt the name
    [19:01:10] <ada> +1
    [19:01:20] <bob> -1
    [19:01:30] <cy> +1
    [19:01:40] <eve> +1
    [19:02:00] <ada> #close
    [19:03:00] *** Quits: ada (ada@ada.example) (*.net *.split)
    [19:03:00] *** Quits: eve (eve@eve.example) (*.net *.split)
    [19:04:00] <bob> #chair
    """
  expected = """
    {heading(quorum: "3 of 6", has_deputy: true)}
      Proxies (2): Dee (by Bob), Fay (by Cy)

    LOGS
      bob.log: 19:00:00 to 19:04:00 (all times are by its clock)

    ATTENDANCE
      Ada, as ada
      Bob, as bob
      Cy, as cy
      Eve, as eve
      Members not seen (2): Dee, Fay
      Others, not counted: none

    SPLITS, FROM EACH SIDE THAT HAS A LOG
      At 19:03:00, bob.log:11
        Lost (2): ada, eve

    MOTION 1: Adopt the name
      Result: CARRIED
      Put: 19:01:00, bob.log:5
      Closed: 19:02:00, bob.log:10
      As seen from the chair's side, and not in the chair's own log
      Could see it put (4): Ada, Bob, Cy, Eve
      Toward the quorum of 3 (6): Ada, Bob, Cy, Dee (by Bob), Eve, Fay (by Cy)
      For (4): Ada, Cy, Eve, Fay (by Cy)
      Against (2): Bob, Dee (by Bob)
      Abstained: none

    OTHER WARNINGS
      ! The chair didn't change, since that side of the split wasn't the larger
          (19:04:00, bob.log:13).

    """
  expect_minutes(
    "chair: Ada\ndeputy: Bob\nquorum: 3\nproxy: Dee -> Bob\nproxy: Fay -> Cy\n",
    [("bob.log", bob)],
    expected,
    members: "Ada: ada\nBob: bob\nCy: cy\nDee: dee\nEve: eve\nFay: fay\n",
  )
}
