// Putting, following and counting a vote.
import server/scenarios
import ../main { all_but_eve_attend, all_five_attend, expect_minutes, four_members, heading }

test "the rules can give a title, and shares for the quorum and the majority" with scenarios {
  ada = """
    19:00:00 [ ada] [ bob] [ cy] [ dee] [ eve]
    19:01:00 <ada> #motion Adopt the charter
    19:01:10 <ada> +1
    19:01:20 <bob> aye
    19:01:30 <cy> nay
    19:01:40 <dee> abstain
    19:02:00 <ada> #close
    19:03:00 <ada> #motion Charge dues
    19:03:10 <ada> +1
    19:03:20 <bob> +1
    19:03:30 <cy> +1
    19:03:40 <dee> -1
    19:03:50 <eve> -1
    19:04:00 <ada> #close
    """
  expected = """
    DRAFT MINUTES: Charter night
      Chair: Ada
      Quorum: 4 of 5 members
      Majority: at least 2/3 of the votes for and against

    LOGS
      ada.log: 19:00:00 to 19:04:00 (all times are by its clock)

    {all_five_attend}

    MOTION 1: Adopt the charter
      Result: CARRIED
      Put: 19:01:00, ada.log:2
      Closed: 19:02:00, ada.log:7
      Could see it put (5): Ada, Bob, Cy, Dee, Eve
      Toward the quorum of 4 (5): Ada, Bob, Cy, Dee, Eve
      For (2): Ada, Bob
      Against (1): Cy
      Abstained (1): Dee

    MOTION 2: Charge dues
      Result: DEFEATED
      Put: 19:03:00, ada.log:8
      Closed: 19:04:00, ada.log:14
      Could see it put (5): Ada, Bob, Cy, Dee, Eve
      Toward the quorum of 4 (5): Ada, Bob, Cy, Dee, Eve
      For (3): Ada, Bob, Cy
      Against (2): Dee, Eve
      Abstained: none

    """
  expect_minutes(
    "title: Charter night\nchair: Ada\nquorum: at least 2/3\nmajority: at least 2/3\n",
    [("ada.log", ada)],
    expected,
  )
}

test "a vote that's addressed to the chair counts" with scenarios {
  ada = """
    [19:00:00] *** Joins: ada (ada@a.example)
    [19:00:10] *** Joins: bob (bob@b.example)
    [19:00:20] *** Joins: cy (cy@c.example)
    [19:00:30] *** Joins: dee (dee@d.example)
    [19:01:00] <ada> #motion Adopt the name
    [19:01:20] <bob> ada: +1 gladly
    [19:01:30] <cy> -1
    [19:01:40] <dee> Ada, aye
    [19:01:45] <cy> bob: +1
    [19:01:50] <bob> ada: nay is what Cy meant
    [19:02:00] <ada> #close
    """
  expected = """
    {heading(quorum: "3 of 4")}

    LOGS
      ada.log: 19:00:00 to 19:02:00 (all times are by its clock)

    ATTENDANCE
      Ada, as ada
      Bob, as bob
      Cy, as cy
      Dee, as dee
      Members not seen: none
      Others, not counted: none

    MOTION 1: Adopt the name
      Result: CARRIED
      Put: 19:01:00, ada.log:5
      Closed: 19:02:00, ada.log:11
      Could see it put (4): Ada, Bob, Cy, Dee
      Toward the quorum of 3 (4): Ada, Bob, Cy, Dee
      For (2): Bob, Dee
      Against (1): Cy
      Abstained: none
      ! Not counted: Bob began a sentence with a voting word (19:01:50, ada.log:10).

    """
  expect_minutes("chair: Ada\nquorum: 3\n", [("ada.log", ada)], expected, members: four_members)
}

test "a vote that's addressed to the chair from the far side is reported" with scenarios {
  ada = """
    [19:00:00] *** Joins: ada (ada@a.example)
    [19:00:10] *** Joins: bob (bob@b.example)
    [19:00:20] *** Joins: cy (cy@c.example)
    [19:00:30] *** Joins: dee (dee@d.example)
    [19:01:00] <ada> #motion Adopt the name
    [19:01:10] *** Quits: dee (dee@d.example) (*.net *.split)
    [19:01:20] <bob> ada: +1
    [19:01:30] <cy> +0
    [19:02:00] <ada> #close
    """
  dee = """
    [19:00:30] *** Joins: dee (dee@d.example)
    [19:01:00] <ada> #motion Adopt the name
    [19:01:10] *** Quits: ada (ada@a.example) (*.net *.split)
    [19:01:10] *** Quits: bob (bob@b.example) (*.net *.split)
    [19:01:10] *** Quits: cy (cy@c.example) (*.net *.split)
    [19:01:40] <dee> ada: -1
    """
  expected = """
    {heading(quorum: "3 of 4")}

    LOGS
      ada.log: 19:00:00 to 19:02:00 (all times are by its clock)
      dee.log: 19:00:30 to 19:01:40 (its clock agrees)

    ATTENDANCE
      Ada, as ada
      Bob, as bob
      Cy, as cy
      Dee, as dee
      Members not seen: none
      Others, not counted: none

    SPLITS, FROM EACH SIDE THAT HAS A LOG
      At 19:01:10, ada.log:6
        Lost (1): dee
      At 19:01:10, dee.log:3
        Lost (3): ada, bob, cy

    MOTION 1: Adopt the name
      Result: CARRIED
      Put: 19:01:00, ada.log:5
      Closed: 19:02:00, ada.log:9
      Could see it put (4): Ada, Bob, Cy, Dee
      Cut off from the chair by the end (1): Dee
      Toward the quorum of 3 (3): Ada, Bob, Cy
      For (1): Bob
      Against: none
      Abstained (1): Cy
      ! Not counted: Dee voted against, where the chair couldn't see it (19:01:40,
          dee.log:6).
      ! With the votes that the chair couldn't see, it would be 1 for and 1 against,
          which WOULD CHANGE THE RESULT.

    """
  expect_minutes(
    "chair: Ada\nquorum: 3\n",
    [("ada.log", ada), ("dee.log", dee)],
    expected,
    members: four_members,
  )
}

test "a vote from the far side is reported, even if it wouldn't change the result" with scenarios {
  ada = """
    19:00:00 [ ada] [ bob] [ cy] [ dee]
    19:01:00 <ada> #motion Adopt the charter
    19:01:05 -!- Netsplit a.net <-> b.net quits: dee
    19:01:10 <ada> +1
    19:01:20 <bob> +1
    19:01:30 <cy> +1
    19:02:00 <ada> #close
    """
  dee = """
    19:00:00 [ ada] [ bob] [ cy] [ dee]
    19:01:00 <ada> #motion Adopt the charter
    19:01:05 -!- Netsplit b.net <-> a.net quits: ada, bob, cy
    19:01:40 <dee> -1
    """
  expected = """
    {heading(quorum: "3 of 5")}

    LOGS
      ada.log: 19:00:00 to 19:02:00 (all times are by its clock)
      dee.log: 19:00:00 to 19:01:40 (its clock agrees)

    {all_but_eve_attend}

    SPLITS, FROM EACH SIDE THAT HAS A LOG
      At 19:01:05, ada.log:3
        Lost (1): dee
      At 19:01:05, dee.log:3
        Lost (3): ada, bob, cy

    MOTION 1: Adopt the charter
      Result: CARRIED
      Put: 19:01:00, ada.log:2
      Closed: 19:02:00, ada.log:7
      Could see it put (4): Ada, Bob, Cy, Dee
      Cut off from the chair by the end (1): Dee
      Toward the quorum of 3 (3): Ada, Bob, Cy
      For (3): Ada, Bob, Cy
      Against: none
      Abstained: none
      ! Not counted: Dee voted against, where the chair couldn't see it (19:01:40,
          dee.log:4).
      ! With the votes that the chair couldn't see, it would be 3 for and 1 against,
          which wouldn't change the result.

    """
  expect_minutes("chair: Ada\nquorum: 3\n", [("ada.log", ada), ("dee.log", dee)], expected)
}

test "a vote has no result if it's never closed, or if no log stays with the chair" with scenarios {
  bob = """
    19:00:00 [ ada] [ bob] [ cy] [ dee]
    19:01:00 <ada> #motion Adopt the charter
    19:01:10 <bob> +1
    19:03:00 <ada> #motion Charge dues
    19:03:10 <dee> +1
    19:03:30 -!- Netsplit a.net <-> b.net quits: ada
    19:03:40 <cy> -1
    """
  expected = """
    {heading(quorum: "3 of 5")}

    LOGS
      bob.log: 19:00:00 to 19:03:40 (all times are by its clock)

    {all_but_eve_attend}

    SPLITS, FROM EACH SIDE THAT HAS A LOG
      At 19:03:30, bob.log:6
        Lost (1): ada

    MOTION 1: Adopt the charter
      Result: UNKNOWN, since no log shows the chair closing the vote
      Put: 19:01:00, bob.log:2
      Followed until: 19:01:10, bob.log:3
      As seen from the chair's side, and not in the chair's own log
      Could see it put (4): Ada, Bob, Cy, Dee
      Toward the quorum of 3 (4): Ada, Bob, Cy, Dee
      For (1): Bob
      Against: none
      Abstained: none

    MOTION 2: Charge dues
      Result: UNKNOWN, since no log stayed with the chair until the vote was closed
      Put: 19:03:00, bob.log:4
      Followed until: 19:03:10, bob.log:5
      As seen from the chair's side, and not in the chair's own log
      Could see it put (4): Ada, Bob, Cy, Dee
      Toward the quorum of 3 (4): Ada, Bob, Cy, Dee
      For (1): Dee
      Against: none
      Abstained: none
      ! Not counted: Cy voted against, but no log shows that the chair saw it
          (19:03:40, bob.log:7).

    """
  expect_minutes("chair: Ada\nquorum: 3\n", [("bob.log", bob)], expected)
}

test "the chair's log is followed across its gap if there's no other, with a warning"
    with scenarios {
  ada = """
    19:00:00 -!- ada [a@a] has joined #c
    19:00:00 [ ada] [ bob] [ cy] [ dee]
    19:01:00 <ada> #motion Adopt the charter
    19:01:10 <ada> +1
    19:01:20 <bob> +1
    19:01:30 <cy> -1
    --- Log closed Sat Jan 02 19:01:40 2027
    my laptop died here
    --- Log opened Sat Jan 02 19:03:00 2027
    19:03:00 -!- ada [a@a] has joined #c
    19:03:00 [ ada] [ bob] [ cy] [ dee]
    19:03:30 <dee> +1
    19:04:00 <ada> #close
    """
  expected = """
    {heading(quorum: "3 of 5")}

    LOGS
      ada.log: 19:00:00 to 19:04:00 (all times are by its clock)

    {all_but_eve_attend}

    MOTION 1: Adopt the charter
      Result: CARRIED
      Put: 19:01:00, ada.log:3
      Closed: 19:04:00, ada.log:13
      Could see it put (4): Ada, Bob, Cy, Dee
      Toward the quorum of 3 (4): Ada, Bob, Cy, Dee
      For (3): Ada, Bob, Dee
      Against (1): Cy
      Abstained: none
      ! The chair's log has a gap during this vote, and no other log covers it.

    OTHER WARNINGS
      ! Skipped 1 line in no known format, from ada.log:8.

    """
  expect_minutes("chair: Ada\nquorum: 3\n", [("ada.log", ada)], expected)
}

test "without the chair's log, a vote that crossed the close counts if the first log has it in time"
    with scenarios {
  bob = """
    19:00:00 [ ada] [ bob] [ cy] [ dee]
    19:01:00 <ada> #motion Adopt the charter
    19:01:10 <bob> +1
    19:01:20 <cy> -1
    19:01:59 <dee> +1
    19:02:00 <ada> #close
    """
  cy = """
    19:00:00 [ ada] [ bob] [ cy] [ dee]
    19:01:00 <ada> #motion Adopt the charter
    19:01:10 <bob> +1
    19:01:20 <cy> -1
    19:02:00 <ada> #close
    19:02:01 <dee> +1
    """
  expected = """
    {heading(quorum: "3 of 5")}

    LOGS
      bob.log: 19:00:00 to 19:02:00 (all times are by its clock)
      cy.log: 19:00:00 to 19:02:01 (its clock agrees)

    {all_but_eve_attend}

    MOTION 1: Adopt the charter
      Result: CARRIED
      Put: 19:01:00, bob.log:2
      Closed: 19:02:00, bob.log:6
      As seen from the chair's side, and not in the chair's own log
      Could see it put (4): Ada, Bob, Cy, Dee
      Toward the quorum of 3 (4): Ada, Bob, Cy, Dee
      For (2): Bob, Dee
      Against (1): Cy
      Abstained: none
      ! Dee's vote is counted, but another log has it outside the vote (19:02:01,
          cy.log:6). Only the chair's log can show whether it came in time.

    """
  expect_minutes("chair: Ada\nquorum: 3\n", [("bob.log", bob), ("cy.log", cy)], expected)
}
