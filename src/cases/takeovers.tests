// The deputy takes over, or is on the wrong side of a split to do so.
import server/scenarios
import ../main { all_five_attend, expect_minutes, five_joins, heading }

test "the deputy takes over on the larger side, and hands back after the heal" with scenarios {
  ada = five_joins + """
    [19:00:50] <ada> Good evening, all
    [19:01:00] *** Quits: bob (bob@b.example) (*.net *.split)
    [19:01:00] *** Quits: cy (cy@c.example) (*.net *.split)
    [19:01:00] *** Quits: dee (dee@d.example) (*.net *.split)
    [19:03:05] <ada> #motion Adopt the name Larkspur
    [19:03:15] <ada> +1
    [19:03:25] <eve> +1
    [19:04:30] <ada> #close
    [19:06:00] *** Joins: bob (bob@b.example)
    [19:06:00] *** Joins: cy (cy@c.example)
    [19:06:00] *** Joins: dee (dee@d.example)
    [19:06:20] <bob> Welcome back, both of you
    [19:06:40] <bob> #chair ada
    [19:07:00] <ada> #motion Meet again in May
    [19:07:10] <bob> +1
    [19:07:20] <eve> +1
    [19:08:00] <ada> #close
    """
  bob = """
    [19:00:10] *** Joins: bob (bob@b.example)
    [19:00:20] *** Joins: cy (cy@c.example)
    [19:00:30] *** Joins: dee (dee@d.example)
    [19:00:40] *** Joins: eve (eve@e.example)
    [19:00:50] <ada> Good evening, all
    [19:01:00] *** Quits: ada (ada@a.example) (*.net *.split)
    [19:01:00] *** Quits: eve (eve@e.example) (*.net *.split)
    [19:02:00] <bob> #chair
    [19:03:00] <bob> #motion Adopt the name Foxglove
    [19:03:10] <cy> +1
    [19:03:20] <dee> +1
    [19:04:00] <bob> #close
    [19:06:00] *** Joins: ada (ada@a.example)
    [19:06:00] *** Joins: eve (eve@e.example)
    [19:06:20] <bob> Welcome back, both of you
    [19:06:40] <bob> #chair ada
    [19:07:00] <ada> #motion Meet again in May
    [19:07:10] <bob> +1
    [19:07:20] <eve> +1
    [19:08:00] <ada> #close
    """
  expected = """
    {heading(quorum: "2 of 5", has_deputy: true)}

    LOGS
      ada.log: 19:00:00 to 19:08:00 (all times are by its clock)
      bob.log: 19:00:10 to 19:08:00 (its clock agrees)

    {all_five_attend}

    CHANGES OF CHAIR
      Bob took the chair from Ada (19:02:00, bob.log:8).
      Bob handed the chair to Ada (19:06:40, ada.log:18).

    SPLITS, FROM EACH SIDE THAT HAS A LOG
      At 19:01:00, ada.log:7
        Lost (3): bob, cy, dee
      At 19:01:00, bob.log:6
        Lost (2): eve, ada

    MOTION 1: Adopt the name Foxglove
      Result: CARRIED
      Chair: Bob
      Put: 19:03:00, bob.log:9
      Closed: 19:04:00, bob.log:12
      Could see it put (3): Bob, Cy, Dee
      Cut off from the chair by the end (2): Ada, Eve
      Toward the quorum of 2 (3): Bob, Cy, Dee
      For (2): Cy, Dee
      Against: none
      Abstained: none

    MOTION 2: Meet again in May
      Result: CARRIED
      Chair: Ada
      Put: 19:07:00, ada.log:19
      Closed: 19:08:00, ada.log:22
      Could see it put (5): Ada, Bob, Cy, Dee, Eve
      Toward the quorum of 2 (5): Ada, Bob, Cy, Dee, Eve
      For (2): Bob, Eve
      Against: none
      Abstained: none

    OTHER WARNINGS
      ! Not counted: Ada voted for, on a motion that the chair didn't put (19:03:15,
          ada.log:11).
      ! Not counted: Eve voted for, on a motion that the chair didn't put (19:03:25,
          ada.log:12).
      ! Not minuted: a motion by Ada, who isn't the chair (19:03:05, ada.log:10):
          Adopt the name Larkspur

    """
  expect_minutes(
    "chair: Ada\ndeputy: Bob\nquorum: 2\n",
    [("ada.log", ada), ("bob.log", bob)],
    expected,
  )
}

test "a takeover ends the vote that the chair left open" with scenarios {
  bob = """
    [19:00:00] *** Joins: bob (bob@b.example)
    [19:00:10] *** Joins: ada (ada@a.example)
    [19:00:20] *** Joins: cy (cy@c.example)
    [19:00:30] *** Joins: dee (dee@d.example)
    [19:00:40] *** Joins: eve (eve@e.example)
    [19:01:00] <ada> #motion Adopt the name
    [19:01:10] <cy> +1
    [19:01:20] <dee> +1
    [19:01:30] <eve> -1
    [19:01:40] *** Quits: ada (ada@a.example) (Quit: battery is flat)
    [19:02:00] <bob> #chair
    [19:02:10] <bob> #close
    [19:02:30] <bob> #motion Adopt the name
    [19:02:40] <cy> +1
    [19:02:45] *** Joins: ada (ada@a.example)
    [19:02:50] <ada> -1
    [19:02:55] <eve> -1
    [19:03:30] <bob> #close
    """
  expected = """
    {heading(quorum: "3 of 5", has_deputy: true)}

    LOGS
      bob.log: 19:00:00 to 19:03:30 (all times are by its clock)

    {all_five_attend}

    CHANGES OF CHAIR
      Bob took the chair from Ada (19:02:00, bob.log:11).

    MOTION 1: Adopt the name
      Result: UNKNOWN, since the chair changed before it was closed
      Chair: Ada
      Put: 19:01:00, bob.log:6
      Followed until: 19:01:30, bob.log:9
      As seen from the chair's side, and not in the chair's own log
      Could see it put (5): Ada, Bob, Cy, Dee, Eve
      Toward the quorum of 3 (5): Ada, Bob, Cy, Dee, Eve
      For (2): Cy, Dee
      Against (1): Eve
      Abstained: none

    MOTION 2: Adopt the name
      Result: DEFEATED
      Chair: Bob
      Put: 19:02:30, bob.log:13
      Closed: 19:03:30, bob.log:18
      Could see it put (4): Bob, Cy, Dee, Eve
      Toward the quorum of 3 (5): Ada, Bob, Cy, Dee, Eve
      For (1): Cy
      Against (2): Ada, Eve
      Abstained: none

    """
  expect_minutes("chair: Ada\ndeputy: Bob\nquorum: 3\n", [("bob.log", bob)], expected)
}

test "a chair who has been replaced across a split can't close their vote" with scenarios {
  ada = five_joins + """
    [19:00:50] <ada> Good evening, all
    [19:01:00] <ada> #motion Adopt the name
    [19:01:10] <ada> +1
    [19:01:15] <cy> +1
    [19:01:20] <eve> +1
    [19:01:30] *** Quits: bob (bob@b.example) (*.net *.split)
    [19:01:30] *** Quits: cy (cy@c.example) (*.net *.split)
    [19:01:30] *** Quits: dee (dee@d.example) (*.net *.split)
    [19:03:00] <ada> #close
    """
  bob = """
    [19:00:10] *** Joins: bob (bob@b.example)
    [19:00:20] *** Joins: cy (cy@c.example)
    [19:00:30] *** Joins: dee (dee@d.example)
    [19:00:40] *** Joins: eve (eve@e.example)
    [19:00:50] <ada> Good evening, all
    [19:01:00] <ada> #motion Adopt the name
    [19:01:10] <ada> +1
    [19:01:15] <cy> +1
    [19:01:20] <eve> +1
    [19:01:30] *** Quits: ada (ada@a.example) (*.net *.split)
    [19:01:30] *** Quits: eve (eve@e.example) (*.net *.split)
    [19:02:00] <bob> #chair
    """
  expected = """
    {heading(quorum: "3 of 5", has_deputy: true)}

    LOGS
      ada.log: 19:00:00 to 19:03:00 (all times are by its clock)
      bob.log: 19:00:10 to 19:02:00 (its clock agrees)

    {all_five_attend}

    CHANGES OF CHAIR
      Bob took the chair from Ada (19:02:00, bob.log:12).

    SPLITS, FROM EACH SIDE THAT HAS A LOG
      At 19:01:30, ada.log:11
        Lost (3): bob, cy, dee
      At 19:01:30, bob.log:10
        Lost (2): eve, ada

    MOTION 1: Adopt the name
      Result: UNKNOWN, since the chair changed before it was closed
      Chair: Ada
      Put: 19:01:00, ada.log:7
      Followed until: 19:01:30, ada.log:13
      Could see it put (5): Ada, Bob, Cy, Dee, Eve
      Cut off from the chair by the end (3): Bob, Cy, Dee
      Toward the quorum of 3 (3): Ada, Cy, Eve
      For (3): Ada, Cy, Eve
      Against: none
      Abstained: none

    """
  expect_minutes(
    "chair: Ada\ndeputy: Bob\nquorum: 3\n",
    [("ada.log", ada), ("bob.log", bob)],
    expected,
  )
}

test "members who had looked in by phone are still cut off, and the takeover fails" with scenarios {
  bob = """
    19:00:00 [ ada] [ bob] [ cy] [ dee] [ eve]
    19:01:00 -!- cy_phone [c@mobile] has joined #c
    19:01:10 -!- dee_phone [d@mobile] has joined #c
    19:02:00 -!- cy_phone [c@mobile] has quit [Quit: at my desk now]
    19:02:10 -!- dee_phone [d@mobile] has quit [Quit: at my desk now]
    19:04:00 -!- Netsplit a.net <-> b.net quits: ada, cy, dee
    19:05:00 <bob> #chair
    19:06:00 <bob> #motion Bob shall be treasurer
    19:06:10 <eve> +1
    19:07:00 <bob> #close
    """
  expected = """
    {heading(quorum: "2 of 5", has_deputy: true)}

    LOGS
      bob.log: 19:00:00 to 19:07:00 (all times are by its clock)

    ATTENDANCE
      Ada, as ada
      Bob, as bob
      Cy, as cy, cy_phone
      Dee, as dee, dee_phone
      Eve, as eve
      Members not seen: none
      Others, not counted: none

    SPLITS, FROM EACH SIDE THAT HAS A LOG
      At 19:04:00, bob.log:6
        Lost (3): ada, cy, dee

    The logs show no motion put by the chair.

    OTHER WARNINGS
      ! Not counted: Eve voted for, on a motion that the chair didn't put (19:06:10,
          bob.log:9).
      ! Not minuted: a motion by Bob, who isn't the chair (19:06:00, bob.log:8): Bob
          shall be treasurer
      ! The chair didn't change, since that side of the split wasn't the larger
          (19:05:00, bob.log:7).

    """
  expect_minutes(
    "chair: Ada\ndeputy: Bob\nquorum: 2\n",
    [("bob.log", bob)],
    expected,
    members: "Ada: ada\nBob: bob\nCy: cy, cy_phone\nDee: dee, dee_phone\nEve: eve\n",
  )
}

test "the deputy can't take over from a larger side whose log has fallen quiet" with scenarios {
  ada = """
    19:00:00 [ ada] [ bob] [ cy]
    19:01:00 <ada> Good evening, all
    19:02:00 -!- Netsplit a.net <-> b.net quits: bob, cy
    19:03:00 -!- dee [d@d] has joined #c
    19:03:10 -!- eve [e@e] has joined #c
    19:04:00 <ada> We will wait for them
    --- Log closed Sat Jan 02 19:30:00 2027
    """
  bob = """
    19:00:00 [ ada] [ bob] [ cy]
    19:01:00 <ada> Good evening, all
    19:02:00 -!- Netsplit a.net <-> b.net quits: ada
    19:05:00 <bob> #chair
    19:06:00 <bob> #motion Bob shall be treasurer
    19:06:10 <cy> +1
    19:07:00 <bob> #close
    """
  expected = """
    {heading(quorum: "2 of 5", has_deputy: true)}

    LOGS
      ada.log: 19:00:00 to 19:04:00 (all times are by its clock)
      bob.log: 19:00:00 to 19:07:00 (its clock agrees)

    {all_five_attend}

    SPLITS, FROM EACH SIDE THAT HAS A LOG
      At 19:02:00, ada.log:3
        Lost (2): bob, cy
      At 19:02:00, bob.log:3
        Lost (1): ada

    The logs show no motion put by the chair.

    OTHER WARNINGS
      ! Not counted: Cy voted for, on a motion that the chair didn't put (19:06:10,
          bob.log:6).
      ! Not minuted: a motion by Bob, who isn't the chair (19:06:00, bob.log:5): Bob
          shall be treasurer
      ! The chair didn't change, since that side of the split wasn't the larger
          (19:05:00, bob.log:4).

    """
  expect_minutes(
    "chair: Ada\ndeputy: Bob\nquorum: 2\n",
    [("ada.log", ada), ("bob.log", bob)],
    expected,
  )
}
