// The chair hands over, and attempts to change the chair that fail.
import server/scenarios
import ../main { all_five_attend, expect_minutes, five_joins, heading }

test "the chair hands over, and becomes an ordinary member" with scenarios {
  ada = five_joins + """
    [19:01:00] <ada> #motion Bob shall chair this meeting
    [19:01:10] <ada> +1
    [19:01:20] <cy> +1
    [19:01:30] <dee> bob: +1
    [19:02:00] <ada> #close
    [19:02:30] <ada> #chair bob, and thank you
    [19:03:00] <bob> #motion Adopt the name
    [19:03:10] <cy> bob: +1
    [19:03:20] <dee> ada: +1
    [19:03:30] <ada> #close
    [19:03:40] <eve> -1
    [19:04:00] <bob> #close
    [19:05:00] <ada> #motion Adopt the logo
    [19:05:10] <cy> +1
    """
  expected = """
    {heading(quorum: "3 of 5")}

    LOGS
      ada.log: 19:00:00 to 19:05:10 (all times are by its clock)

    {all_five_attend}

    CHANGES OF CHAIR
      Ada handed the chair to Bob (19:02:30, ada.log:11).

    MOTION 1: Bob shall chair this meeting
      Result: CARRIED
      Chair: Ada
      Put: 19:01:00, ada.log:6
      Closed: 19:02:00, ada.log:10
      Could see it put (5): Ada, Bob, Cy, Dee, Eve
      Toward the quorum of 3 (5): Ada, Bob, Cy, Dee, Eve
      For (2): Ada, Cy
      Against: none
      Abstained: none

    MOTION 2: Adopt the name
      Result: CARRIED
      Chair: Bob
      Put: 19:03:00, ada.log:12
      Closed: 19:04:00, ada.log:17
      As seen from the chair's side, and not in the chair's own log
      Could see it put (5): Ada, Bob, Cy, Dee, Eve
      Toward the quorum of 3 (5): Ada, Bob, Cy, Dee, Eve
      For (2): Cy, Dee
      Against (1): Eve
      Abstained: none

    OTHER WARNINGS
      ! Not counted: Cy voted for, on a motion that the chair didn't put (19:05:10,
          ada.log:19).
      ! Not minuted: a motion by Ada, who isn't the chair (19:05:00, ada.log:18):
          Adopt the logo

    """
  expect_minutes("chair: Ada\nquorum: 3\n", [("ada.log", ada)], expected)
}

test "a handover ends the open vote, and a stranger never gets the chair" with scenarios {
  ada = five_joins + """
    [19:00:50] *** bob is now known as tea
    [19:00:55] *** Joins: bob (web@gateway.example)
    [19:01:00] <ada> #motion Adopt the name
    [19:01:05] <ada> #chair bob
    [19:01:10] <cy> +1
    [19:01:15] <bob> #chair
    [19:01:20] <eve> +1
    [19:01:30] <ada> #chair Tea
    [19:01:40] <dee> +1
    [19:02:00] <tea> #close
    """
  expected = """
    {heading(quorum: "3 of 5")}

    LOGS
      ada.log: 19:00:00 to 19:02:00 (all times are by its clock)

    ATTENDANCE
      Ada, as ada
      Bob, as bob, tea
      Cy, as cy
      Dee, as dee
      Eve, as eve
      Members not seen: none
      Others, not counted (1): bob

    CHANGES OF CHAIR
      Ada handed the chair to Bob (19:01:30, ada.log:13).

    MOTION 1: Adopt the name
      Result: UNKNOWN, since the chair changed before it was closed
      Chair: Ada
      Put: 19:01:00, ada.log:8
      Followed until: 19:01:20, ada.log:12
      Could see it put (5): Ada, Bob, Cy, Dee, Eve
      Toward the quorum of 3 (5): Ada, Bob, Cy, Dee, Eve
      For (2): Cy, Eve
      Against: none
      Abstained: none
      ! Not counted: Dee voted for, when no vote was open (19:01:40, ada.log:14).

    OTHER WARNINGS
      ! Someone from web@gateway.example used Bob's nickname bob at 19:00:55. They
          aren't counted. If it was Bob, add ada.log:7 to that member's line in
          members.txt.
      ! The chair didn't change, since no member in the room had the nickname bob
          (19:01:05, ada.log:9).
      ! The chair didn't change, since someone named bob had no right to change it
          (19:01:15, ada.log:11).

    """
  expect_minutes("chair: Ada\nquorum: 3\n", [("ada.log", ada)], expected)
}

test "the rules' chair takes the chair back, by the rules' own word" with scenarios {
  ada = five_joins + """
    [19:01:00] <ada> #chair bob
    [19:01:10] <ada> !gavel cy
    [19:01:30] *** Quits: cy (cy@c.example) (Quit: bye)
    [19:01:40] <dee> !gavel
    [19:02:00] <ada> !gavel
    [19:03:00] <ada> #motion Adopt the name
    [19:03:10] <bob> +1
    [19:04:00] <ada> #close
    """
  expected = """
    {heading(quorum: "3 of 5")}

    LOGS
      ada.log: 19:00:00 to 19:04:00 (all times are by its clock)

    {all_five_attend}

    CHANGES OF CHAIR
      Ada handed the chair to Cy (19:01:10, ada.log:7).
      Ada took the chair from Cy (19:02:00, ada.log:10).

    MOTION 1: Adopt the name
      Result: CARRIED
      Chair: Ada
      Put: 19:03:00, ada.log:11
      Closed: 19:04:00, ada.log:13
      Could see it put (4): Ada, Bob, Dee, Eve
      Toward the quorum of 3 (4): Ada, Bob, Dee, Eve
      For (1): Bob
      Against: none
      Abstained: none

    OTHER WARNINGS
      ! The chair didn't change, since Dee had no right to change it (19:01:40,
          ada.log:9).

    """
  expect_minutes("chair: Ada\nquorum: 3\nhandover: !gavel\n", [("ada.log", ada)], expected)
}

test "each attempt that fails is reported once, with its reason" with scenarios {
  ada = five_joins + """
    [19:00:50] <ada> Good evening, all
    [19:01:00] <bob> #chair
    [19:01:10] <cy> #chair
    [19:01:20] <bob> #chair dee
    [19:01:30] <ada> #chair ada
    [19:01:40] *** Quits: eve (eve@e.example) (Quit: bye)
    [19:02:00] *** Quits: bob (bob@b.example) (*.net *.split)
    [19:02:00] *** Quits: cy (cy@c.example) (*.net *.split)
    [19:04:00] <ada> #motion Adopt the name Larkspur
    [19:04:10] <ada> +1
    [19:04:20] <dee> +1
    [19:05:00] <ada> #close
    """
  bob = """
    [19:00:10] *** Joins: bob (bob@b.example)
    [19:00:20] *** Joins: cy (cy@c.example)
    [19:00:30] *** Joins: dee (dee@d.example)
    [19:00:40] *** Joins: eve (eve@e.example)
    [19:00:50] <ada> Good evening, all
    [19:01:00] <bob> #chair
    [19:01:10] <cy> #chair
    [19:01:20] <bob> #chair dee
    [19:01:30] <ada> #chair ada
    [19:01:40] *** Quits: eve (eve@e.example) (Quit: bye)
    [19:02:00] *** Quits: ada (ada@a.example) (*.net *.split)
    [19:02:00] *** Quits: dee (dee@d.example) (*.net *.split)
    [19:03:00] <bob> #chair bob
    [19:03:30] <bob> #motion Adopt the name Foxglove
    """
  expected = """
    {heading(quorum: "2 of 5", has_deputy: true)}

    LOGS
      ada.log: 19:00:00 to 19:05:00 (all times are by its clock)
      bob.log: 19:00:10 to 19:03:30 (its clock agrees)

    {all_five_attend}

    SPLITS, FROM EACH SIDE THAT HAS A LOG
      At 19:02:00, ada.log:12
        Lost (2): bob, cy
      At 19:02:00, bob.log:11
        Lost (2): dee, ada

    MOTION 1: Adopt the name Larkspur
      Result: CARRIED
      Put: 19:04:00, ada.log:14
      Closed: 19:05:00, ada.log:17
      Could see it put (2): Ada, Dee
      Cut off from the chair by the end (2): Bob, Cy
      Toward the quorum of 2 (2): Ada, Dee
      For (2): Ada, Dee
      Against: none
      Abstained: none

    OTHER WARNINGS
      ! Not minuted: a motion by Bob, who isn't the chair (19:03:30, bob.log:14):
          Adopt the name Foxglove
      ! The chair didn't change, since Ada was in the room (19:01:00, ada.log:7).
      ! The chair didn't change, since Cy had no right to change it (19:01:10,
          ada.log:8).
      ! The chair didn't change, since Bob had no right to change it (19:01:20,
          ada.log:9).
      ! The chair didn't change, since that side of the split wasn't the larger
          (19:03:00, bob.log:13).

    """
  expect_minutes(
    "chair: Ada\ndeputy: Bob\nquorum: 2\n",
    [("ada.log", ada), ("bob.log", bob)],
    expected,
  )
}
