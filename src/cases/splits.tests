// When a split began, whom it cut off, and the warnings about it.
import server/scenarios { CommandResult, run_command, write_file }
import ../main {
  all_but_eve_attend, all_five_attend, expect_minutes, four_members, heading, with_tool,
}

const late_split_ada = """
  19:00:00 [ ada] [ bob] [ cy] [ dee]
  19:00:30 <ada> Good evening, all
  19:01:00 <ada> #motion Adopt the charter
  19:01:10 <ada> +1
  19:01:20 <dee> +1
  19:02:00 <ada> #close
  19:04:00 -!- Netsplit a.net <-> b.net quits: bob, cy
  """

const late_split_bob = """
  2027-01-02 21:00:00\t--\tNicks #c: [ada bob cy dee]
  2027-01-02 21:00:30\tada\tGood evening, all
  2027-01-02 21:04:05\t<--\tada (a@a) has quit (b.net a.net)
  2027-01-02 21:04:05\t<--\tdee (d@d) has quit (b.net a.net)
  """

const late_split_dee = """
  [14:00:30] <ada> Good evening, all
  [14:01:00] <ada> #motion Adopt the charter
  [14:01:10] <ada> +1
  [14:01:20] <dee> +1
  [14:02:00] <ada> #close
  [14:04:00] *** Quits: bob (b@b) (a.net b.net)
  [14:04:00] *** Quits: cy (c@c) (a.net b.net)
  """

test "a log from the far side shows that a split began before the vote, in any client's format"
    with scenarios {
  expected = """
    {heading(quorum: "3 of 5")}

    LOGS
      ada.log: 19:00:00 to 19:04:00 (all times are by its clock)
      bob.log: 19:00:00 to 19:04:05 (its clock is 02:00:00 ahead)
      dee.log: 19:00:30 to 19:04:00 (its clock is 05:00:00 behind)

    {all_but_eve_attend}

    SPLITS, FROM EACH SIDE THAT HAS A LOG
      At 19:04:00, ada.log:7, but out of touch from 19:01:00, ada.log:3
        Lost (2): bob, cy
      At 19:04:05, bob.log:3
        Lost (2): ada, dee

    MOTION 1: Adopt the charter
      Result: NOT DECIDED, for lack of a quorum
      Put: 19:01:00, ada.log:3
      Closed: 19:02:00, ada.log:6
      Could see it put (2): Ada, Dee
      Cut off from the chair by the end (2): Bob, Cy
      Toward the quorum of 3 (2): Ada, Dee
      For (2): Ada, Dee
      Against: none
      Abstained: none

    """
  expect_minutes(
    "chair: Ada\nquorum: 3\n",
    [("ada.log", late_split_ada), ("bob.log", late_split_bob), ("dee.log", late_split_dee)],
    expected,
  )
}

test "a quorum that rests on members who are split off just afterward is pointed out"
    with scenarios {
  expected = """
    {heading(quorum: "3 of 5")}

    LOGS
      ada.log: 19:00:00 to 19:04:00 (all times are by its clock)

    {all_but_eve_attend}

    SPLITS, FROM EACH SIDE THAT HAS A LOG
      At 19:04:00, ada.log:7
        Lost (2): bob, cy

    MOTION 1: Adopt the charter
      Result: CARRIED
      Put: 19:01:00, ada.log:3
      Closed: 19:02:00, ada.log:6
      Could see it put (4): Ada, Bob, Cy, Dee
      Toward the quorum of 3 (4): Ada, Bob, Cy, Dee
      For (2): Ada, Dee
      Against: none
      Abstained: none
      ! The quorum depends on Bob, Cy, who said nothing just before the log lost
          them (19:04:00, ada.log:7). They may have been cut off already. A log from
          one of them would settle it.

    """
  expect_minutes("chair: Ada\nquorum: 3\n", [("ada.log", late_split_ada)], expected)
}

test "the timeline shows a split that was noticed late as two columns, by the first log's clock"
    with scenarios {
  expected = """
    1 = ada.log
    2 = bob.log
    3 = dee.log

    19:00:00  1 . .  in the room: ada, bob, cy, dee
    19:00:00  . 2 .  in the room: ada, bob, cy, dee
    19:00:30  1 2 3  <ada> Good evening, all
    19:01:00  1 . 3  <ada> #motion Adopt the charter
    19:01:10  1 . 3  <ada> +1
    19:01:20  1 . 3  <dee> +1
    19:02:00  1 . 3  <ada> #close
    19:04:00  1 . 3  bob is split off
    19:04:00  1 . 3  cy is split off
    19:04:05  . 2 .  ada is split off
    19:04:05  . 2 .  dee is split off

    """
  with_tool(() => {
    write_file("ada.log", late_split_ada)
    write_file("bob.log", late_split_bob)
    write_file("dee.log", late_split_dee)
    expect run_command("timeline ada.log bob.log dee.log") == CommandResult { stdout: expected }
  })
}

test "a vote near a keeper's reconnection beside a split is pointed out" with scenarios {
  ada = """
    [19:00:00] *** Joins: ada (ada@a.example)
    [19:00:10] *** Joins: bob (bob@b.example)
    [19:00:20] *** Joins: cy (cy@c.example)
    [19:00:30] *** Joins: dee (dee@d.example)
    [19:00:50] <ada> Good evening, all
    [19:02:00] *** Quits: dee (dee@d.example) (*.net *.split)
    [19:02:30] *** Quits: bob (bob@b.example) (Quit: changing servers)
    [19:03:00] *** Joins: bob (bob@b.example)
    [19:04:00] <ada> #motion Adopt the name
    [19:04:10] <bob> +1
    [19:04:20] <cy> +1
    [19:05:00] <ada> #close
    [19:15:00] <ada> #motion Adopt the logo
    [19:15:10] <bob> -1
    [19:15:20] <cy> -1
    [19:16:00] <ada> #close
    """
  bob = """
    19:00:10 -!- bob [bob@b.example] has joined #f
    19:00:10 [Users #f]
    19:00:10 [ ada] [ bob]
    19:00:20 -!- cy [cy@c.example] has joined #f
    19:00:30 -!- dee [dee@d.example] has joined #f
    19:00:50 < ada> Good evening, all
    19:02:00 -!- dee [dee@d.example] has quit [*.net *.split]
    19:03:00 -!- bob [bob@b.example] has joined #f
    19:03:00 [Users #f]
    19:03:00 [ ada] [ bob] [ cy]
    19:04:00 < ada> #motion Adopt the name
    19:04:10 < bob> +1
    19:04:20 < cy> +1
    19:05:00 < ada> #close
    19:15:00 < ada> #motion Adopt the logo
    19:15:10 < bob> -1
    19:15:20 < cy> -1
    19:16:00 < ada> #close
    """
  expected = """
    {heading(quorum: "3 of 4")}

    LOGS
      ada.log: 19:00:00 to 19:16:00 (all times are by its clock)
      bob.log: 19:00:10 to 19:16:00 (its clock agrees)

    ATTENDANCE
      Ada, as ada
      Bob, as bob
      Cy, as cy
      Dee, as dee
      Members not seen: none
      Others, not counted: none

    SPLITS, FROM EACH SIDE THAT HAS A LOG
      At 19:02:00, ada.log:6
        Lost (1): dee

    MOTION 1: Adopt the name
      Result: CARRIED
      Put: 19:04:00, ada.log:9
      Closed: 19:05:00, ada.log:12
      Could see it put (3): Ada, Bob, Cy
      Cut off from the chair by the end (1): Dee
      Toward the quorum of 3 (3): Ada, Bob, Cy
      For (2): Bob, Cy
      Against: none
      Abstained: none
      ! Check this vote against the timeline, since a log's keeper reconnected
          beside a split or a heal (19:03:00, bob.log:8).

    MOTION 2: Adopt the logo
      Result: DEFEATED
      Put: 19:15:00, ada.log:13
      Closed: 19:16:00, ada.log:16
      Could see it put (3): Ada, Bob, Cy
      Cut off from the chair by the end (1): Dee
      Toward the quorum of 3 (3): Ada, Bob, Cy
      For: none
      Against (2): Bob, Cy
      Abstained: none

    """
  expect_minutes(
    "chair: Ada\nquorum: 3\n",
    [("ada.log", ada), ("bob.log", bob)],
    expected,
    members: four_members,
  )
}

test "a member whom a second split took stays cut off, though another log has the first heal"
    with scenarios {
  ada = """
    19:00 [ ada] [ bob] [ cy] [ dee] [ eve]
    19:00 <ada> Good evening, all
    19:02 <bob> Ready when you are
    19:03 -!- Netsplit a.net <-> b.net quits: bob, dee
    19:03 -!- Netsplit over, joins: bob, dee
    19:04 <cy> Sorry about that
    19:04 -!- Netsplit a.net <-> b.net quits: eve, bob, dee
    19:15 <ada> #motion Adopt the charter
    19:15 <ada> +1
    19:15 <cy> +1
    19:16 <ada> #close
    19:18 -!- Netsplit over, joins: bob, dee, eve
    19:19 <ada> Thanks, we are adjourned
    """
  bob = """
    19:00:00 [ ada] [ bob] [ cy] [ dee] [ eve]
    19:00:00 <ada> Good evening, all
    19:02:35 <bob> Ready when you are
    19:03:05 -!- Netsplit a.net <-> b.net quits: ada, cy, dee, eve
    19:03:30 -!- Netsplit over, joins: ada, cy, dee, eve
    19:04:00 <cy> Sorry about that
    19:04:10 -!- Netsplit a.net <-> b.net quits: ada, cy
    19:18:00 -!- Netsplit over, joins: ada, cy
    19:19:00 <ada> Thanks, we are adjourned
    """
  expected = """
    {heading(quorum: "3 of 5")}

    LOGS
      ada.log: 19:00:00 to 19:19:00 (all times are by its clock)
      bob.log: 19:00:00 to 19:19:00 (its clock agrees)

    {all_five_attend}

    SPLITS, FROM EACH SIDE THAT HAS A LOG
      At 19:03:00, ada.log:4
        Lost (2): bob, dee
      At 19:03:05, bob.log:4
        Lost (4): ada, cy, dee, eve
      At 19:04:00, ada.log:7
        Lost (3): eve, bob, dee
      At 19:04:10, bob.log:7
        Lost (2): ada, cy

    MOTION 1: Adopt the charter
      Result: NOT DECIDED, for lack of a quorum
      Put: 19:15:00, ada.log:8
      Closed: 19:16:00, ada.log:11
      Could see it put (2): Ada, Cy
      Cut off from the chair by the end (3): Bob, Dee, Eve
      Toward the quorum of 3 (2): Ada, Cy
      For (2): Ada, Cy
      Against: none
      Abstained: none

    """
  expect_minutes("chair: Ada\nquorum: 3\n", [("ada.log", ada), ("bob.log", bob)], expected)
}

test "a member whom the chair saw quit between two splits makes no quorum" with scenarios {
  ada = """
    19:00 [ ada] [ bob] [ cy] [ dee] [ eve]
    19:00 <ada> Good evening, all
    19:02 <bob> Ready when you are
    19:02 -!- Netsplit a.net <-> b.net quits: dee
    19:03 -!- Netsplit over, joins: dee
    19:03 <bob> Sorry about that
    19:04 -!- Netsplit a.net <-> b.net quits: cy, dee
    19:04 -!- eve [e@e] has quit [Quit: good night]
    19:04 -!- Netsplit over, joins: cy, dee
    19:15 <ada> #motion Adopt the charter
    19:15 <ada> +1
    19:15 <bob> +1
    19:16 <ada> #close
    19:17 <ada> Thanks, we are adjourned
    """
  dee = """
    [19:00:00] [ ada] [ bob] [ cy] [ dee] [ eve]
    [19:00:00] <ada> Good evening, all
    [19:02:35] <bob> Ready when you are
    [19:02:55] *** Quits: ada (a@a) (a.net b.net)
    [19:02:55] *** Quits: bob (b@b) (a.net b.net)
    [19:02:55] *** Quits: cy (c@c) (a.net b.net)
    [19:02:55] *** Quits: eve (e@e) (a.net b.net)
    [19:03:00] *** Joins: ada (a@a)
    [19:03:00] *** Joins: bob (b@b)
    [19:03:00] *** Joins: cy (c@c)
    [19:03:00] *** Joins: eve (e@e)
    [19:03:35] <bob> Sorry about that
    [19:04:00] *** Quits: ada (a@a) (a.net b.net)
    [19:04:00] *** Quits: bob (b@b) (a.net b.net)
    [19:04:00] *** Quits: eve (e@e) (a.net b.net)
    [19:04:30] *** Joins: ada (a@a)
    [19:04:30] *** Joins: bob (b@b)
    [19:15:00] <ada> #motion Adopt the charter
    [19:15:10] <ada> +1
    [19:15:20] <bob> +1
    [19:16:00] <ada> #close
    [19:17:00] <ada> Thanks, we are adjourned
    """
  expected = """
    {heading(quorum: "5 of 5")}

    LOGS
      ada.log: 19:00:00 to 19:17:00 (all times are by its clock)
      dee.log: 19:00:00 to 19:17:00 (its clock agrees)

    {all_five_attend}

    SPLITS, FROM EACH SIDE THAT HAS A LOG
      At 19:02:00, ada.log:4
        Lost (1): dee
      At 19:02:55, dee.log:4
        Lost (4): ada, bob, cy, eve
      At 19:04:00, ada.log:7
        Lost (2): cy, dee
      At 19:04:00, dee.log:13
        Lost (3): ada, bob, eve

    MOTION 1: Adopt the charter
      Result: NOT DECIDED, for lack of a quorum
      Put: 19:15:00, ada.log:10
      Closed: 19:16:00, ada.log:13
      Could see it put (4): Ada, Bob, Cy, Dee
      Toward the quorum of 5 (4): Ada, Bob, Cy, Dee
      For (2): Ada, Bob
      Against: none
      Abstained: none

    """
  expect_minutes("chair: Ada\nquorum: 5\n", [("ada.log", ada), ("dee.log", dee)], expected)
}

test "a member who quits on the far side of a second split makes no quorum" with scenarios {
  ada = """
    19:00 [ ada] [ bob] [ cy] [ dee] [ eve]
    19:00 <ada> Good evening, all
    19:02 <bob> Ready when you are
    19:02 -!- Netsplit a.net <-> b.net quits: eve
    19:02 -!- Netsplit over, joins: eve
    19:02 <eve> Sorry about that
    19:03 -!- Netsplit a.net <-> b.net quits: bob, dee, eve
    19:03 -!- Netsplit over, joins: bob, eve
    19:15 <ada> #motion Adopt the charter
    19:15 <ada> +1
    19:15 <bob> +1
    19:16 <ada> #close
    19:17 <ada> Thanks, we are adjourned
    """
  eve = """
    19:00 [ ada] [ bob] [ cy] [ dee] [ eve]
    19:00 <ada> Good evening, all
    19:02 <bob> Ready when you are
    19:02 -!- Netsplit a.net <-> b.net quits: ada, bob, cy, dee
    19:02 -!- Netsplit over, joins: ada, bob, cy, dee
    19:02 <eve> Sorry about that
    19:03 -!- Netsplit a.net <-> b.net quits: ada, cy
    19:03 -!- dee [d@d] has quit [Quit: good night]
    19:03 -!- Netsplit over, joins: ada, cy
    19:15 <ada> #motion Adopt the charter
    19:15 <ada> +1
    19:15 <bob> +1
    19:16 <ada> #close
    19:17 <ada> Thanks, we are adjourned
    """
  expected = """
    {heading(quorum: "5 of 5")}

    LOGS
      ada.log: 19:00:00 to 19:17:00 (all times are by its clock)
      eve.log: 19:00:00 to 19:17:00 (its clock agrees)

    {all_five_attend}

    SPLITS, FROM EACH SIDE THAT HAS A LOG
      At 19:02:00, ada.log:4
        Lost (1): eve
      At 19:02:00, eve.log:4
        Lost (4): ada, bob, cy, dee
      At 19:03:00, ada.log:7
        Lost (3): bob, dee, eve
      At 19:03:00, eve.log:7
        Lost (2): ada, cy

    MOTION 1: Adopt the charter
      Result: NOT DECIDED, for lack of a quorum
      Put: 19:15:00, ada.log:9
      Closed: 19:16:00, ada.log:12
      Could see it put (4): Ada, Bob, Cy, Eve
      Toward the quorum of 5 (4): Ada, Bob, Cy, Eve
      For (2): Ada, Bob
      Against: none
      Abstained: none

    """
  expect_minutes("chair: Ada\nquorum: 5\n", [("ada.log", ada), ("eve.log", eve)], expected)
}

test "a silent member who stayed with the chair counts, though the far side saw her join"
    with scenarios {
  ada = """
    19:00:00 [ ada] [ bob] [ cy] [ dee] [ eve]
    19:00:10 <ada> Good evening, all
    19:01:00 -!- bob [b@b] has quit [a.net b.net]
    19:01:00 -!- cy [c@c] has quit [a.net c.net]
    19:05:00 <ada> #motion Adopt the charter
    19:05:10 <ada> +1
    19:05:20 <dee> +1
    19:06:00 -!- bob [b@b] has joined #c
    19:06:00 -!- cy [c@c] has joined #c
    19:06:40 <dee> Welcome back, both
    19:07:00 <ada> #close
    """
  eve = """
    19:00:00 [ ada] [ bob] [ cy] [ dee] [ eve]
    19:00:10 <ada> Good evening, all
    19:01:00 -!- bob [b@b] has quit [a.net b.net]
    19:01:00 -!- cy [c@c] has quit [a.net c.net]
    19:05:00 <ada> #motion Adopt the charter
    19:05:10 <ada> +1
    19:05:20 <dee> +1
    19:06:00 -!- bob [b@b] has joined #c
    19:06:00 -!- cy [c@c] has joined #c
    19:06:40 <dee> Welcome back, both
    19:07:00 <ada> #close
    """
  bob = """
    19:00:00 [ ada] [ bob] [ cy] [ dee] [ eve]
    19:00:10 <ada> Good evening, all
    19:01:00 -!- ada [a@a] has quit [b.net a.net]
    19:01:00 -!- cy [c@c] has quit [b.net a.net]
    19:01:00 -!- dee [d@d] has quit [b.net a.net]
    19:01:00 -!- eve [e@e] has quit [b.net a.net]
    19:06:00 -!- ada [a@a] has joined #c
    19:06:00 -!- cy [c@c] has joined #c
    19:06:01 -!- dee [d@d] has joined #c
    19:06:01 -!- eve [e@e] has joined #c
    19:06:40 <dee> Welcome back, both
    19:07:00 <ada> #close
    """
  expected = """
    {heading(quorum: "3 of 5")}

    LOGS
      ada.log: 19:00:00 to 19:07:00 (all times are by its clock)
      eve.log: 19:00:00 to 19:07:00 (its clock agrees)
      bob.log: 19:00:00 to 19:07:00 (its clock agrees)

    {all_five_attend}

    SPLITS, FROM EACH SIDE THAT HAS A LOG
      At 19:01:00, ada.log:3
        Lost (2): bob, cy
      At 19:01:00, bob.log:3
        Lost (4): ada, cy, dee, eve

    MOTION 1: Adopt the charter
      Result: CARRIED
      Put: 19:05:00, ada.log:5
      Closed: 19:07:00, ada.log:11
      Could see it put (3): Ada, Dee, Eve
      Toward the quorum of 3 (3): Ada, Dee, Eve
      For (2): Ada, Dee
      Against: none
      Abstained: none

    """
  expect_minutes(
    "chair: Ada\nquorum: 3\n",
    [("ada.log", ada), ("eve.log", eve), ("bob.log", bob)],
    expected,
  )
}
