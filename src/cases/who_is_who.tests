// Whose vote is whose: strangers, shared addresses and the secretary's word.
import server/scenarios
import ../main { expect_minutes, four_members, heading }

const bobcat_at_bobs_address = """
  [19:00:00] *** Joins: ada (ada@a.example)
  [19:00:10] *** Joins: bob (znc@bouncer.example)
  [19:00:20] *** Joins: cy (cy@c.example)
  [19:00:30] *** Joins: bobcat (znc@bouncer.example)
  [19:01:00] <ada> #motion Adopt the name
  [19:01:10] <ada> +1
  [19:01:20] <bob> +1
  [19:01:30] <cy> -1
  [19:01:40] <bobcat> -1
  [19:02:00] <ada> #close
  """

test "a stranger at a member's address can't change their vote" with scenarios {
  expected = """
    {heading(quorum: "3 of 4")}

    LOGS
      ada.log: 19:00:00 to 19:02:00 (all times are by its clock)

    ATTENDANCE
      Ada, as ada
      Bob, as bob
      Cy, as cy
      Members not seen (1): Dee
      Others, not counted (1): bobcat

    MOTION 1: Adopt the name
      Result: CARRIED
      Put: 19:01:00, ada.log:5
      Closed: 19:02:00, ada.log:10
      Could see it put (3): Ada, Bob, Cy
      Toward the quorum of 3 (3): Ada, Bob, Cy
      For (2): Ada, Bob
      Against (1): Cy
      Abstained: none
      ! Not counted: someone named bobcat voted against, but isn't known to be a
          member (19:01:40, ada.log:9).

    OTHER WARNINGS
      ! Someone arrived as bobcat from Bob's address znc@bouncer.example at
          19:00:30. They aren't counted. If it was Bob, add ada.log:4 to that
          member's line in members.txt.

    """
  expect_minutes(
    "chair: Ada\nquorum: 3\n",
    [("ada.log", bobcat_at_bobs_address)],
    expected,
    members: four_members,
  )
}

test "the secretary can vouch for a new nickname at a member's address" with scenarios {
  expected = """
    {heading(quorum: "3 of 4")}

    LOGS
      ada.log: 19:00:00 to 19:02:00 (all times are by its clock)

    ATTENDANCE
      Ada, as ada
      Bob, as bob, bobcat
      Cy, as cy
      Members not seen (1): Dee
      Others, not counted: none

    MOTION 1: Adopt the name
      Result: DEFEATED
      Put: 19:01:00, ada.log:5
      Closed: 19:02:00, ada.log:10
      Could see it put (3): Ada, Bob, Cy
      Toward the quorum of 3 (3): Ada, Bob, Cy
      For (1): Ada
      Against (2): Bob, Cy
      Abstained: none
      ! Bob changed their vote, and the last one stands (19:01:40, ada.log:9).

    """
  members = four_members.replace("bob", "bob, ada.log:4")
  expect_minutes(
    "chair: Ada\nquorum: 3\n",
    [("ada.log", bobcat_at_bobs_address)],
    expected,
    members: members,
  )
}

test "a second member at an address can't change the first one's vote" with scenarios {
  ada = """
    [19:00:00] *** Joins: ada (ada@a.example)
    [19:00:10] *** Joins: bob (znc@bouncer.example)
    [19:00:20] *** Joins: cy (znc@bouncer.example)
    [19:00:30] *** Joins: dee (dee@d.example)
    [19:01:00] <ada> #motion Adopt the name
    [19:01:10] <ada> +1
    [19:01:20] <bob> +1
    [19:01:30] <cy> -1
    [19:01:35] <dee> +1
    [19:01:40] *** Joins: dee|laptop (dee@d.example)
    [19:01:50] <dee|laptop> -1
    [19:02:00] <ada> #close
    """
  expected = """
    {heading(quorum: "3 of 4")}

    LOGS
      ada.log: 19:00:00 to 19:02:00 (all times are by its clock)

    ATTENDANCE
      Ada, as ada
      Bob, as bob
      Dee, as dee, dee|laptop
      Members not seen (1): Cy
      Others, not counted (1): cy

    MOTION 1: Adopt the name
      Result: CARRIED
      Put: 19:01:00, ada.log:5
      Closed: 19:02:00, ada.log:12
      Could see it put (3): Ada, Bob, Dee
      Toward the quorum of 3 (3): Ada, Bob, Dee
      For (2): Ada, Bob
      Against (1): Dee
      Abstained: none
      ! Not counted: someone named cy voted against, but isn't known to be a member
          (19:01:30, ada.log:8).
      ! Dee changed their vote, and the last one stands (19:01:50, ada.log:11).

    OTHER WARNINGS
      ! Someone from znc@bouncer.example used Cy's nickname cy at 19:00:20. They
          aren't counted. If it was Cy, add ada.log:3 to that member's line in
          members.txt.

    """
  expect_minutes("chair: Ada\nquorum: 3\n", [("ada.log", ada)], expected, members: four_members)
}

test "whoever takes a member's nickname at a gateway can't change their vote" with scenarios {
  members = "Ada: ada\nBob: bob, *@gateway.example\nCy: cy, *@gateway.example\nDee: dee\n"
  ada = """
    [19:00:00] *** Joins: ada (ada@a.example)
    [19:00:10] *** Joins: bob (u1@gateway.example)
    [19:00:20] *** Joins: cy (u2@gateway.example)
    [19:00:30] *** Quits: cy (u2@gateway.example) (Quit: back soon)
    [19:00:40] *** Joins: cy (u2@gateway.example)
    [19:01:00] <ada> #motion Adopt the name
    [19:01:10] <ada> +1
    [19:01:20] <bob> +1
    [19:01:30] <cy> -1
    [19:01:35] *** Quits: bob (u1@gateway.example) (Quit: bye)
    [19:01:40] *** Joins: bob (u3@gateway.example)
    [19:01:45] <bob> -1
    [19:02:00] <ada> #close
    """
  expected = """
    {heading(quorum: "3 of 4")}

    LOGS
      ada.log: 19:00:00 to 19:02:00 (all times are by its clock)

    ATTENDANCE
      Ada, as ada
      Bob, as bob
      Cy, as cy
      Members not seen (1): Dee
      Others, not counted (1): bob

    MOTION 1: Adopt the name
      Result: CARRIED
      Put: 19:01:00, ada.log:6
      Closed: 19:02:00, ada.log:13
      Could see it put (3): Ada, Bob, Cy
      Toward the quorum of 3 (3): Ada, Bob, Cy
      For (2): Ada, Bob
      Against (1): Cy
      Abstained: none
      ! Not counted: someone named bob voted against, but isn't known to be a member
          (19:01:45, ada.log:12).

    OTHER WARNINGS
      ! Someone from u3@gateway.example used Bob's nickname bob at 19:01:40. They
          aren't counted. If it was Bob, add ada.log:11 to that member's line in
          members.txt.

    """
  expect_minutes("chair: Ada\nquorum: 3\n", [("ada.log", ada)], expected, members: members)
}

test "a stranger at the keeper's address can't change her vote, though she asks for names"
    with scenarios {
  ada = """
    19:00:00 -!- ada [web@gateway] has joined #c
    19:00:00 [ ada] [ bob] [ cy]
    19:01:00 -!- mallory [web@gateway] has joined #c
    19:01:30 [ ada] [ bob] [ cy] [ mallory]
    19:02:00 <ada> #motion Adopt the charter
    19:02:10 <ada> +1
    19:02:20 <bob> +1
    19:02:30 <cy> -1
    19:02:40 <mallory> -1
    19:03:00 <ada> #close
    """
  expected = """
    {heading(quorum: "3 of 5")}

    LOGS
      ada.log: 19:00:00 to 19:03:00 (all times are by its clock)

    ATTENDANCE
      Ada, as ada
      Bob, as bob
      Cy, as cy
      Members not seen (2): Dee, Eve
      Others, not counted (1): mallory

    MOTION 1: Adopt the charter
      Result: CARRIED
      Put: 19:02:00, ada.log:5
      Closed: 19:03:00, ada.log:10
      Could see it put (3): Ada, Bob, Cy
      Toward the quorum of 3 (3): Ada, Bob, Cy
      For (2): Ada, Bob
      Against (1): Cy
      Abstained: none
      ! Not counted: someone named mallory voted against, but isn't known to be a
          member (19:02:40, ada.log:9).

    OTHER WARNINGS
      ! Someone arrived as mallory from Ada's address web@gateway at 19:01:00. They
          aren't counted. If it was Ada, add ada.log:3 to that member's line in
          members.txt.

    """
  expect_minutes("chair: Ada\nquorum: 3\n", [("ada.log", ada)], expected)
}

test "a member who is renamed as a split heals is still that member" with scenarios {
  ada = """
    [19:00:00] *** Joins: ada (a@a)
    [19:00:10] *** Joins: bob (b@b)
    [19:00:20] *** Joins: cy (c@c)
    [19:01:00] <ada> Good evening, all
    [19:02:00] *** Quits: bob (b@b) (a.net b.net)
    [19:02:00] *** Quits: cy (c@c) (a.net b.net)
    [19:05:00] *** Joins: bob (b@b)
    [19:05:00] *** Joins: Guest42 (c@c)
    [19:10:00] <ada> #motion Adopt the charter
    [19:10:10] <bob> +1
    [19:10:20] <Guest42> +1
    [19:11:00] <ada> #close
    """
  bob = """
    [19:00:10] *** Joins: bob (b@b)
    [19:00:20] *** Joins: cy (c@c)
    [19:01:00] <ada> Good evening, all
    [19:02:00] *** Quits: ada (a@a) (a.net b.net)
    [19:05:00] *** cy is now known as Guest42
    [19:05:00] *** Joins: ada (a@a)
    """
  expected = """
    {heading(quorum: "3 of 5")}

    LOGS
      ada.log: 19:00:00 to 19:11:00 (all times are by its clock)
      bob.log: 19:00:10 to 19:05:00 (its clock agrees)

    ATTENDANCE
      Ada, as ada
      Bob, as bob
      Cy, as cy, Guest42
      Members not seen (2): Dee, Eve
      Others, not counted: none

    SPLITS, FROM EACH SIDE THAT HAS A LOG
      At 19:02:00, ada.log:5
        Lost (2): bob, cy
      At 19:02:00, bob.log:4
        Lost (1): ada

    MOTION 1: Adopt the charter
      Result: CARRIED
      Put: 19:10:00, ada.log:9
      Closed: 19:11:00, ada.log:12
      Could see it put (3): Ada, Bob, Cy
      Toward the quorum of 3 (3): Ada, Bob, Cy
      For (2): Bob, Cy
      Against: none
      Abstained: none

    """
  expect_minutes("chair: Ada\nquorum: 3\n", [("ada.log", ada), ("bob.log", bob)], expected)
}
