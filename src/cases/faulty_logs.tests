// Logs that lack joins and quits, come in two files, or differ in a motion's bytes.
import server/scenarios { run_command, write_file }
import ../main { all_but_eve_attend, expect_minutes, heading, minutes_command, with_tool }
import ../printed

test "a log that lacks a quit and a join is given both" with scenarios {
  ada = """
    19:00 [ ada] [ bob] [ cy]
    19:01 <ada> Good evening, all
    19:08 <bob> Ready when you are
    19:15 <ada> #motion Adopt the charter
    19:15 <ada> +1
    19:15 <bob> +1
    19:16 <ada> #close
    19:17 <ada> Thanks, we are adjourned
    """
  bob = """
    19:00 [ ada] [ bob] [ cy]
    19:01 <ada> Good evening, all
    19:03 -!- cy [c@c] has quit [Quit: good night]
    19:05 -!- dee [d@d] has joined #c
    19:08 <bob> Ready when you are
    19:15 <ada> #motion Adopt the charter
    19:15 <ada> +1
    19:15 <bob> +1
    19:16 <ada> #close
    19:17 <ada> Thanks, we are adjourned
    """
  expected = """
    {heading(quorum: "3 of 5")}

    LOGS
      ada.log: 19:00:00 to 19:17:00 (all times are by its clock)
      bob.log: 19:00:00 to 19:17:00 (its clock agrees)

    {all_but_eve_attend}

    MOTION 1: Adopt the charter
      Result: CARRIED
      Put: 19:15:00, ada.log:4
      Closed: 19:16:00, ada.log:7
      Could see it put (3): Ada, Bob, Dee
      Toward the quorum of 3 (3): Ada, Bob, Dee
      For (2): Ada, Bob
      Against: none
      Abstained: none

    """
  expect_minutes("chair: Ada\nquorum: 3\n", [("ada.log", ada), ("bob.log", bob)], expected)
}

test "a stranger can't change a vote in a log that lacks the quit and the join" with scenarios {
  ada = """
    19:00:00 [ ada] [ bob] [ cy]
    19:01:00 <ada> Good evening, all
    19:02:00 <ada> #motion Adopt the charter
    19:02:10 <bob> +1
    19:02:15 <ada> +1
    19:02:18 <cy> -1
    19:02:50 <bob> -1
    19:03:00 <ada> #close
    """
  cy = """
    19:00:00 [ ada] [ bob] [ cy]
    19:01:00 <ada> Good evening, all
    19:02:00 <ada> #motion Adopt the charter
    19:02:10 <bob> +1
    19:02:15 <ada> +1
    19:02:18 <cy> -1
    19:02:30 -!- bob [b@b] has quit [Quit: must run]
    19:02:40 -!- bob [stranger@x] has joined #c
    19:02:50 <bob> -1
    19:03:00 <ada> #close
    """
  expected = """
    {heading(quorum: "3 of 5")}

    LOGS
      ada.log: 19:00:00 to 19:03:00 (all times are by its clock)
      cy.log: 19:00:00 to 19:03:00 (its clock agrees)

    ATTENDANCE
      Ada, as ada
      Bob, as bob
      Cy, as cy
      Members not seen (2): Dee, Eve
      Others, not counted (1): bob

    MOTION 1: Adopt the charter
      Result: CARRIED
      Put: 19:02:00, ada.log:3
      Closed: 19:03:00, ada.log:8
      Could see it put (3): Ada, Bob, Cy
      Toward the quorum of 3 (3): Ada, Bob, Cy
      For (2): Ada, Bob
      Against (1): Cy
      Abstained: none
      ! Not counted: someone named bob voted against, but isn't known to be a member
          (19:02:50, ada.log:7).

    OTHER WARNINGS
      ! Someone from stranger@x used Bob's nickname bob at 19:02:40. They aren't
          counted. If it was Bob, add cy.log:8 to that member's line in members.txt.

    """
  expect_minutes("chair: Ada\nquorum: 3\n", [("ada.log", ada), ("cy.log", cy)], expected)
}

test "a log's own lines can be vouched for, though it's given another's" with scenarios {
  vote = "19:02 <ada> #motion Adjourn\n19:05 <bob> +1\n19:06 <ada> #close"
  swap = "19:03 *** Quits: bob (b@b) (bye)\n19:04 *** Joins: bob (b@phone)\n19:05"
  voucher = each("ada.log:2", "cy.log:3")
  with_tool(() => {
    write_file("members.txt", "Ada: ada\nBob: bob, {voucher}\nCy: cy")
    write_file("rules.txt", "chair: Ada\nquorum: 2")
    write_file("ada.log", vote)
    write_file("cy.log", vote.replace("19:05", swap))
    expect run_command("{minutes_command} ada.log cy.log").stdout.contains("For (1): Bob")
  })
}

test "a member whom the chair saw quit makes no quorum, though another log lacks the quit"
    with scenarios {
  ada = """
    19:00:00 [ ada] [ bob] [ cy]
    19:01:00 <ada> Good evening, all
    19:05:00 -!- cy [c@c] has quit [Quit: good night]
    19:30:00 <ada> #motion Adopt the charter
    19:30:10 <ada> +1
    19:30:20 <bob> +1
    19:31:00 <ada> #close
    """
  bob = """
    19:00:00 [ ada] [ bob] [ cy]
    19:01:00 <ada> Good evening, all
    19:30:00 <ada> #motion Adopt the charter
    19:30:10 <ada> +1
    19:30:20 <bob> +1
    19:31:00 <ada> #close
    """
  expected = """
    {heading(quorum: "3 of 5")}

    LOGS
      ada.log: 19:00:00 to 19:31:00 (all times are by its clock)
      bob.log: 19:00:00 to 19:31:00 (its clock agrees)

    ATTENDANCE
      Ada, as ada
      Bob, as bob
      Cy, as cy
      Members not seen (2): Dee, Eve
      Others, not counted: none

    MOTION 1: Adopt the charter
      Result: NOT DECIDED, for lack of a quorum
      Put: 19:30:00, ada.log:4
      Closed: 19:31:00, ada.log:7
      Could see it put (2): Ada, Bob
      Toward the quorum of 3 (2): Ada, Bob
      For (2): Ada, Bob
      Against: none
      Abstained: none

    """
  expect_minutes("chair: Ada\nquorum: 3\n", [("ada.log", ada), ("bob.log", bob)], expected)
}

test "a sentence that's said in each of a log's two files doesn't put one on top of the other"
    with scenarios {
  ada = """
    [23:40:00] <ada> #motion Adopt the charter
    [23:40:05] <ada> Please vote now
    [23:40:10] <bob> +1
    [23:40:15] <cy> +1
    [23:40:20] <ada> +1
    [23:41:00] <ada> #close
    [23:45:00] *** Parts: bob (b@b) (bed)
    """
  ada_2 = """
    [00:09:00] *** Joins: bob (stranger@x)
    [00:10:00] <ada> #motion Charge dues
    [00:10:08] <ada> Please vote now
    [00:10:20] <bob> +1
    [00:10:25] <cy> -1
    [00:10:30] <ada> +1
    [00:14:10] <ada> #close
    """
  expected = """
    {heading(quorum: "3 of 5")}

    LOGS
      ada.log: 23:40:00 to 23:45:00 (all times are by its clock)
      ada.2.log: 00:09:00 to 00:14:10 (its clock agrees)

    ATTENDANCE
      Ada, as ada
      Bob, as bob
      Cy, as cy
      Members not seen (2): Dee, Eve
      Others, not counted (1): bob

    MOTION 1: Adopt the charter
      Result: CARRIED
      Put: 23:40:00, ada.log:1
      Closed: 23:41:00, ada.log:6
      Could see it put (1): Ada
      Toward the quorum of 3 (3): Ada, Bob, Cy
      For (3): Ada, Bob, Cy
      Against: none
      Abstained: none

    MOTION 2: Charge dues
      Result: NOT DECIDED, for lack of a quorum
      Put: 00:10:00, ada.2.log:2
      Closed: 00:14:10, ada.2.log:7
      Could see it put (1): Ada
      Toward the quorum of 3 (2): Ada, Cy
      For (1): Ada
      Against (1): Cy
      Abstained: none
      ! Not counted: someone named bob voted for, but isn't known to be a member
          (00:10:20, ada.2.log:4).
      ! No log has a list of who was in the room, so members who kept silent may be
          missing.

    OTHER WARNINGS
      ! Someone from stranger@x used Bob's nickname bob at 00:09:00. They aren't
          counted. If it was Bob, add ada.2.log:1 to that member's line in
          members.txt.
      ! ada.2.log shares no sentence with the logs before it, so its clock is taken
          as it stands.

    """
  expect_minutes("chair: Ada\nquorum: 3\n", [("ada.log", ada), ("ada.2.log", ada_2)], expected)
}

// Runs `minutes` on Ada's log and Bob's, and returns each motion's heading.
fn motions_from(ada: [u8], bob: [u8]) -> List<Text> {
  write_file("members.txt", "Ada: ada\nBob: bob")
  write_file("rules.txt", "chair: Ada\nquorum: 1")
  write_file("ada.log", ada)
  write_file("bob.log", bob)
  page = printed.unwrapped(run_command("{minutes_command} ada.log bob.log").stdout)
  page.lines().filter_map(line => if line.starts_with("MOTION") { "{line}" } else { none })
}

fn log_of_motion(wording: [u8]) -> List<u8> {
  concat(["19:00 <ada> good evening\n19:01 <ada> #motion ", wording, "\n19:02 <ada> #close\n"])
}

fn in_latin_1(text: Str) -> List<u8> { text.char_list().map(char => u8(Int(char))) }

test "a motion is minuted once, though one log is in Latin-1" with scenarios {
  wording = "Meet at the café"
  with_tool(() => {
    expect motions_from(log_of_motion(wording), log_of_motion(in_latin_1(wording)))
      == ["MOTION 1: {wording}"]
  })
}

test "a motion is minuted once and in full, however it reached the other log" with scenarios {
  wording = each("Meet at the café", "Zoë's résumé is adopted", "{"Wählt größer ".repeat(28)}now")

  // A server cuts a long line short, even inside a character, but its sender logs all of it.
  received = each(
    in_latin_1(wording),
    copy wording.bytes.first_items(400),
    copy wording.bytes.first_items(402),
    copy in_latin_1(wording).first_items(340),
  )
  with_tool(() => {
    expect motions_from(log_of_motion(wording), log_of_motion(received)) == ["MOTION 1: {wording}"]
    expect motions_from(log_of_motion(received), log_of_motion(wording)) == ["MOTION 1: {wording}"]
  })
}
