// These tests run the real main on a simulated machine. Those of the meeting's rules are in cases/,
// by subject, and use the helpers at the end of this file.
import server/scenarios { CommandResult, read_file, run_command, start_command, write_file }

const ada_log = """
  19:00 <@ada> good evening
  19:01 -!- Netsplit a.net <-> b.net quits: bob
  19:03 <@ada> Bob?
  """

const bob_log = """
  \u{feff}[14:00:00] <ada> good evening
  [14:01:10] *** Quits: ada (ada@home) (b.net a.net)
  [14:02:00] <bob> Ada?\u{1b}[2J
  """

pub fn with_tool(scene: fn()) {
  scenarios.run(
    main,
    autostart: false,
    files: [("ada.log", ada_log), ("logs/bob.log", bob_log), ("bob.log", "a letter")],
    scene,
  )
}

pub fn refusal(message: Str) -> CommandResult {
  CommandResult { exit_code: 2, stderr: "who-was-there: {message}\n" }
}

test "the timeline shows who saw each line, and no terminal codes" with scenarios {
  expected = """
    1 = ada.log
    2 = bob.log

    19:00:00  1 2  <ada> good evening
    19:01:00  1 .  bob is split off
    19:01:10  . 2  ada is split off
    19:02:00  . 2  <bob> Ada?\u{fffd}[2J
    19:03:00  1 .  <ada> Bob?

    """
  with_tool(() => {
    expect run_command("timeline ada.log logs/bob.log") == CommandResult { stdout: expected }
  })
}

test "logs that can't be used are refused" with scenarios {
  with_tool(() => {
    expect run_command("timeline cy.log") == refusal("cy.log: no such file or folder")
    expect run_command("timeline bob.log")
      == refusal("bob.log: found no chat in the format of irssi, WeeChat or ZNC")
    expect run_command("timeline logs/bob.log bob.log")
      == refusal("bob.log: another log has the same file name")
    expect run_command("timeline").exit_code == 2
  })
}

test "a reader that goes away ends the tool with 141" with scenarios {
  with_tool(() => {
    process = start_command("timeline ada.log")
    process.close_output()
    expect process.wait_for_exit(1m) == 141
  })
}

const example = embed "../example/"

fn with_example(scene: fn()) { scenarios.run(main, autostart: false, files: example, scene) }

pub const minutes_command = "minutes --members members.txt --rules rules.txt"

test "the example's minutes" with scenarios {
  with_example(() => {
    expected = read_file("minutes.txt") else panic("the example has its minutes")
    expect run_command("{minutes_command} ada.log dmitri.log farah.log")
      == CommandResult { stdout: expected }
  })
}

test "the order of the logs changes the clock, and no result" with scenarios {
  logs = each("dmitri.log farah.log ada.log", "farah.log ada.log dmitri.log")
  with_example(() => {
    expected = read_file("minutes.txt") else panic("the example has its minutes")
    expect findings(run_command("{minutes_command} {logs}").stdout) == findings(expected)
  })
}

fn findings(minutes: Str) -> List<Text> {
  labels = ["MOTION", "Result", "Could see", "Cut off", "Toward", "For", "Against", "Abstained"]
  minutes.lines().filter_map(line => {
    if labels.any(label => line.trim().starts_with(label)) { "{line}" } else { none }
  })
}

test "the line that a warning suggests makes the stranger a member" with scenarios {
  with_example(() => {
    members = read_file("members.txt") else panic("the example has its members")
    write_file("members.txt", members.replace(": bob", ": bob, ada.log:38"))
    minutes = run_command("{minutes_command} ada.log dmitri.log farah.log").stdout
    expect minutes.contains("Against (1): Bob Lindqvist") and not minutes.contains("OTHER WARNINGS")
  })
}

test "a fault in the membership list or the rules is reported at its line" with scenarios {
  with_example(() => {
    write_file("rules.txt", "quorum: 3\nchair: Zed")
    expect run_command("{minutes_command} ada.log")
      == refusal("rules.txt:2: no member is named Zed")
    write_file("rules.txt", "chair: Ada Okafor\nquorum: 3\ndeputy: Zed")
    expect run_command("{minutes_command} ada.log")
      == refusal("rules.txt:3: no member is named Zed")
    write_file("members.txt", "Ada: ada\nZed: ada")
    expect run_command("{minutes_command} ada.log")
      == refusal("members.txt:2: the nickname ada is already listed for Ada")
  })
}

pub const four_members = "Ada: ada\nBob: bob\nCy: cy\nDee: dee\n"

const five_members = "Ada: ada\nBob: bob\nCy: cy\nDee: dee\nEve: eve\n"

pub const five_joins = """
  [19:00:00] *** Joins: ada (ada@a.example)
  [19:00:10] *** Joins: bob (bob@b.example)
  [19:00:20] *** Joins: cy (cy@c.example)
  [19:00:30] *** Joins: dee (dee@d.example)
  [19:00:40] *** Joins: eve (eve@e.example)

  """

// The parts that most pages of minutes have in common.
pub fn heading(quorum: Str, has_deputy: Bool = false) -> Text {
  """
    DRAFT MINUTES: Founding meeting
      Chair: Ada{if has_deputy { "\n  Deputy: Bob" } else { "" }}
      Quorum: {quorum} members
      Majority: more than 1/2 of the votes for and against
    """
}

pub const all_five_attend = """
  ATTENDANCE
    Ada, as ada
    Bob, as bob
    Cy, as cy
    Dee, as dee
    Eve, as eve
    Members not seen: none
    Others, not counted: none
  """

pub const all_but_eve_attend = """
  ATTENDANCE
    Ada, as ada
    Bob, as bob
    Cy, as cy
    Dee, as dee
    Members not seen (1): Eve
    Others, not counted: none
  """

// Runs `minutes` on these files, and compares all that it prints. `agreed` is the rules.
pub fn expect_minutes(agreed: Str, logs: [(Str, Str)], expected: Str, members: Str = five_members) {
  with_tool(() => {
    write_file("members.txt", members)
    write_file("rules.txt", agreed)
    for (name, rows) in logs { write_file(name, "{rows}\n") }
    expect run_command("{minutes_command} {logs.map(log => log.0).join(" ")}")
      == CommandResult { stdout: expected }
  })
}
