// Short logs for tests, in ZNC's format with irssi's lists of names.
import ./alignment
import ./chat_log { ChatLog }
import ./meeting { Meeting }
import ./polls { Poll }
import ./roll
import ./rules
import ./timeline { Timeline }
import ./vote_warnings { Warning }

// Each log is its keeper's nickname and its rows. A row begins with its minute after 19:00.
fn parsed(logs: [(Str, Str)]) -> List<ChatLog> {
  logs.map(((keeper, rows)) => {
    chat_log.parse("{keeper}.log", rows.lines().map(row => "19:{row}").join("\n"))
  })
}

pub fn timeline_of(logs: [(Str, Str)]) -> Timeline { alignment.align(parsed(logs)) }

// A meeting of five members, with Ada in the chair, Bob as her deputy and a quorum of three.
pub fn meeting_of(logs: [(Str, Str)], more_rules: Str = "") -> Meeting {
  members =
    roll.parse("members", "Ada: ada, ada_phone\nBob: bob, bob_phone\nCy: cy\nDee: dee\nEve: eve")
  meeting.rebuild(
    members,
    rules.parse("rules", "chair: Ada\ndeputy: Bob\nquorum: 3\n{more_rules}", members),
    parsed(logs),
  )
}

// The warnings that a module's `find` gives for that meeting.
pub fn warnings_in(
  find: fn(Meeting, [Poll]) -> List<Warning>,
  logs: [(Str, Str)],
  more_rules: Str = "",
) -> List<Text> {
  found = meeting_of(logs, more_rules)
  find(found, polls.take_all(found)).map(warning => warning.text)
}
