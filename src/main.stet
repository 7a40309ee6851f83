// The command: reads the secretary's files, and prints what the other modules make of them.
import cli
import io
import system
import ./alignment
import ./chat_log { ChatLog }
import ./meeting
import ./minutes
import ./problem { Problem }
import ./roll
import ./rules
import ./transcript

// Rebuilds a meeting from its members' chat logs. Name each log after the nickname that its keeper
// had when it begins, as in ada.log. Times are shown by the first log's clock.
type Command =
  | minutes(logs: LogFiles, Papers)  // print draft minutes
  | timeline(logs: LogFiles)         // print the merged log, with who saw each line

type LogFiles = List<cli.File> where it.size > 0

data Papers {
  members: cli.File,  // the membership list
  rules: cli.File,    // the meeting's rules
}

Command is cli.Cli
Papers is cli.Cli { members as "--members FILE", rules as "--rules FILE" }

fn read_logs(files: [cli.File]) -> List<ChatLog> {
  var logs = List<ChatLog>()
  for file in files {
    name = file.text().split('/').last() else panic("a split has at least one part")
    if logs.any(log => log.name == name) {
      fail Problem { file: file.text(), message: "another log has the same file name" }
    }

    logs.push(chat_log.parse(name, without_byte_order_mark(decode_log(io.read(file.path())))))
  }

  logs
}

// Old clients write Latin-1, and one log can mix that with UTF-8.
fn decode_log(bytes: [u8]) -> Text {
  if bytes.utf8() is some(text) { return text }
  var text = "", at = 0
  while at < bytes.size {
    (char, size) = bytes.decode_char(at) else (Char(bytes[at]), 1)
    text.push_char(char)
    at += size
  }

  text
}

fn read_paper(file: cli.File) -> Text { without_byte_order_mark(io.read_text(file.path())) }

fn without_byte_order_mark(text: Str) -> Str { text.trim_prefix("\u{feff}") }

fn run(command: Command) -> Text {
  match command {
    :minutes(logs, papers) => {
      members = roll.parse(papers.members.text(), read_paper(papers.members))
      agreed = rules.parse(papers.rules.text(), read_paper(papers.rules), members)
      minutes.write(meeting.rebuild(members, agreed, read_logs(logs)))
    }
    :timeline(logs) => transcript.write(alignment.align(read_logs(logs)))
  }
}

fn report_error(exit_code: u8, message: Str) -> u8 {
  io.report(exit_code, "who-was-there: {system.unquoted_line(message)}")
}

fn main() -> u8 {
  command = cli.read<Command>("who-was-there") catch e { return cli.report(e) }
  output = run(command) catch failure {
    return match failure {
      Problem(problem) => report_error(2, problem.describe())
      io.Error(error) => report_error(2, error.unquoted())
    }
  }

  io.with_stdout(print => print(output)) catch e {
    return report_error(3, "the output is incomplete: {e.text()}")
  }

  0
}
