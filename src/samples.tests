// Short logs for tests, in ZNC's format with irssi's lists of names.
import ./chat_log
import ./timeline { Timeline }

// Each log is its keeper's nickname and its rows. A row begins with its minute after 19:00.
pub fn timeline_of(logs: [(Str, Str)]) -> Timeline {
  timeline.align(logs.map(((keeper, rows)) => {
    chat_log.parse("{keeper}.log", rows.lines().map(row => "19:{row}").join("\n"))
  }))
}
