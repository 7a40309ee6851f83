// The merged log, for the secretary to check the minutes against.
import printf
import ./chat_log
import ./timeline { Timeline }

// Each line is marked with the number of each log that saw it, so a split shows as two columns.
pub fn write(timeline: Timeline) -> Text {
  var rows = List.filled_by(timeline.logs.size, log => "{log + 1} = {timeline.logs[log].name}")
  rows.push("")
  for position, line in timeline.lines {
    marks = List.filled_by(timeline.logs.size, log => {
      number = "{log + 1}"
      if timeline.entry_in(log, position) is none { ".".pad_start(number.size) } else { number }
    })

    event = timeline.entry(line.places[0]).event
    rows.push("{chat_log.clock_time(line.time)}  {marks.join(" ")}  {event.describe()}")
  }

  rows.map(row => "{printf.replace_control_chars(row)}\n").join("")
}
