// Aligns the logs. Each in turn has its clock corrected and is added to a draft, where the lines
// that it shares are paired. The draft's lines are then put in order.
import ./chat_log { ChatLog }
import ./clocks
import ./draft { Draft, DraftLog, entries_by_key }
import ./ordering
import ./presence
import ./timeline { Fit, Line, Timeline }

pub fn align(take logs: List<ChatLog>) -> Timeline {
  require logs.size > 0

  for edit log in logs { presence.name_keeper(edit log) }
  var indexes = logs.map(log => entries_by_key(log))
  var draft = Draft { logs: List.filled(logs.size, DraftLog {}) }
  var fits = List.filled(logs.size, Fit {}), waiting = List.filled_by(logs.size - 1, at => at + 1)
  draft.add(0, logs[0], indexes[0], 0)

  // A log may only overlap one that's given after it, so take whichever can be anchored next.
  while not waiting.is_empty() {
    anchored =
      waiting.find_where(log => not clocks.sift(draft, logs, log, indexes[log]).shared.is_empty())
    next = waiting.remove(anchored else 0)
    sifted = clocks.sift(draft, logs, next, indexes[next])
    fits[next] = clocks.fit(sifted.shared, logs[next], logs[0])
    repeated = Set.of(sifted.repeated.map(anchor => Int(anchor.entry)))
    indexes[next].retain((_, entries) => not repeated.has(entries[0]))
    draft.add(next, logs[next], indexes[next], fits[next].offset)
  }

  order = ordering.order(draft, logs)
  var position_of = List.filled(order.size, 0)
  for position, line in order { position_of[line] = position }
  lines = order.map(number => {
    line = draft.lines[number]
    Line { time: line.time, places: line.records.map(record => record.place) }
  })

  positions = draft.logs.map(log => log.lines.map(line => position_of[line]))
  Timeline(logs, fits, lines, positions)
}
