// Puts a draft's lines in the order in which they happened.
import ./chat_log { ChatLog, Place, ordinary_lag }
import ./draft { Draft }
import ./events { Event }
import ./upheavals

// Lists the lines by time, except that none comes before a line that precedes it in some log.
// A join also waits for its rename, if the logs' own orders allow that.
pub fn order(draft: Draft, logs: [ChatLog]) -> List<Int> {
  renames = renames_before_joins(draft, logs)
  var listed = List<Int>(), is_done = List.filled(draft.lines.size, false)
  var cursors = List.filled(draft.logs.size, 0)
  loop {
    for log, drafted in draft.logs {
      lines = drafted.lines
      while cursors[log] < lines.size and is_done[lines[cursors[log]]] { cursors[log] += 1 }
    }

    heads = List.filled_by(cursors.size, log => draft.logs[log].lines.get(cursors[log]))
    var next =
      heads.filter_map(head => head).min_by(line => draft.lines[line].time) else return listed
    if renames.get(next) is some(rename)
        and cursors[rename.log] <= rename.entry
        and heads[rename.log] is some(head)
        and draft.lines[head].records.all(record => heads[record.place.log] == head) {
      next = head
    }

    // Where logs disagree on the order, this would go round in a circle, and any line on it will
    // do.
    for _ in 0..heads.size {
      behind =
        draft.lines[next].records.first_where(record => heads[record.place.log] != next) else break
      next = heads[behind.place.log] else panic("a log with an unlisted line has a head")
    }

    listed.push(next)
    is_done[next] = true
  }
}

// A heal renames people on their own side, and the other side then sees them join under the new
// nickname. The clocks can't show that order, so this has the rename for each such join's line.
fn renames_before_joins(draft: Draft, logs: [ChatLog]) -> Map<Int, Place> {
  slack = draft.vagueness + ordinary_lag
  var by_join = Map<Text, List<(Int, Place)>>()  // With their times, by the key of such a join.
  for number, log in logs {
    for entry, record in log.entries {
      :renamed(_, nick) = record.event else continue
      key = Event.rejoined(nick).key() else panic("a join has a key")
      if not draft.by_key.has(key) { continue }
      time = draft.lines[draft.logs[number].lines[entry]].time
      by_join.get_or_insert(key, []).push((time, Place { log: number, entry }))
    }
  }

  var renames = Map<Int, Place>()
  for key, found in by_join {
    in_order = found.sorted_by(rename => rename.0)
    for line in draft.by_key[key] {
      join = draft.lines[line]
      is_at_heal = is_near_heal(draft, join.records[0].place, join.time, slack)
      for (time, place) in in_order[in_order.partition_point(it => it.0 < join.time - slack)..] {
        if time > join.time + slack { break }
        seen_by = draft.lines[draft.logs[place.log].lines[place.entry]].records
        if seen_by.all(one => join.records.all(other => other.place.log != one.place.log))
            and (is_at_heal or is_near_heal(draft, place, time, slack)) {
          renames[line] = place
        }
      }
    }
  }

  renames
}

fn is_near_heal(draft: Draft, place: Place, time: Int, slack: Int) -> Bool {
  upheavals.is_near_heal(draft.logs[place.log].upheavals, place.entry, time, slack)
}
