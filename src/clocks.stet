// Corrects a log's clock, by the sentences that it shares with those that are already aligned.
import ./chat_log { ChatLog, Place, max_lag, minute_allowance }
import ./draft { ByKey, Draft }
import ./repeats { Occurrence }
import ./timeline { Fit }
import ./upheavals

// A sentence that occurs once in a log and once in the draft, and the gap between its two times. A
// single word won't do, since each side of a split may have seen a different "+1" from one person.
pub data Anchor { entry: Size, line: Int, offset: Int }

pub fn find_anchors(draft: Draft, log: ChatLog, index: ByKey) -> List<Anchor> {
  index.filter_map((key, entries) => {
    [at] = entries else return none
    [line] = try draft.by_key.get(key) else return none
    if not log.entries[at].is_sentence() { return none }
    Anchor { entry: at, line, offset: draft.lines[line].time - log.entries[at].time }
  })
}

pub data Sifted { shared: List<Anchor>, repeated: List<Anchor> = [] }

// Sets aside the anchors that would move a log's clock, if they're only sentences said twice.
pub fn sift(draft: Draft, logs: [ChatLog], number: Size, index: ByKey) -> Sifted {
  log = logs[number]
  var sifted = Sifted { shared: find_anchors(draft, log, index) }
  while median(sifted.shared) is some(middle) {
    if (middle.offset - standing_offset(log, logs[0])).abs() <= minute_allowance { break }
    alike = sifted.shared.filter(anchor => anchor.agrees_with(middle.offset))
    own_upheavals = upheavals.find(log, 0)
    Place { log: other, entry } = draft.lines[middle.line].records[0].place
    ours = Occurrence { log, entry: middle.entry, upheavals: own_upheavals }
    theirs = Occurrence { log: logs[other], entry, upheavals: draft.logs[other].upheavals }
    if not repeats.is_repeat(ours, theirs, alike.size) { break }
    sifted.shared.retain(anchor => not anchor.agrees_with(middle.offset))
    sifted.repeated.append(alike)
  }

  sifted
}

fn median(anchors: [Anchor]) -> Anchor? {
  anchors.sorted_by(anchor => anchor.offset).get(anchors.size / 2)
}

fn Anchor.agrees_with(self, offset: Int) -> Bool { (@offset - offset).abs() <= max_lag }

// The offset if the log's clock is right, which only leaves the day to choose.
fn standing_offset(log: ChatLog, first_log: ChatLog) -> Int {
  start = log.entries[0].time
  chat_log.nearest_time(start, first_log.entries[0].time) - start
}

// One or two sentences that don't fit are probably repeats. More in a row mean a clock has jumped.
const misfits_in_a_row = 3

pub fn fit(anchors: [Anchor], log: ChatLog, first_log: ChatLog) -> Fit {
  offset = median(anchors)?.offset
    else return Fit { offset: standing_offset(log, first_log), is_guess: true }
  for at in 0..=anchors.size - misfits_in_a_row {
    if anchors[at..at + misfits_in_a_row].all(anchor => not anchor.agrees_with(offset)) {
      return Fit { offset, disagrees_from: anchors[at].entry }
    }
  }

  Fit { offset }
}
