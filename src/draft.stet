// The lines of the logs that have been aligned so far, before they're put in order.
import ./chat_log { ChatLog, Entry, Place, minute_allowance }
import ./pairing
import ./upheavals { Upheaval }

// Entries or lines, by the key of their event.
pub type ByKey = Map<Text, List<Int>>

pub fn entries_by_key(log: ChatLog) -> ByKey {
  var by_key = ByKey()
  for at, entry in log.entries {
    if entry.event.key() is some(key) { by_key.get_or_insert(key, []).push(at) }
  }

  by_key
}

pub data Draft {
  lines: List<DraftLine> = [],
  by_key: ByKey = Map(),
  logs: List<DraftLog>,  // For each log, and empty until it's added.
  vagueness: Int = 0,    // How far out the times may be: a minute, if any log lacks seconds.
}

// Its time and its context are from the first log that has it.
pub data DraftLine {
  time: Int,
  context: Context,
  key: Text?,
  joined_from: Text? = none,  // The address, if it's a join.
  records: List<Record> = [],
}

// One log's record of a line. Its time is by the first log's clock, as all in a draft are.
pub data Record { place: Place, time: Int }

pub data DraftLog {
  lines: List<Int> = [],  // For each entry.
  upheavals: List<Upheaval> = [],
  starts: List<Int> = [],  // When it begins, and each time that it resumes.
}

// `offset` corrects the log's clock.
pub fn Draft.add(edit self, number: Size, log: ChatLog, index: ByKey, offset: Int) {
  // Pairing the log's entries takes these, so they come first.
  @logs[number] = DraftLog {
    upheavals: upheavals.find(log, offset),
    starts: starts_of(log, offset),
  }

  if log.shows_only_minutes() { @vagueness = minute_allowance }

  shared = pairing.find_shared(self, number, log, index, offset)
  var context = Context {}
  for at, entry in log.entries {
    (line, time) = (shared[at] else @lines.size, entry.time + offset)
    if shared[at] is none {
      key = entry.event.key()
      if key is some(known) { @by_key.get_or_insert(known, []).push(line) }
      @lines.push(DraftLine { time, context, key })
    }

    @lines[line].records.push(Record { place: Place { log: number, entry: at }, time })
    if entry.event is :joined(_, address) { @lines[line].joined_from = address }
    @logs[number].lines.push(line)
    context = context.after(entry, line)
  }
}

fn starts_of(log: ChatLog, offset: Int) -> List<Int> {
  var times = List<Int>()
  for at, entry in log.entries {
    if at == 0 or log.entries[at - 1].event is :interrupted { times.push(entry.time + offset) }
  }

  times
}

// What came before an entry in its log.
pub data Context {
  sentence: Int? = none,    // The line of the last sentence, if that's known.
  has_moved: Bool = false,  // Whether anyone has joined or been split off since.
}

pub fn Context.after(self, entry: Entry, line: Int?) -> Context {
  if entry.is_sentence() { return Context { sentence: line } }
  Context { ..self, has_moved: @has_moved or entry.event.is_join() or entry.event.is_split() }
}
