// Aligns the logs: corrects their clocks, and finds the lines that they share.
import ./chat_log { ChatLog, Entry, Place, detection_time, max_lag, minute_allowance, ordinary_lag }
import ./events { Event }
import ./presence
import ./repeats { Occurrence }
import ./timeline { Fit, Line, Timeline }
import ./upheavals { Upheaval }

pub fn align(take logs: List<ChatLog>) -> Timeline {
  require logs.size > 0

  for edit log in logs { presence.name_keeper(edit log) }
  var indexes = logs.map(log => entries_by_key(log))
  var draft = Draft { logs: List.filled(logs.size, DraftLog {}) }
  var fits = List.filled(logs.size, Fit {}), waiting = List.filled_by(logs.size - 1, at => at + 1)
  draft.add(0, logs[0], indexes[0], 0)

  // A log may only overlap one that's given after it, so take whichever can be anchored next.
  while not waiting.is_empty() {
    anchored = waiting.find_where(log => not draft.sift(logs, log, indexes[log]).shared.is_empty())
    next = waiting.remove(anchored else 0)
    sifted = draft.sift(logs, next, indexes[next])
    fits[next] = fit(sifted.shared, logs[next], logs[0])
    repeated = Set.of(sifted.repeated.map(anchor => Int(anchor.entry)))
    indexes[next].retain((_, entries) => not repeated.has(entries[0]))
    draft.add(next, logs[next], indexes[next], fits[next].offset)
  }

  order = draft.order(draft.renames_before_joins(logs))
  var position_of = List.filled(order.size, 0)
  for position, line in order { position_of[line] = position }
  lines = order.map(number => {
    line = draft.lines[number]
    Line { time: line.time, places: line.records.map(record => record.place) }
  })

  positions = draft.logs.map(log => log.lines.map(line => position_of[line]))
  Timeline(logs, fits, lines, positions)
}

type ByKey = Map<Text, List<Int>>

fn entries_by_key(log: ChatLog) -> ByKey {
  var by_key = ByKey()
  for at, entry in log.entries {
    if entry.event.key() is some(key) { by_key.get_or_insert(key, []).push(at) }
  }

  by_key
}

// The lines that have been aligned so far, before they're put in order.
type Draft {
  lines: List<DraftLine> = [],
  by_key: ByKey = Map(),
  logs: List<DraftLog>,  // For each log, and empty until it's added.
  vagueness: Int = 0,    // How far out the times may be: a minute, if any log lacks seconds.
}

// Its time and its context are from the first log that has it.
data DraftLine {
  time: Int,
  context: Context,
  key: Text?,
  joined_from: Text? = none,  // The address, if it's a join.
  records: List<Record> = [],
}

// One log's record of a line. Its time is by the first log's clock, as all in a draft are.
data Record { place: Place, time: Int }

data DraftLog {
  lines: List<Int> = [],  // For each entry.
  upheavals: List<Upheaval> = [],
  starts: List<Int> = [],  // When it begins, and each time that it resumes.
}

// A sentence that occurs once in a log and once in the draft, and the gap between its two times. A
// single word won't do, since each side of a split may have seen a different "+1" from one person.
data Anchor { entry: Size, line: Int, offset: Int }

fn Draft.anchors(self, log: ChatLog, index: ByKey) -> List<Anchor> {
  index.filter_map((key, entries) => {
    [at] = entries else return none
    [line] = try @by_key.get(key) else return none
    if not log.entries[at].is_sentence() { return none }
    Anchor { entry: at, line, offset: @lines[line].time - log.entries[at].time }
  })
}

data Sifted { shared: List<Anchor>, repeated: List<Anchor> = [] }

// Sets aside the anchors that would move a log's clock, if they're only sentences said twice.
fn Draft.sift(self, logs: [ChatLog], number: Size, index: ByKey) -> Sifted {
  log = logs[number]
  var sifted = Sifted { shared: @anchors(log, index) }
  while median(sifted.shared) is some(middle) {
    if (middle.offset - standing_offset(log, logs[0])).abs() <= minute_allowance { break }
    alike = sifted.shared.filter(anchor => anchor.agrees_with(middle.offset))
    own_upheavals = upheavals.find(log, 0)
    Place { log: other, entry } = @lines[middle.line].records[0].place
    ours = Occurrence { log, entry: middle.entry, upheavals: own_upheavals }
    theirs = Occurrence { log: logs[other], entry, upheavals: @logs[other].upheavals }
    if not repeats.is_repeat(ours, theirs, alike.size) { break }
    sifted.shared.retain(anchor => not anchor.agrees_with(middle.offset))
    sifted.repeated.append(alike)
  }

  sifted
}

fn median(anchors: [Anchor]) -> Anchor? {
  anchors.sorted_by(anchor => anchor.offset).get(anchors.size / 2)
}

fn Anchor.agrees_with(self, offset: Int) -> Bool { (@offset - offset).abs() <= max_lag }

// The offset if the log's clock is right, which only leaves the day to choose.
fn standing_offset(log: ChatLog, first_log: ChatLog) -> Int {
  start = log.entries[0].time
  chat_log.nearest_time(start, first_log.entries[0].time) - start
}

// One or two sentences that don't fit are probably repeats. More in a row mean a clock has jumped.
const misfits_in_a_row = 3

fn fit(anchors: [Anchor], log: ChatLog, first_log: ChatLog) -> Fit {
  offset = median(anchors)?.offset
    else return Fit { offset: standing_offset(log, first_log), is_guess: true }
  for at in 0..=anchors.size - misfits_in_a_row {
    if anchors[at..at + misfits_in_a_row].all(anchor => not anchor.agrees_with(offset)) {
      return Fit { offset, disagrees_from: anchors[at].entry }
    }
  }

  Fit { offset }
}

fn Draft.add(edit self, number: Size, log: ChatLog, index: ByKey, offset: Int) {
  // Pairing the log's entries takes these, so they come first.
  @logs[number] = DraftLog {
    upheavals: upheavals.find(log, offset),
    starts: starts_of(log, offset),
  }

  if log.shows_only_minutes() { @vagueness = minute_allowance }

  shared = @find_shared(number, log, index, offset)
  var context = Context {}
  for at, entry in log.entries {
    (line, time) = (shared[at] else @lines.size, entry.time + offset)
    if shared[at] is none {
      key = entry.event.key()
      if key is some(known) { @by_key.get_or_insert(known, []).push(line) }
      @lines.push(DraftLine { time, context, key })
    }

    @lines[line].records.push(Record { place: Place { log: number, entry: at }, time })
    if entry.event is :joined(_, address) { @lines[line].joined_from = address }
    @logs[number].lines.push(line)
    context = context.after(entry, line)
  }
}

fn starts_of(log: ChatLog, offset: Int) -> List<Int> {
  var times = List<Int>()
  for at, entry in log.entries {
    if at == 0 or log.entries[at - 1].event is :interrupted { times.push(entry.time + offset) }
  }

  times
}

// Returns the line that each entry is a record of, if it's in the draft. Times alone can't tell one
// motion's "+1" from the next one's, given lag or a log that only shows minutes. So the sentences
// are paired first, then the comings and goings, and last the words. After each round, the runs of
// entries that lead on from those pairs are paired by their order.
fn Draft.find_shared(self, number: Size, log: ChatLog, index: ByKey, offset: Int) -> List<Int?> {
  var shared = List<Int?>.filled(log.entries.size, none)
  for round in Round.all {
    var contexts = List<Context>(), context = Context {}
    for at, entry in log.entries {
      contexts.push(context)
      context = context.after(entry, shared[at])
    }

    for key, entries in index {
      if round_of(log.entries[entries[0]]) != round { continue }
      lines = @by_key.get(key) else continue
      for likeness in Likeness.all {
        // A sentence needs no context, and with seconds to go by, the times are better evidence.
        if (round is :sentences or @vagueness == 0) and likeness is not :anything { continue }
        taken = Set.of(entries.filter_map(at => shared[at]))
        free = lines
          .filter(line => not taken.has(line))
          .group_by(line => @lines[line].context.blurred(likeness))
        unpaired = entries.filter(at => shared[at] is none)
        for kind, group in unpaired.group_by(at => contexts[at].blurred(likeness)) {
          @pair(edit shared, number, log, offset, group, free.get(kind) else continue)
        }
      }
    }

    if round is :sentences { @pair_stalled(edit shared, number, log, index, offset) }
    @extend_runs(edit shared, log, offset)
  }

  shared
}

type Round = sentences | notices | words

fn round_of(entry: Entry) -> Round {
  if entry.is_sentence() {
    :sentences
  } else if entry.event is :said(_, _) {
    :words
  } else {
    :notices
  }
}

// A link can stall for minutes and then recover. If a sentence had been said twice, a log that was
// listening all along would have both.
fn Draft.pair_stalled(
  self,
  edit shared: List<Int?>,
  number: Size,
  log: ChatLog,
  index: ByKey,
  offset: Int,
) {
  for anchor in @anchors(log, index) {
    if shared[anchor.entry] is not none { continue }
    ours = log.entries[anchor.entry].time + offset
    theirs = @lines[anchor.line]
    (early, late) = (min(ours, theirs.time), max(ours, theirs.time))
    listener = if ours == late { number } else { theirs.records[0].place.log }
    if late - early <= detection_time
        and not @logs[listener].starts.any(time => early <= time <= late)
        and not @logs[listener].upheavals.any(upheaval => early <= upheaval.time <= late) {
      shared[anchor.entry] = anchor.line
    }
  }
}

// Two logs that share a line can't have met or parted without an entry that differs. So if the
// entries next to that line are alike, they're one event too.
fn Draft.extend_runs(self, edit shared: List<Int?>, log: ChatLog, offset: Int) {
  var taken = Set.of(shared.filter_map(line => line))
  for step in [1, -1] {
    for count in 1..shared.size {
      at = if step == 1 { count } else { shared.size - 1 - count }
      if shared[at] is not none { continue }
      neighbor = shared[at - step] else continue
      entry = log.entries[at]
      key = entry.event.key() else continue
      for record in @lines[neighbor].records {
        line = @logs[record.place.log].lines.get(record.place.entry + step) else continue
        lag = (closest(@lines[line], [entry.time + offset]).time - entry.time - offset).abs()
        if @lines[line].key == key
            and lag <= min(2 * @vagueness + ordinary_lag, max_lag)
            and not @is_someone_else(entry.event, line)
            and taken.add(line) {
          shared[at] = line
          break
        }
      }
    }
  }
}

fn Draft.is_someone_else(self, event: Event, line: Int) -> Bool {
  event is :joined(_, address) and @lines[line].joined_from is some(other) and other != address
}

// What came before an entry in its log.
data Context {
  sentence: Int? = none,    // The line of the last sentence, if that's known.
  has_moved: Bool = false,  // Whether anyone has joined or been split off since.
}

fn Context.after(self, entry: Entry, line: Int?) -> Context {
  if entry.is_sentence() { return Context { sentence: line } }
  Context { ..self, has_moved: @has_moved or entry.event.is_join() or entry.event.is_split() }
}

// How alike two contexts have to be, from the strictest on.
type Likeness = exact | movement_only | anything

fn Context.blurred(self, likeness: Likeness) -> Context {
  match likeness {
    :exact => self
    :movement_only => Context { has_moved: @has_moved }
    :anything => Context {}
  }
}

// Pairs these entries with these lines, which all have the same words, by their times.
fn Draft.pair(
  self,
  edit shared: List<Int?>,
  number: Size,
  log: ChatLog,
  offset: Int,
  entries: [Int],
  lines: [Int],
) {
  first = entries.first() else return
  is_sentence = log.entries[first].is_sentence()
  times = entries.map(at => log.entries[at].time + offset)
  var known = lines.map(line => (closest(@lines[line], times), line))
  known.sort_by(((record, line)) => (record.time, line))
  pairs = pair_up(times, known.map(pair => pair.0.time), @vagueness, (ours, theirs) => {
    Record { place, time } = known[theirs].0
    if (times[ours] - time).abs() > max_lag { return false }
    is_sentence
      or not upheavals.come_between(
        upheavals.around(@logs[number].upheavals, entries[ours], times[ours]),
        upheavals.around(@logs[place.log].upheavals, place.entry, time),
        @vagueness,
      )
  })

  for (ours, theirs) in pairs {
    line = known[theirs].1
    if not @is_someone_else(log.entries[entries[ours]].event, line) { shared[entries[ours]] = line }
  }
}

// The record of a line that's closest to any of our times, which are sorted.
fn closest(line: DraftLine, ours: [Int]) -> Record {
  best = line.records.min_by(record => {
    time = record.time
    next = ours.partition_point(our => our < time)
    ours[max(next - 1, 0)..].first_items(2).map(our => (our - time).abs()).min()
      else panic("ours isn't empty")
  })

  best else panic("a line has a record")
}

// Given the times at which two records show the same words, in order, pairs the indexes of those
// that are one event. `may_pair` is given two such indexes.
fn pair_up(
  ours: [Int],
  theirs: [Int],
  vagueness: Int,
  may_pair: fn(Int, Int) -> Bool,
) -> List<(Int, Int)> {
  var pairs = List<(Int, Int)>(), our = 0, their = 0
  while our < ours.size and their < theirs.size {
    if not may_pair(our, their) {
      if ours[our] < theirs[their] { our += 1 } else { their += 1 }
    } else if next_fits_better(ours[our..], theirs[their..], vagueness) {
      our += 1
    } else if next_fits_better(theirs[their..], ours[our..], vagueness) {
      their += 1
    } else {
      pairs.push((our, their))
      our += 1
      their += 1
    }
  }

  pairs
}

// Whether the second of `times` is the real partner of the first of `others`. Within the clocks'
// vagueness, the times say nothing, and the order decides.
fn next_fits_better(times: [Int], others: [Int], vagueness: Int) -> Bool {
  if (times[0] - others[0]).abs() <= vagueness { return false }
  next = times.get(1) else return false

  // Lag can shift a run of repeats by one, which the order shows if it leaves neither over.
  if are_near(times[0], others[0])
      and others.get(1) is some(second)
      and are_near(next, second)
      and not (times.get(2) is some(third) and are_near(third, second)) {
    return false
  }

  gap = (next - others[0]).abs()
  gap < (times[0] - others[0]).abs() and (others.size < 2 or gap < (next - others[1]).abs())
}

fn are_near(time: Int, other: Int) -> Bool { (time - other).abs() <= ordinary_lag }

// A heal renames people on their own side, and the other side then sees them join under the new
// nickname. The clocks can't show that order, so this has the rename for each such join's line.
fn Draft.renames_before_joins(self, logs: [ChatLog]) -> Map<Int, Place> {
  slack = @vagueness + ordinary_lag
  var by_join = Map<Text, List<(Int, Place)>>()  // With their times, by the key of such a join.
  for number, log in logs {
    for entry, record in log.entries {
      :renamed(_, nick) = record.event else continue
      key = Event.rejoined(nick).key() else panic("a join has a key")
      if not @by_key.has(key) { continue }
      time = @lines[@logs[number].lines[entry]].time
      by_join.get_or_insert(key, []).push((time, Place { log: number, entry }))
    }
  }

  var renames = Map<Int, Place>()
  for key, found in by_join {
    in_order = found.sorted_by(rename => rename.0)
    for line in @by_key[key] {
      join = @lines[line]
      is_at_heal = @is_near_heal(join.records[0].place, join.time, slack)
      for (time, place) in in_order[in_order.partition_point(it => it.0 < join.time - slack)..] {
        if time > join.time + slack { break }
        seen_by = @lines[@logs[place.log].lines[place.entry]].records
        if seen_by.all(one => join.records.all(other => other.place.log != one.place.log))
            and (is_at_heal or @is_near_heal(place, time, slack)) {
          renames[line] = place
        }
      }
    }
  }

  renames
}

fn Draft.is_near_heal(self, place: Place, time: Int, slack: Int) -> Bool {
  upheavals.is_near_heal(@logs[place.log].upheavals, place.entry, time, slack)
}

// Lists the lines by time, except that none comes before a line that precedes it in some log.
// A join also waits for its rename, if the logs' own orders allow that.
fn Draft.order(self, renames: Map<Int, Place>) -> List<Int> {
  var order = List<Int>(), is_done = List.filled(@lines.size, false)
  var cursors = List.filled(@logs.size, 0)
  loop {
    for log, drafted in @logs {
      lines = drafted.lines
      while cursors[log] < lines.size and is_done[lines[cursors[log]]] { cursors[log] += 1 }
    }

    heads = List.filled_by(cursors.size, log => @logs[log].lines.get(cursors[log]))
    var next = heads.filter_map(head => head).min_by(line => @lines[line].time) else return order
    if renames.get(next) is some(rename)
        and cursors[rename.log] <= rename.entry
        and heads[rename.log] is some(head)
        and @lines[head].records.all(record => heads[record.place.log] == head) {
      next = head
    }

    // Where logs disagree on the order, this would go round in a circle, and any line on it will
    // do.
    for _ in 0..heads.size {
      behind =
        @lines[next].records.first_where(record => heads[record.place.log] != next) else break
      next = heads[behind.place.log] else panic("a log with an unlisted line has a head")
    }

    order.push(next)
    is_done[next] = true
  }
}
