// Finds which of a log's entries are records of lines that the draft already has.
import ./chat_log { ChatLog, Entry, detection_time, max_lag, ordinary_lag }
import ./clocks
import ./draft { ByKey, Context, Draft, DraftLine, Record }
import ./upheavals

// A log that's being added to a draft.
data Pairing {
  draft: read Draft,
  number: Size,
  log: read ChatLog,
  offset: Int,
  shared: List<Int?>,  // For each entry, its line in the draft, as far as they've been paired.
}

// Returns the line that each entry is a record of, if it's in the draft. Times alone can't tell one
// motion's "+1" from the next one's, given lag or a log that only shows minutes. So the sentences
// are paired first, then the comings and goings, and last the words. After each round, the runs of
// entries that lead on from those pairs are paired by their order.
pub fn find_shared(
  draft: Draft,
  number: Size,
  log: ChatLog,
  index: ByKey,
  offset: Int,
) -> List<Int?> {
  var pairing = Pairing { draft, number, log, offset, shared: List.filled(log.entries.size, none) }
  for round in Round.all {
    pairing.pair_round(round, index)
    if round is :sentences { pairing.pair_stalled(index) }
    pairing.extend_runs()
  }

  take pairing.shared
}

type Round = sentences | notices | words

fn round_of(entry: Entry) -> Round {
  if entry.is_sentence() {
    :sentences
  } else if entry.event is :said(_, _) {
    :words
  } else {
    :notices
  }
}

// By the first log's clock.
fn Pairing.time(self, entry: Int) -> Int { @log.entries[entry].time + @offset }

fn Pairing.pair_round(edit self, round: Round, index: ByKey) {
  var contexts = List<Context>(), context = Context {}
  for at, entry in @log.entries {
    contexts.push(context)
    context = context.after(entry, @shared[at])
  }

  for key, entries in index {
    if round_of(@log.entries[entries[0]]) != round { continue }
    lines = @draft.by_key.get(key) else continue
    for likeness in Likeness.all {
      // A sentence needs no context, and with seconds to go by, the times are better evidence.
      if (round is :sentences or @draft.vagueness == 0) and likeness is not :anything { continue }
      taken = Set.of(entries.filter_map(at => @shared[at]))
      free = lines
        .filter(line => not taken.has(line))
        .group_by(line => blurred(@draft.lines[line].context, likeness))
      unpaired = entries.filter(at => @shared[at] is none)
      for kind, group in unpaired.group_by(at => blurred(contexts[at], likeness)) {
        @pair_by_time(group, free.get(kind) else continue)
      }
    }
  }
}

// A link can stall for minutes and then recover. If a sentence had been said twice, a log that was
// listening all along would have both.
fn Pairing.pair_stalled(edit self, index: ByKey) {
  for anchor in clocks.find_anchors(@draft, @log, index) {
    if @shared[anchor.entry] is not none { continue }
    ours = @time(anchor.entry)
    theirs = @draft.lines[anchor.line]
    (early, late) = (min(ours, theirs.time), max(ours, theirs.time))
    listener = if ours == late { @number } else { theirs.records[0].place.log }
    if late - early <= detection_time
        and not @draft.logs[listener].starts.any(time => early <= time <= late)
        and not @draft.logs[listener].upheavals.any(upheaval => early <= upheaval.time <= late) {
      @shared[anchor.entry] = anchor.line
    }
  }
}

// Two logs that share a line can't have met or parted without an entry that differs. So if the
// entries next to that line are alike, they're one event too.
fn Pairing.extend_runs(edit self) {
  var taken = Set.of(@shared.filter_map(line => line))
  for step in [1, -1] {
    for count in 1..@shared.size {
      at = if step == 1 { count } else { @shared.size - 1 - count }
      if @shared[at] is not none { continue }
      neighbor = @shared[at - step] else continue
      key = @log.entries[at].event.key() else continue
      for record in @draft.lines[neighbor].records {
        line = @draft.logs[record.place.log].lines.get(record.place.entry + step) else continue
        lag = (closest(@draft.lines[line], [@time(at)]).time - @time(at)).abs()
        if @draft.lines[line].key == key
            and lag <= min(2 * @draft.vagueness + ordinary_lag, max_lag)
            and not @is_someone_else(at, line)
            and taken.add(line) {
          @shared[at] = line
          break
        }
      }
    }
  }
}

fn Pairing.is_someone_else(self, entry: Int, line: Int) -> Bool {
  @log.entries[entry].event is :joined(_, address)
    and @draft.lines[line].joined_from is some(other)
    and other != address
}

// How alike two contexts have to be, from the strictest on.
type Likeness = exact | movement_only | anything

fn blurred(context: Context, likeness: Likeness) -> Context {
  match likeness {
    :exact => context
    :movement_only => Context { has_moved: context.has_moved }
    :anything => Context {}
  }
}

// Pairs these entries with these lines, which all have the same words, by their times.
fn Pairing.pair_by_time(edit self, entries: [Int], lines: [Int]) {
  first = entries.first() else return
  is_sentence = @log.entries[first].is_sentence()
  times = entries.map(at => @time(at))
  var known = lines.map(line => (closest(@draft.lines[line], times), line))
  known.sort_by(((record, line)) => (record.time, line))
  pairs = pair_up(times, known.map(nearest => nearest.0.time), @draft.vagueness, (ours, theirs) => {
    Record { place, time } = known[theirs].0
    if (times[ours] - time).abs() > max_lag { return false }
    is_sentence
      or not upheavals.come_between(
        upheavals.around(@draft.logs[@number].upheavals, entries[ours], times[ours]),
        upheavals.around(@draft.logs[place.log].upheavals, place.entry, time),
        @draft.vagueness,
      )
  })

  for (ours, theirs) in pairs {
    line = known[theirs].1
    if not @is_someone_else(entries[ours], line) { @shared[entries[ours]] = line }
  }
}

// The record of a line that's closest to any of our times, which are sorted.
fn closest(line: DraftLine, ours: [Int]) -> Record {
  best = line.records.min_by(record => {
    time = record.time
    next = ours.partition_point(our => our < time)
    ours[max(next - 1, 0)..].first_items(2).map(our => (our - time).abs()).min()
      else panic("ours isn't empty")
  })

  best else panic("a line has a record")
}

// Given the times at which two records show the same words, in order, pairs the indexes of those
// that are one event. `may_pair` is given two such indexes.
fn pair_up(
  ours: [Int],
  theirs: [Int],
  vagueness: Int,
  may_pair: fn(Int, Int) -> Bool,
) -> List<(Int, Int)> {
  var pairs = List<(Int, Int)>(), our = 0, their = 0
  while our < ours.size and their < theirs.size {
    if not may_pair(our, their) {
      if ours[our] < theirs[their] { our += 1 } else { their += 1 }
    } else if next_fits_better(ours[our..], theirs[their..], vagueness) {
      our += 1
    } else if next_fits_better(theirs[their..], ours[our..], vagueness) {
      their += 1
    } else {
      pairs.push((our, their))
      our += 1
      their += 1
    }
  }

  pairs
}

// Whether the second of `times` is the real partner of the first of `others`. Within the clocks'
// vagueness, the times say nothing, and the order decides.
fn next_fits_better(times: [Int], others: [Int], vagueness: Int) -> Bool {
  if (times[0] - others[0]).abs() <= vagueness { return false }
  next = times.get(1) else return false

  // Lag can shift a run of repeats by one, which the order shows if it leaves neither over.
  if are_near(times[0], others[0])
      and others.get(1) is some(second)
      and are_near(next, second)
      and not (times.get(2) is some(third) and are_near(third, second)) {
    return false
  }

  gap = (next - others[0]).abs()
  gap < (times[0] - others[0]).abs() and (others.size < 2 or gap < (next - others[1]).abs())
}

fn are_near(time: Int, other: Int) -> Bool { (time - other).abs() <= ordinary_lag }
