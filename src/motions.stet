// Finds the chair's motions, and for each, the one log that best shows what the chair saw.
//
// A vote is followed in a single log, since a log is always on one side of any split.
import ./chat_log { Place }
import ./meeting { Meeting, Remark }
import ./presence { Stay }

pub type End =
  | closed
  | left_open      // The chair put another motion, or the log ends.
  | out_of_sight   // The log was cut off from the chair, so it can't say how the vote ended.
  | chair_changed  // The vote was still open then, whether or not the log followed it so far.

// One log's account of a vote.
pub data Witness {
  log: Size,
  from: Size,     // The entry that puts the motion.
  through: Size,  // The entry that closes it, or else the last that's known to belong to it.
  end: End,
  is_chairs: Bool,
  is_unbroken: Bool,  // The log had the chair in the room the whole time.
}

pub fn Witness.opening(self) -> Place { Place { log: @log, entry: @from } }

pub fn Witness.ending(self) -> Place { Place { log: @log, entry: @through } }

// Those that are made during the vote.
pub fn Witness.remarks(self, meeting: Meeting) -> List<Remark> {
  meeting.remarks_between(@log, @from + 1, @through + 1)
}

pub fn Witness.is_whole(self) -> Bool { @end is :closed and @is_unbroken }

pub data Motion {
  wording: Text,
  witness: Witness,
  others: List<Witness>,  // The other logs that saw it put.
}

// The chair put the motion, and closed it if it's said to be closed. The log is the chair's own, or
// else it had the chair in the room at every entry.
spec fn is_sound(meeting: Meeting, witness: Witness) -> Bool {
  opaque

  Witness { log, from, through, .. } = witness
  chair = meeting.typist_of(log, from) else return false
  meeting.chair_of(log, from) == chair
    and meeting.meaning_at(log, from) is some(:motion(_))
    and (witness.end is not :closed
      or (meeting.typist_of(log, through) == chair
        and meeting.meaning_at(log, through) is some(:close)))
    and (meeting.keeper_of(log, from) == chair
      or every entry in from + 1..through + 1 { meeting.has_present(log, chair, entry) })
}

// No change of chair comes between a motion and its close.
spec fn has_one_chair(meeting: Meeting, witness: Witness) -> Bool {
  opaque

  if witness.end is not :closed { return true }
  put = meeting.timeline.line_of(witness.log, witness.from) else return false
  close = meeting.timeline.line_of(witness.log, witness.through) else return false
  every change in meeting.chairs.changes { (change.line <= put) == (change.line <= close) }
}

// The line of the timeline that closes the vote.
fn close_of(meeting: Meeting, witness: Witness) -> Int? {
  if witness.end is :closed { meeting.timeline.position(witness.ending()) } else { none }
}

// Whoever closed the vote was in the room whenever a split took one of the chair's connections, and
// so can't have closed it and put another motion on the far side.
spec fn has_closer_in_sight(meeting: Meeting, witness: Witness) -> Bool {
  opaque

  if not witness.is_whole() { return true }
  stays = meeting.stays_of(witness.log)
  closer = meeting.connection_at(witness.log, witness.through)
  every stay in stays {
    lost_at = stay.present_until()
    if meeting.owner_of(witness.log, stay) == meeting.chair_of(witness.log, witness.from)
        and stay.ending is :split
        and witness.from < lost_at <= witness.through {
      any own in stays { own.connection == closer and own.covers(lost_at) }
    }
  }
}

pub fn find(meeting: Meeting) -> List<Motion> {
  claim every motion in result { is_sound(meeting, motion.witness) }
  claim every motion in result { has_one_chair(meeting, motion.witness) }
  claim every motion in result { has_closer_in_sight(meeting, motion.witness) }

  // One close gives one motion a result.
  claim every at, motion in result {
    every earlier in 0..at {
      close_of(meeting, motion.witness) is none
        or close_of(meeting, motion.witness) != close_of(meeting, result[earlier].witness)
    }
  }

  remarks = List.filled_by(meeting.views.size, log => meeting.remarks(log))
  var wordings = Map<Int, Text>()  // By position in the timeline.
  for remark in remarks.flat_map(of_log => of_log) {
    if remark.meaning is :motion(wording) and meeting.is_by_chair(remark) {
      edit fullest = wordings.get_or_insert(meeting.timeline.position(remark.place), wording)
      if wording.size > fullest.size { fullest = wording }
    }
  }

  positions = wordings.keys().sorted()
  var accounts = List.filled(positions.size, List<Witness>())
  for log, of_log in remarks {
    invariant every found in accounts {
      every account in found {
        is_sound(meeting, account)
          and has_one_chair(meeting, account)
          and has_closer_in_sight(meeting, account)
      }
    }

    var chair = meeting.rules.chair, chairs_stays = stays_by(meeting, log, chair)
    for at, remark in of_log {
      invariant are_stays_by(meeting, log, chair, chairs_stays)

      if remark.meaning is not :motion(_) or not meeting.is_by_chair(remark) { continue }
      if remark.member != chair {
        chair = meeting.chair_at(remark.place)
        chairs_stays = stays_by(meeting, log, chair)
      }

      number =
        positions.partition_point(position => position < meeting.timeline.position(remark.place))
      accounts[number].push(follow(meeting, of_log[at..], chairs_stays, positions.get(number + 1)))
    }
  }

  owners = owners_of_closes(meeting, accounts)
  ends = endings(meeting, remarks)
  List.filled_by(positions.size, number => {
    var others =
      accounts[number].map(account => unless_misattributed(meeting, account, number, owners))
    best = others.find_max_by(account => merit(meeting, account)) else panic("a log saw the motion")
    witness = unless_overtaken(meeting, others.remove(best), ends)
    Motion { wording: wordings[positions[number]], witness, others }
  })
}

spec fn are_stays_by(meeting: Meeting, log: Int, member: Int, stays: [Stay]) -> Bool {
  (every stay in stays {
    meeting.stays_of(log).has(stay) and meeting.owner_of(log, stay) == member
  })
    and every stay in meeting.stays_of(log) {
      if meeting.owner_of(log, stay) == member { stays.has(stay) }
    }
}

fn stays_by(meeting: Meeting, log: Size, member: Size) -> List<Stay> {
  claim are_stays_by(meeting, log, member, result)

  meeting.views[log].stays.filter(stay => meeting.member_in(log, stay) == member)
}

// The lines at which any open vote ends, in order: the chair closes it, puts another or changes.
// `remarks` has each log's.
pub fn endings(meeting: Meeting, remarks: [List<Remark>]) -> List<Int> {
  var lines = meeting.chairs.changes.map(change => change.line)
  for of_log in remarks {
    for remark in of_log {
      if remark.meaning is :motion(_) | :close and meeting.is_by_chair(remark) {
        lines.push(meeting.timeline.position(remark.place))
      }
    }
  }

  lines.sorted()
}

// Marks a vote that no log shows ending before the chair changed.
fn unless_overtaken(meeting: Meeting, witness: Witness, ends: [Int]) -> Witness {
  claim if is_sound(meeting, witness) { is_sound(meeting, result) }
  claim if has_one_chair(meeting, witness) { has_one_chair(meeting, result) }
  claim if has_closer_in_sight(meeting, witness) { has_closer_in_sight(meeting, result) }
  claim if result.end is :closed { result == witness }

  if witness.end is :closed { return witness }
  put = meeting.timeline.position(witness.opening())
  next = ends.get(ends.partition_point(line => line <= put)) else return witness
  if meeting.chairs.changes_at(next) { Witness { ..witness, end: :chair_changed } } else { witness }
}

// The motion that each close belongs to, by its line. If the logs disagree, one of them has missed
// a motion or mistaken it for an earlier one. So the chair's own log is believed, or else the later
// motion.
fn owners_of_closes(meeting: Meeting, accounts: [List<Witness>]) -> Map<Int, Int> {
  var owners = Map<Int, Int>()
  for needs_chairs in [false, true] {
    for number, of_motion in accounts {
      for account in of_motion {
        if needs_chairs and not (account.is_chairs and account.is_whole()) { continue }
        if close_of(meeting, account) is some(line) { owners[line] = number }
      }
    }
  }

  owners
}

// An account that ends at another motion's close can't say which votes were its own.
fn unless_misattributed(
  meeting: Meeting,
  account: Witness,
  motion: Int,
  owners: Map<Int, Int>,
) -> Witness {
  claim if is_sound(meeting, account) { is_sound(meeting, result) }
  claim if has_one_chair(meeting, account) { has_one_chair(meeting, result) }
  claim if has_closer_in_sight(meeting, account) { has_closer_in_sight(meeting, result) }
  claim if close_of(meeting, result) is some(line) { owners.get(line) == motion }

  if close_of(meeting, account) is some(line) and owners.get(line) != motion {
    return Witness { ..account, through: account.from, end: :out_of_sight, is_unbroken: false }
  }

  account
}

// Among equals, the log that was given first is used.
fn merit(meeting: Meeting, witness: Witness) -> (Bool, Bool, Bool, Int, Int) {
  is_closed = witness.end is :closed
  reach = if is_closed { 0 } else { meeting.timeline.position(witness.ending()) }
  (is_closed, witness.is_whole(), witness.is_chairs, reach, -witness.log)
}

// Follows the motion in the first of a log's remarks. `next_motion` is a position in the timeline.
fn follow(meeting: Meeting, remarks: [Remark], chairs_stays: [Stay], next_motion: Int?) -> Witness {
  proved require remarks.size > 0
    and meeting.is_by_chair(remarks[0])
    and remarks[0].meaning is :motion(_)
  proved require every remark in remarks { meeting.has_remark(remarks[0].place.log, remark) }
  proved require are_stays_by(
    meeting,
    remarks[0].place.log,
    meeting.chair_at(remarks[0].place),
    chairs_stays,
  )
  claim is_sound(meeting, result)
  claim has_one_chair(meeting, result)
  claim has_closer_in_sight(meeting, result)

  opening = remarks[0].place
  Place { log, entry: from } = opening
  chair = meeting.chair_at(opening)
  ending = remarks[1..].first_where(remark => {
    remark.member == chair
      and remark.meaning is :motion(_) | :close
      and meeting.are_in_one_term(opening, remark.place)
  })

  var (through, end) = match ending {
    some(remark) if remark.meaning is :close => (remark.place.entry, End.closed)
    some(remark) => (remark.place.entry - 1, End.left_open)
    none => (last_of_term(meeting, opening), End.left_open)
  }

  var lost_at = in_sight_until(chairs_stays, meeting.views[log].gaps, from)
  if end is :closed
      and split_without(meeting.connection_at(log, through), chairs_stays, from) is some(entry) {
    lost_at = min(lost_at, entry)
  }

  is_unbroken = through < lost_at
  is_chairs = meeting.keeper_at(opening) == chair

  // The chair's own log can resume after a gap, unless the meeting has moved on meanwhile.
  has_moved_on =
    next_motion is some(next) and next < meeting.timeline.position(Place { log, entry: through })
  if not is_unbroken and (not is_chairs or has_moved_on) {
    through = lost_at - 1
    end = :out_of_sight
  }

  Witness { log, from, through, end, is_chairs, is_unbroken }
}

// The entry before the next change of chair, or else the log's last.
fn last_of_term(meeting: Meeting, place: Place) -> Size {
  later = meeting.timeline.positions[place.log][place.entry + 1..]
  change = meeting.chairs.end_of_term(meeting.timeline.position(place))
  place.entry + (later.find_where(line => change is some(end) and line >= end) else later.size)
}

// The first entry after `from` at which a split takes one of the chair's connections, and the one
// that goes on to close the vote isn't left in the room. That close may be for a later motion.
fn split_without(closer: Size?, chairs_stays: [Stay], from: Size) -> Size? {
  claim if result is some(entry) { entry > from }
  claim every stay in chairs_stays {
    if stay.ending is :split
        and from < stay.present_until()
        and not (result is some(entry) and entry <= stay.present_until()) {
      any own in chairs_stays {
        own.connection == closer and own.covers(stay.present_until())
      }
    }
  }

  chairs_stays
    .filter_map(stay => {
      entry = stay.present_until()
      if stay.ending is not :split or entry <= from { return none }
      is_left = chairs_stays.any(
        own => own.connection == closer and own.from <= entry < own.present_until()
      )
      if is_left { none } else { entry }
    })
    .min()
}

// The first entry after `from` at which the chair isn't in the room, or the log has a gap.
fn in_sight_until(chairs_stays: [Stay], gaps: [Size], from: Size) -> Int {
  claim every entry in from + 1..result {
    any stay in chairs_stays { stay.covers(entry) }
  }

  var until = from + 1
  for stay in chairs_stays {
    if stay.from <= until { until = max(until, stay.present_until()) }
  }

  if gaps.first_where(gap => gap > from) is some(gap) { min(gap, until) } else { until }
}
