// Judges each attempt to change the chair, in the timeline's order.
import ./attendance
import ./chat_log { Place }
import ./far_side
import ./losses
import ./meeting { Meeting, Remark }
import ./motions { Motion, Witness }
import ./presence { Stay }
import ./succession { Change, Succession }
import ./tally { Room }

pub type Obstacle = no_right | no_such_member(nick: Text) | chair_in_room(Size) | side_not_larger

pub data FailedAttempt { remark: Remark, obstacle: Obstacle }

// One person's use of a handover word.
data Attempt {
  line: Int,
  remark: Remark,        // As the first log that has it shows it.
  nick: Text?,           // The one that it names, if any.
  records: List<Place>,  // In the order in which the logs were given.
  witness: Place,        // The one in the typist's own log, or else the first.
}

type Ruling = no_change | passes_to(Size) | refused(Obstacle)

// The chair typed a handover word, or else their successor did, and was free to take over.
spec fn is_rightful(meeting: Meeting, change: Change) -> Bool {
  opaque

  Place { log, entry } = change.place
  meeting.timeline.places_on(change.line).has(change.place)
    and meeting.meaning_at(log, entry) is some(:handover(_))
    and meeting.typist_of(log, entry) == (if change.is_takeover { change.to } else { change.from })
    and (not change.is_takeover or may_take_over(meeting, change.line, change.to, change.from))
}

// The taker typed the line in a log whose room lacks the chair, on the larger side of any split.
spec fn may_take_over(meeting: Meeting, line: Int, taker: Int, chair: Int) -> Bool {
  opaque

  (meeting.rules.chair == taker or meeting.rules.deputy == taker)
    and any place in meeting.timeline.places_on(line) {
      meeting.typist_of(place.log, place.entry) == taker
        and not meeting.has_present(place.log, chair, place.entry)
        and is_larger_side(meeting, line, place)
    }
}

// The logs with the line have more members in the room than are cut off from this one.
spec fn is_larger_side(meeting: Meeting, line: Int, place: Place) -> Bool {
  opaque

  any room: Set<Int> {
    any lost: Set<Int> {
      covers_the_lost(meeting, place, room, lost)
        and room.size > lost.size
        and every member in room {
          any other in meeting.timeline.places_on(line) {
            meeting.has_present(other.log, member, other.entry)
          }
        }
    }
  }
}

// Each member who is cut off from the log, by any of their connections, is in one set or the other.
spec fn covers_the_lost(meeting: Meeting, place: Place, room: Set<Int>, lost: Set<Int>) -> Bool {
  opaque

  every member: Int {
    if losses.is_cut_off(meeting, place.log, member, place.entry) {
      room.has(member) or lost.has(member)
    }
  }
}

spec fn Attempt.is_recorded(self, meeting: Meeting) -> Bool {
  places = meeting.timeline.places_on(@line)
  meeting.has_remark(@remark.place.log, @remark)
    and @remark.meaning is :handover(_)
    and places.has(@remark.place)
    and @records.has(@witness)
    and every place in @records {
      places.has(place) and meeting.typist_of(place.log, place.entry) == @remark.member
    }
}

pub fn follow(meeting: Meeting) -> (Succession, List<FailedAttempt>) {
  claim result.0.first == meeting.rules.chair
  claim every change in result.0.changes { is_rightful(meeting, change) }

  var chairs = Succession(meeting.rules.chair), failed = List<FailedAttempt>()
  for line in 0..meeting.timeline.lines.size {
    invariant every change in chairs.changes { change.line < line and is_rightful(meeting, change) }

    for attempt in attempts_on(meeting, line) {
      from = chairs.chair_at(line)
      match judge(meeting, attempt, from) {
        :no_change => {}
        :passes_to(to) => {
          is_takeover = attempt.remark.member != from
          chairs.add(Change { line, place: attempt.remark.place, from, to, is_takeover })
        }
        :refused(obstacle) => failed.push(FailedAttempt { remark: attempt.remark, obstacle })
      }
    }
  }

  // A line that only looks shared across a split can put the timeline out of order.
  (chairs, failed.sorted_by(attempt => meeting.timeline.time(attempt.remark.place)))
}

// One line can hold several, if each side of a split has its own holder of the nickname.
fn attempts_on(meeting: Meeting, line: Int) -> List<Attempt> {
  claim every attempt in result { attempt.line == line and attempt.is_recorded(meeting) }

  places = meeting.timeline.lines[line].places
  :said(_, message) = meeting.timeline.entry(places[0]).event else return []
  if meeting.rules.meaning(message) is not :handover(_) { return [] }
  in_order = places.sorted_by(place => place.log)
  var attempts = List<Attempt>()
  for first in in_order {
    invariant every attempt in attempts { attempt.line == line and attempt.is_recorded(meeting) }

    [remark] = meeting.remarks_between(first.log, first.entry, first.entry + 1) else continue
    :handover(nick) = remark.meaning else continue
    if attempts.any(earlier => earlier.remark.member == remark.member) { continue }
    records = in_order.filter(place => meeting.speaker_at(place) == remark.member)
    witness = records.first_where(place => meeting.keeper_at(place) == remark.member) else first
    attempts.push(Attempt { line, remark, nick, records, witness })
  }

  attempts
}

fn judge(meeting: Meeting, attempt: Attempt, chair: Size) -> Ruling {
  proved require attempt.is_recorded(meeting)
  claim if result is :passes_to(to) {
    to != chair and (attempt.remark.member == chair or attempt.remark.member == to)
  }

  claim if result is :passes_to(to) and attempt.remark.member != chair {
    may_take_over(meeting, attempt.line, to, chair)
  }

  typist = attempt.remark.member else return :refused(:no_right)
  if typist == chair {
    nick = attempt.nick else return :no_change
    named = member_using(meeting, attempt, nick) else return :refused(:no_such_member(nick))
    return if named == chair { :no_change } else { :passes_to(named) }
  }

  has_right = typist == meeting.rules.chair or typist == meeting.rules.deputy
  if not has_right
      or (attempt.nick is some(nick) and member_using(meeting, attempt, nick) != typist) {
    return :refused(:no_right)
  }

  if has_connection(meeting, attempt, chair) { return :refused(:chair_in_room(chair)) }
  if is_larger(meeting, attempt) { :passes_to(typist) } else { :refused(:side_not_larger) }
}

fn is_larger(meeting: Meeting, attempt: Attempt) -> Bool {
  proved require attempt.is_recorded(meeting)
  claim if result { is_larger_side(meeting, attempt.line, attempt.witness) }

  room = room_of(meeting, attempt)
  lost = cut_off(meeting, attempt, room)
  room.size > lost.size
    and room.size >= far_side.seen_elsewhere(meeting, attempt.records).difference(room).size
}

// The members who'd see a motion that was put on the attempt's line.
fn room_of(meeting: Meeting, attempt: Attempt) -> Room {
  claim every member in result {
    any place in [attempt.witness] + attempt.records {
      meeting.has_present(place.log, member, place.entry)
    }
  }

  others = attempt.records.filter(place => place != attempt.witness).map(place => instant_at(place))
  motion = Motion { wording: "", witness: instant_at(attempt.witness), others }
  attendance.rooms_with_chair(meeting, motion)[0]
}

// An account of a vote that begins and ends at one entry.
fn instant_at(place: Place) -> Witness {
  Place { log, entry } = place
  Witness { log, from: entry, through: entry, end: :closed, is_chairs: false, is_unbroken: true }
}

// The members whom a split or a dead link has taken from the room, in any log with the line.
fn cut_off(meeting: Meeting, attempt: Attempt, room: Room) -> Set<Int> {
  claim covers_the_lost(meeting, attempt.witness, room, result)

  lost_there = losses.lost_by_others(meeting, attempt.witness, attempt.records, place => {
    attendance.cut_off_from(meeting, place, room)
  })

  attendance.cut_off_from(meeting, attempt.witness, room).union(lost_there)
}

fn member_using(meeting: Meeting, attempt: Attempt, nick: Str) -> Size? {
  for place in [attempt.witness] + attempt.records {
    view = meeting.views[place.log]
    for number in view.stays_around(nick, place.entry) {
      stay = view.stays[number]
      if is_in_room(meeting, attempt, place, stay) { return meeting.member_in(place.log, stay) }
    }
  }

  none
}

fn has_connection(meeting: Meeting, attempt: Attempt, member: Size) -> Bool {
  claim if attempt.records.has(attempt.witness)
      and meeting.has_present(attempt.witness.log, member, attempt.witness.entry) {
    result
  }

  attempt.records.any(place => meeting.views[place.log].stays.any(stay => {
    meeting.member_in(place.log, stay) == member and is_in_room(meeting, attempt, place, stay)
  }))
}

// `place` is one of the attempt's records, and `stay` is from that log. A log with no list of names
// only knows of those who speak or move, so someone may be there whom the witness hasn't yet met.
fn is_in_room(meeting: Meeting, attempt: Attempt, place: Place, stay: Stay) -> Bool {
  if stay.present_until() <= place.entry { return false }
  witness = attempt.witness
  if stay.from <= place.entry and (place == witness or stay.is_keeper) { return true }
  if meeting.views[witness.log].knows_of(stay.nick, witness.entry) { return false }
  view = meeting.views[place.log]
  stay.from <= place.entry
    or (view.was_there_unnoticed(stay, place.entry)
      and not view.knows_of(stay.nick, place.entry)
      and not meeting.timeline.heals_by(place, stay.from))
}
