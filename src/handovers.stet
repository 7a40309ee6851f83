// Judges each attempt to change the chair, in the timeline's order.
import ./attendance
import ./chat_log { Place }
import ./meeting { Meeting, Remark }
import ./motions { Motion, Witness }
import ./succession { Change, Succession }
import ./tally { Room }

pub type Obstacle = no_right | no_such_member(nick: Text) | chair_in_room(Size) | side_not_larger

pub data FailedAttempt { remark: Remark, obstacle: Obstacle }

// One person's use of a handover word.
data Attempt {
  remark: Remark,        // As the first log that has it shows it.
  nick: Text?,           // The one that it names, if any.
  records: List<Place>,  // In the order in which the logs were given.
  witness: Place,        // The one in the typist's own log, or else the first.
}

type Ruling = no_change | passes_to(Size) | refused(Obstacle)

pub fn follow(meeting: Meeting) -> (Succession, List<FailedAttempt>) {
  var chairs = Succession(meeting.rules.chair), failed = List<FailedAttempt>()
  for line in 0..meeting.timeline.lines.size {
    for attempt in attempts_on(meeting, line) {
      from = chairs.chair_at(line)
      match judge(meeting, attempt, from) {
        :no_change => {}
        :passes_to(to) => {
          is_takeover = attempt.remark.member != from
          chairs.add(Change { line, place: attempt.remark.place, from, to, is_takeover })
        }
        :refused(obstacle) => failed.push(FailedAttempt { remark: attempt.remark, obstacle })
      }
    }
  }

  (chairs, failed)
}

// One line can hold several, if each side of a split has its own holder of the nickname.
fn attempts_on(meeting: Meeting, line: Int) -> List<Attempt> {
  places = meeting.timeline.lines[line].places
  :said(_, message) = meeting.timeline.entry(places[0]).event else return []
  :handover(nick) = meeting.rules.meaning(message) else return []
  by_typist = places.sorted_by(place => place.log).group_by(place => meeting.speaker_at(place))
  by_typist.filter_map((member, records) => {
    first = records[0]
    [remark] = meeting.remarks_between(first.log, first.entry, first.entry + 1) else return none
    witness = records.first_where(place => meeting.keeper_at(place) == member) else first
    Attempt { remark, nick, records, witness }
  })
}

fn judge(meeting: Meeting, attempt: Attempt, chair: Size) -> Ruling {
  typist = attempt.remark.member else return :refused(:no_right)
  if typist == chair {
    nick = attempt.nick else return :no_change
    named = member_using(meeting, attempt, nick) else return :refused(:no_such_member(nick))
    return if named == chair { :no_change } else { :passes_to(named) }
  }

  may_take_over = typist == meeting.rules.chair or typist == meeting.rules.deputy
  if not may_take_over
      or (attempt.nick is some(nick) and member_using(meeting, attempt, nick) != typist) {
    return :refused(:no_right)
  }

  room = room_of(meeting, attempt)
  if room.has(chair) { return :refused(:chair_in_room(chair)) }
  cut_off = attendance.split_away(meeting, attempt.witness, room)
  if room.size > cut_off.size { :passes_to(typist) } else { :refused(:side_not_larger) }
}

// The members who'd see a motion that was put on the attempt's line.
fn room_of(meeting: Meeting, attempt: Attempt) -> Room {
  others = attempt.records.filter(place => place != attempt.witness).map(place => instant_at(place))
  motion = Motion { wording: "", witness: instant_at(attempt.witness), others }
  attendance.rooms_with_chair(meeting, motion)[0]
}

// An account of a vote that begins and ends at one entry.
fn instant_at(place: Place) -> Witness {
  Place { log, entry } = place
  Witness { log, from: entry, through: entry, end: :closed, is_chairs: false, is_unbroken: true }
}

fn member_using(meeting: Meeting, attempt: Attempt, nick: Str) -> Size? {
  Place { log, entry } = attempt.witness
  view = meeting.views[log]
  stay = view.stays[try view.latest_stay(nick, entry)]
  if entry < stay.present_until() { meeting.member_in(log, stay) } else { none }
}
