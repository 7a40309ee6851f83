// Judges each attempt to change the chair, in the timeline's order.
import ./chat_log { Place }
import ./meeting { Meeting, Remark }
import ./succession { Change, Succession }

pub type Obstacle = no_right | no_such_member(nick: Text)

pub data FailedAttempt { remark: Remark, obstacle: Obstacle }

// One person's use of a handover word.
data Attempt {
  remark: Remark,  // As the first log that has it shows it.
  nick: Text?,     // The one that it names, if any.
  witness: Place,  // Its record in the typist's own log, or else in the first.
}

type Ruling = no_change | handed_to(Size) | refused(Obstacle)

pub fn follow(meeting: Meeting) -> (Succession, List<FailedAttempt>) {
  var chairs = Succession(meeting.rules.chair), failed = List<FailedAttempt>()
  for line in 0..meeting.timeline.lines.size {
    for attempt in attempts_on(meeting, line) {
      from = chairs.chair_at(line)
      match judge(meeting, attempt, from) {
        :no_change => {}
        :handed_to(to) => chairs.add(Change { line, place: attempt.remark.place, from, to })
        :refused(obstacle) => failed.push(FailedAttempt { remark: attempt.remark, obstacle })
      }
    }
  }

  (chairs, failed)
}

// One line can hold several, if each side of a split has its own holder of the nickname.
fn attempts_on(meeting: Meeting, line: Int) -> List<Attempt> {
  places = meeting.timeline.lines[line].places
  :said(_, message) = meeting.timeline.entry(places[0]).event else return []
  :handover(nick) = meeting.rules.meaning(message) else return []
  by_typist = places.sorted_by(place => place.log).group_by(place => meeting.speaker_at(place))
  by_typist.filter_map((member, records) => {
    first = records[0]
    [remark] = meeting.remarks_between(first.log, first.entry, first.entry + 1) else return none
    witness = records.first_where(place => meeting.keeper_at(place) == member) else first
    Attempt { remark, nick, witness }
  })
}

fn judge(meeting: Meeting, attempt: Attempt, chair: Size) -> Ruling {
  if attempt.remark.member != chair { return :refused(:no_right) }
  nick = attempt.nick else return :no_change
  named = member_using(meeting, attempt, nick) else return :refused(:no_such_member(nick))
  if named == chair { :no_change } else { :handed_to(named) }
}

fn member_using(meeting: Meeting, attempt: Attempt, nick: Str) -> Size? {
  Place { log, entry } = attempt.witness
  view = meeting.views[log]
  stay = view.stays[try view.latest_stay(nick, entry)]
  if entry < stay.present_until() { meeting.member_in(log, stay) } else { none }
}
