// What the logs show of members who are on another side of a split.
import ./chat_log { Place }
import ./meeting { Meeting }
import ./presence { Stay }

// For each member, the last line by this place at which its log lost one of these stays of theirs.
pub fn last_losses(meeting: Meeting, place: Place, is_wanted: fn(Stay) -> Bool) -> Map<Int, Int> {
  var lines = Map<Int, Int>()
  for stay in meeting.views[place.log].stays {
    if stay.present_until() > place.entry or not is_wanted(stay) { continue }
    line = meeting.timeline.position(Place { ..place, entry: stay.present_until() })
    edit last = lines.get_or_insert(meeting.member_in(place.log, stay) else continue, line)
    last = max(last, line)
  }

  lines
}

// The members in the rooms of the logs that were running, and have none of these records of a
// message. Nothing else shows a split to someone who connects during it.
pub fn seen_elsewhere(meeting: Meeting, records: [Place]) -> Set<Int> {
  line = meeting.timeline.position(records[0])
  var members = Set<Int>()
  for log, view in meeting.views {
    if records.any(place => place.log == log) { continue }
    positions = meeting.timeline.positions[log]
    next = positions.partition_point(position => position < line)
    if next == positions.size or view.has_gap(next - 1, next) { continue }
    for stay in view.stays {
      if stay.from < next <= stay.present_until() {
        _ = members.add(meeting.member_in(log, stay) else continue)
      }
    }
  }

  members
}
