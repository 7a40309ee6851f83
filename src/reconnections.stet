// Finds where a log's keeper reconnected beside a split or a heal. The logs can be misaligned
// there, so the votes around it need checking by hand.
import ./chat_log { Place }
import ./meeting { Meeting }
import ./motions { Witness }

// Both are in seconds, and inclusive.
const max_from_upheaval = 120
const max_from_vote = 300

// For each vote, the keepers' joins that put it in doubt, in their own logs and in order of time.
pub fn near_each(meeting: Meeting, votes: [Witness]) -> List<List<Place>> {
  timeline = meeting.timeline
  upheavals = upheaval_times(meeting)
  doubtful = reconnections(meeting).filter(join => {
    time = timeline.time(join)
    next = upheavals.partition_point(upheaval => upheaval < time - max_from_upheaval)
    upheavals.get(next) is some(upheaval) and upheaval <= time + max_from_upheaval
  })

  if doubtful.is_empty() { return List.filled(votes.size, []) }
  endings =
    motions.endings(meeting, List.filled_by(meeting.views.size, log => meeting.remarks(log)))
  votes.map(vote => {
    from = timeline.time(vote.opening()) - max_from_vote
    until = open_until(meeting, vote, endings).map(time => time + max_from_vote)
    doubtful.filter(join => {
      from <= timeline.time(join) and (until is not some(last) or timeline.time(join) <= last)
    })
  })
}

// Each join by a keeper whom their log has had in the room before, in order of time.
fn reconnections(meeting: Meeting) -> List<Place> {
  var joins = List<Place>()
  for log, view in meeting.views {
    for at, stay in view.stays {
      // A log's first stay is its keeper's.
      if at > 0 and stay.is_keeper and stay.arrival is :joined {
        joins.push(Place { log, entry: stay.from })
      }
    }
  }

  joins.sorted_by(join => meeting.timeline.time(join))
}

// When the logs record splits and heals, in order. A log's own keeper coming in is neither.
fn upheaval_times(meeting: Meeting) -> List<Int> {
  var times = List<Int>()
  for log, view in meeting.views {
    for upheaval in meeting.timeline.upheavals[log] {
      is_keepers = upheaval.is_heal and view.actors[upheaval.entry] == view.keepers[upheaval.entry]
      if not is_keepers and not upheaval.is_only_entrance { times.push(upheaval.time) }
    }
  }

  times.sorted()
}

// A vote that no log followed to its close is open until the next of the `endings`.
fn open_until(meeting: Meeting, vote: Witness, endings: [Int]) -> Int? {
  timeline = meeting.timeline
  if vote.end is :closed { return timeline.time(vote.ending()) }
  followed = timeline.position(vote.ending())
  timeline.lines[try endings.get(endings.partition_point(line => line <= followed))].time
}
