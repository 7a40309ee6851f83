// Who has left the meeting, as any log shows. Someone who has left is on neither side of a split.
import ./chat_log { Place }
import ./meeting { Meeting }
import ./nicks
import ./presence { Presence, Stay }
import ./timeline { Timeline }
import ./visitors { Visitors }

// A log's record of one of a member's connections coming, or quitting.
pub data Movement {
  line: Int,
  log: Size,
  stay: Size,
  is_quit: Bool,
  is_last_out: Bool = false,  // It leaves the member no other connection in that log's room.
}

// Each member's movements, in order.
pub fn find(
  timeline: Timeline,
  views: [Presence],
  visitors: Visitors,
  identities: [Size?],
  member_count: Size,
) -> List<List<Movement>> {
  var found = List.filled(member_count, List<Movement>())
  for log, view in views {
    positions = timeline.positions[log]
    var connections = Map<Size, Int>(), next = 0  // How many each member has in the room.
    var endings = Map<Size, List<Size>>()         // Their stays, by the entry that ends them.
    for entry, record in timeline.logs[log].entries {
      while view.stays.get(next) is some(stay) and stay.from == entry {
        if identities[visitors.of(log, stay)] is some(member) {
          connections.increment(member)
          endings.get_or_insert(stay.until, []).push(next)
          if stay.arrival is not :renamed and stay.until > entry {
            found[member].push(Movement { line: positions[entry], log, stay: next, is_quit: false })
          }
        }

        next += 1
      }

      for stay in endings.get(entry) else continue {
        member = identities[visitors.of(log, view.stays[stay])] else panic("it's a member's")
        connections[member] -= 1
        if record.event is :left(_, _) | :timed_out(_, _) and view.actors[entry] == stay {
          is_last_out = connections[member] == 0
          found[member].push(Movement {
            line: positions[entry],
            log,
            stay,
            is_quit: true,
            is_last_out,
          })
        }
      }
    }
  }

  found.map(movements => movements.sorted_by(movement => movement.line))
}

// Whether a stay of this log's has ended in a quit that only other logs saw, and by that line its
// member has no connection left.
pub fn has_left(meeting: Meeting, log: Size, stay: Stay, line: Int) -> Bool {
  movements = meeting.movements[meeting.member_in(log, stay) else return false]
  so_far = movements[..movements.partition_point(movement => movement.line <= line)]
  if so_far.last()?.is_last_out != true { return false }
  heard = meeting.timeline.position(Place { log, entry: stay.last_heard })
  so_far[so_far.partition_point(movement => movement.line <= heard)..].any(movement => {
    visitor = meeting.visitors.of(movement.log, meeting.views[movement.log].stays[movement.stay])
    movement.is_quit
      and meeting.timeline.entry_in(log, movement.line) is none
      and meeting.visitors.all[visitor].nick_uses.any(used => nicks.are_same(used.nick, stay.nick))
  })
}
