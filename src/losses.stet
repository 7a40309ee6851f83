// Which members a log has lost, and not got back. A loss is one of two kinds:
//
// - A split takes a connection. Only this kind keeps a giver out of a quorum, and its functions
//   have "split" in their names.
// - A link dies, which another log shows before this one notices.
//
// A member is "cut off" by either kind. The claims here say exactly who is, by one log's account.
// What other logs suggest about the far side is in far_side.stet.
import ./chat_log { Place }
import ./exits
import ./meeting { Meeting }
import ./nicks
import ./presence { Presence, Stay }
import ./visitors { Visitors }

// For each log, the arrivals by which a member is back from a split, as their connection and entry.
// Any other is a second connection, which says nothing about the one that was lost.
pub fn find_returns(
  views: [Presence],
  visitors: Visitors,
  identities: [Size?],
) -> List<Set<(Size, Size)>> {
  List.filled_by(views.size, log => {
    var returns = Set<(Size, Size)>(), lost_visitors = Set<Size>()
    var lost_marks = Set<(Size, Text)>()  // By member, each nickname's key and each address.
    for stay in views[log].stays {
      visitor = visitors.of(log, stay)
      member = identities[visitor] else continue
      marks = visitors.all[visitor].addresses + [nicks.key(stay.nick)]
      if lost_visitors.has(visitor) or marks.any(mark => lost_marks.has((member, mark))) {
        _ = returns.add((stay.connection, stay.from))
      }

      if stay.ending is :split | :lost {
        _ = lost_visitors.add(visitor)
        lost_marks.extend(marks.map(mark => (member, copy mark)))
      }
    }

    returns
  })
}

pub fn is_return(meeting: Meeting, log: Int, stay: Stay) -> Bool {
  stay.arrival is not :renamed
    and meeting.returns.get(log) is some(returns)
    and returns.has((stay.connection, stay.from))
}

spec fn has_left(meeting: Meeting, log: Int, stay: Stay, entry: Int) -> Bool {
  Size.of(log) is some(known)
    and meeting.timeline.line_of(log, entry) is some(line)
    and exits.has_left(meeting, known, stay, line)
}

// A split or a dead link takes this stay of the member's, and by that entry nothing has made it
// good. For a split that takes their return, and for a dead link any connection that outlasts it.
// It's no loss once another log has seen them leave.
pub spec fn is_loss(meeting: Meeting, log: Int, member: Int, lost: Stay, entry: Int) -> Bool {
  meeting.owner_of(log, lost) == member
    and (lost.ending is :split or lost.cut_off is not none)
    and not has_left(meeting, log, lost, entry)
    and every stay in meeting.stays_of(log) {
      not (meeting.owner_of(log, stay) == member
        and stay.from <= entry
        and if lost.ending is :split {
          is_return(meeting, log, stay) and stay.from > lost.until
        } else {
          stay.present_until() > lost.present_until()
        })
    }
}

// A split takes a connection of the member's from the log by the entry `through`, and they haven't
// come back between that split and the entry `from`.
pub spec fn is_lost_to_split(
  meeting: Meeting,
  log: Int,
  member: Int,
  from: Int,
  through: Int,
) -> Bool {
  any lost in meeting.stays_of(log) {
    lost.ending is :split
      and lost.present_until() <= through
      and is_loss(meeting, log, member, lost, from)
  }
}

// The log has lost any connection of the member's by this entry, to a split or a dead link.
pub spec fn is_cut_off(meeting: Meeting, log: Int, member: Int, entry: Int) -> Bool {
  any lost in meeting.stays_of(log) {
    lost.present_until() <= entry and is_loss(meeting, log, member, lost, entry)
  }
}

// The members whom a split takes from a log by the entry `through`, unless they're back by `start`.
pub fn lost_to_splits(meeting: Meeting, start: Place, through: Int) -> Set<Int> {
  claim every member: Int {
    result.has(member) == is_lost_to_split(meeting, start.log, member, start.entry, through)
  }

  members_lost(meeting, start, through, only_splits: true)
}

// The members with a loss of either kind.
pub fn cut_off_at(meeting: Meeting, place: Place) -> Set<Int> {
  claim every member: Int {
    result.has(member) == is_cut_off(meeting, place.log, member, place.entry)
  }

  members_lost(meeting, place, place.entry, only_splits: false)
}

// The members with a loss by the entry `through` that nothing has made good by `start`.
fn members_lost(meeting: Meeting, start: Place, through: Int, only_splits: Bool) -> Set<Int> {
  claim every member: Int {
    result.has(member) == any lost in meeting.stays_of(start.log) {
      (lost.ending is :split or not only_splits)
        and lost.present_until() <= through
        and is_loss(meeting, start.log, member, lost, start.entry)
    }
  }

  stays = meeting.views[start.log].stays
  var returns = Map<Int, Int>(), ends = Map<Int, Int>()  // The latest entry of each, by member.
  for at, stay in stays {
    invariant every member: Int {
      every entry: Size {
        ((returns.get(member) else 0) > entry) == any done in stays[..at] {
          meeting.owner_of(start.log, done) == member
            and done.from <= start.entry
            and is_return(meeting, start.log, done)
            and done.from > entry
        }
      }
    }

    invariant every member: Int {
      every entry: Size {
        ((ends.get(member) else 0) > entry) == any done in stays[..at] {
          meeting.owner_of(start.log, done) == member
            and done.from <= start.entry
            and done.present_until() > entry
        }
      }
    }

    if stay.from > start.entry { continue }
    member = meeting.member_in(start.log, stay) else continue
    ends[member] = max(ends.get(member) else 0, stay.present_until())
    if is_return(meeting, start.log, stay) {
      returns[member] = max(returns.get(member) else 0, stay.from)
    }
  }

  line = meeting.timeline.position(start)
  var members = Set<Int>()
  for at, stay in stays {
    invariant every member: Int {
      members.has(member) == any lost in stays[..at] {
        (lost.ending is :split or not only_splits)
          and lost.present_until() <= through
          and is_loss(meeting, start.log, member, lost, start.entry)
      }
    }

    is_split = stay.ending is :split
    if stay.present_until() > through or (not is_split and (only_splits or stay.cut_off is none)) {
      continue
    }

    member = meeting.member_in(start.log, stay) else continue
    is_made_good = if is_split {
      (returns.get(member) else 0) > stay.until
    } else {
      (ends.get(member) else 0) > stay.present_until()
    }

    is_still_lost = not is_made_good and not exits.has_left(meeting, start.log, stay, line)
    prove is_loss(meeting, start.log, member, stay, start.entry) == is_still_lost
    if is_still_lost { _ = members.add(member) }
  }

  members
}

// The witness may have missed a loss that these other logs have, but it may also have seen the
// member leave since. Returns the members whom `lost_at` finds in any of them, except for those.
pub fn lost_by_others(
  meeting: Meeting,
  witness: Place,
  others: [Place],
  lost_at: fn(Place) -> Set<Int>,
) -> Set<Int> {
  left = last_endings(meeting, witness, stay => stay.ending is :left)
  var members = Set<Int>()
  for other in others {
    ended = last_endings(meeting, other, _ => true)
    for member in lost_at(other) {
      if not (left.get(member) is some(line) and line > ended[member]) { _ = members.add(member) }
    }
  }

  members
}

// For each member, the last line by this place at which one of these stays of theirs ends.
fn last_endings(meeting: Meeting, place: Place, is_wanted: fn(Stay) -> Bool) -> Map<Int, Int> {
  var lines = Map<Int, Int>()
  for stay in meeting.views[place.log].stays {
    if stay.present_until() > place.entry or not is_wanted(stay) { continue }
    line = meeting.timeline.position(Place { ..place, entry: stay.present_until() })
    edit last = lines.get_or_insert(meeting.member_in(place.log, stay) else continue, line)
    last = max(last, line)
  }

  lines
}
