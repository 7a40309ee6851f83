// Who was with the chair at each moment of a vote.
import ./chat_log { Place }
import ./goings { Goings }
import ./losses
import ./meeting { Meeting }
import ./motions { Motion, Witness }
import ./nicks
import ./tally { Room }

// Whether these members were all on the chair's side at one entry of the witness's log.
pub spec fn is_one_side(meeting: Meeting, motion: Motion, room: Room) -> Bool {
  any entry in motion.witness.from..max(motion.witness.from, motion.witness.through) + 1 {
    every member in room {
      meeting.has_present(motion.witness.log, member, entry)
        or was_overlooked(meeting, motion, member)
    }
  }
}

// A log from the witness's side has the member in the room throughout. No log from that side had
// them as cut off, and the witness didn't see them go, during the vote or before it.
pub spec fn was_overlooked(meeting: Meeting, motion: Motion, member: Int) -> Bool {
  opaque

  Motion { witness, others, .. } = motion
  (any other in others {
    are_on_one_side(meeting, witness, other)
      and stayed(meeting, other, member)
      and has_not_left(meeting, witness, other, member)
  })
    and (every other in others {
      not are_on_one_side(meeting, witness, other)
        or not is_cut_off_from_room(meeting, other.log, member, other.from)
    })
    and not is_cut_off_from_room(meeting, witness.log, member, witness.from)
    and not goings.is_seen_to_go(meeting, witness, member)
}

// Both logs followed the vote to the same close. When it was put, the other's keeper wasn't cut off
// from the witness, and nobody whom the witness had was cut off from the other.
spec fn are_on_one_side(meeting: Meeting, witness: Witness, other: Witness) -> Bool {
  opaque

  witness.is_whole()
    and other.is_whole()
    and meeting.timeline.line_of(other.log, other.through)
      == meeting.timeline.line_of(witness.log, witness.through)
    and not (meeting.keeper_of(other.log, other.from) is some(keeper)
      and is_cut_off_from_room(meeting, witness.log, keeper, witness.from))
    and every member: Int {
      not (is_cut_off_from_room(meeting, other.log, member, other.from)
        and meeting.has_present(witness.log, member, witness.from))
    }
}

spec fn stayed(meeting: Meeting, account: Witness, member: Int) -> Bool {
  opaque

  every entry in account.from..account.through + 1 {
    meeting.has_present(account.log, member, entry)
  }
}

// When the motion is put, the other log has the member under some nickname that the witness hasn't
// seen leave since they came.
spec fn has_not_left(meeting: Meeting, witness: Witness, other: Witness, member: Int) -> Bool {
  opaque

  any stay in meeting.stays_of(other.log) {
    meeting.owner_of(other.log, stay) == member
      and stay.covers(other.from)
      and every gone in meeting.stays_of(witness.log) {
        not (gone.ending is :left
          and gone.until <= witness.from
          and nicks.key(gone.nick) == nicks.key(stay.nick)
          and meeting.timeline.time_of(witness.log, gone.until)
            > meeting.timeline.time_of(other.log, stay.from))
      }
  }
}

// The member isn't in the room, and a split or a dead link has taken a connection of theirs.
spec fn is_cut_off_from_room(meeting: Meeting, log: Int, member: Int, entry: Int) -> Bool {
  opaque

  not meeting.has_present(log, member, entry) and losses.is_cut_off(meeting, log, member, entry)
}

spec fn is_room_at(meeting: Meeting, log: Int, entry: Int, room: Room) -> Bool {
  opaque

  every member: Int { room.has(member) == meeting.has_present(log, member, entry) }
}

// The members with the chair when the motion is put, and after each change until the vote ends.
pub fn rooms_with_chair(meeting: Meeting, motion: Motion) -> List<Room> {
  claim result.size > 0
  claim every room in result { is_one_side(meeting, motion, room) }

  // Nobody whom the witness's log has is left out.
  claim every entry in motion.witness.from..motion.witness.through + 1 {
    any room in result {
      every member: Int {
        if meeting.has_present(motion.witness.log, member, entry) { room.has(member) }
      }
    }
  }

  own_rooms = rooms_during(meeting, motion.witness)
  overlooked = overlooked_members(meeting, motion, own_rooms[0])
  own_rooms.map(room => room.union(overlooked))
}

// The same, as far as this one log shows.
fn rooms_during(meeting: Meeting, witness: Witness) -> List<Room> {
  claim result.size > 0 and is_room_at(meeting, witness.log, witness.from, result[0])
  claim every room in result {
    any entry in witness.from..max(witness.from, witness.through) + 1 {
      is_room_at(meeting, witness.log, entry, room)
    }
  }

  claim every entry in witness.from..witness.through + 1 {
    any room in result { is_room_at(meeting, witness.log, entry, room) }
  }

  spans = spans_during(meeting, witness)
  starts = Set.of(spans.map(span => span.from))
  ends = Set.of(spans.map(span => span.until))
  var rooms: List<Room> = [room_at(spans, witness.from)]
  for entry in witness.from + 1..witness.through + 1 {
    invariant rooms.size > 0 and is_room_at(meeting, witness.log, witness.from, rooms[0])
    invariant is_room_at(meeting, witness.log, entry - 1, rooms[rooms.size - 1])
    invariant every room in rooms {
      any earlier in witness.from..entry { is_room_at(meeting, witness.log, earlier, room) }
    }

    invariant every earlier in witness.from..entry {
      any room in rooms { is_room_at(meeting, witness.log, earlier, room) }
    }

    spec before = rooms
    if starts.has(entry) or ends.has(entry) { rooms.push(room_at(spans, entry)) }
    prove is_room_at(meeting, witness.log, entry, rooms[rooms.size - 1])
    prove every at, room in before { identical(rooms[at], room) }
  }

  rooms
}

// The entries for which one of a member's connections is in the room.
pub data Span { member: Int, from: Int, until: Int }

pub spec fn has_span(spans: [Span], member: Int, entry: Int) -> Bool {
  any span in spans { span.member == member and span.from <= entry < span.until }
}

fn spans_during(meeting: Meeting, witness: Witness) -> List<Span> {
  claim every entry in witness.from..max(witness.from, witness.through) + 1 {
    every member: Int {
      has_span(result, member, entry) == meeting.has_present(witness.log, member, entry)
    }
  }

  meeting.views[witness.log].stays.filter_map(stay => {
    until = stay.present_until()
    if stay.from > max(witness.from, witness.through) or until <= witness.from { return none }
    Span { member: try meeting.member_in(witness.log, stay), from: stay.from, until }
  })
}

pub fn room_at(spans: [Span], entry: Int) -> Room {
  claim every member: Int { result.has(member) == has_span(spans, member, entry) }

  Set.of(spans.filter_map(span => if span.from <= entry < span.until { span.member } else { none }))
}

// A log with no list of names only knows of those who speak or move. Returns the members whom
// another log shows with the chair for the whole vote, unless a log from that side saw them go.
fn overlooked_members(meeting: Meeting, motion: Motion, first_room: Room) -> Set<Int> {
  proved require is_room_at(meeting, motion.witness.log, motion.witness.from, first_room)
  claim every member in result { was_overlooked(meeting, motion, member) }

  witness = motion.witness
  var members = Set<Int>(), lost = Set<Int>()
  if not witness.is_whole() { return members }
  lost_here = cut_off_from(meeting, witness.opening(), first_room)
  gone = Goings.seen_by(meeting, witness, first_room)
  close = meeting.timeline.position(witness.ending())
  for at, other in motion.others {
    invariant every member in members {
      any known in motion.others {
        are_on_one_side(meeting, witness, known)
          and stayed(meeting, known, member)
          and has_not_left(meeting, witness, known, member)
      }
    }

    invariant every member in members { not goings.is_seen_to_go(meeting, witness, member) }
    invariant every known in motion.others[..at] {
      if are_on_one_side(meeting, witness, known) {
        every member: Int {
          if is_cut_off_from_room(meeting, known.log, member, known.from) { lost.has(member) }
        }
      }
    }

    if not other.is_whole() or meeting.timeline.position(other.ending()) != close { continue }
    rooms = rooms_during(meeting, other)

    // A chair with a connection on each side of a split can put and close a motion on both.
    lost_there = cut_off_from(meeting, other.opening(), rooms[0])
    if lost_there.has_any(first_room) { continue }
    if meeting.keeper_at(other.opening()) is some(keeper) and lost_here.has(keeper) { continue }
    prove are_on_one_side(meeting, witness, other)
    prove every member: Int {
      if (every room in rooms { room.has(member) }) { stayed(meeting, other, member) }
    }

    lost.add_all(lost_there)
    members.add_all(stayers(rooms).intersection(still_there(meeting, witness, other, gone)))
  }

  members.difference(lost).difference(lost_here)
}

// The members whom the other log has at the motion, unless it has only missed their going.
fn still_there(meeting: Meeting, witness: Witness, other: Witness, gone: Goings) -> Set<Int> {
  proved require gone.are_of(meeting, witness)
  claim every member in result {
    has_not_left(meeting, witness, other, member)
      and not goings.is_seen_to_go(meeting, witness, member)
  }

  Set.of(meeting.views[other.log].stays.filter_map(stay => {
    if not stay.from <= other.from < stay.present_until() { return none }
    member = try meeting.member_in(other.log, stay)
    if gone.rule_out(meeting, other.log, stay, member) { none } else { Int(member) }
  }))
}

fn stayers(rooms: [Room]) -> Set<Int> {
  claim every member in result {
    every room in rooms { room.has(member) }
  }

  rooms[0].filter(member => rooms.all(room => room.has(member)))
}

// The members who aren't in this room, and whom the log has lost to a split or a dead link.
pub fn cut_off_from(meeting: Meeting, place: Place, room: Room) -> Set<Int> {
  claim every member: Int {
    result.has(member)
      == (not room.has(member) and losses.is_cut_off(meeting, place.log, member, place.entry))
  }

  claim if is_room_at(meeting, place.log, place.entry, room) {
    every member: Int {
      result.has(member) == is_cut_off_from_room(meeting, place.log, member, place.entry)
    }
  }

  losses.cut_off_at(meeting, place).difference(room)
}
