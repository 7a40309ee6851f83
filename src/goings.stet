// Whom a vote's witness saw go. Another log may have missed that, and mustn't put them back.
import ./chat_log { Place }
import ./meeting { Meeting }
import ./motions { Witness }
import ./nicks
import ./presence { Stay }
import ./tally { Room }

// A going is known by its nickname as well as its member, since two logs may not agree on who had a
// nickname.
pub type Goings {
  by_nick: Map<Text, Int> = Map(),  // When each last left or changed before the motion, by its key.
  by_member: Map<Int, Going> = Map(),
}

type Going =
  | during_vote
  | before_motion(keys: Set<Text>, line: Int)  // Under these nicknames, and last on that line.

pub spec fn is_seen_to_go(meeting: Meeting, witness: Witness, member: Int) -> Bool {
  any stay in meeting.stays_of(witness.log) { goes_in_vote(meeting, witness, stay, member) }
}

spec fn goes_in_vote(meeting: Meeting, witness: Witness, stay: Stay, member: Int) -> Bool {
  meeting.owner_of(witness.log, stay) == member
    and stay.until > witness.from
    and (stay.cut_off else stay.until) <= witness.through
    and stay.ending is not :renamed
}

// Nothing that the claims rely on is missing, for these stays of the witness's.
spec fn Goings.cover(self, meeting: Meeting, witness: Witness, stays: [Stay]) -> Bool {
  (every gone in stays {
    if gone.ending is :left and gone.until <= witness.from {
      @by_nick.get(nicks.key(gone.nick)) is some(time)
        and time >= meeting.timeline.time_of(witness.log, gone.until)
    }
  })
    and every member: Int {
      (@by_member.get(member) is some(:during_vote))
        == any stay in stays { goes_in_vote(meeting, witness, stay, member) }
    }
}

pub spec fn Goings.are_of(self, meeting: Meeting, witness: Witness) -> Bool {
  @cover(meeting, witness, meeting.stays_of(witness.log))
}

// `room` has the members whom the witness has at the motion.
pub fn Goings.seen_by(meeting: Meeting, witness: Witness, room: Room) -> Goings {
  claim result.are_of(meeting, witness)

  stays = meeting.views[witness.log].stays
  var goings = Goings {}
  for at, stay in stays {
    invariant goings.cover(meeting, witness, stays[..at])

    if stay.until <= witness.from and stay.ending is :left | :renamed {
      time = meeting.timeline.time(Place { log: witness.log, entry: stay.until })
      edit last = goings.by_nick.get_or_insert(nicks.key(stay.nick), time)
      last = max(last, time)
    }

    if stay.ending is :renamed { continue }
    member = meeting.member_in(witness.log, stay) else continue
    if stay.until > witness.from {
      if stay.present_until() <= witness.through { goings.by_member[member] = :during_vote }
    } else if not room.has(member) {
      goings.add_earlier(meeting, witness, stay, member)
    }
  }

  goings
}

// Adds a stay that ended before the motion.
fn Goings.add_earlier(edit self, meeting: Meeting, witness: Witness, stay: Stay, member: Int) {
  claim identical(@by_nick, old @by_nick)
  claim every anyone: Int {
    (@by_member.get(anyone) is some(:during_vote))
      == ((old @by_member).get(anyone) is some(:during_vote))
  }

  edit going = @by_member.get_or_insert(member, :before_motion(Set(), 0))
  :before_motion(keys, line) = edit going else return
  place = Place { log: witness.log, entry: stay.until }
  _ = keys.add(nicks.key(stay.nick))
  line = max(line, meeting.timeline.position(place))

  // After a gap they may be back unseen, as they may in a log that had to be given their going.
  if stay.ending is :lost
      or meeting.views[witness.log].has_gap(stay.until, witness.from)
      or meeting.timeline.entry(place).copied_from is not none {
    _ = @by_member.swap_remove(member)
  }
}

// Whether another log only has this stay of the member's because it missed their going.
pub fn Goings.rule_out(self, meeting: Meeting, log: Size, stay: Stay, member: Int) -> Bool {
  timeline = meeting.timeline
  if @by_nick.get(nicks.key(stay.nick)) is some(time) and time > came_at(meeting, log, stay) {
    return true
  }

  going = @by_member.get(member) else return false
  :before_motion(keys, line) = going else return true

  // It's a connection that went, or one that came since. Any other may have been in the room all
  // along, and only seem to join at a heal.
  uses = meeting.visitors.all[meeting.visitors.of(log, stay)].nick_uses
  first = uses[0].place
  uses.any(used => keys.has(nicks.key(used.nick)))
    or (timeline.position(first) > line
      and timeline.entry(first).event.is_join()
      and not timeline.is_heal(first))
}

// A log that goes on without its keeper only assumes that they're back.
fn came_at(meeting: Meeting, log: Size, stay: Stay) -> Int {
  came = meeting.timeline.time(Place { log, entry: stay.from })
  if not stay.is_keeper or stay.arrival is not :found { return came }
  min(came, meeting.timeline.time(Place { log, entry: 0 }))
}
