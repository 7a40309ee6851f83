// Were these two logs apart? No one test says, since the steps that ask know different things, and
// a wrong answer does each of them a different harm. Use the one for your question:
//
// - Has this log been parted from that one, by the aligned lines alone? `Timeline.follows_split`,
//   which looks up what `find` found. Most of the others begin from that.
// - May a line that both have only look shared? `may_only_look_shared`, and `has_lost_a_keeper` for
//   a sentence too. Ask both before you take two logs' people for the same.
// - Are two logs' records of a vote really two votes? `have_separate_remarks`. It goes by members,
//   and takes a vote just after a heal for one, since reporting it as unseen would be wrong too.
// - Should this log have had all that the other has here? `Pair.stretches`, in company.stet. It's
//   the strictest: a gap or differing talk parts them too, and they're apart until shown together.
// - Did a log stop on the far side, with no line to compare? `stopped_across_split`, and
//   `last_apart` for where to begin looking for the heal.
//
// Whether a member, and not a log, was on another side is for losses.stet and far_side.stet.
part company

import ./chat_log { ChatLog, Place, minute_allowance }
import ./events { Event }
import ./losses
import ./meeting { Meeting }
import ./presence { Presence }
import ./timeline { Line, Timeline }

// Two logs' entries for one moment, which is usually a line that they share.
pub data Contact { ours: Place, theirs: Place }

fn Contact.reversed(self) -> Contact { Contact { ours: @theirs, theirs: @ours } }

// The entries from which a log is apart from another and with it again, alternately. It parts from
// it at a split that the other lacks, or where its keeper reconnects unseen. It rejoins it at a
// shared sentence, or where one of them sees the other's keeper reconnect.
pub fn find(
  logs: [ChatLog],
  lines: [Line],
  positions: [Int],
  log: Size,
  other: Size,
) -> List<Size> {
  var turns = List<Size>()
  for at, entry in logs[log].entries {
    is_parted = turns.size % 2 == 1
    may_turn = if is_parted { entry.is_sentence() } else { entry.event.is_split() }
    if not may_turn and not entry.event.is_join() { continue }
    if not is_parted and not may_turn and (at == 0 or not logs[log].enters_at(at)) { continue }

    theirs = lines[positions[at]].places.first_where(place => place.log == other)?.entry
    if may_turn {
      if (theirs is not none) == is_parted { turns.push(at + 1) }
    } else {
      is_seen = theirs is some(seen)
        and (is_reconnection(logs[log], at, logs[other], seen)
          or is_reconnection(logs[other], seen, logs[log], at))
      if is_seen == is_parted { turns.push(at) }
    }
  }

  turns
}

// Whether the watcher saw this log's keeper come in. One of several joins may just be a heal's.
fn is_reconnection(log: ChatLog, entry: Size, watcher: ChatLog, seen: Size) -> Bool {
  log.enters_at(entry) and [seen - 1, seen + 1].all(next => {
    not (watcher.entries.get(next) is some(other)
      and other.event.is_join()
      and other.time == watcher.entries[seen].time)
  })
}

// During a split, each side can have its own "bob", and both may say "+1". That line only looks
// shared. So after a split, it takes a sentence to show that two logs are together again.
pub fn may_only_look_shared(timeline: Timeline, contact: Contact) -> Bool {
  Contact { ours, theirs } = contact
  (timeline.follows_split(ours, theirs.log) or timeline.follows_split(theirs, ours.log))
    and not timeline.entry(ours).is_sentence()
}

// Whether either log has the other's keeper as split off. Then not even a sentence is shared.
pub fn has_lost_a_keeper(views: [Presence], contact: Contact) -> Bool {
  has_lost_their_keeper(views, contact) or has_lost_their_keeper(views, contact.reversed())
}

fn has_lost_their_keeper(views: [Presence], contact: Contact) -> Bool {
  Contact { ours, theirs } = contact
  view = views[ours.log]
  keeper = views[theirs.log].keeper_at(theirs.entry) else return false
  stay = view.stays[view.latest_stay(keeper.nick, ours.entry) else return false]
  stay.ending is :split and stay.until <= ours.entry and not view.has_gap(stay.until, ours.entry)
}

// Whether two logs' records of one member's message are from two sides of a split.
pub fn have_separate_remarks(meeting: Meeting, contact: Contact) -> Bool {
  is_unhealed(meeting, contact) or is_unhealed(meeting, contact.reversed())
}

// Our log has been parted from theirs, and doesn't show their keeper's return.
fn is_unhealed(meeting: Meeting, contact: Contact) -> Bool {
  Contact { ours, theirs } = contact
  view = meeting.views[ours.log]
  keeper = meeting.views[theirs.log].keeper_at(theirs.entry) else panic("a message has a keeper")
  has_keeper = view.holder(keeper.nick, ours.entry) is some(stay)
    and meeting.member_in(ours.log, view.stays[stay]) == meeting.member_in(theirs.log, keeper)
  meeting.timeline.follows_split(ours, theirs.log)
    and (not has_keeper or lacks_previous_message(meeting, ours, theirs.log))
}

// A keeper's second connection can look like their return. But after a heal, both logs have every
// message.
fn lacks_previous_message(meeting: Meeting, ours: Place, other: Size) -> Bool {
  timeline = meeting.timeline
  earlier = timeline.logs[ours.log].entries[..ours.entry]
  at = earlier.find_last_where(entry => entry.event is :said(_, _) or entry.event.is_join())
    else return false
  not earlier[at].event.is_join()
    and timeline.entry_in(other, timeline.positions[ours.log][at]) is none
}

// Whether a log that stopped with these members in its room was across a split from the near one.
// It had been parted from that, or else it had someone whom that had lost to a split, and lacked
// its keeper. It may have begun too late to see the split.
pub fn stopped_across_split(meeting: Meeting, stop: Place, members: Set<Int>, near: Place) -> Bool {
  timeline = meeting.timeline
  if timeline.follows_split(Place { ..stop, entry: stop.entry + 1 }, near.log) { return true }
  entry = Size.of(timeline.slot_in(near.log, stop) - 1) else return false
  keeper = meeting.views[near.log].keeper_at(entry) else return false
  meeting.views[stop.log].holder(keeper.nick, stop.entry) is none
    and losses.lost_to_splits(meeting, Place { ..near, entry }, entry).has_any(members)
}

// Where a log stopped, unless it may have seen the heal first. Then it's the last entry that shows
// it apart from the other log.
pub fn last_apart(meeting: Meeting, stop: Place, other: Size) -> Place {
  timeline = meeting.timeline
  for at, entry in reverse timeline.logs[stop.log].entries[..stop.entry + 1] {
    place = Place { ..stop, entry: at }
    if (entry.event is :said(_, _) or entry.event.is_split()) and not timeline.is_in(other, place) {
      return if timeline.heals_by(place, stop.entry) { place } else { stop }
    }
  }

  stop
}
