// Finds when each split really began.
//
// Servers take minutes to notice a dead link, and until they do, each side's log still shows the
// other side in the room. Only a log from the other side can show that it had stopped listening.
import ./chat_log { ChatLog, Place, max_lag }
import ./presence { Presence }
import ./timeline { Timeline }
import ./visitors { Visitors }

// Stays of one log that end for one cause: a split, a gap in the log, or one person's quit.
// Those that last to the end of the log are one too, whose entry is the log's size.
pub data Departure { entry: Size, stays: List<Size> }

pub fn departures(log: ChatLog, view: Presence) -> List<Departure> {
  // A split takes an entry for each person, and they all belong with the first.
  var causes = List<Size>()
  for at, entry in log.entries {
    continues = at > 0
      and entry.event.is_split()
      and log.entries[at - 1].event.is_split()
      and entry.time - log.entries[causes[at - 1]].time <= max_lag
    causes.push(if continues { causes[at - 1] } else { at })
  }

  causes.push(log.entries.size)
  var by_cause = Map<Size, List<Size>>()
  for number, stay in view.stays {
    if stay.is_keeper or stay.ending is :renamed { continue }
    by_cause.get_or_insert(causes[stay.until], []).push(number)
  }

  by_cause.map((entry, stays) => Departure { entry, stays }).sorted_by(departure => departure.entry)
}

// A split, as one side saw it.
pub data Split {
  noticed: Place,
  began: Place?,     // The first line that the other side missed, if that came earlier.
  lost: List<Text>,  // By nickname.
}

// Lists the splits in order, leaving out those that only repeat another log from the same side.
pub fn list(timeline: Timeline, views: [Presence]) -> List<Split> {
  var found = List<Split>(), listed = Set<Int>()
  for log, view in views {
    for departure in departures(timeline.logs[log], view) {
      noticed = timeline.logs[log].entries.get(departure.entry) else continue
      if not noticed.event.is_split() { continue }
      stays = departure.stays.map(stay => view.stays[stay])
      positions = stays.map(stay => timeline.positions[log][stay.until])
      if positions.all(position => listed.has(position)) { continue }
      listed.extend(positions)
      found.push(Split {
        noticed: Place { log, entry: departure.entry },
        began: stays.filter_map(stay => stay.cut_off).min().map(entry => Place { log, entry }),
        lost: stays.map(stay => stay.nick),
      })
    }
  }

  found.sorted_by(split => timeline.position(split.noticed))
}

// Marks each stay that another log shows to have been cut off before its own log noticed.
pub fn backdate(timeline: Timeline, edit views: List<Presence>, visitors: Visitors) {
  for log in 0..views.size {
    all = departures(timeline.logs[log], views[log])
    for other, shared in timeline.shared_entries(log) {
      if other == log { continue }
      for departure in all {
        before = shared.partition_point(pair => pair.0 < departure.entry)
        (ours, theirs) = shared.get(before - 1) else continue
        if ours + 1 == departure.entry { continue }
        contact = Contact {
          ours: Place { log, entry: ours },
          theirs: Place { log: other, entry: theirs },
        }

        for (stay, entry) in cutoffs(timeline, views, visitors, departure, contact) {
          edit marked = views[log].stays[stay]
          if entry < marked.present_until() { marked.cut_off = entry }
        }
      }
    }
  }
}

// The last line that two logs share before a departure from ours.
data Contact { ours: Place, theirs: Place }

// If the other log's keeper is among those who depart, they all lost touch after the last contact.
// Returns each of their stays, with the first entry that it can't have seen.
fn cutoffs(
  timeline: Timeline,
  views: [Presence],
  visitors: Visitors,
  departure: Departure,
  contact: Contact,
) -> List<(Size, Size)> {
  Contact { ours, theirs } = contact
  view = views[ours.log]
  other_view = views[theirs.log]
  their_keeper =
    visitors.of(theirs.log, other_view.stays[other_view.keepers[theirs.entry] else return []])
  is_theirs = departure.stays.map(stay => visitors.of(ours.log, view.stays[stay]) == their_keeper)
  if not is_theirs.has(true) or not was_listening(timeline, views, contact) { return [] }

  // If any of them was heard later, the link still worked, and only that keeper had dropped out.
  var anyone_heard = ours.entry
  for stay in departure.stays {
    heard = view.stays[stay].last_heard
    if heard < departure.entry { anyone_heard = max(anyone_heard, heard) }
  }

  var found = List<(Size, Size)>()
  for at, stay in departure.stays {
    last_contact =
      max(view.stays[stay].last_heard, if is_theirs[at] { ours.entry } else { anyone_heard })
    if last_contact + 1 < departure.entry { found.push((stay, last_contact + 1)) }
  }

  found
}

// A log that merely ends at the last contact says nothing about what its keeper saw afterward.
fn was_listening(timeline: Timeline, views: [Presence], contact: Contact) -> Bool {
  Contact { ours, theirs } = contact
  their_last = Place { log: theirs.log, entry: timeline.logs[theirs.log].entries.size - 1 }
  first_missed = Place { log: ours.log, entry: ours.entry + 1 }
  if timeline.time(their_last) > timeline.time(first_missed) { return true }

  our_keeper = views[ours.log].stays[views[ours.log].keepers[ours.entry] else return false]
  other_view = views[theirs.log]
  other_view.holder(our_keeper.nick, theirs.entry) is some(stay)
    and other_view.stays[stay].ending is :split
}
