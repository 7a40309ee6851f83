// The splits and heals that one log shows, and where its other entries fall among them.
import ./chat_log { ChatLog, ordinary_lag }
import ./nicks

// An entry that's part of a split or a heal. Its time is by the first log's clock.
pub data Upheaval {
  entry: Size,
  time: Int,
  is_heal: Bool,
  is_only_entrance: Bool,  // It's taken for a heal just because a list of names follows it.
}

// They're in order. `offset` is what to add to the log's times.
pub fn find(log: ChatLog, offset: Int) -> List<Upheaval> {
  // People may be renamed while they're away, so this has their addresses as well as their
  // nicknames.
  var found = List<Upheaval>(), away = Set<Text>()
  for at, entry in log.entries {
    var is_only_entrance = false
    match entry.event {
      :split_off(nick, address) => {
        _ = away.add(nicks.key(nick))
        if address is some(shown) { _ = away.add(shown) }
      }
      :joined(nick, address) => {
        is_known = [away.swap_remove(nicks.key(nick)), away.swap_remove(address)]
        is_only_entrance = not is_known.has(true)
        if is_only_entrance and not log.enters_at(at) { continue }
      }
      :rejoined(nick) => _ = away.swap_remove(nicks.key(nick))
      :unnamed_split => {}
      else => continue
    }

    is_heal = entry.event.is_join()
    found.push(Upheaval { entry: at, time: entry.time + offset, is_heal, is_only_entrance })
  }

  found
}

// Whether the upheaval on either side of an entry is a heal within `slack` seconds of this time.
pub fn is_near_heal(all: [Upheaval], entry: Size, time: Int, slack: Int) -> Bool {
  next = all.partition_point(upheaval => upheaval.entry < entry)
  all[max(next - 1, 0)..].first_items(2).any(it => it.is_heal and (it.time - time).abs() <= slack)
}

// When a log recorded an event, and the upheavals on either side of it in that log.
pub type Surroundings { time: Int, before: Upheaval?, after: Upheaval? }

pub fn around(all: [Upheaval], entry: Size, time: Int) -> Surroundings {
  next = all.partition_point(upheaval => upheaval.entry <= entry)
  Surroundings {
    time,
    before: all[..next].last_where(it => it.entry < entry),
    after: all.get(next),
  }
}

// How far apart, in seconds, two aligned clocks can put one instant.
const rounding_slack = 2

// Whether a split or a heal clearly comes between two records. Then a "+1" in each is two votes.
// Times alone can't show that, since a log that lags has the upheaval late as well. `vagueness` is
// how far out the times may be.
pub fn come_between(early: Surroundings, late: Surroundings, vagueness: Int) -> Bool {
  if late.time < early.time { return come_between(late, early, vagueness) }
  gap = late.time - early.time
  if gap <= vagueness + rounding_slack { return false }

  slack = vagueness + ordinary_lag
  late_has_one = late.before is some(last) and last.time > early.time
  if late_has_one and not are_alike(early.before, late.before, slack) { return true }

  // Whatever was sent before a split may still arrive, and each side notices in its own time.
  early.after is some(next)
    and next.time < late.time
    and (next.is_heal or late_has_one)
    and not are_alike(early.after, late.after, slack)
}

fn are_alike(one: Upheaval?, other: Upheaval?, slack: Int) -> Bool {
  (some(ours), some(theirs)) = (one, other) else return false
  ours.is_heal == theirs.is_heal and (ours.time - theirs.time).abs() <= slack
}
