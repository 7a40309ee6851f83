// Recognizes one person across logs, so that a rename that only one log saw is known to all.
//
// A visitor is a person as far as the logs can follow them. Someone who quits and comes back is two
// visitors, and it's for the identity module to say whether they're the same member.
import graph { UnionFind }
import ./chat_log { Place }
import ./nicks
import ./partings { Contact }
import ./presence { Presence, Stay }
import ./timeline { Timeline }

// The first time that a visitor is seen with a nickname.
pub data NickUse { nick: Text, place: Place }

pub data Visitor {
  nick_uses: List<NickUse>,  // In order, so the first is what they arrived as.
  addresses: List<Text>,
  first_joins: Map<Text, Int> = Map(),  // The line of the first from each, if there are several.
}

// The line of the timeline from which an address is theirs. That's the first, unless they have
// several, as a keeper does who reconnects from somewhere else.
pub fn Visitor.start_at(self, address: Text) -> Int { @first_joins.get(address) else 0 }

pub data Visitors {
  all: List<Visitor>,               // In order of arrival.
  by_connection: List<List<Size>>,  // For each connection of each log.
}

pub fn Visitors.of(self, log: Size, stay: Stay) -> Size { @by_connection[log][stay.connection] }

// `views` has the replay of each log.
pub fn trace_visitors(timeline: Timeline, views: [Presence]) -> Visitors {
  var links = Links.new(views)
  for log in 0..views.size { link_by_shared_lines(edit links, timeline, views, log) }
  spans = spans_in_order(timeline, views)
  link_across_gaps(edit links, spans)

  var all = List<Visitor>(), by_root = Map<Size, Size>(), used = Set<(Size, Text)>()
  var by_connection = views.map(view => List<Size>.filled(view.addresses.size, 0))
  for span in spans {
    root = links.root(span.log, span.stay)
    if not by_root.has(root) {
      by_root[root] = all.size
      all.push(Visitor { nick_uses: [], addresses: links.addresses[root] })
    }

    by_connection[span.log][span.stay.connection] = by_root[root]
    edit visitor = all[by_root[root]]
    place = Place { log: span.log, entry: span.stay.from }
    if used.add((root, nicks.key(span.stay.nick))) {
      visitor.nick_uses.push(NickUse { nick: span.stay.nick, place })
    }

    if visitor.addresses.size > 1
        and span.stay.arrival is :joined
        and timeline.entry(place).event is :joined(_, address) {
      _ = visitor.first_joins.get_or_insert(address, span.start)
    }
  }

  Visitors { all, by_connection }
}

// Which connections, of all the logs, are known to be one person.
type Links {
  sets: UnionFind = UnionFind.new(),
  first_of_log: List<Size> = [],
  addresses: List<List<Text>> = [],  // The root of each set has those of the whole set.
}

fn Links.new(views: [Presence]) -> Links {
  var links = Links {}
  for view in views {
    links.first_of_log.push(links.addresses.size)
    links.addresses.extend(view.addresses)
  }

  links
}

fn Links.root(edit self, log: Size, stay: Stay) -> Size {
  @sets.find(@first_of_log[log] + stay.connection)
}

// Does nothing if their addresses show them to be different people.
fn Links.link(edit self, log: Size, stay: Stay, other_log: Size, other_stay: Stay) {
  ours = @root(log, stay)
  theirs = @root(other_log, other_stay)
  if ours == theirs { return }

  var merged = copy @addresses[ours]
  for address in @addresses[theirs] { _ = merged.push_unique(address) }
  have_one_in_common = merged.size < @addresses[ours].size + @addresses[theirs].size
  if have_one_in_common or @addresses[ours].is_empty() or @addresses[theirs].is_empty() {
    _ = @sets.union(ours, theirs)
    @addresses[@sets.find(ours)] = merged
  }
}

// Two logs that saw the same line were on the same side, where a nickname has just one holder.
fn link_by_shared_lines(edit links: Links, timeline: Timeline, views: [Presence], log: Size) {
  view = views[log]
  for other, shared in timeline.shared_entries(log) {
    if other == log { continue }
    other_view = views[other]
    together = shared
      .map(((ours, theirs)) => {
        Contact { ours: Place { log, entry: ours }, theirs: Place { log: other, entry: theirs } }
      })
      .filter(contact => not partings.may_only_look_shared(timeline, contact))
    for number, stay in view.stays {
      next = together.partition_point(contact => contact.ours.entry < stay.from)
      if together.get(next - 1) is some(before)
          and view.was_there_unnoticed(stay, before.ours.entry)
          and not partings.has_lost_a_keeper(views, before)
          and other_view.holder(stay.nick, before.theirs.entry) is some(twin) {
        links.link(log, stay, other, other_view.stays[twin])
      }

      for contact in together[next..] {
        Contact { ours, theirs } = contact
        is_actor = view.actors[ours.entry] == number
        if ours.entry >= stay.until and not is_actor { break }
        if partings.has_lost_a_keeper(views, contact) { continue }
        twin = if is_actor {
          other_view.actors[theirs.entry]
        } else {
          other_view.holder(stay.nick, theirs.entry)
        }

        if twin is some(found) { links.link(log, stay, other, other_view.stays[found]) }
        break
      }
    }
  }
}

// A stay, and where it begins and ends in the timeline.
data Span { log: Size, stay: read Stay, start: Int, end: Int }

fn spans_in_order(timeline: Timeline, views: [Presence]) -> List<Span> {
  var spans = List<Span>()
  for log, view in views {
    positions = timeline.positions[log]
    for stay in view.stays {
      end = positions[min(stay.until, positions.size - 1)]
      spans.push(Span { log, stay, start: positions[stay.from], end })
    }
  }

  spans.sort_by_int(span => span.start)
  spans
}

// Someone who is found in the room, with no history in any log, is taken to be whoever last had
// that nickname, provided that the logs only lost sight of that person and none saw them give it
// up.
fn link_across_gaps(edit links: Links, spans: [Span]) {
  roots = spans.map(span => links.root(span.log, span.stay))
  var met = Set<Size>(), last_holders = Map<Text, Size>()
  var holdings = Map<(Size, Text), List<Size>>()  // The spans so far, by person and nickname.
  for at, span in spans {
    is_new = met.add(roots[at])
    key = nicks.key(span.stay.nick)
    holdings.get_or_insert((roots[at], key), []).push(at)
    edit last = last_holders.get_or_insert(key, at)
    before = spans[last]
    if is_new
        and span.stay.arrival is :found
        and before.end <= span.start
        and before.stay.ending is :split | :lost
        and not has_given_up(spans, holdings[(roots[last], key)]) {
      links.link(span.log, span.stay, before.log, before.stay)
    }

    if span.end >= before.end { last = at }
  }
}

// Whether some log saw a person give up a nickname after they last took it. `held` has their spans
// under that nickname, in order.
fn has_given_up(spans: [Span], held: [Size]) -> Bool {
  taken = held.last_where(at => spans[at].stay.arrival is not :found).map(at => spans[at].start)
  held.any(at => {
    spans[at].stay.ending is :left | :renamed
      and (taken is not some(start) or start < spans[at].end)
  })
}
