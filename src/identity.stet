// Decides which member, if any, each visitor is. That's settled by how they arrive, and so no
// rename can change it.
import ./chat_log { ChatLog }
import ./nicks
import ./presence { Presence }
import ./problem { Problem }
import ./roll { Roll, Voucher }
import ./timeline { Timeline }
import ./visitors { NickUse, Visitor, Visitors }

// Whether a visitor has shown enough to count as this member, given those who came before them and
// what they were found to be.
spec fn is_entitled(
  visitor: Visitor,
  member: Size,
  earlier: [Visitor],
  identities: [Size?],
  timeline: Timeline,
  roll: Roll,
) -> Bool {
  opaque

  arrival = visitor.nick_uses.first() else return false
  listed = roll.members_at(visitor.addresses)
  if listed.size == 1 { return listed.has(member) }

  is_owner = roll.nick_owner(arrival.nick) == member
  is_borrowed = is_owner and any at, other in earlier {
    identities.get(at) != some(some(member))
      and held_first(other, arrival, timeline)
      and share_an_address(other, visitor)
  }

  has_nick = is_owner and every at, other in earlier {
    not (identities.get(at) != some(some(member))
      and held_first(other, arrival, timeline)
      and (other.addresses.size == 0
        or visitor.addresses.size == 0
        or share_an_address(other, visitor)))
  }

  is_first_use = has_nick and every at, other in earlier {
    not (identities.get(at) == some(some(member)) and held_first(other, arrival, timeline))
  }

  is_back = not is_borrowed
    and is_at_their_address(visitor, member, line_of(timeline, arrival), earlier, identities)
    and has_their_nick(arrival, member, earlier, identities, timeline, roll)
  if listed.size > 0 {
    return (is_back and (has_nick or not is_owner)) or (is_first_use and listed.has(member))
  }

  is_back or (is_first_use and every other in earlier { not share_an_address(other, visitor) })
}

// Whether the member had used one of the visitor's addresses by this position in the timeline.
spec fn is_at_their_address(
  visitor: Visitor,
  member: Size,
  position: Int,
  earlier: [Visitor],
  identities: [Size?],
) -> Bool {
  any at, other in earlier {
    identities.get(at) == some(some(member)) and any address in visitor.addresses {
      other.addresses.has(address) and other.start_at(address) <= position
    }
  }
}

// The nickname is listed for the member, or they've held it, or it's nobody's and extends one of
// those.
spec fn has_their_nick(
  arrival: NickUse,
  member: Size,
  earlier: [Visitor],
  identities: [Size?],
  timeline: Timeline,
  roll: Roll,
) -> Bool {
  opaque

  position = line_of(timeline, arrival)
  roll.nick_owner(arrival.nick) == member
    or has_held(member, nicks.key(arrival.nick), position, earlier, identities, timeline)
    or (roll.nick_owner(arrival.nick) is none and any stem in nicks.stems(arrival.nick) {
      roll.nick_owner(stem) == member
        or has_held(member, stem, position, earlier, identities, timeline)
    })
}

// Whether the member had held the nickname with this key by this position in the timeline.
spec fn has_held(
  member: Size,
  key: Text,
  position: Int,
  earlier: [Visitor],
  identities: [Size?],
  timeline: Timeline,
) -> Bool {
  any at, other in earlier {
    identities.get(at) == some(some(member)) and any used in other.nick_uses {
      nicks.key(used.nick) == key and line_of(timeline, used) <= position
    }
  }
}

spec fn held_first(visitor: Visitor, arrival: NickUse, timeline: Timeline) -> Bool {
  any used in visitor.nick_uses {
    nicks.key(used.nick) == nicks.key(arrival.nick)
      and line_of(timeline, used) <= line_of(timeline, arrival)
  }
}

spec fn line_of(timeline: Timeline, used: NickUse) -> Int {
  timeline.line_of(used.place.log, used.place.entry) else 0
}

spec fn share_an_address(one: Visitor, other: Visitor) -> Bool {
  any address in one.addresses { other.addresses.has(address) }
}

// Returns the member for each visitor.
pub fn identify(
  timeline: Timeline,
  views: [Presence],
  visitors: Visitors,
  roll: Roll,
) -> List<Size?> {
  identify_in_turn(visitors.all, vouched_visitors(timeline, views, visitors, roll), timeline, roll)
}

fn identify_in_turn(
  all: [Visitor],
  vouched: Map<Int, Size>,
  timeline: Timeline,
  roll: Roll,
) -> List<Size?> {
  // Taking a nickname or sharing an address makes nobody a member, unless the secretary says so.
  claim result.size == all.size
  claim every at, identity in result {
    if identity is some(member) and vouched.get(at) != member {
      is_entitled(all[at], member, all[..at], result[..at], timeline, roll)
    }
  }

  var history = History {}, members = List<Size?>()
  for number, visitor in all {
    invariant members.size == number and history.is_of(all[..number], members, timeline, roll)

    member: Size? = vouched.get(number) else history.recognize(visitor, timeline, roll)
    history.record(visitor, member, timeline, roll)
    members.push(member)
  }

  members
}

// What the visitors who have arrived so far have shown of themselves.
type History {
  addresses: Set<Text> = Set(),  // Members' and strangers' alike.
  address_users: Map<Text, List<AddressUser>> = Map(),
  first_uses: Map<(Size, Text), Int> = Map(),      // When each member first held each nickname.
  borrowings: Map<Text, List<Borrowing>> = Map(),  // For each listed nickname.
}

// A member, and the position from which an address is theirs.
data AddressUser { member: Size, start: Int }

// When someone other than its member first held a nickname, and their addresses.
data Borrowing { position: Int, addresses: List<Text> }

spec fn AddressUser.is_from(self, visitor: Visitor, identity: Size?, address: Text) -> Bool {
  identity == @member and visitor.addresses.has(address) and visitor.start_at(address) == @start
}

spec fn History.has_use(
  self,
  used: NickUse,
  visitor: Visitor,
  identity: Size?,
  timeline: Timeline,
  roll: Roll,
) -> Bool {
  owner = roll.nick_owner(used.nick) else return true
  position = line_of(timeline, used)
  if identity == owner {
    return @first_uses.get((owner, nicks.key(used.nick))) is some(first) and first <= position
  }

  @borrowings.get(nicks.key(used.nick)) is some(all) and any borrowing in all {
    borrowing.position == position and borrowing.addresses == visitor.addresses
  }
}

spec fn History.has_visitor(
  self,
  visitor: Visitor,
  identity: Size?,
  timeline: Timeline,
  roll: Roll,
) -> Bool {
  (every address in visitor.addresses { @addresses.has(address) })
    and every used in visitor.nick_uses { @has_use(used, visitor, identity, timeline, roll) }
}

spec fn History.is_of(
  self,
  all: [Visitor],
  identities: [Size?],
  timeline: Timeline,
  roll: Roll,
) -> Bool {
  all.size == identities.size
    and (every at, visitor in all { @has_visitor(visitor, identities[at], timeline, roll) })
    and (every address, users in @address_users {
      every user in users {
        any at, visitor in all { user.is_from(visitor, identities[at], address) }
      }
    })
    and every (member, key), first in @first_uses {
      has_held(member, key, first, all, identities, timeline)
    }
}

fn History.recognize(self, visitor: Visitor, timeline: Timeline, roll: Roll) -> Size? {
  claim every earlier: List<Visitor> {
    every identities: List<Size?> {
      if result is some(member) and @is_of(earlier, identities, timeline, roll) {
        is_entitled(visitor, member, earlier, identities, timeline, roll)
      }
    }
  }

  arrival = visitor.nick_uses[0]
  key = nicks.key(arrival.nick)
  position = timeline.position(arrival.place)
  owner = roll.nick_owner(arrival.nick)
  listed = roll.members_at(visitor.addresses)
  if listed is [only] { return only }

  // Whoever borrowed a nickname is still wearing it when they come back from a split.
  may_be_borrower = @is_borrowed(key, position, theirs => {
    theirs.is_empty() or visitor.addresses.is_empty() or overlap(theirs, visitor.addresses)
  })

  if may_be_borrower and not listed.is_empty() { return none }

  // A nickname alone is believed once. After that, it may have been taken over.
  if owner is some(member)
      and not may_be_borrower
      and not @has_used(member, key, position)
      and @is_believable(member, visitor.addresses, listed, roll) {
    return member
  }

  // Otherwise it takes both an address and a nickname of the member's.
  fitting = @users_at(visitor, position).filter(user => @goes_by(user, arrival, timeline, roll))
  if owner is some(member) and fitting.has(member) {
    is_borrowers = @is_borrowed(key, position, theirs => overlap(theirs, visitor.addresses))
    return if is_borrowers { none } else { member }
  }

  // If it could be either of two members, it mustn't change the vote of either.
  member = try fitting.first()
  if fitting.all(other => other == member) { member } else { none }
}

// The members who had used any of the visitor's addresses by this position.
fn History.users_at(self, visitor: Visitor, position: Int) -> List<Size> {
  claim every member in result {
    any address in visitor.addresses {
      @address_users.get(address) is some(users)
        and any user in users { user.member == member and user.start <= position }
    }
  }

  var members = List<Size>()
  for address in visitor.addresses {
    for user in @address_users.get(address) else continue {
      if user.start <= position { members.push(user.member) }
    }
  }

  members
}

fn History.goes_by(self, member: Size, arrival: NickUse, timeline: Timeline, roll: Roll) -> Bool {
  claim every earlier: List<Visitor> {
    every identities: List<Size?> {
      if result and @is_of(earlier, identities, timeline, roll) {
        has_their_nick(arrival, member, earlier, identities, timeline, roll)
      }
    }
  }

  position = timeline.position(arrival.place)
  if @has_used(member, nicks.key(arrival.nick), position) { return true }
  if roll.nick_owner(arrival.nick) is some(owner) { return owner == member }
  nicks.stems(arrival.nick).any(stem => {
    roll.nick_owner(stem) == member or @has_used(member, stem, position)
  })
}

// Whether the first use of a member's nickname is believed from these addresses. `listed` has the
// members whom they're listed for, as a web gateway's may be for several.
fn History.is_believable(
  self,
  member: Size,
  addresses: [Text],
  listed: [Size],
  roll: Roll,
) -> Bool {
  if not listed.is_empty() { return listed.has(member) }
  is_elsewhere = not addresses.is_empty() and not roll.members[member].addresses.is_empty()

  // Someone may have been renamed where no log saw it, so their next nickname says nothing.
  not is_elsewhere and not addresses.any(address => @addresses.has(address))
}

fn History.has_used(self, member: Size, key: Text, position: Int) -> Bool {
  @first_uses.get((member, key)) is some(first) and first <= position
}

fn History.is_borrowed(self, key: Text, position: Int, is_from: fn([Text]) -> Bool) -> Bool {
  @borrowings.get(key) is some(all)
    and all.any(borrowing => borrowing.position <= position and is_from(borrowing.addresses))
}

fn overlap(addresses: [Text], others: [Text]) -> Bool {
  addresses.any(address => others.has(address))
}

spec fn History.extends(self, before: History) -> Bool {
  (every address in before.addresses { @addresses.has(address) })
    and (every key, first in before.first_uses {
      @first_uses.get(key) is some(now) and now <= first
    })
    and every key, all in before.borrowings {
      @borrowings.get(key) is some(now) and every borrowing in all { now.has(borrowing) }
    }
}

fn History.record(edit self, visitor: Visitor, identity: Size?, timeline: Timeline, roll: Roll) {
  claim @has_visitor(visitor, identity, timeline, roll)
  claim @extends(old self)
  claim every address, users in @address_users {
    every user in users {
      ((old @address_users).get(address) is some(before) and before.has(user))
        or user.is_from(visitor, identity, address)
    }
  }

  claim every (member, key), first in @first_uses {
    (old @first_uses).get((member, key)) == first
      or (identity == member and any used in visitor.nick_uses {
        nicks.key(used.nick) == key and line_of(timeline, used) == first
      })
  }

  @addresses.extend(visitor.addresses)
  if identity is some(member) {
    for address in visitor.addresses {
      user = AddressUser { member, start: visitor.start_at(address) }
      _ = @address_users.get_or_insert(address, []).push_unique(user)
    }
  }

  for at, used in visitor.nick_uses {
    invariant @extends(old self)
    invariant every done in visitor.nick_uses[..at] {
      @has_use(done, visitor, identity, timeline, roll)
    }

    key = nicks.key(used.nick)
    position = timeline.position(used.place)
    if identity is some(member) {
      edit first = @first_uses.get_or_insert((member, key), position)
      first = min(first, position)
    }

    if roll.nick_owner(used.nick) is some(owner) and identity != owner {
      @borrowings.get_or_insert(key, []).push(Borrowing { position, addresses: visitor.addresses })
    }
  }
}

fn vouched_visitors(
  timeline: Timeline,
  views: [Presence],
  visitors: Visitors,
  roll: Roll,
) -> Map<Int, Size> {
  var vouched = Map<Int, Size>()
  for voucher in roll.vouchers {
    log = timeline.logs.find_where(log => log.name == voucher.log_name)
      else fail refusal(roll, voucher, "is in a log that wasn't given")

    stay = vouched_stay(timeline.logs[log], views[log], voucher, roll)
      else fail refusal(roll, voucher, "isn't a line about one person")

    visitor = visitors.of(log, views[log].stays[stay])
    if vouched.get_or_insert(visitor, voucher.member) != voucher.member {
      fail refusal(roll, voucher, "is already vouched for as {roll.members[vouched[visitor]].name}")
    }
  }

  vouched
}

// A line can bring several people into view, as a list of names does. So look for the member's
// nickname first, and then for the one person whom the line is about.
fn vouched_stay(log: ChatLog, view: Presence, voucher: Voucher, roll: Roll) -> Size? {
  from = try log.entries.find_where(entry => entry.is_on_line(voucher.log_line))
  until = from + log.entries.count(entry => entry.is_on_line(voucher.log_line))
  named = view.stays.find_where(stay => {
    from <= stay.from < until and roll.nick_owner(stay.nick) == voucher.member
  })

  if named is not none { return named }
  [only] = view.actors[from..until].filter_map(actor => actor) else return none
  only
}

fn refusal(roll: Roll, voucher: Voucher, reason: Str) -> Problem {
  message = "{voucher.log_name}:{voucher.log_line} {reason}"
  Problem { file: roll.file, line_number: voucher.roll_line, message }
}
