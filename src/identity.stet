// Decides which member, if any, each visitor is. That's settled by how they arrive, and so no
// rename can change it.
import ./chat_log { ChatLog }
import ./nicks
import ./presence { Presence }
import ./problem { Problem }
import ./roll { Roll, Voucher }
import ./timeline { Timeline }
import ./visitors { Visitor, Visitors }

// Returns the member for each visitor.
pub fn identify(
  timeline: Timeline,
  views: [Presence],
  visitors: Visitors,
  roll: Roll,
) -> List<Size?> {
  vouched = vouched_visitors(timeline, views, visitors, roll)
  var history = History {}, members = List<Size?>()
  for number, visitor in visitors.all {
    member: Size? = vouched.get(number) else history.recognize(visitor, timeline, roll)
    history.record(visitor, member, timeline, roll)
    members.push(member)
  }

  members
}

// What the visitors who have arrived so far have shown of themselves.
type History {
  address_users: Map<Text, Size> = Map(),
  strangers_addresses: Set<Text> = Set(),
  first_uses: Map<Text, Int> = Map(),  // When each listed nickname was first held by its member.
  borrowings: Map<Text, List<Borrowing>> = Map(),  // For each listed nickname.
}

// When someone other than its member first held a nickname, and their addresses.
data Borrowing { position: Int, addresses: List<Text> }

fn History.recognize(self, visitor: Visitor, timeline: Timeline, roll: Roll) -> Size? {
  arrival = visitor.nick_uses[0]
  key = nicks.key(arrival.nick)
  position = timeline.position(arrival.place)
  owner = roll.nick_owner(arrival.nick)

  // Whoever borrowed a nickname is still wearing it when they come back from a split.
  may_be_borrower = @borrowings.get(key) is some(earlier) and earlier.any(borrowing => {
    borrowing.position <= position and may_be_one_person(borrowing.addresses, visitor.addresses)
  })

  // An address that's listed for several members, such as a web gateway's, needs the nickname too.
  listed = roll.members_at(visitor.addresses)
  if listed is [only] { return only }
  if not listed.is_empty() {
    return if may_be_borrower { none } else { listed.first_where(member => member == owner) }
  }

  if visitor.addresses.filter_map(address => @address_users.get(address)).first() is some(user) {
    return user
  }

  // A stranger may have been renamed where no log saw it, so their next nickname says nothing.
  if visitor.addresses.any(address => @strangers_addresses.has(address)) { return none }

  // A nickname alone is believed once. After that, it may have been taken over.
  is_used = @first_uses.get(key) is some(first) and first <= position
  member = try owner
  is_elsewhere = not visitor.addresses.is_empty() and not roll.members[member].addresses.is_empty()
  if is_used or is_elsewhere or may_be_borrower { none } else { member }
}

fn may_be_one_person(addresses: [Text], others: [Text]) -> Bool {
  addresses.is_empty() or others.is_empty() or addresses.any(address => others.has(address))
}

fn History.record(edit self, visitor: Visitor, identity: Size?, timeline: Timeline, roll: Roll) {
  if identity is some(member) {
    for address in visitor.addresses { _ = @address_users.get_or_insert(address, member) }
  } else {
    @strangers_addresses.extend(visitor.addresses)
  }

  for used in visitor.nick_uses {
    owner = roll.nick_owner(used.nick) else continue
    key = nicks.key(used.nick)
    position = timeline.position(used.place)
    if identity == owner {
      edit first = @first_uses.get_or_insert(key, position)
      first = min(first, position)
    } else {
      @borrowings.get_or_insert(key, []).push(Borrowing { position, addresses: visitor.addresses })
    }
  }
}

fn vouched_visitors(
  timeline: Timeline,
  views: [Presence],
  visitors: Visitors,
  roll: Roll,
) -> Map<Int, Size> {
  var vouched = Map<Int, Size>()
  for voucher in roll.vouchers {
    log = timeline.logs.find_where(log => log.name == voucher.log_name)
      else fail refusal(roll, voucher, "is in a log that wasn't given")

    stay = vouched_stay(timeline.logs[log], views[log], voucher, roll)
      else fail refusal(roll, voucher, "isn't a line about one person")

    visitor = visitors.of(log, views[log].stays[stay])
    if vouched.get_or_insert(visitor, voucher.member) != voucher.member {
      fail refusal(roll, voucher, "is already vouched for as {roll.members[vouched[visitor]].name}")
    }
  }

  vouched
}

// A line can bring several people into view, as a list of names does. So look for the member's
// nickname first, and then for the one person whom the line is about.
fn vouched_stay(log: ChatLog, view: Presence, voucher: Voucher, roll: Roll) -> Size? {
  from = log.entries.partition_point(entry => entry.line_number < voucher.log_line)
  until = log.entries.partition_point(entry => entry.line_number <= voucher.log_line)
  named = view.stays.find_where(stay => {
    from <= stay.from < until and roll.nick_owner(stay.nick) == voucher.member
  })

  if named is not none { return named }
  [only] = view.actors[from..until].filter_map(actor => actor) else return none
  only
}

fn refusal(roll: Roll, voucher: Voucher, reason: Str) -> Problem {
  message = "{voucher.log_name}:{voucher.log_line} {reason}"
  Problem { file: roll.file, line_number: voucher.roll_line, message }
}
