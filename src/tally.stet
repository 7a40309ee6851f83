// The arithmetic of one motion: whose vote stands, who makes the quorum, and the result.
//
// Nicknames and connections don't exist here. A member is their position in the membership list.
import ./proxies { Proxies }

pub table Choice | heading: Str {
  yes            | "For"
  no             | "Against"
  abstain        | "Abstained"
}

pub data Ballot { member: Size, choice: Choice }

// The members who were with the chair at one moment, and so on one side of any split.
pub type Room = Set<Int>

// A share of a whole, such as "more than 1/2" or "at least 2/3".
pub data Share { numerator: u32, denominator: u32, is_strict: Bool }
  where 0 < numerator <= denominator

pub fn Share.describe(self) -> Text {
  "{if @is_strict { "more than" } else { "at least" }} {@numerator}/{@denominator}"
}

spec fn reaches(share: Share, part: Int, whole: Int) -> Bool {
  if share.is_strict {
    part * share.denominator > whole * share.numerator
  } else {
    part * share.denominator >= whole * share.numerator
  }
}

// The fewest out of `whole` that make up this share.
pub fn Share.of_whole(self, whole: Int) -> Int {
  require whole >= 0
  claim reaches(self, result, whole) and not reaches(self, result - 1, whole)

  scaled = whole * Int(@numerator)
  if @is_strict { scaled / Int(@denominator) + 1 } else { scaled.ceil_div(Int(@denominator)) }
}

pub spec fn last_choice(ballots: [Ballot], member: Int) -> Choice? {
  claim result == ballots.last_where(ballot => ballot.member == member)?.choice

  last = try ballots.last()
  if last.member == member { last.choice } else { last_choice(ballots[..ballots.size - 1], member) }
}

// The choice on the member's last ballot.
fn standing_vote(ballots: [Ballot], member: Int) -> Choice? {
  claim result == last_choice(ballots, member)
  claim (result is none) == every ballot in ballots { ballot.member != member }
  claim if result is some(choice) {
    any at in 0..ballots.size {
      ballots[at].member == member
        and ballots[at].choice == choice
        and every later in at + 1..ballots.size { ballots[later].member != member }
    }
  }

  ballots[try ballots.find_last_where(ballot => ballot.member == member)].choice
}

// One place for each member, so that nobody can hold two votes.
pub data Votes {
  by_member: List<Choice?>,
  holders: List<Size?>,  // For each member, whoever acts for them by proxy on this motion.
}

// A member's own ballot sets their proxy aside.
pub fn Votes.of(member_count: Size, ballots: [Ballot], proxies: Proxies) -> Votes {
  claim result.by_member.size == member_count and result.holders.size == member_count
  claim every member in 0..member_count {
    result.holders[member]
      == if standing_vote(ballots, member) is none { proxies.holders.get(member) } else { none }
  }

  claim every member in 0..member_count {
    result.by_member[member] == standing_vote(ballots, result.holders[member] else member)
  }

  own = List.filled_by(member_count, member => standing_vote(ballots, member))
  holders = List.filled_by(member_count, member => if own[member] is none {
    proxies.holders.get(member)
  } else {
    none
  })

  Votes {
    by_member: List.filled_by(member_count, member => own[holders[member] else member]),
    holders,
  }
}

// The vote that a member cast themself.
pub fn Votes.own(self, member: Int) -> Choice? {
  if @holders[member] is none { @by_member[member] } else { none }
}

// Each vote by proxy is the one that its holder cast themself.
pub spec fn Votes.follow_holders(self) -> Bool {
  @holders.size == @by_member.size and every member, acting in @holders {
    acting is not some(holder)
      or (holder < @holders.size
        and @holders[holder] is none
        and @by_member[member] == @by_member[holder])
  }
}

pub fn Votes.total(self, choice: Choice) -> Size { @by_member.count(vote => vote == choice) }

pub proof fn totals_count_each_voter_once(votes: Votes) {
  claim votes.total(:yes) + votes.total(:no) + votes.total(:abstain)
    == votes.by_member.count(vote => vote is not none)
}

// Abstentions don't count toward the whole, and a motion that nobody supports has no majority.
pub fn Votes.has_majority(self, majority: Share) -> Bool {
  claim result == (@total(:yes) > 0 and reaches(majority, @total(:yes), @total(:yes) + @total(:no)))

  yes = @total(:yes)
  yes > 0 and yes >= majority.of_whole(yes + @total(:no))
}

// For each member, whether they voted in person or were there from the first moment to the last.
fn participants(votes: Votes, rooms: [Room]) -> List<Bool> {
  claim result.size == votes.by_member.size
  claim every member in 0..result.size {
    result[member] == (votes.own(member) is not none or every room in rooms { room.has(member) })
  }

  List.filled_by(
    votes.by_member.size,
    member => votes.own(member) is not none or rooms.all(room => room.has(member)),
  )
}

// Whether a member takes part in this room, or their holder does and they aren't across a split.
spec fn counts_in(
  votes: Votes,
  took_part: [Bool],
  room: Room,
  across: Set<Int>,
  member: Int,
) -> Bool {
  (took_part.get(member) == true and room.has(member))
    or (votes.holders.get(member) is some(some(holder))
      and took_part.get(holder) == true
      and room.has(holder)
      and (room.has(member) or not across.has(member)))
}

// The members who count in this room, in the order of the membership list.
fn gathered(votes: Votes, took_part: [Bool], room: Room, across: Set<Int>) -> List<Int> {
  claim every member in result {
    0 <= member < took_part.size and counts_in(votes, took_part, room, across, member)
  }

  claim every member in 0..took_part.size {
    if counts_in(votes, took_part, room, across, member) { result.has(member) }
  }

  claim every at in 1..result.size { result[at - 1] < result[at] }

  var members = List<Int>()
  for member in 0..took_part.size {
    if across.has(member) and not room.has(member) { continue }
    is_represented =
      votes.holders[member] is some(holder) and took_part[holder] and room.has(holder)
    if is_represented or (took_part[member] and room.has(member)) { members.push(member) }
  }

  members
}

pub type Verdict = carried | defeated | no_quorum

pub data Tally {
  votes: Votes,
  together: List<Int>,  // The members who count toward the quorum.
  verdict: Verdict,
}

// The holder through whom a member counts toward the quorum, if there is one.
pub fn Tally.counted_through(self, member: Int) -> Size? {
  holder = try @votes.holders[member]
  if @together.has(holder) { holder } else { none }
}

// Counts one motion. `rooms` has the chair's room at each moment of the vote, and `ballots` has the
// votes that the chair saw, in order. `across` has those who were across a split at some time.
pub fn count(
  member_count: Size,
  rooms: [Room],
  ballots: [Ballot],
  proxies: Proxies,
  across: Set<Int>,
  quorum: Int,
  majority: Share,
) -> Tally {
  require rooms.size > 0

  // Each member has one vote. Their own ballots decide it, if they cast any.
  claim result.votes.by_member.size == member_count
  claim every member in 0..member_count {
    result.votes.own(member) == standing_vote(ballots, member)
  }

  // Failing that, it's their holder's, if they have one. It's then put down to that holder, whose
  // own vote is the same.
  claim result.votes.holders.size == member_count
  claim every member, holder in result.votes.holders {
    holder
      == if standing_vote(ballots, member) is none { proxies.holders.get(member) } else { none }
  }

  claim result.votes.follow_holders()

  // Nobody is in the quorum twice, and all who are in it were in one room at one moment, or their
  // holders were.
  claim every at in 1..result.together.size { result.together[at - 1] < result.together[at] }
  claim any room in rooms {
    every member in result.together { room.has(result.counted_through(member) else member) }
  }

  // Nobody is added to a room from across a split.
  claim any room in rooms {
    every member in result.together {
      room.has(member)
        or (not across.has(member)
          and result.counted_through(member) is some(holder)
          and room.has(holder))
    }
  }

  // Otherwise a giver counts whenever their holder does.
  claim every member, acting in result.votes.holders {
    if acting is some(holder) and result.together.has(holder) and not across.has(member) {
      result.together.has(member)
    }
  }

  // Only those who took part are in it, and no other moment had more of them.
  claim every member in result.together {
    0 <= member < member_count
      and participants(result.votes, rooms)[result.counted_through(member) else member]
  }

  claim every room in rooms {
    gathered(result.votes, participants(result.votes, rooms), room, across).size
      <= result.together.size
  }

  claim (result.verdict == :no_quorum) == (result.together.size < quorum)
  claim (result.verdict == :carried)
    == (result.together.size >= quorum and result.votes.has_majority(majority))

  votes = Votes.of(member_count, ballots, proxies)
  took_part = participants(votes, rooms)
  fullest = rooms.max_by(room => gathered(votes, took_part, room, across).size)
    else panic("there is a room")
  together = gathered(votes, took_part, fullest, across)
  verdict: Verdict = if together.size < quorum {
    :no_quorum
  } else if votes.has_majority(majority) {
    :carried
  } else {
    :defeated
  }

  Tally { votes, together, verdict }
}
