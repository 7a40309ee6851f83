const over_half = Share { numerator: 1, denominator: 2, is_strict: true }
const two_thirds = Share { numerator: 2, denominator: 3, is_strict: false }

fn ballots_of(cast: [(Size, Choice)]) -> List<Ballot> {
  cast.map(((member, choice)) => Ballot { member, choice })
}

test "a share is rounded up to whole people" {
  expect over_half.of_whole(8) == 5 and over_half.of_whole(9) == 5
  expect two_thirds.of_whole(9) == 6 and two_thirds.of_whole(10) == 7
}

test "a member's last vote stands, and counts once" {
  votes = Votes.of(3, ballots_of([(0, :yes), (1, :yes), (0, :yes), (1, :no)]), Proxies())
  expect votes.total(:yes) == 1 and votes.total(:no) == 1 and votes.by_member[2] is none
}

test "a tie is defeated, and so is a motion that nobody votes for" {
  rooms = [Set.of([0, 1])]
  expect count(2, rooms, ballots_of([(0, :yes), (1, :no)]), Proxies(), Set(), 2, over_half).verdict
    == :defeated
  expect count(2, rooms, ballots_of([(0, :abstain)]), Proxies(), Set(), 2, two_thirds).verdict
    == :defeated
  expect count(
    2,
    rooms,
    ballots_of([(0, :yes), (1, :abstain)]),
    Proxies(),
    Set(),
    2,
    over_half,
  ).verdict == :carried
}

test "two sides that each meet the chair in turn aren't added together" {
  rooms = [Set.of([0, 1, 2]), Set.of([0]), Set.of([0, 3, 4])]
  tally = count(
    5,
    rooms,
    ballots_of([(1, :yes), (2, :yes), (3, :yes), (4, :yes)]),
    Proxies(),
    Set(),
    4,
    over_half,
  )
  expect tally.together == [0, 1, 2] and tally.verdict == :no_quorum
}

test "a member who leaves counts toward the quorum only if they voted first" {
  rooms = [Set.of([0, 1, 2, 3]), Set.of([0, 1])]
  expect count(4, rooms, ballots_of([(2, :yes)]), Proxies(), Set(), 3, over_half).together
    == [0, 1, 2]
}

// Members 2 and 3 have left their votes with member 1.
fn two_proxies() -> Proxies {
  var given = Proxies()
  given.add(2, 1)
  given.add(3, 1)
  given
}

test "the holder's last vote stands for each giver, and silence is no vote" {
  choice = each(Choice.all)
  votes = Votes.of(4, ballots_of([(1, :yes), (1, choice)]), two_proxies())
  expect votes.by_member == [none, choice, choice, choice] and votes.holders == [none, none, 1, 1]
  expect Votes.of(4, ballots_of([(0, :no)]), two_proxies()).by_member == [:no, none, none, none]
}

test "a giver's own vote sets the proxy aside, whether it comes first or last" {
  cast = ballots_of([(2, :no), (1, :yes)])
  votes = Votes.of(4, if each(true, false) { cast } else { cast.reversed() }, two_proxies())
  expect votes.by_member == [none, :yes, :no, :yes] and votes.holders == [none, none, none, 1]
}

fn together_in(rooms: [Room], cast: [(Size, Choice)], across: [Int] = []) -> List<Int> {
  count(6, rooms, ballots_of(cast), two_proxies(), Set.of(across), 3, over_half).together
}

test "givers count toward the quorum just when their holder does, and once" {
  expect together_in([each(Set.of([0, 1]), Set.of([0, 1, 2]))], []) == [0, 1, 2, 3]
  expect together_in([Set.of([0, 1]), Set.of([0])], []) == [0]
  expect together_in([Set.of([0, 1]), Set.of([0])], [(1, :no)]) == [0, 1, 2, 3]
}

test "the quorum's moment is the fullest with its proxies, and they stay on their holder's side" {
  rooms = [Set.of([0, 4, 5]), Set.of([0, 1])]
  expect together_in(rooms, [(4, :yes), (5, :yes), (1, :yes)]) == [0, 1, 2, 3]
  expect together_in(rooms, [(4, :yes), (5, :yes), (1, :yes), (2, :no), (3, :no)]) == [0, 4, 5]
}

test "a vote by proxy doesn't make a giver who only looks in count in person" {
  rooms = [Set.of([0, 2, 3, 4, 5]), Set.of([0, 1])]
  expect together_in(rooms, [(4, :yes), (5, :yes), (1, :yes)]) == [0, 1, 2, 3]
}

test "a giver who was across a split only counts while they're in the room" {
  expect together_in([Set.of([0, 1])], [(1, :yes)], across: [2]) == [0, 1, 3]
  expect together_in([Set.of([0, 1, 2]), Set.of([0, 1])], [], across: [2]) == [0, 1, 2, 3]
}
