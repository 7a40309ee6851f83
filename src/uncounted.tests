import ./samples

// Each uncounted vote, as its speaker, its motion and the reason.
fn uncounted_in(logs: [(Str, Str)]) -> List<Text> {
  found = samples.meeting_of(logs)
  all = motions.find(found)
  find(found, all).map(vote => {
    speaker = if vote.remark.member is some(member) { found.name(member) } else { "nobody" }
    "{speaker} {vote.motion.map(number => all[number].wording) else "-"} {vote.reason}"
  })
}

const start = "00 [ ada] [ bob] [ cy] [ eve]\n00 <ada> good evening\n"
const near_split = "02 -!- Netsplit a.net <-> b.net quits: bob, cy\n"
const far_split = "02 -!- Netsplit b.net <-> a.net quits: ada, eve\n"

test "votes in the chair's room that don't count are each listed once" {
  rows = start
    + "00 <bob> +1\n01 <ada> #motion A\n01 <cy> +1\n01 <guest> +1\n02 <ada> #close\n03 <eve> -1"
  expect uncounted_in([("ada", rows), ("bob", rows)])
    == ["Bob - no_vote_open", "nobody A not_a_member", "Eve A no_vote_open"]
}

test "a vote that lag makes late for the chair is late, whatever the voter's log says" {
  ada = start + "01 <ada> #motion A\n02 <ada> #close\n02 <bob> +1"
  bob = start + "01 <ada> #motion A\n02 <bob> +1\n02 <ada> #close"
  expect uncounted_in([("bob", bob), ("ada", ada)]) == ["Bob A no_vote_open"]
}

test "a vote on the far side belongs to the motion that the voter saw, though the chair has moved on" {
  ada = start
    + "01 <ada> #motion A\n"
    + near_split
    + "03 <ada> #close\n04 <ada> #motion B\n06 <ada> #close"
  bob = start + "01 <ada> #motion A\n" + far_split + "05 <bob> -1"
  expect uncounted_in([("ada", ada), ("bob", bob)]) == ["Bob A unseen"]
}

test "a vote from a side that saw no motion goes by its time" {
  ada = start + near_split + "04 <ada> #motion A\n06 <ada> #close"
  bob = start + far_split + "05 <bob> -1\n07 <cy> -1"
  expect uncounted_in([("ada", ada), ("bob", bob)]) == ["Bob A unseen", "Cy A no_vote_open"]
}

test "a vote on the far side's own motion isn't taken for a vote on the chair's" {
  ada = start + near_split + "04 <ada> #motion A\n06 <ada> #close"
  bob = start + far_split + "03 <bob> #motion Ours\n05 <cy> +1"
  expect uncounted_in([("ada", ada), ("bob", bob)]) == ["Cy - on_a_rival_motion"]
}

test "a far vote is reported even if someone on the chair's side says the same under its nickname" {
  ada = start
    + "01 <ada> #motion A\n"
    + near_split
    + "03 *** eve is now known as bob\n04 <bob> +1\n05 <ada> #close"
  cy = start + "01 <ada> #motion A\n" + far_split + "04 <bob> +1"
  expect uncounted_in([("ada", ada), ("cy", cy)]) == ["Bob A unseen"]
}

test "with no log from the chair's side, a vote is unconfirmed" {
  bob = start + "01 <ada> #motion A\n01 <cy> +1\n" + far_split + "04 <bob> +1"
  expect uncounted_in([("bob", bob)]) == ["Bob A unconfirmed"]
}

test "a member's vote on the far side is reported, though their other connection says the same" {
  ada = start
    + "01 <ada> #motion A\n"
    + near_split
    + "03 *** Joins: bob (b@h)\n04 <bob> +1\n05 <ada> #close"
  cy = "00 *** Joins: bob (b@h)\n" + start + "01 <ada> #motion A\n" + far_split + "04 <bob> +1"
  expect uncounted_in([("ada", ada), ("cy", cy)]) == ["Bob A unseen"]
}

test "a far vote is reported, though each keeper seems to be back in the other's log" {
  ada = start
    + "01 <ada> #motion A\n"
    + near_split
    + "03 *** Joins: bob (b@h)\n03 <eve> -1\n04 <bob> +1\n05 <ada> #close"
  bob = "00 *** Joins: bob (b@h)\n00 *** Joins: ada (a@h)\n"
    + start
    + "01 <ada> #motion A\n"
    + far_split
    + "03 *** Joins: ada (a@h)\n04 <bob> +1"
  expect uncounted_in([("ada", ada), ("bob", bob)]) == ["Bob A unseen"]
}

test "a change ends the vote on a side that didn't see it too" {
  ada = start + "01 <ada> #motion A\n" + near_split + "04 <ada> #chair eve\n06 <eve> #motion B"
  bob = start + "01 <ada> #motion A\n" + far_split + "03 <cy> +1\n05 <bob> -1\n07 <cy> -1"
  expect uncounted_in([("ada", ada), ("bob", bob)])
    == ["Cy A unconfirmed", "Bob A no_vote_open", "Cy A no_vote_open"]
}

test "a side that saw the change no longer takes the old vote to be open" {
  both = start + "01 <ada> #motion A\n01 <ada> #chair eve\n"
  ada = both + near_split + "04 <eve> #motion B\n06 <eve> #close"
  bob = both + far_split + "05 <bob> -1"
  expect uncounted_in([("ada", ada), ("bob", bob)]) == ["Bob B unseen"]
}

test "a motion by a chair who has been replaced unawares is a rival to their own open one" {
  put = start + "00 *** Joins: dee (d@h)\n01 <ada> #motion A\n"
  ada = put
    + "02 -!- Netsplit a.net <-> b.net quits: bob, cy, dee\n04 <eve> +1\n05 <ada> #motion B\n06 <eve> -1"
  bob = put + far_split + "03 <bob> #chair"
  expect uncounted_in([("ada", ada), ("bob", bob)])
    == ["Eve A no_vote_open", "Eve - on_a_rival_motion"]
}
