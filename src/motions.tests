import ./samples

// Each motion's wording, its witness, the entries that it spans there, and how it ends.
fn motions_in(logs: [(Str, Str)]) -> List<Text> {
  found = samples.meeting_of(logs)
  find(found).map(motion => {
    witness = motion.witness
    "{motion.wording}: {found.timeline.logs[witness.log].name} {witness.from}-{witness.through} {witness.end}"
  })
}

const plain_vote = "00 <ada> #motion A\n01 <bob> +1\n02 <ada> #close"

test "a motion that several logs saw is one motion, and the chair's own log is preferred" {
  expect motions_in([("bob", plain_vote), ("ada", plain_vote)]) == ["A: ada.log 0-2 closed"]
  expect motions_in([("bob", plain_vote), ("cy", plain_vote)]) == ["A: bob.log 0-2 closed"]
}

test "only the chair puts and closes motions, under whatever nickname" {
  rows = """
    00 <bob> #motion B
    01 *** ada is now known as chair
    02 <chair> #motion A
    03 *** bob is now known as ada
    04 <ada> #close
    05 *** chair is now known as okafor
    06 <okafor> #close
    """
  expect motions_in([("cy", rows)]) == ["A: cy.log 2-6 closed"]
}

test "a motion that isn't closed is left open" {
  rows = "00 <ada> #motion A\n01 <bob> +1\n02 <ada> #motion B\n03 <bob> -1"
  expect motions_in([("ada", rows)]) == ["A: ada.log 0-1 left_open", "B: ada.log 2-3 left_open"]
}

const split_from_chair = """
  00 <ada> #motion A
  01 *** Quits: ada (a@h) (a.net b.net)
  02 <bob> +1
  08 *** Joins: ada (a@h)
  09 <ada> #close
  """

test "a log that's split from the chair can't say how the vote ended" {
  expect motions_in([("bob", split_from_chair)]) == ["A: bob.log 0-0 out_of_sight"]
  expect motions_in([("bob", split_from_chair), ("cy", plain_vote)]) == ["A: cy.log 0-2 closed"]
}

const chair_reconnects = "00 <ada> #motion A\n08 *** Joins: ada (a@h)\n09 <ada> #close"

test "the chair's log resumes after a gap" {
  expect motions_in([("ada", chair_reconnects)]) == ["A: ada.log 0-2 closed"]
}

test "a close after a gap isn't for a motion that another has replaced" {
  phone = """
    00 <ada> #motion A
    01 *** Quits: ada (a@h) (Ping timeout)
    02 <ada_phone> #motion B
    08 *** Joins: ada (a@h)
    09 <ada> #close
    """
  expect motions_in([("ada", chair_reconnects), ("bob", phone)])
    == ["A: ada.log 0-0 out_of_sight", "B: bob.log 2-4 closed"]
}

test "a log that stayed with the chair is preferred to the chair's own, if that has a gap" {
  stayed = "00 [ ada] [ ada_phone] [ bob]\n" + chair_reconnects
  expect motions_in([("ada", chair_reconnects), ("bob", stayed)]) == ["A: bob.log 1-3 closed"]
}

test "a motion that's put again for a latecomer has one result" {
  again = "02 <ada> #motion A\n02 <cy> +1\n03 <ada> #close\n04 <ada> thank you"
  ada = "01 <ada> #motion A\n01 <bob> -1\n01 *** Joins: cy (c@h)\n" + again
  cy = "01 *** Joins: cy (c@h)\n01 [ ada] [ bob] [ cy]\n" + again
  expect motions_in([("ada", ada), ("cy", cy)])
    == ["A: ada.log 0-2 left_open", "A: ada.log 3-5 closed"]
}

test "it doesn't matter that a split takes a connection of the chair's that doesn't close the vote" {
  (lost, closer) = each(("ada_phone", "ada"), ("ada", "ada_phone"))
  rows = """
    00 [ ada] [ ada_phone] [ bob]
    01 <ada> #motion A
    02 -!- Netsplit a.net <-> b.net quits: {lost}
    03 <{closer}> #close
    """
  expect motions_in([("bob", rows)]) == ["A: bob.log 1-3 closed"]
}

test "a successor's motion is followed in their own log, and on their side" {
  start = "00 [ ada] [ bob] [ cy]\n01 <ada> #chair cy\n02 <cy> #motion A\n"
  ada = start + "03 *** Quits: cy (c@h) (a.net b.net)\n04 <ada> #close"
  far = start + "03 *** Quits: ada (a@h) (a.net b.net)\n05 <cy> #close"
  expect motions_in([("ada", ada)]) == ["A: ada.log 2-2 out_of_sight"]
  expect motions_in([("ada", ada), ("bob", far), ("cy", far)]) == ["A: cy.log 2-4 closed"]
}

test "a vote that's open at a change ends there, and nobody can close it" {
  rest = each("", "04 <ada> #close", "04 <cy> #close", "04 <cy> #chair ada\n05 <ada> #close")
  rows = "00 [ ada] [ bob] [ cy]\n01 <ada> #motion A\n02 <bob> +1\n03 <ada> #chair cy\n" + rest
  expect motions_in([("ada", rows)]) == ["A: ada.log 1-2 chair_changed"]
}

test "a vote was open at a change, unless some log shows the chair closing it or moving on" {
  (row, end) = each(
    ("<ada> any more votes?", "chair_changed"),
    ("<cy> #close", "chair_changed"),
    ("<ada> #close", "out_of_sight"),
    ("<ada> #motion B", "out_of_sight"),
  )
  bob = "00 <ada> #motion A\n01 *** Quits: ada (a@h) (a.net b.net)"
  cy = "02 [ ada] [ cy]\n03 {row}\n04 <ada> #chair cy"
  expect motions_in([("bob", bob), ("cy", cy)])[0] == "A: bob.log 0-0 {end}"
}
