import ./samples { warnings_in }

const start = "00 [ ada] [ bob] [ cy] [ dee] [ eve]\n01 <ada> #motion A\n"

test "unseen votes are reported, with what they would have done" {
  ada = start + "02 -!- Netsplit a.net <-> b.net quits: bob\n03 <cy> +1\n04 <ada> #close"
  (vote, stance, effect) = each(
    ("-1", "voted against", "1 for and 1 against, which WOULD CHANGE THE RESULT"),
    ("+1", "voted for", "2 for and 0 against, which wouldn't change the result"),
  )
  bob = start + "02 -!- Netsplit b.net <-> a.net quits: ada, cy, dee, eve\n03 <bob> {vote}"
  expect warnings_in(find, [("ada", ada), ("bob", bob)]) == [
    "Not counted: Bob {stance}, where the chair couldn't see it (19:03:00, bob.log:4).",
    "With the votes that the chair couldn't see, it would be {effect}.",
  ]
}

test "a changed vote and an unclear one are pointed out, and a repeated one isn't" {
  ada = start + "02 <bob> +1\n02 <bob> aye\n03 <bob> -1\n03 <cy> aye, I suppose\n04 <ada> #close"
  expect warnings_in(find, [("ada", ada)]) == [
    "Bob changed their vote, and the last one stands (19:03:00, ada.log:5).",
    "Not counted: Cy began a sentence with a voting word (19:03:00, ada.log:6).",
  ]
}

test "a vote that crossed the close is pointed out, if the chair's log isn't there to settle it" {
  bob = start + "02 <bob> +1\n02 <ada> #close"
  cy = start + "02 <ada> #close\n02 <bob> +1"
  expect warnings_in(find, [("bob", bob), ("cy", cy)]) == [
    "Bob's vote is counted, but another log has it outside the vote (19:02:00, cy.log:4). Only the chair's log can show whether it came in time.",
  ]
}

test "whatever order lines arrive in, a vote that only some logs have in time is pointed out" {
  orders = [
    "01 <bob> +1\n01 <ada> #motion A\n01 <ada> #close",
    "01 <ada> #motion A\n01 <bob> +1\n01 <ada> #close",
    "01 <ada> #motion A\n01 <ada> #close\n01 <bob> +1",
  ]
  (first, second) = (each(0..3), each(0..3))
  keeper = each("ada", "bob")
  logs = [(keeper, first), ("cy", second)].map(((nick, order)) => {
    (nick, "00 [ ada] [ bob] [ cy]\n00 <ada> good evening\n{orders[order]}")
  })

  // The chair's own log settles it.
  is_sure = first == 1 and (second == 1 or keeper == "ada")
  expect warnings_in(find, logs.map(((nick, rows)) => (nick[..], rows[..]))).size
    == if is_sure { 0 } else { 1 }
}

const far_side = start + "02 -!- Netsplit b.net <-> a.net quits: ada, cy, dee, eve\n"
const near_side = start + "02 -!- Netsplit a.net <-> b.net quits: bob\n"

test "an unclear vote on the far side is pointed out" {
  expect warnings_in(find, [
    ("ada", near_side + "04 <ada> #close"),
    ("bob", far_side + "03 <bob> nay, never"),
  ]) == ["Not counted: Bob began a sentence with a voting word (19:03:00, bob.log:4)."]
}

test "any answer that isn't counted is reported once, on whichever side it was given" {
  (answer, is_clear) = each(("-1", true), ("-1 never", true), ("nay", true), ("nay, never", false))
  is_far = each(true, false)
  message = "{each("", "ada: ")}{answer}"
  (near, far) = if is_far { ("", "03 <bob> {message}\n") } else { ("03 <cy> {message}\n", "") }
  (ada, bob) = (near_side + near + "04 <ada> #close\n05 <cy> aye, well done", far_side + far)
  reports = warnings_in(find, [("dee", ada[..]), ("bob", bob[..]), ("ada", ada[..])])
  expect reports.count(text => text.starts_with("Not counted"))
    == if is_clear and not is_far { 0 } else { 1 }
}

test "an unclear vote isn't pointed out once a change has ended the vote" {
  expect warnings_in(find, [("ada", start + "02 <ada> #chair bob\n03 <cy> aye, I suppose")]) == []
}

test "the totals with unseen votes include proxies, unless the giver's own vote is among them" {
  (proxy, totals) = each(
    ("Eve -> Bob", "1 for and 2 against"),
    ("Eve -> Cy", "2 for and 1 against"),
    ("Bob -> Cy", "1 for and 1 against"),
  )
  logs = [("ada", near_side + "03 <cy> +1\n04 <ada> #close"), ("bob", far_side + "03 <bob> -1")]
  [report, effect] = warnings_in(
    find,
    logs.map(((nick, rows)) => (nick[..], rows[..])),
    "proxy: {proxy}",
  ) else panic("expected two warnings")
  expect report.starts_with("Not counted: Bob voted against") and effect.contains(totals)
}
