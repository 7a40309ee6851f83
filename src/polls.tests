import ./samples

// The one motion in these logs: its outcome, who made its quorum, and each member's vote.
fn result_in(logs: [(Str, Str)], more_rules: Str = "") -> Text {
  found = samples.meeting_of(logs, more_rules)
  [poll] = take_all(found) else panic("expected one motion")
  votes = poll.tally.votes.by_member.map(vote => vote?.name else "-")
  "{poll.outcome} with {poll.tally.together.map(member => found.name(member)).join(" ")}: {votes.join(" ")}"
}

test "a member with two connections is one member, with one vote" {
  rows = """
    00 [ ada] [ bob] [ bob_phone] [ guest]
    01 <ada> #motion A
    02 <bob> +1
    02 <bob_phone> +1
    02 <guest> +1
    03 <ada> #close
    """
  expect result_in([("ada", rows)]) == "decided(no_quorum) with Ada Bob: - yes - - -"
}

test "a member stays present while any of their connections does, and through a rename" {
  rows = """
    00 [ ada] [ bob] [ bob_phone] [ cy]
    01 <ada> #motion A
    02 *** Quits: bob (b@h) (bye)
    02 *** cy is now known as cy_tea
    02 <ada> +1
    03 <ada> #close
    """
  expect result_in([("ada", rows)]) == "decided(carried) with Ada Bob Cy: yes - - - -"
}

test "a vote stays with its member when another takes their nickname" {
  rows = """
    00 [ ada] [ bob] [ cy] [ eve]
    01 <ada> #motion A
    02 <bob> +1
    02 <cy> +1
    03 *** Quits: bob (b@h) (bye)
    03 *** Quits: cy (c@h) (bye)
    04 *** eve is now known as bob
    04 *** Joins: cy (stranger@h)
    05 <bob> -1
    05 <cy> -1
    06 <ada> #close
    """
  expect result_in([("ada", rows)]) == "decided(carried) with Ada Bob Cy Eve: - yes yes - no"
}

test "those who vote in turn from two sides of a split make no quorum" {
  rows = """
    00 [ ada] [ bob]
    01 <ada> #motion A
    02 <bob> +1
    03 *** Quits: bob (b@h) (a.net b.net)
    04 *** Joins: cy (c@h)
    05 <cy> +1
    06 <ada> #close
    """
  expect result_in([("ada", rows)]) == "decided(no_quorum) with Ada Bob: - yes yes - -"
}

test "those who return just before the close count only if they vote" {
  rows = """
    00 <ada> #motion A
    01 <ada> +1
    02 *** Joins: bob (b@h)
    02 *** Joins: cy (c@h)
    02 *** Joins: dee (d@h)
    03 <bob> +1
    04 <ada> #close
    05 <cy> +1
    """
  expect result_in([("ada", rows)]) == "decided(no_quorum) with Ada Bob: yes yes - - -"
}

test "a motion that's never closed isn't carried" {
  rows = "00 [ ada] [ bob] [ cy]\n01 <ada> #motion A\n02 <bob> +1"
  expect result_in([("ada", rows)]) == "left_open with Ada Bob Cy: - yes - - -"
}

test "a member is cut off if a split took their last connection, and they haven't come back" {
  rows = """
    00 [ ada] [ bob] [ bob_phone] [ cy] [ dee] [ eve]
    01 <ada> #motion A
    02 -!- Netsplit a.net <-> b.net quits: bob_phone, cy, dee
    03 -!- Netsplit over, joins: cy
    03 *** Quits: cy (c@h) (bye)
    03 *** Quits: eve (e@h) (bye)
    04 <ada> #close
    """
  expect take_all(samples.meeting_of([("ada", rows)]))[0].cut_off == Set.of([3])
}

test "a silent member whom only another log lists was there, unless the chair's log loses them" {
  bob = "00 [ ada] [ bob] [ cy] [ dee]\n01 <ada> #motion A\n02 <ada> +1\n03 <ada> #close"
  ada = "01 <ada> #motion A\n02 <ada> +1\n03 <ada> #close"
  expect result_in([("ada", ada)]) == "decided(no_quorum) with Ada: yes - - - -"
  expect result_in([("ada", ada), ("bob", bob)])
    == "decided(carried) with Ada Bob Cy Dee: yes - - - -"

  ada_loses_cy = ada.replace("03", "02 *** Quits: cy (c@h) (a.net b.net)\n03")
  expect result_in([("ada", ada_loses_cy), ("bob", bob)])
    == "decided(carried) with Ada Bob Dee: yes - - - -"
}

test "a member who first speaks after a split that both logs saw is the one whom the other log knows" {
  rows = "01 <ada> #motion A\n02 *** Quits: eve (e@h) (a.net b.net)\n02 <cy> +1\n03 <ada> #close"
  expect result_in([("ada", rows), ("bob", "00 [ ada] [ bob] [ cy] [ eve]\n" + rows)])
    == "decided(carried) with Ada Bob Cy: - - yes - -"
}

test "a stranger who takes an absent member's nickname gets no vote by coming back under it" {
  reason = each("*.net *.split", "bye")
  rows = """
    00 [ ada] [ bob]
    00 *** Joins: troll (t@t.org)
    01 *** troll is now known as eve
    02 *** Quits: eve (t@t.org) ({reason})
    03 *** Joins: eve (t@t.org)
    04 <ada> #motion A
    05 <eve> +1
    06 <ada> #close
    """
  expect result_in([("ada", rows)]) == "decided(no_quorum) with Ada Bob: - - - - -"
}

test "a member whose own log shows the close, a little late, wasn't cut off before it" {
  start = "00:00 [ ada] [ bob] [ cy]\n01:00 <ada> #motion A\n01:10 <cy> +1\n"
  (close, split) = each(("03:01", "03:02"), ("03:01", "06:00"), ("04:00", "04:01"))
  ada = start + "02:58 <ada> #close\n02:59 *** Quits: bob (b@h) (a.net b.net)"
  bob = start + "{close} <ada> #close\n{split} *** Quits: ada (a@h) (b.net a.net)"
  logs = each([("ada", ada[..]), ("bob", bob[..])], [("bob", bob[..]), ("ada", ada[..])])
  expect result_in(logs) == "decided(carried) with Ada Bob Cy: - - yes - -"
}

test "a chair who puts a motion on both sides of a split doesn't join their attendance" {
  start = "00 [ ada] [ ada_phone] [ bob] [ cy] [ dee]\n00 <ada> good evening\n"
  vote = "03 <ada> #motion A\n04 <ada> +1\n05 <ada> #close"
  near = start + "01 -!- Netsplit a.net <-> b.net quits: ada_phone, bob, cy\n" + vote
  parted = "01 -!- Netsplit b.net <-> a.net quits: ada, dee\n02 *** ada_phone is now known as ada\n"
  expect result_in([("ada", near), ("bob", start + parted + vote)])
    == "decided(no_quorum) with Ada Dee: yes - - - -"

  // The chair's own log may begin too late to show the split.
  expect result_in([("ada", "03 <dee> hello\n" + vote), ("bob", start + parted + vote)])
    == "decided(no_quorum) with Ada Dee: yes - - - -"
  expect result_in([("ada", vote), ("dee", near), ("bob", start + parted + vote)])
    == "decided(no_quorum) with Ada: yes - - - -"
}

test "a stranger gets no vote by taking the nickname that a member takes across a split" {
  start = "00 [ ada] [ bob] [ cy] [ dee] [ troll]\n00 <ada> good evening\n"
  ada = """
    01 *** troll is now known as afk
    02 -!- Netsplit a.net <-> b.net quits: bob, dee
    03 <ada> #motion A
    03 <afk> +1
    04 <ada> #close
    """
  bob = "01 *** dee is now known as afk\n02 -!- Netsplit b.net <-> a.net quits: ada, cy, troll"
  expect result_in([("ada", start + ada), ("bob", start + bob)])
    == "decided(no_quorum) with Ada Cy: - - - - -"
}

test "whoever is found under the nickname of a member who was seen to quit can't change their vote" {
  start = "00 [ ada] [ bob] [ cy] [ dee]\n01 <ada> #motion A\n01 <bob> -1\n"
  ada = "05 *** Joins: ada (a@h)\n05 [ ada] [ bob] [ cy] [ dee]\n05 <bob> +1\n06 <ada> #close"
  cy = "02 *** Quits: ada (a@h) (Ping timeout)\n03 *** Quits: bob (b@h) (bye)"
  expect result_in([("ada", start + ada), ("cy", start + cy)]).ends_with(": - no - - -")
}

test "a motion that reaches a member minutes late isn't carried by votes after the chair's close" {
  start = "00:00 [ ada] [ bob] [ cy] [ dee]\n00:01 <ada> good evening\n00:02 <bob> hello all\n"
  late = "04:00 <bob> +1\n04:01 <dee> +1\n"
  ada = start + "01:00 <ada> #motion A\n01:10 <cy> -1\n02:00 <ada> #close\n" + late
  bob = start + "03:50 <ada> #motion A\n03:50 <cy> -1\n" + late + "04:10 <ada> #close"
  expect result_in([("ada", ada), ("bob", bob)])
    == "decided(defeated) with Ada Bob Cy Dee: - - no - -"
}

test "a motion doesn't get the next one's votes because the chair's phone stayed with a log" {
  bob = """
    00 [ ada] [ ada_phone] [ bob] [ cy] [ dee]
    01 <ada> #motion A
    02 -!- Netsplit a.net <-> b.net quits: ada, cy, dee
    16 -!- Netsplit over, joins: ada, cy, dee
    17 <cy> +1
    17 <dee> +1
    18 <ada> #close
    """
  expect result_in([("bob", bob)]).starts_with("out_of_sight ")
}

test "votes that the chair missed aren't counted because the dead connection stayed in the room" {
  start = "00 [ ada] [ bob] [ cy] [ dee]\n01 <ada> #motion A\n01 <bob> -1\n"
  end = "03 <ada_> back now\n04 <ada_> #close\n05 *** Quits: ada (a@h) (Ping timeout)"
  back = "03 *** Joins: ada_ (a@h)\n"
  ada = "00 *** Joins: ada (a@h)\n{start}{back}03 [ ada] [ ada_] [ bob] [ cy] [ dee]\n{end}"
  bob = "{start}02 <cy> +1\n02 <dee> +1\n{back}{end}"
  expect result_in([("ada", ada), ("bob", bob)]).ends_with(": - no - - -")
}

test "a member's dead connection makes no quorum, though they're back before it times out" {
  start = "00 [ ada] [ bob] [ cy]\n00 <ada> good evening\n"
  back = "03 *** Joins: bob_ (b@h)\n"
  end = "03 <bob_> back now\n04 *** Quits: bob (b@h) (Ping timeout)"
  ada = "{start}01 <ada> #motion A\n01 <cy> +1\n02 <ada> #close\n{back}{end}"
  bob = "00 *** Joins: bob (b@h)\n{start}{back}03 [ ada] [ bob] [ bob_] [ cy]\n{end}"
  expect result_in([("ada", ada), ("bob", bob)]) == "decided(no_quorum) with Ada Cy: - - yes - -"
}

test "a stranger can't change the chair's vote by taking the nickname that a reconnection freed" {
  rows = """
    00 *** Joins: ada (a@h)
    02 *** Joins: ada_ (a@h)
    03 *** Quits: ada (a@h) (Ping timeout)
    03 <ada_> #motion A
    04 *** Joins: ada (troll@t)
    05 <ada_> -1
    05 <ada> +1
    06 <ada_> #close
    """
  expect result_in([("ada", rows)]).ends_with(": no - - - -")
}

const dees_proxy = "proxy: Dee -> Bob"
const bobs_vote = "05 <ada> #motion A\n06 <bob> +1\n08 <ada> #close\n"
const with_dee = "decided(carried) with Ada Bob Dee: - yes - yes -"
const without_dee = "decided(no_quorum) with Ada Bob: - yes - yes -"

test "a giver whom a split took makes no quorum by proxy, unlike one who left or timed out" {
  (rows, expected) = each(
    ("01 *** Quits: dee (d@h) (a.net b.net)", without_dee),
    ("01 *** Quits: dee (d@h) (a.net b.net)\n02 *** Joins: dee (d@h)", with_dee),
    (
      "01 *** Quits: dee (d@h) (a.net b.net)\n02 *** Joins: dee (d@h)\n03 *** Parts: dee (d@h) ()",
      with_dee,
    ),
    ("01 *** Quits: dee (d@h) (bye)", with_dee),
    ("01 *** Quits: dee (d@h) (Ping timeout)", with_dee),
  )
  ada = "00 [ ada] [ bob]\n00 *** Joins: dee (d@h)\n{rows}\n{bobs_vote}"
  expect result_in([("ada", ada)], dees_proxy) == expected
}

test "a giver isn't added to a holder who only comes once a split has taken them" {
  rows = """
    00 [ ada] [ dee]
    05 <ada> #motion A
    05 *** Quits: dee (d@h) (a.net b.net)
    06 *** Joins: bob (b@h)
    06 <bob> +1
    08 <ada> #close
    """
  expect result_in([("ada", rows)], dees_proxy) == without_dee
}

test "a giver whom only the far side's log shows makes no quorum, if they're there during the vote" {
  start = "00 [ ada] [ bob] [ cy]\n00 <ada> good evening\n"
  ada = start + "01 *** Quits: cy (c@h) (a.net b.net)\n" + bobs_vote
  (rows, expected) = each(
    ("02 *** Joins: dee (d@h)", without_dee),
    ("07 *** Joins: dee (d@h)\n07 <dee> -1\n07 *** Quits: dee (d@h) (bye)", without_dee),
    ("02 *** Joins: dee (d@h)\n03 *** Quits: dee (d@h) (bye)", with_dee),
    ("09 *** Joins: dee (d@h)", with_dee),
  )
  cy = start + "01 -!- Netsplit b.net <-> a.net quits: ada, bob\n{rows}\n10 <cy> anyone there?"
  expect result_in([("ada", ada), ("cy", cy)], dees_proxy) == expected
}

test "a giver is still on the far side once its log falls quiet, until the split heals" {
  (heal, expected) =
    each(("", without_dee), ("04 *** Joins: cy (c@h)\n04 *** Quits: cy (c@h) (bye)\n", with_dee))
  start = "00 [ ada] [ bob] [ cy]\n00 <ada> good evening\n"
  ada = start + "01 *** Quits: cy (c@h) (a.net b.net)\n{heal}{bobs_vote}"
  cy = start + "01 -!- Netsplit b.net <-> a.net quits: ada, bob\n02 *** Joins: dee (d@h)"
  expect result_in([("ada", ada), ("cy", cy)], dees_proxy) == expected
}

test "a split that the chair's log missed keeps a giver out, unless it has seen them leave since" {
  (rows, expected) = each(("", without_dee), ("04 *** Quits: dee (d@h) (bye)\n", with_dee))
  shared = "03 <ada> good evening\n{rows}{bobs_vote}"
  bob =
    "00 [ bob] [ dee]\n01 *** Quits: dee (d@h) (a.net b.net)\n03 <ada> good evening\n{bobs_vote}"
  expect result_in([("ada", shared), ("bob", bob)], dees_proxy) == expected
}

test "a stranger under the holder's or the giver's nickname has no say in the proxy" {
  nick = each("bob", "dee")
  rows = """
    00 [ ada] [ bob] [ guest]
    05 <ada> #motion A
    06 <bob> +1
    06 *** Quits: bob (b@h) (bye)
    07 *** guest is now known as {nick}
    07 <{nick}> -1
    08 <ada> #close
    """
  expect result_in([("ada", rows)], dees_proxy) == with_dee
}

test "a stranger at the keeper's address isn't the one whose return outlasts her old connection" {
  rows = """
    00 *** Joins: ada (web@gate)
    00 [ ada] [ bob] [ cy]
    01 *** Joins: mallory (web@gate)
    02 *** Joins: ada_ (web@gate)
    03 *** Quits: ada (web@gate) (Ping timeout)
    04 <ada_> #motion A
    05 <ada_> +1
    05 <bob> +1
    05 <cy> -1
    05 <mallory> -1
    06 <ada_> #close
    """
  expect result_in([("ada", rows)]) == "decided(carried) with Ada Bob Cy: yes yes no - -"
}

test "a member whom the chair saw leave makes no quorum, whatever another log has missed" {
  vote = "10 <ada> #motion A\n11 <ada> +1\n12 <ada> #close"
  leaving = each("*** Quits: cy (c@h) (bye)", "*** cy was kicked by ada (out)", "[ ada] [ bob]")
  ada = "00 [ ada] [ bob] [ cy]\n00 <ada> good evening\n02 {leaving}\n03 <ada> oh well\n" + vote
  (keeper, rows) = each(
    ("bob", "00 [ ada] [ bob] [ cy]\n00 <ada> good evening\n"),
    ("bob", "00 [ ada] [ bob] [ cy]\n00 <ada> good evening\n03 <bob> hello?\n"),
    ("cy", "00 [ ada] [ bob] [ cy]\n00 <ada> good evening\n03 <ada> oh well\n"),
  )
  expect result_in([("ada", ada), (keeper, rows + vote)]).contains(" with Ada Bob:")
}

test "a member who left is counted again if another log has them after a gap in the chair's" {
  vote = "10 <ada> #motion A\n11 <bob> +1\n12 <ada> #close"
  start = "00 *** Joins: cy (c@h)\n00 <bob> good evening\n02 *** Quits: cy (c@h) (bye)\n"
  back = "05 *** Joins: ada (a@h)\n"
  expect result_in([
    ("ada", start + back + vote),
    ("bob", start + "04 *** Joins: cy (c@h)\n" + back + vote),
  ]) == "decided(carried) with Ada Bob Cy: - yes - - -"
}

test "a giver is across a split if her own log began there, and not once it has seen the heal" {
  start = "00 [ ada] [ bob] [ cy]\n00 <ada> good evening\n"
  ada = start + "01 *** Quits: cy (c@h) (a.net b.net)\n"
  dee = "02 *** Joins: dee (d@h)\n02 [ cy] [ dee]\n02 <dee> where is everyone?\n"
  expect result_in([("ada", ada + bobs_vote), ("dee", dee)], dees_proxy) == without_dee

  healed = "03 *** Joins: cy (c@h)\n03 *** Joins: dee (d@h)\n"
  rest = each("", "04 <dee> good night\n")
  near = ada + healed + rest + "04 *** Quits: dee (d@h) (bye)\n" + bobs_vote
  far = dee + "03 *** Joins: ada (a@h)\n03 *** Joins: bob (b@h)\n" + rest
  expect result_in([("ada", near), ("dee", far)], dees_proxy)
    == "decided(carried) with Ada Bob Cy Dee: - yes - yes -"
}

test "a member whom a split took is cut off until some log shows their last connection leave" {
  quit = "02 *** Quits: bob (b@h) (bye)\n"
  phone = "02 *** Joins: bob_phone (b@mobile)\n"
  (rows, is_cut_off) = each(
    ("", true),
    (quit, false),
    ("02 *** bob is now known as tea\n02 *** Quits: tea (b@h) (Ping timeout)\n", false),
    (quit + "03 *** Joins: bob (b@h)\n", true),
    (phone + quit, true),
    (phone + "02 *** Quits: bob_phone (b@mobile) (bye)\n", true),
    (phone + quit + "03 *** Quits: bob_phone (b@mobile) (bye)\n", false),
    ("09 *** Quits: bob (b@h) (bye)\n", true),
  )
  start = "00 [ ada] [ bob] [ cy]\n00 <ada> good evening\n"
  ada = start
    + "01 -!- Netsplit a.net <-> b.net quits: bob, cy\n05 <ada> #motion A\n06 <ada> #close"
  cy = start + "01 -!- Netsplit b.net <-> a.net quits: ada\n" + rows
  poll = take_all(samples.meeting_of([("ada", ada), ("cy", cy)], "proxy: Bob -> Ada"))[0]
  expect poll.cut_off.has(1) == is_cut_off and poll.tally.together.has(1) != is_cut_off
}

test "whoever is renamed as a split heals comes back as themself, whichever log has it first" {
  // A member keeps their vote, and a stranger doesn't get one with an absent member's nickname.
  (who, nick, address, votes) =
    each(("cy", "Guest42", "c@h", "- - yes - -"), ("troll", "eve", "t@h", "- - - - -"))
  start = "00 [ ada] [ bob] [ troll]\n00 *** Joins: cy (c@h)\n01 <ada> good evening\n"
  time = each("04:55", "05:00", "05:01", "05:20")
  near = each("05:00 *** Joins: bob (b@h)\n", "") + "05:00 *** Joins: {nick} ({address})\n"
  vote = "10 <ada> #motion A\n10 <{nick}> +1\n11 <ada> #close"
  ada = start + "02 -!- Netsplit a.net <-> b.net quits: bob, {who}\n" + near + vote
  far = "{time} *** {who} is now known as {nick}\n{time} *** Joins: ada (a@h)"
  bob = start + "02 *** Quits: ada (a@h) (b.net a.net)\n" + each("", "{time} <bob> hello?\n") + far
  logs = each([("ada", ada[..]), ("bob", bob[..])], [("bob", bob[..]), ("ada", ada[..])])
  expect result_in(logs).ends_with(": {votes}")
}

test "a member who quit the far side isn't put back by a log that lacks the quit" {
  start = "00 [ ada] [ bob] [ cy] [ dee]\n01 <ada> good evening\n"
  split = "02 *** Quits: cy (c@h) (a.net b.net)\n02 *** Quits: dee (d@h) (a.net b.net)\n"
  vote = "10 <ada> #motion A\n11 <ada> +1\n12 <ada> #close"
  ada = start + split + "05 *** Joins: dee (d@h)\n" + vote
  dee = start + "02 *** Quits: ada (a@h) (a.net b.net)\n03 *** Quits: cy (c@h) (bye)"
  expect result_in([("ada", ada), ("bob", start + "04 <bob> hello?\n" + vote), ("dee", dee)])
    .contains(" with Ada Bob Dee:")
}

test "no log puts back a member whom the chair saw go and didn't see return" {
  start = "00 [ ada] [ bob] [ cy] [ dee]\n01 <ada> good evening\n"
  vote = "20 <ada> #motion A\n21 <ada> +1\n22 <ada> #close"

  // Ada sees Cy split off, or else sees her quit before she turns up on the far side.
  quit = "02 *** Quits: cy (c@h) (bye)\n"
  (before, lost, back, first) = each(
    ("", "05 *** Quits: cy (c@h) (a.net b.net)\n", "", "cy"),
    (quit[..], "", "06 *** Joins: cy (c@h)\n", "cy"),
    (quit[..], "", "06 *** Joins: cy_ (c@h)\n", "cy_"),
  )
  nick = each(first, "tea")
  rename = if nick == first { "" } else { "07 *** {first} is now known as {nick}\n" }
  ada = "{start}{before}05 *** Quits: bob (b@h) (a.net b.net)\n"
    + "05 *** Quits: dee (d@h) (a.net b.net)\n{lost}"
    + "10 *** Joins: bob (b@h)\n10 *** Joins: dee (d@h)\n{vote}"

  // She goes home from there. Dee's log may show that, or have stopped, and Bob's lacks all quits.
  far = "{start}{before}05 *** Quits: ada (a@h) (a.net b.net)\n{back}{rename}"
  dee = far + each("", "08 *** Quits: {nick} (c@h) (bye)")
  heard = far + each("", "09 <bob> hello?\n") + "10 *** Joins: ada (a@h)\n" + vote
  bob = heard.lines().filter(row => not row.contains("Quits")).join("\n")
  var logs: List<(Str, Str)> = [("bob", bob), ("dee", dee)]
  logs.insert(each(0..=2), ("ada", ada))
  expect result_in(logs).contains(" with Ada Bob Dee:")
}

test "no log puts back a member who returned from a split under another nickname, and then left" {
  start = "00 [ ada] [ bob] [ cy]\n01 <ada> good evening\n"
  vote = "20 <ada> #motion A\n21 <ada> +1\n22 <ada> #close"
  split = "02 *** Quits: bob (b@h) (a.net b.net)\n02 *** Quits: cy (c@h) (a.net b.net)\n"
  heal = "05 *** Joins: bob (b@h)\n05 *** Joins: cy_ (c@h)\n06 *** Quits: cy_ (c@h) (bye)\n"
  bob = start + "03 <bob> hello?\n" + vote
  expect result_in([("ada", start + split + heal + vote), ("bob", bob)]).contains(" with Ada Bob:")
}

test "a silent member whom only another log lists still counts after a visit by phone" {
  visit = "02 *** Joins: bob_phone (b@mobile)\n03 *** Quits: bob_phone (b@mobile) (bye)\n"
  vote = "10 <ada> #motion A\n11 <ada> +1\n12 <ada> #close"
  names = "[ ada] [ bob] [ cy]\n"
  cy = each("00 " + names + visit, "05 " + names) + vote
  expect result_in([("ada", visit + vote), ("cy", cy)]).contains(" with Ada Bob Cy:")
}
