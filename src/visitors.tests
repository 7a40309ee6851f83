import ./samples

// Each visitor's nicknames.
fn visitors_in(logs: [(Str, Str)]) -> List<Text> {
  merged = samples.timeline_of(logs)
  views = merged.logs.map(log => presence.replay(log))
  trace_visitors(merged, views).all
    .map(visitor => visitor.nick_uses.map(used => used.nick).join(">"))
}

test "a log that starts late learns from another who is behind a nickname" {
  ada = """
    00 [ ada] [ bob] [ eve]
    01 *** Quits: bob (b@h) (bye)
    02 *** eve is now known as bob
    03 *** Joins: cy (c@h)
    04 <ada> welcome, cy
    """
  cy = """
    03 *** Joins: cy (c@h)
    03 [ ada] [ bob] [ cy]
    04 <ada> welcome, cy
    """
  expect visitors_in([("ada", ada), ("cy", cy)]) == ["ada", "bob", "eve>bob", "cy"]
}

test "a rename on the far side of a split is followed back" {
  ada = """
    00 <bob> good evening
    01 *** Quits: bob (b@h) (a.net b.net)
    05 *** Joins: rob (b@h)
    06 <ada> welcome back
    """
  bob = """
    00 <bob> good evening
    01 *** Quits: ada (a@h) (b.net a.net)
    02 *** bob is now known as rob
    05 *** Joins: ada (a@h)
    06 <ada> welcome back
    """
  expect visitors_in([("ada", ada), ("bob", bob)]) == ["ada", "bob>rob"]
}

test "the holders of one nickname on two sides stay apart, though they say the same" {
  ada = """
    00 [ ada] [ bob] [ cy] [ eve]
    00 <ada> good evening
    01 -!- Netsplit a.net <-> b.net quits: bob, cy
    02 *** eve is now known as bob
    03 <bob> +1
    """
  cy = """
    00 [ ada] [ bob] [ cy] [ eve]
    00 <ada> good evening
    01 -!- Netsplit b.net <-> a.net quits: ada, eve
    03 <bob> +1
    """
  expect visitors_in([("ada", ada), ("cy", cy)]) == ["ada", "bob", "cy", "eve>bob"]
}

test "after a gap in the only log, a nickname is its last holder, unless there's a sign that it isn't" {
  ada = """
    00 [ ada] [ bob] [ cy]
    01 *** Joins: dee (d@h)
    02 *** Quits: cy (c@h) (bye)
    05 *** Joins: ada (a@h)
    05 [ ada] [ bob] [ cy] [ dee]
    06 *** Quits: dee (stranger@h) (bye)
    """
  expect visitors_in([("ada", ada)]) == ["ada", "bob", "cy", "dee", "cy", "dee"]
}

test "a log that takes over from another carries on with the same people" {
  first = "00 [ ada] [ eve]\n01 *** eve is now known as bob"
  expect visitors_in([("ada", first), ("cy", "10 [ ada] [ bob] [ cy]")]) == ["ada", "eve>bob", "cy"]
}

test "they stay apart even if both keepers have changed their nicknames" {
  start = "00 [ ada] [ bob] [ cy] [ eve]\n00 <ada> good evening\n"
  ada = """
    01 -!- Netsplit a.net <-> b.net quits: bob, cy
    02 *** ada is now known as chair
    02 *** eve is now known as bob
    03 <bob> +1
    """
  cy = "01 -!- Netsplit b.net <-> a.net quits: ada, eve\n02 *** cy is now known as tea\n03 <bob> +1"
  expect visitors_in([("ada", start + ada), ("cy", start + cy)])
    == ["ada>chair", "bob", "cy>tea", "eve>bob"]
}

test "they stay apart even if they say the same sentence" {
  start = "00 [ ada] [ bob] [ cy] [ eve]\n00 <ada> good evening\n"
  ada = "01 -!- Netsplit a.net <-> b.net quits: bob, cy\n02 *** eve is now known as bob\n"
  cy = "01 -!- Netsplit b.net <-> a.net quits: ada, eve\n"
  sentence = "03 <bob> +1 from me"
  expect visitors_in([("ada", start + ada + sentence), ("cy", start + cy + sentence)])
    == ["ada", "bob", "cy", "eve>bob"]
}

test "any two people who take one nickname, each in sight of one log, stay two people" {
  people = ["ada", "bob", "cy", "dee"]
  start = "00 [ ada] [ bob] [ cy] [ dee]\n00 <ada> good evening\n"
  (near, far) = (each("ada", "cy"), each("bob", "dee"))

  // Some clients don't say what their own keeper was called.
  hides_keeper = each(true, false)
  logs = [("ada", near), ("bob", far)].map(((keeper, who)) => {
    subject = if hides_keeper and who == keeper { "You're" } else { "{who} is" }
    "{start}01 -!- {subject} now known as afk"
  })

  expect visitors_in([("ada", logs[0][..]), ("bob", logs[1][..])])
    == people.map(nick => if nick == near or nick == far { "{nick}>afk" } else { "{nick}" })
}

test "one rename is one line, whether or not the keeper's log names them" {
  ada = "00 <ada> good evening\n01 -!- You're now known as chair\n02 -!- You're now known as okafor"
  bob =
    "00 <ada> good evening\n01 *** ada is now known as chair\n02 *** chair is now known as okafor"
  expect samples.timeline_of([("ada", ada), ("bob", bob)]).lines.size == 3
}

test "nobody is taken for a person whom any log saw give up the nickname" {
  start = "00 [ ada] [ bob] [ cy]\n00 <ada> good evening\n"
  lost_sight = each(
    "05 *** Joins: ada (a@h)\n05 [ ada] [ bob]",
    "04 -!- Netsplit a.net <-> b.net quits: cy, (+1 more)\n05 <bob> +1",
    "04 -!- Netsplit a.net <-> b.net quits: bob, cy\n05 [ ada] [ bob]",
  )
  (meanwhile, holders) = each(
    ("02 <bob> hello", 1),
    ("02 *** Quits: bob (b@h) (a.net b.net)", 1),
    ("02 *** bob is now known as tea\n03 *** tea is now known as bob", 1),
    ("02 *** Quits: bob (b@h) (bye)", 2),
    ("02 *** bob was kicked by cy (out)", 2),
    ("02 *** bob is now known as tea", 2),
  )
  (ada, cy) = (start + lost_sight, start + meanwhile)
  logs = each([("ada", ada[..]), ("cy", cy[..])], [("cy", cy[..]), ("ada", ada[..])])
  expect visitors_in(logs).count(visitor => visitor.starts_with("bob")) == holders
}
