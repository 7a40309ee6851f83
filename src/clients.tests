fn events_of(line: Str) -> List<Event>? { parse_line(line)?.events }

fn only(line: Str) -> Event? {
  [event] = try events_of(line) else return none
  event
}

const weechat = "2027-01-09 19:00:05\t"

test "speech reads the same from each client" {
  line = each(
    "19:00 <@ada> a > b",
    "19:00 < ada> a > b ",
    "[19:00:05] <ada> \u{2}a\u{2} > \u{3}04,01b\u{f}",
    "{weechat}@ada\ta > b",
  )
  expect only(line) == :said("ada", "a > b")
}

test "an action is speech that can't be a vote" {
  expect only(each("19:00  * ada +1", "[19:00:05] * ada +1", "{weechat} *\tada +1"))
    == :said("ada", "/me +1")
}

test "joins" {
  line = each(
    "19:00 -!- bob [~Bob@host.example] has joined #fork",
    "[19:00:05] *** Joins: bob (bob@host.example)",
    "{weechat}-->\tbob (~bob@host.example) has joined #fork",
    "{weechat}-->\tbob [bob] (Bob (a@b) has joined) (~bob@host.example) has joined #fork",
  )
  expect only(line) == :joined("bob", "bob@host.example")
}

test "quits and parts" {
  line = each(
    "19:00 -!- bob [b@h] has quit [Quit: taking a timeout]",
    "19:00 -!- bob [b@h] has left #fork [a.net b.net]",
    "[19:00:05] *** Quits: bob (b@h) (Bye. Thanks.)",
    "[19:00:05] *** Parts: bob (b@h) ()",
    "{weechat}<--\tbob (b@h) has quit (Quit: a.net b.net)",
  )
  expect only(line) == :left("bob", "b@h")
}

test "timeouts" {
  line = each(
    "19:00 -!- bob [b@h] has quit [Ping timeout: 240 seconds]",
    "[19:00:05] *** Quits: bob (b@h) (Read error: Connection timed out)",
    "{weechat}<--\tbob (b@h) has quit (Ping timeout)",
  )
  expect only(line) == :timed_out("bob", "b@h")
}

test "a kick removes the one who was kicked" {
  line = each(
    "19:00 -!- bob was kicked from #fork by ada [out]",
    "[19:00:05] *** bob was kicked by ada (out)",
    "{weechat}<--\tada has kicked bob (out)",
  )
  expect only(line) == :left("bob", none)
}

test "splits" {
  expect only("[19:00:05] *** Quits: bob (b@h) (*.net *.split)") == :split_off("bob", "b@h")
  expect only("{weechat}<--\tbob (b@h) has quit (a.net b.net)") == :split_off("bob", "b@h")
  expect events_of("19:00 -!- Netsplit a.net <-> b.net quits: bob, @cy")
    == [:split_off("bob", none), :split_off("cy", none)]
  expect events_of("19:00 -!- Netsplit a.net <-> b.net quits: bob, (+3 more, use /NETSPLIT)")
    == [:split_off("bob", none), :unnamed_split]
  expect events_of("19:00 -!- Netsplit over, joins: bob, cy (+3 more)")
    == [:rejoined("bob"), :rejoined("cy")]
}

test "renames" {
  expect only("19:00 -!- bob is now known as rob") == :renamed("bob", "rob")
  expect only("19:00 -!- You're now known as rob") == :renamed(none, "rob")
  expect only("{weechat}--\tYou are now known as rob") == :renamed(none, "rob")
}

test "lists of names" {
  line = each("19:00 [@ada   ] [ bob[m]] ", "{weechat}--\tNicks #fork: [@ada bob[m]]")
  expect only(line) == :listed(["ada", "bob[m]"])
}

test "other notices have no events, whatever they quote" {
  line = each(
    "19:00 -!- eve changed the topic of #fork to: bob is now known as eve",
    "19:00 -!- Irssi: #fork: Total of 3 nicks [1 ops, 0 halfops, 0 voices, 2 normal]",
    "19:00 [Users #fork]",
    "[19:00:05] *** eve changes topic to 'bob (b@h) has quit (a.net b.net)'",
    "[19:00:05] -ChanServ- Welcome",
    "{weechat}--\tMode #fork [+o ada] by ChanServ",
  )
  expect events_of(line) == []
}

test "a line in no known format isn't guessed at" {
  line = each("hello", "25:00 <ada> hi", "19:00 ada: hi", "{weechat}<--\tbob a quitté")
  expect parse_line(line) is none
}

test "a notice to the channel can't pass for a kick" {
  expect events_of("{weechat}--\tNotice(troll): has kicked bob") == []
}

test "nothing that a person writes in a notice, a topic or an away message moves anyone" {
  genuine = each(
    "ada has kicked bob (out)",
    "bob was kicked from #fork by ada [out]",
    "bob (b@h) has quit (a.net b.net)",
    "bob (b@h) has left #fork",
    "bob (b@h) has joined #fork",
    "Quits: bob (b@h) (bye)",
    "bob is now known as eve",
    "You are now known as eve",
    "Netsplit a.net <-> b.net quits: bob",
    "Netsplit over, joins: bob",
    "Nicks #fork: [ada]",
    "irc: disconnected from server",
  )
    .words()
    .list()
  frame = each(
    "{weechat}--\tNotice(troll):",
    "{weechat}--\tNotice(troll) -> #fork:",
    "{weechat}--\ttroll (t@h):",
    "{weechat}--\t[troll] is away:",
    "19:00 -troll:#fork-",
    "19:00 -!- Topic for #fork:",
    "[19:00:05] -troll-",
    "[19:00:05] *** troll changes topic to",
  )

  // The client's words may stand in for the first few.
  for from in 0..genuine.size {
    expect events_of("{frame} {genuine[from..].join(" ")}") == []
  }
}
