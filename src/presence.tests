// Each stay in ada's log, as its nickname, its connection, its entries and how it ends.
fn stays_in(rows: [Str]) -> List<Text> {
  view_of(rows).stays.map(stay => {
    "{stay.nick} #{stay.connection} {stay.from}..{stay.until} {stay.ending}"
  })
}

// The keeper's nickname at each entry.
fn keepers_in(rows: [Str]) -> List<Text> {
  view = view_of(rows)
  view.keepers.map(stay => view.stays[stay else panic("the keeper has gone")].nick)
}

fn view_of(rows: [Str]) -> Presence {
  replay(chat_log.parse("ada.log", rows.map(row => "19:00 {row}").join("\n")))
}

test "a connection is followed through renames, and whoever takes its nickname is another" {
  rows = [
    "[ ada] [ bob] [ eve]",
    "-!- bob is now known as rob",
    "-!- eve is now known as BOB",
    "-!- rob [b@h] has quit [bye]",
    "-!- rob [r@h] has joined #fork",
  ]
  expect stays_in(rows) == [
    "ada #0 0..5 lost",
    "bob #1 0..1 renamed",
    "eve #2 0..2 renamed",
    "rob #1 1..3 left",
    "BOB #2 2..5 lost",
    "rob #3 4..5 lost",
  ]
}

test "someone whom irssi shows returning from a split is the same connection" {
  rows = ["<bob> hi", "-!- Netsplit a.net <-> b.net quits: bob", "-!- Netsplit over, joins: bob"]
  expect stays_in(rows)[1..] == ["bob #1 0..1 split", "bob #1 2..3 lost"]
}

test "after a split that doesn't name everyone, only those who are seen again are present" {
  rows = ["[ ada] [ bob] [ cy] [ dee]", "-!- Netsplit a.b <-> c.d quits: bob, (+1 more)", "<cy> hi"]
  expect stays_in(rows) == [
    "ada #0 0..4 lost",
    "bob #1 0..1 split",
    "cy #2 0..2 lost",
    "dee #3 0..2 lost",
    "cy #4 3..4 lost",
  ]
}

test "a list of names corrects the room" {
  expect stays_in(["<bob> hi", "[ ada] [ cy]"])[1..] == ["bob #1 0..1 left", "cy #2 1..2 lost"]
}

test "the keeper stays one connection through renames and reconnections" {
  rows = [
    "-!- ada_ [a@h] has joined #fork",
    "-!- You're now known as chair",
    "<bob> hi",
    "-!- okafor [a@elsewhere] has joined #fork",
    "[ okafor]",
  ]
  expect stays_in(rows)
    == ["ada_ #0 0..1 renamed", "chair #0 1..3 lost", "bob #1 2..3 lost", "okafor #0 3..5 lost"]
}

test "someone who joins just before the keeper asks for names isn't the keeper" {
  rows = ["<ada> hi", "-!- ada_ [e@h] has joined #fork", "[ ada] [ ada_]"]
  expect stays_in(rows) == ["ada #0 0..3 lost", "ada_ #1 1..3 lost"]
}

test "a keeper who reconnects from their own address isn't whoever has taken their nickname" {
  rows = ["-!- ada [a@h] has joined #fork", "-!- ada_ [a@h] has joined #fork", "[ ada] [ ada_]"]
  expect stays_in(rows) == ["ada #0 0..1 lost", "ada_ #1 1..3 lost", "ada #2 2..3 lost"]
  expect keepers_in(rows) == ["ada", "ada_", "ada_"]
}

test "a keeper who is kicked loses sight of everyone" {
  expect stays_in(["<bob> out!", "-!- ada was kicked from #fork by bob [out]"])
    == ["ada #0 0..1 left", "bob #1 0..1 lost"]
}

test "everyone in a list of names is in the room, however its rows are cut and stamped" {
  (before, after) = each(("19:00", "19:00"), ("19:00", "19:01"), ("23:59:59", "00:00:00"))
  cells = ["[ ada]", "[ bob]", "[ cy]", "[ dee]"]
  width = each(1..=3)
  tick = each(0..4)
  rows = cells.chunks(width).list()
  text =
    List.filled_by(rows.size, at => "{if at < tick { before } else { after }} {rows[at].join(" ")}")
  view = replay(chat_log.parse("ada.log", text.join("\n") + "\n{after} <ada> hello"))
  expect view.stays.map(stay => "{stay.nick} {stay.ending}")
    == ["ada lost", "bob lost", "cy lost", "dee lost"]
}

test "a keeper who returns under another nickname is followed, wherever their old one is dropped" {
  nick = each("ada_", "okafor")
  reason = each("Ping timeout", "a.net b.net", "Killed (NickServ (GHOST command used))")
  takeover = each("*** Joins: ada (troll@t)", "*** troll is now known as ada")
  var rows: List<Text> = ["<{nick}> back now", "<troll> welcome", "<{nick}> +1"]
  dropped = each(0..=3)
  rows.insert(dropped, "*** Quits: ada (a@h) ({reason})")
  rows.insert(each(dropped + 1..=4), takeover)
  rows = ["<ada> hello", "<bob> hello", "*** Joins: {nick} (a@h)"] + rows + ["<ada> -1"]
  view = replay(chat_log.parse("ada.log", rows.map(row => "19:00 {row}").join("\n")))
  back = view.keeper_at(2)?.connection
  for entry in 2..rows.size {
    expect view.keeper_at(entry) is some(keeper)
      and keeper.nick == nick
      and keeper.connection == back
    expect view.holder("bob", entry) is none
  }

  taker = view.stays[view.holder("ada", rows.size - 1) else panic("someone spoke")]
  expect taker.connection != 0 and taker.connection != back
}

test "a keeper's second connection isn't their return, if the first goes on or ends the log" {
  rest = each(
    "<ada> still here",
    "*** Quits: ada (a@h) (bye)",
    "*** Parts: ada (a@h) ()\n19:00 *** Joins: ada (a@h)",
  )
  expect stays_in(["<ada> hello", "*** Joins: ada_ (a@h)", rest])[1].starts_with("ada_ #1")
}
