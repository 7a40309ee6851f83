import ./samples

// Who in the first log was cut off before it noticed, and from which entry.
fn cut_off_in(logs: [(Str, Str)]) -> List<Text> {
  samples.meeting_of(logs).views[0].stays.filter_map(stay => "{stay.nick} {try stay.cut_off}")
}

const start = "00 [ ada] [ bob] [ cy] [ dee]\n00 <ada> good evening\n"
const vote = "01 <ada> #motion A\n02 <ada> +1\n03 <ada> #close\n"
const late_split = "04 -!- Netsplit a.net <-> b.net quits: bob, cy\n"

test "a split began at the first line that the other side's log lacks" {
  far = each(
    "04 -!- Netsplit b.net <-> a.net quits: ada, dee",
    "00 -!- Netsplit b.net <-> a.net quits: ada, dee",
    "02 <cy> quiet, isn't it?",
  )
  expect cut_off_in([("ada", start + vote + late_split), ("bob", start + far)]) == ["bob 2", "cy 2"]
}

test "a log that just ends, or that stays on this side, moves nothing" {
  near = start + vote + late_split
  expect cut_off_in([("ada", near), ("bob", start)]) == []
  expect cut_off_in([("ada", near), ("dee", near)]) == []
  expect cut_off_in([("ada", near), ("bob", start + vote + "04 <cy> hello?")]) == []
}

test "a keeper's ping timeout moves only that keeper" {
  near = start + vote + "04 *** Quits: bob (b@h) (Ping timeout)"
  expect cut_off_in([("ada", near), ("bob", start + "05 *** Joins: bob (b@h)")]) == ["bob 2"]
}

test "those who were still heard were still there" {
  near = start + "01 <ada> #motion A\n02 <cy> +1\n03 <ada> #close\n" + late_split
  expect cut_off_in([("ada", near), ("bob", start + "02 <bob> hello?")]) == ["bob 2", "cy 4"]
}

test "a chair who types into a dead connection is alone" {
  near = start + vote + "04 *** Joins: ada (a@h)"
  far = start + "03 *** Quits: ada (a@h) (Ping timeout)"
  expect cut_off_in([("ada", near), ("bob", far)]) == ["bob 2", "cy 2", "dee 2"]
}

test "a split counts even if the log ends before it's noticed" {
  far = start + "04 -!- Netsplit b.net <-> a.net quits: ada"
  expect cut_off_in([("ada", start + vote), ("bob", far)]) == ["bob 2", "cy 2", "dee 2"]
}

test "a split is listed once for each side" {
  near = start + vote + late_split
  far = start + "04 -!- Netsplit b.net <-> a.net quits: ada, dee"
  found = samples.meeting_of([("ada", near), ("dee", near), ("bob", far)])
  expect list(found.timeline, found.views).map(split => (split.lost.join(" "), split.began?.entry))
    == [("bob cy", 2), ("ada dee", none)]
}

test "a split that follows a heal, with no shared line between, is dated from the heal" {
  near = start
    + """
      00 *** Quits: bob (b@h) (a.net b.net)
      01 *** Joins: bob (b@h)

      """
    + vote
    + "04 *** Quits: bob (b@h) (a.net b.net)"
  healed = start + "00 *** Quits: ada (a@h) (b.net a.net)\n01 *** Joins: ada (a@h)\n"
  expect cut_off_in([("ada", near), ("bob", healed + "04 *** Quits: ada (a@h) (b.net a.net)")])
    == ["bob 4"]
}

test "a log that ends at a heal says nothing about the next split" {
  near = start + "00 -!- Netsplit a.net <-> b.net quits: bob\n01 -!- Netsplit over, joins: bob\n"
  far = start + "00 -!- Netsplit b.net <-> a.net quits: ada\n01 -!- Netsplit over, joins: ada"
  expect cut_off_in([
    ("ada", near + vote + "30 -!- Netsplit a.net <-> b.net quits: bob"),
    ("bob", far),
  ]) == []
}

test "a log that just ends moves nothing, though its seconds make it look later" {
  ada = start + "00 <ada> and welcome\n00 <ada> one more thing\n00 <ada> #motion A\n03 <ada> #close"
  bob = "00:05 [ ada] [ bob]\n00:05 <ada> good evening\n00:06 <ada> and welcome\n00:50 <ada> one more thing"
  expect cut_off_in([("ada", ada), ("bob", bob)]) == []
}

test "when two splits are noticed together, each person is dated by the log from their own part" {
  everyone = "00 [ ada] [ bob] [ cy] [ dee] [ eve]\n00 <ada> good evening\n"
  heard = "01 <ada> #motion A\n02 <cy> +1\n"
  split = "04 -!- Netsplit a.net <-> b.net quits:"
  expect cut_off_in([
    ("ada", "{everyone}{heard}03 <ada> #close\n{split} bob, cy, dee, eve"),
    ("bob", "{everyone}{split} ada, cy, eve"),
    ("cy", "{everyone}{heard}{split} ada, bob, dee"),
  ]) == ["bob 2", "cy 4", "dee 2", "eve 4"]
}

test "a newcomer who joins just after a heal isn't part of it" {
  start_up = "00:00 [ ada] [ bob]\n00:00 <ada> good evening\n"
  near = "00:10 *** Quits: bob (b@h) (a.net b.net)\n01:00 *** Joins: bob (b@h)\n01:10 *** Joins: cy (c@h)\n"
  far = "00:10 *** Quits: ada (a@h) (b.net a.net)\n01:00 *** Joins: ada (a@h)\n"
  expect cut_off_in([
    ("ada", "{start_up}{near}02:00 *** Quits: bob (b@h) (a.net b.net)"),
    ("bob", "{start_up}{far}02:00 *** Quits: ada (a@h) (b.net a.net)"),
  ]) == ["bob 4"]
}
