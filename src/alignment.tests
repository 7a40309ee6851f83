fn aligned(texts: [Str]) -> Timeline { align(texts.map(text => chat_log.parse("ada.log", text))) }

// Each line, and then the numbers of the logs that saw it.
fn outline(timeline: Timeline) -> List<Text> {
  timeline.lines.map(line => {
    seen_by = line.places.map(place => "{place.log}").sorted().join("")
    "{timeline.entry(line.places[0]).event.describe()} {seen_by}"
  })
}

test "logs in different time zones align, across midnight" {
  timeline = aligned([
    "[23:59:00] <a> good evening\n[00:01:00] <b> +1\n[00:02:00] <a> the end",
    "[08:59:30] <a> good evening\n[09:00:30] <c> hello?\n[09:02:30] <a> the end",
  ])
  expect chat_log.clock_time(timeline.fits[1].offset) == "14:59:30"
  expect outline(timeline) == ["<a> good evening 01", "<c> hello? 1", "<b> +1 0", "<a> the end 01"]
}

test "a repeated line is paired with the one at the same time" {
  both = "[19:00:00] <a> good evening\n[19:01:00] <b> +1\n[19:01:40] <b> +1"
  second = "[19:00:00] <a> good evening\n[19:01:41] <b> +1"
  expect outline(aligned([both, second]))[1..] == ["<b> +1 0", "<b> +1 01"]
  expect outline(aligned([second, both]))[1..] == ["<b> +1 1", "<b> +1 01"]
}

test "the same word at different times is two lines, and sets no clock" {
  timeline = aligned(["19:00 <b> +1", "19:30 <b> +1"])
  expect timeline.fits[1] == Fit { is_guess: true }
  expect outline(timeline) == ["<b> +1 0", "<b> +1 1"]
}

test "the same word on either side of a heal is two lines, but lag alone doesn't part them" {
  split = "[19:00:00] <a> good evening\n[19:00:10] *** Quits: c (c@h) (a.net b.net)\n"
  late = "[19:00:00] <a> good evening\n[19:01:30] <b> +1"
  expect aligned([split + "[19:00:20] <b> +1\n[19:01:00] *** Joins: c (c@h)", late]).lines.size == 5
  expect aligned([split + "[19:00:20] <b> +1\n[19:01:00] *** Joins: d (d@h)", late]).lines.size == 4
}

test "a word beside a heal is one line, if a log that lags has both of them late" {
  split = "[19:00:00] <a> good evening\n[19:00:10] *** Quits: c (c@h) (a.net b.net)\n"
  (first, second) = each(("<b> +1", "*** Joins: c (c@h)"), ("*** Joins: c (c@h)", "<b> +1"))
  prompt = "{split}[19:01:00] {first}\n[19:01:01] {second}"
  late = "{split}[19:01:20] {first}\n[19:01:21] {second}"
  expect aligned([prompt, late]).lines.size == 4 and aligned([late, prompt]).lines.size == 4
}

test "lines that lag has swapped are still shared" {
  timeline = aligned([
    "19:00 <a> good evening\n19:01 <a> #close\n19:01 <b> +1",
    "19:00 <a> good evening\n19:01 <b> +1\n19:01 <a> #close",
  ])
  expect timeline.lines.size == 3 and timeline.lines.all(line => line.places.size == 2)
}

test "a log is aligned through one that's given after it" {
  timeline =
    aligned(["19:00 <a> part one", "23:00 <a> part two", "09:00 <a> part one\n10:00 <a> part two"])
  expect timeline.fits[1] == Fit { offset: -3 * 3600 }
}

test "a clock that jumps is noticed" {
  var steady = "", jumping = ""
  for minute in 10..18 {
    steady.add("01:{minute} <a> point {minute}\n")
    jumping.add("0{if minute < 15 { 1 } else { 2 }}:{minute} <a> point {minute}\n")
  }

  expect aligned([steady, jumping]).fits[1] == Fit { disagrees_from: 5 }
}

type Word = yes | no | maybe_so
data Remark { word: Word, pause: u8, in_first: Bool, in_second: Bool }

test "every entry is in exactly one line, with the same words" (remarks: List<Remark>) {
  var texts: List<Text> = ["00:00 <a> good evening\n", "00:00 <a> good evening\n"], now = 0
  for remark in remarks {
    now += remark.pause
    row = "[{chat_log.clock_time(now)}] <b> {remark.word.name.replace("_", " ")}\n"
    if remark.in_first { texts[0].add(row) }
    if remark.in_second { texts[1].add(row) }
  }

  timeline = aligned([texts[0], texts[1]])
  expect timeline.lines.sum(line => line.places.size) == timeline.logs.sum(log => log.entries.size)
  for position, line in timeline.lines {
    for place in line.places {
      expect timeline.position(place) == position
      expect timeline.entry_in(place.log, position) == place.entry
      expect timeline.entry(place).event == timeline.entry(line.places[0]).event
    }
  }
}

test "a sentence is one line in any log that was listening all along, however long a link stalls" (
  delay: Stall,
  is_late_first: Bool,
) {
  start = "[19:00:00] <a> good evening\n[19:00:01] <b> hello all\n"
  prompt = "{start}[19:01:00] <a> next item"
  late = "{start}[{chat_log.clock_time(19 * 3600 + 60 + delay)}] <a> next item"
  expect aligned(if is_late_first { [late, prompt] } else { [prompt, late] }).lines.size == 3
}

// A link that's silent for any longer is dropped.
type Stall = Int where 0 <= it <= 300

test "minutes later, a sentence is a repeat if that log may have missed the first" {
  start = "[19:00:00] <a> good evening\n[19:00:01] <b> hello all\n"
  away = each(
    "",
    "{start}--- Log closed\n",
    "{start}[19:00:30] *** Quits: a (a@h) (a.net b.net)\n[19:02:00] *** Joins: a (a@h)\n",
  )
  end = "[19:09:00] <a> good night\n[19:09:01] <b> sleep well"
  (prompt, late) =
    ("{start}[19:01:00] <a> next item\n{end}", "{away}[19:04:00] <a> next item\n{end}")
  lines = outline(aligned(each([prompt[..], late[..]], [late[..], prompt[..]])))
  expect lines.count(line => line.contains("next item")) == 2
}

// A vote in one file, which has a sentence of the chair's somewhere after the motion.
data Sitting { words: List<Vote>, sentence_at: u8, pace: Pace }
type Vote = aye | nay
type Pace = Int where 1 <= it <= 20

fn Sitting.text(self, start: Int, motion: Str, sentence: Str) -> Text {
  var rows: List<Text> = ["<a> #motion {motion}"]
  for at, word in @words.first_items(10) { rows.push("<m{at}> {word}") }
  rows.push("<a> #close")
  rows.insert(1 + Int(@sentence_at) % rows.size, "<a> {sentence}")
  List
    .filled_by(rows.size, at => "[{chat_log.clock_time(start + at * @pace)}] {rows[at]}")
    .join("\n")
}

test "logs of different votes are aligned as if a sentence that each has were reworded" (
  first: Sitting,
  second: Sitting,
  pause: u16,
) {
  start = 23 * 3600
  early = first.text(start, "one", "please vote")
  late = second.text(start + 300 + Int(pause) / 2, "two", "please vote")
  (one, other) = each((early[..], late[..]), (late[..], early[..]))
  repeated = aligned([one, other])
  reworded = aligned([one, other.replace("please vote", "vote now")])
  expect repeated.fits == reworded.fits and repeated.positions == reworded.positions
}

test "logs that really share one sentence are lined up by it, whatever their clocks say" (
  sitting: Sitting,
  error: u16,
) {
  // One may begin at the sentence and end at any line, or a split may follow it unnoticed.
  whole = sitting.text(0, "one", "please vote")
  rows = sitting.text(Int(error), "one", "please vote").lines().map(row => "{row}")
  from = rows.find_where(row => row.ends_with("please vote")) else panic("it's there")
  later = chat_log.clock_time(Int(error) + 280)
  end = each("", "\n[{later}] <b> anyone there?\n[{later}] *** Quits: a (a@h) (a.net b.net)")
  part = rows[from..each(from + 1..=rows.size)].join("\n") + end
  expect aligned([whole, part]).fits[1] == Fit { offset: -Int(error) }
}

test "two repeated sentences don't line up two votes, and nor does one within two minutes" {
  (start, end) = each(("00:10", "\n00:11 <a> thank you"), ("00:00:30", ""))
  timeline = aligned([
    "23:59 <a> #motion one\n23:59 <a> please vote\n23:59:10 <a> thank you",
    "{start} <a> #motion two\n{start} <a> please vote{end}",
  ])
  expect timeline.fits[1].is_guess and timeline.lines.all(line => line.places.size == 1)
}

test "a repeated sentence gives way to a shared one" {
  first = "19:00 <a> #motion one\n19:01 <b> too soon\n19:02 <a> #close\n19:30 <a> good night"
  rows = "20:20 <c> hello?\n20:21 <b> too soon\n20:25 -!- Netsplit over, joins: a"
  expect aligned([first, rows + "\n20:30 <a> good night"]).fits[1] == Fit { offset: -3600 }
}
