import ./samples

test "a meeting with no motions says so" {
  expect write(samples.meeting_of([("ada", "00 <ada> hello")]))
    .ends_with("no motion put by the chair.\n")
}

test "the deputy is named under the chair" {
  expect write(samples.meeting_of([("ada", "00 <ada> hello")]))
    .contains("\n  Chair: Ada\n  Deputy: Bob\n  Quorum")
}

test "the proxies are listed after the majority, in the membership list's order" {
  found = samples.meeting_of([("ada", "00 <ada> hello")], "proxy: Eve -> Ada\nproxy: Cy -> Bob")
  expect write(found).contains("against\n  Proxies (2): Cy (by Bob), Eve (by Ada)\n\nLOGS")
}

test "a motion can't send codes to the terminal, or pass for a result" {
  rows = "00 <ada> #motion \u{1b}[2J{"x".repeat(64)} Result: CARRIED"
  text = write(samples.meeting_of([("ada", rows)]))
  expect not text.has('\u{1b}') and not text.contains("\n  Result: CARRIED")
  expect text.contains("\n  Result: UNKNOWN, since no log shows the chair closing the vote\n")
}

test clock_error {
  0                 => "its clock agrees"
  -3 * 3600 - 7     => "its clock is 03:00:07 ahead"
  86_400 + 5 * 3600 => "its clock is 05:00:00 behind"
}

test "a vote by proxy is marked, and a giver's own vote isn't" {
  rows = "00 [ ada] [ bob] [ cy]\n01 <ada> #motion A\n02 <bob> +1\n02 <cy> -1\n03 <ada> #close"
  found = samples.meeting_of([("ada", rows)], "proxy: Cy -> Bob\nproxy: Dee -> Bob")
  expect write(found).contains("\n  For (2): Bob, Dee (by Bob)\n  Against (1): Cy\n")
}

test "a silent giver is in the quorum by proxy, or in person if the holder isn't there" {
  (names, toward) = each(("[ bob]", "(3): Ada, Bob, Cy (by Bob)"), ("[ dee]", "(3): Ada, Cy, Dee"))
  rows = "00 [ ada] [ cy] {names}\n01 <ada> #motion A\n03 <ada> #close"
  expect write(samples.meeting_of([("ada", rows)], "proxy: Cy -> Bob"))
    .contains("\n  Toward the quorum of 3 {toward}\n")
}
