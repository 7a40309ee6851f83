fn times(text: Str) -> List<Int> { parse("ada.log", text).entries.map(entry => entry.time) }

test "a log is named after its keeper" {
  expect parse("ada.phone.log", "19:00 <bob> hi").keeper == "ada"
  expect parse("#fork.log", "19:00 <bob> hi") fails Problem { line_number: none, .. }
}

test "time carries on past midnight, with or without dates" {
  expect times("23:59 <a> x\n--- Day changed Sun Jan 10 2027\n00:01 <a> y") == [86_340, 86_460]
  expect times("2027-12-31 23:59:00\ta\tx\n2028-01-01 00:01:00\ta\ty") == [86_340, 86_460]
}

test "a line that's stamped a little early keeps its place, and a clock that's put back is refused" {
  expect times("[00:00:10] <a> x\n[23:59:58] <a> y") == [10, 10]
  expect times("02:59 <a> x\n02:00 <a> y") fails Problem { line_number: 2, .. }
}

test "the rows of a list of names are one entry" {
  log = parse("ada.log", "--- Log opened\n19:00 [Users #fork]\n19:00 [@ada] [ bob]\n19:00 [ cy]")
  expect log.entries.map(entry => entry.event) == [:listed(["ada", "bob", "cy"])]
  expect log.entries[0].line_number == 3
}

test "unreadable lines are noted, and a file with nothing else is refused" {
  expect parse("ada.log", "19:00 <a> x\r\n\r\nsee below\r\n").unreadable == [3]
  expect parse("ada.log", each("", "see below", "--- Log opened")) fails Problem { .. }
}

test clock_time {
  -1     => "23:59:59"
  90_061 => "01:01:01"
}

test "a list of names is one entry, though the clock ticks between its rows" {
  log = parse("ada.log", "19:00 [@ada] [ bob]\n19:01 [ cy]")
  expect log.entries.map(entry => entry.event) == [:listed(["ada", "bob", "cy"])]
}
