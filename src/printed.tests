// Reads printed minutes back, for tests.

// Joins each long line that was wrapped.
pub fn unwrapped(page: Str) -> Text { page.replace("\n      ", " ") }

// The lines under a motion's heading, unwrapped and without their indentation.
pub fn motion_section(page: Str, wording: Str) -> List<Text>? {
  whole = unwrapped(page)
  rest = try whole.cut_text(": {wording}\n").1
  rest.cut_text("\n\n").0.lines().map(line => "{line.trim()}")
}

// Expects a motion's section to list these voters, given each voting word.
pub fn expect_voters(section: [Text], voters: fn(Str) -> List<Text>) {
  for (heading, word) in [("For", "+1"), ("Against", "-1"), ("Abstained", "+0")] {
    names = voters(word)
    list = if names.is_empty() { ": none" } else { " ({names.size}): {names.join(", ")}" }
    expect section.any(line => line == "{heading}{list}")
  }
}
