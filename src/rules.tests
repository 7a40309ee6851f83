fn rules_of(text: Str) -> Rules {
  parse("rules", text, roll.parse("members", "Ada: ada\nBob: bob\nCy: cy\nDee: dee"))
}

test "the quorum is a number or a share of the members" {
  expect rules_of("chair: bob\nquorum: 2") is Rules { chair: 1, quorum: 2, .. }
  expect rules_of("chair: Ada\nquorum: more than 1/2").quorum == 3
  expect rules_of("chair: Ada\nquorum: at least 1/2").quorum == 2
}

test "the chair and the quorum have no default" {
  expect rules_of(each("chair: Ada", "quorum: 2")) fails Problem { line_number: none, .. }
}

test "a wrong rule is refused at its line" {
  wrong = each(
    "chair: Eve\nquorum: 2",
    "quorum: 0\nchair: Ada",
    "quorum: 5\nchair: Ada",
    "quorum: at least 1/0\nchair: Ada",
    "quorom: 2\nchair: Ada",
    "majority: more than 1/1\nchair: Ada\nquorum: 2",
    "majority: 2/3\nchair: Ada\nquorum: 2",
    "no: +1\nchair: Ada\nquorum: 2",
    "yes: !\nchair: Ada\nquorum: 2",
    "yes:\nchair: Ada\nquorum: 2",
    "title: again\nchair: Ada\nquorum: 2",
  )
  expect rules_of("title: Test\n{wrong}") fails Problem { line_number: 2, .. }
}

fn meaning_of(message: Str) -> Meaning {
  rules_of("chair: Ada\nquorum: 2\nno: -1, no\nopen: !vote, #motion").meaning(message)
}

test meaning_of {
  "#motion  Adopt it" => :motion("Adopt it")
  "!vote: Adopt it"   => :motion("Adopt it")
  "#close"            => :close
  "+1"                => :vote(:yes)
  "+1, gladly"        => :vote(:yes)
  "Aye!"              => :vote(:yes)
  "no"                => :vote(:no)
  "+0"                => :vote(:abstain)
  "no idea"           => :unclear_vote
  "nay"               => :talk
  "+10"               => :talk
  "+1?"               => :talk
  "I'd say +1"        => :talk
  ""                  => :talk
}
