fn rules_of(text: Str) -> Rules {
  parse("rules", text, roll.parse("members", "Ada: ada\nBob: bob\nCy: cy\nDee: dee"))
}

test "the quorum is a number or a share of the members" {
  expect rules_of("chair: bob\nquorum: 2") is Rules { chair: 1, quorum: 2, .. }
  expect rules_of("chair: Ada\nquorum: more than 1/2").quorum == 3
  expect rules_of("chair: Ada\nquorum: at least 1/2").quorum == 2
}

test "the chair and the quorum have no default" {
  expect rules_of(each("chair: Ada", "quorum: 2")) fails Problem { line_number: none, .. }
}

test "the deputy is optional, and is named as the chair is" {
  expect rules_of("chair: Ada\nquorum: 2").deputy is none
  expect rules_of("chair: Ada\ndeputy: cy\nquorum: 2").deputy == 2
}

test "a handover word of the rules' own replaces the usual one" {
  agreed = rules_of("chair: Ada\nquorum: 2\nhandover: !gavel, !pass")
  expect agreed.meaning(each("!gavel cy", "!pass cy")) == :handover("cy")
  expect agreed.meaning("#chair cy") is :talk
}

test "a member may hold several proxies, and both are named as the chair is" {
  expect rules_of("chair: Ada\nquorum: 2").proxies.holders.is_empty()
  holders = rules_of("Proxy: dee->BOB\nchair: Ada\nproxy: Ada  ->  Bob\nquorum: 2").proxies.holders
  expect holders.size == 2 and holders[3] == 1 and holders[0] == 1
}

test "nobody gives two proxies, or both gives and holds one, in either order" {
  (second, message) = each(
    ("Dee -> Bob", "Dee gives two proxies"),
    ("dee -> Cy", "Dee gives two proxies"),
    ("Cy -> Dee", "Dee both gives and holds a proxy"),
    ("Bob -> Cy", "Bob both gives and holds a proxy"),
  )
  expect rules_of("chair: Ada\nquorum: 2\nproxy: Dee -> Bob\nproxy: {second}") fails Problem {
    file: "rules",
    line_number: 4,
    message,
  }
}

test "a wrong rule is refused at its line" {
  wrong = each(
    "chair: Eve\nquorum: 2",
    "deputy: Eve\nchair: Ada\nquorum: 2",
    "deputy:\nchair: Ada\nquorum: 2",
    "handover: +1\nchair: Ada\nquorum: 2",
    "quorum: 0\nchair: Ada",
    "quorum: 5\nchair: Ada",
    "quorum: at least 1/0\nchair: Ada",
    "quorom: 2\nchair: Ada",
    "majority: more than 1/1\nchair: Ada\nquorum: 2",
    "majority: 2/3\nchair: Ada\nquorum: 2",
    "no: +1\nchair: Ada\nquorum: 2",
    "yes: !\nchair: Ada\nquorum: 2",
    "yes:\nchair: Ada\nquorum: 2",
    "proxy:\nchair: Ada\nquorum: 2",
    "proxy: Dee Bob\nchair: Ada\nquorum: 2",
    "proxy: Dee ->\nchair: Ada\nquorum: 2",
    "proxy: -> Bob\nchair: Ada\nquorum: 2",
    "proxy: Eve -> Bob\nchair: Ada\nquorum: 2",
    "proxy: Dee -> Bob -> Cy\nchair: Ada\nquorum: 2",
    "proxy: Dee -> dee\nchair: Ada\nquorum: 2",
    "title: again\nchair: Ada\nquorum: 2",
  )
  expect rules_of("title: Test\n{wrong}") fails Problem { line_number: 2, .. }
}

fn meaning_of(message: Str) -> Meaning {
  rules_of("chair: Ada\nquorum: 2\nno: -1, no\nopen: !vote, #motion").meaning(message)
}

test meaning_of {
  "#motion  Adopt it" => :motion("Adopt it")
  "!vote: Adopt it"   => :motion("Adopt it")
  "#close"            => :close
  "#chair"            => :handover(none)
  "#Chair!"           => :handover(none)
  "#chair !"          => :handover(none)
  "#chair:  Bob"      => :handover("Bob")
  "#chair bob, ta"    => :handover("bob")
  "#chair b_.!:;"     => :handover("b_")
  "#chairs bob"       => :talk
  "+1"                => :vote(:yes)
  "+1, gladly"        => :vote(:yes)
  "Aye!"              => :vote(:yes)
  "no"                => :vote(:no)
  "+0"                => :vote(:abstain)
  "no idea"           => :unclear_vote
  "nay"               => :talk
  "+10"               => :talk
  "+1?"               => :talk
  "I'd say +1"        => :talk
  ""                  => :talk
}
