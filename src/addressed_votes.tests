// Votes that are addressed to the chair, such as "ada: +1".
import ./minutes
import ./rules { Meaning }
import ./samples
import ./simulation/comparison { expect_true_meeting, rebuilt }
import ./simulation/network { Network, Setup }

// The chair comes to be known as "gavel" and "ada_", and never uses "ada_phone", which is listed.
fn meaning_of(message: Str) -> Meaning {
  rows = """
    00 *** Joins: ada (a@h)
    01 <bob> {message}
    02 *** Joins: ada_ (a@h)
    03 *** ada is now known as gavel
    04 *** Joins: ada2 (stranger@h)
    """
  samples.meeting_of([("ada", rows)]).remarks(0).first()?.meaning else :talk
}

test meaning_of {
  "ada: +1"            => :vote(:yes)
  "ADA,  nay!"         => :vote(:no)
  "ada_phone: +0 meh"  => :vote(:abstain)
  "gavel: +1"          => :vote(:yes)
  "ada_, +1"           => :vote(:yes)
  "ada: aye, I think"  => :unclear_vote
  "+1, ada"            => :vote(:yes)
  "#motion: Adjourn"   => :motion("Adjourn")
  "ada: #motion Leave" => :talk
  "ada: #close"        => :talk
  "ada: #chair"        => :talk
  "ada: I'd say +1"    => :talk
  "ada:+1"             => :talk
  "ada +1"             => :talk
  "ada:, +1"           => :talk
  "ada2: +1"           => :talk
  "cy: +1"             => :talk
}

test "a vote may be addressed to a chair from when they first sit" {
  rows = """
    00 [ ada] [ bob] [ cy]
    00 *** bob is now known as tea
    01 <cy> {each("tea", "bob_phone")}: +1
    02 <ada> #chair tea
    03 <cy> ada: +1
    03 <cy> tea: +1
    04 <tea> #chair cy
    05 <cy> bob_phone: +1
    05 <cy> dee: +1
    """
  votes =
    samples.meeting_of([("ada", rows)]).remarks(0).filter(remark => remark.meaning is :vote(_))
  expect votes.map(vote => vote.place.entry) == [4, 5, 7]
}

test "votes that are addressed to the chair are counted or reported like any others" (
  seed: u64,
  has_chairs_log: Bool,
) {
  expect_true_meeting(seed, Setup { has_chairs_log, vote_prefixes: ["ada: ", "Ada, ", ""] })
}

test "addressing the votes to the chair changes nothing in the minutes, however hard the logs" (
  seed: u64,
  has_chairs_log: Bool,
  irssi_shows_seconds: Bool,
) {
  bare = Setup { has_chairs_log, irssi_shows_seconds, max_lag: 10, keepers_disconnect: true }
  addressed = Setup { ..bare, vote_prefixes: [each("ada: ", "Ada, ")] }
  expect minutes.write(rebuilt(Network.run(seed, 120, addressed)))
    == minutes.write(rebuilt(Network.run(seed, 120, bare)))
}
