import ./samples

// Each change, and then each attempt that failed, with the line that it cites.
fn rulings_in(logs: [(Str, Str)]) -> List<Text> {
  found = samples.meeting_of(logs)
  changes = found.chairs.changes.map(change => {
    "{found.name(change.from)} to {found.name(change.to)} {found.timeline.cite(change.place)}"
  })

  changes + found.failed_attempts.map(failed => {
    "{failed.obstacle.describe()} {found.timeline.cite(failed.remark.place)}"
  })
}

fn Obstacle.describe(self) -> Text {
  match self {
    :no_right => "no right"
    :no_such_member(nick) => "no {nick}"
  }
}

const start = "00 [ ada] [ bob] [ cy] [ dee] [ eve]\n00 <ada> good evening\n"

test "only the sitting chair hands over" {
  rows = start + "01 <ada> #chair cy\n02 <ada> #chair dee\n03 <bob> #chair dee\n04 <cy> #chair DEE!"
  expect rulings_in([("ada", rows)])
    == ["Ada to Cy ada.log:3", "Cy to Dee ada.log:6", "no right ada.log:4", "no right ada.log:5"]
}

test "a chair who names themself does nothing" {
  words = each("#chair", "#chair ada", "#chair ada_phone")
  expect rulings_in([("ada", start + "01 *** Joins: ada_phone (a@h)\n02 <ada> {words}")]) == []
}

test "a nickname names whoever is using it in the room" {
  (rows, expected) = each(
    ("01 *** cy is now known as tea\n01 *** dee is now known as cy", "Ada to Dee"),
    ("01 *** cy is now known as tea\n01 *** Joins: cy (stranger@h)", "no cy"),
    ("01 *** cy is now known as tea\n01 <tea> brb", "no cy"),
    ("01 *** Quits: cy (c@h) (a.net b.net)\n01 <dee> oh", "no cy"),
    ("01 *** Quits: cy (c@h) (bye)\n01 *** Joins: cy (c@h)", "Ada to Cy"),
  )
  expect rulings_in([("ada", start + rows + "\n02 <ada> #chair cy")]) == ["{expected} ada.log:5"]
}

test "the chair can't be handed to someone whom a split had taken, though nobody had noticed" {
  ada = start + "02 <ada> #chair cy\n03 *** Quits: cy (c@h) (a.net b.net)"
  cy = start + "03 *** Quits: ada (a@h) (a.net b.net)"
  expect rulings_in([("ada", ada), ("cy", cy)]) == ["no cy ada.log:3"]
}

test "a line is judged once, and cites the first given log, in whatever order they were aligned" {
  early = "00 <ada> good evening"
  late = "01 [ ada] [ cy] [ dee]\n02 <dee> #chair\n03 <ada> #chair cy"
  expect rulings_in([("eve", early), ("dee", late), ("ada", "{early}\n{late}")])
    == ["Ada to Cy dee.log:3", "no right dee.log:2"]
}

test "a stranger on the far side doesn't hide the chair's handover, by typing the same" {
  ada = start + "01 *** Quits: eve (e@h) (a.net b.net)\n03 <ada> #chair cy"
  eve = start + "01 *** Quits: ada (a@h) (a.net b.net)\n02 *** Joins: ada (x@h)\n03 <ada> #chair cy"
  expect rulings_in([("eve", eve), ("ada", ada)]) == ["Ada to Cy ada.log:4", "no right eve.log:5"]
}
