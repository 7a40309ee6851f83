import ./samples

test "a keeper's rename is shown with their old nickname, though their own log lacks it" {
  ada = "00 <ada> good evening\n01 -!- You're now known as chair"
  bob = "00 <ada> good evening\n01 -!- ada is now known as chair"
  expect write(samples.timeline_of([("ada", ada), ("bob", bob)]))
    .ends_with("1 2  ada is now chair\n")
  expect write(samples.timeline_of([("ada", ada)])).ends_with("1  ada is now chair\n")
}
