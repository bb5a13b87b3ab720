test "a stray could be a lost file unless it was seen first, or is on another disk" {
  (device, first_seen, could_be) = each((1, 4, false), (1, 5, true), (1, 9, true), (2, 9, false))
  var losses = Losses.new()
  losses.add_stray(Stray { device, first_seen })
  for came in [7, 5, 8] { losses.add_loss(Loss { folder: "/a", device: 1, came }) }
  losses.add_stray(Stray { device: 1, first_seen: 0 })
  expect losses.doubtful_folders().has("/a") == could_be
}

test "a file may have changed later than its time says" {
  since = Moment.from_ms(100_500)
  for (ms, may_have) in [
    (100_600, true),
    (100_490, true),
    (100_470, false),
    (99_000, true),
    (98_000, false),
  ] {
    expect may_have_changed(FileTime.of(Moment.from_ms(ms)), since) == may_have
  }

  expect may_have_changed(none, since)
}
