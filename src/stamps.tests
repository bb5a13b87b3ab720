test "a file may have changed later than its time says" {
  since = earliest(Moment.from_ms(100_500))
  for (ms, may_have) in [
    (100_600, true),
    (100_490, true),
    (100_470, false),
    (99_000, true),
    (98_000, false),
  ] {
    expect may_be_after(FileTime.of(Moment.from_ms(ms)), since) == may_have
  }

  expect may_be_after(none, since)
}
