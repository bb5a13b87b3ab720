test starting_interval {
  10ms, 1ms   => 10ms
  10ms, 100ms => 200ms
  10ms, 810ms => 910ms
  10ms, 2s    => 4s
  1m, 2s      => 1m
}
