test "a stray could be a lost file unless it was seen first, or is on another disk" {
  (device, first_seen, could_be) = each((1, 4, false), (1, 5, true), (1, 9, true), (2, 9, false))
  var files = FleetingFiles.new()
  files.add_stray(Stray { device, first_seen })
  for came in [7, 5, 8] { files.add_loss(Loss { folder: "/a", device: 1, came }) }
  files.add_stray(Stray { device: 1, first_seen: 0 })
  expect files.doubtful_folders().has("/a") == could_be
}
