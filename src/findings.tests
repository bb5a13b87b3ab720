import ./samples {
  acme_file, file, fork, globex_file, initech_file, look, other_acme_file, process, scratch,
  template,
}

fn after(looks: [Look]) -> Tracker {
  var tracker = Tracker.new(Set.of([Conflict { first: "acme", second: "globex" }]))
  for line, each_look in looks { tracker.add_look(each_look, line) }
  tracker
}

fn meetings(tracker: Tracker) -> List<(Place, Meeting)> {
  tracker.findings().map(finding => (finding.place, finding.meeting))
}

test "two files that stay open together were held at once" {
  tracker = after([
    look(10, 1, reads: [acme_file]),
    look(20, 1, reads: [acme_file, globex_file]),
    look(30, 1, reads: [template, globex_file, acme_file]),
    look(40, 1),
  ])

  expect meetings(tracker) == [(process(1), :at_once(Citation { at: 30, line: 2 }))]
  expect tracker.findings()[0].first.map(step => step.seen.at) == [20]
}

test "a worker that lets go first holds them in turn" {
  tracker = after([look(10, 1, reads: [acme_file]), look(20, 1, reads: [globex_file])])
  expect meetings(tracker) == [(process(1), :in_turn)]
}

test "a look that may have caught a handover is neither" {
  both = look(20, 1, reads: [acme_file, globex_file])
  next = each(look(30, 1, reads: [globex_file]), look(30, 1, reads: [other_acme_file, globex_file]))
  expect meetings(after([both, next])) == [(process(1), :in_one_look)]
  expect meetings(after([both, look(30, 1), both])) == [(process(1), :in_one_look)]
}

test "clients that don't conflict may share a worker" {
  both = look(10, 1, reads: [acme_file, initech_file])
  expect after([both, both]).findings().is_empty()
}

test "a label is carried on by a worker of a client that conflicts with nobody" {
  tracker = after([
    look(10, 1, reads: [acme_file]),
    look(20, 1, writes: [scratch]),
    look(30, 2, reads: [scratch, initech_file]),
    look(40, 2, writes: [initech_file]),
    look(50, 3, reads: [initech_file, globex_file]),
  ])

  expect meetings(tracker) == [(process(3), :carried)]
  expect tracker.findings()[0].first.map(step => step.place)
    == [process(1), file(scratch), process(2), file(initech_file), process(3)]
}

test "labels meet in a child, and not in its parent" {
  var tracker = after([look(10, 1, reads: [acme_file])])
  tracker.add_fork(fork(20, parent: 1, child: 2), 1)
  tracker.add_look(look(30, 2, reads: [globex_file]), 2)
  expect meetings(tracker) == [(process(2), :carried)]
}

test "labels meet in a file that both workers can write, though neither reads it" {
  first = look(10, 1, reads: [acme_file], writes: [scratch])
  second = look(10, 2, reads: [globex_file], writes: [scratch])
  expect meetings(after([first, second, first, second])) == [(file(scratch), :in_file)]
}

test "a label that's written to the other client's file meets that file's own" {
  tracker = after([look(10, 1, reads: [acme_file]), look(20, 1, writes: [globex_file])])
  expect meetings(tracker) == [(process(1), :in_turn), (file(globex_file), :in_file)]
}
