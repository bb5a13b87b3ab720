import ./samples { acme_file, file, fork, globex_file, look, process, scratch, template }

fn after(looks: [Look]) -> Labels {
  var labels = Labels.new()
  for line, each_look in looks { labels.add_look(each_look, line) }
  labels
}

test "a label passes through a scratch file, after its writer has let go of everything" {
  labels = after([
    look(10, 1, reads: [acme_file]),
    look(20, 1, writes: [scratch]),
    look(30, 1),
    look(40, 2, reads: [scratch]),
  ])

  expect labels.chain(process(2), "acme").map(step => (step.place, step.seen.at))
    == [(process(1), 10), (file(scratch), 20), (process(2), 40)]
  expect labels.chain(process(2), "globex").is_empty()
}

test "a reader that came before the writer gets nothing" {
  labels = after([
    look(10, 1, reads: [acme_file]),
    look(20, 2, reads: [scratch]),
    look(30, 1, writes: [scratch]),
  ])

  expect labels.has(file(scratch), "acme") and not labels.has(process(2), "acme")
}

test "a file that was written before its writer had the label stays clean" {
  labels = after([look(10, 1, writes: [scratch]), look(20, 1, reads: [acme_file])])
  expect not labels.has(file(scratch), "acme")
}

test "one look doesn't show which file came first, and a second one does" {
  both = look(10, 1, reads: [acme_file], writes: [scratch])
  expect not after([both]).has(file(scratch), "acme")
  expect after([both, both]).has(file(scratch), "acme")
}

test "a template that is only read carries nothing" {
  first = look(10, 1, reads: [acme_file, template])
  second = look(10, 2, reads: [globex_file, template])
  labels = after([first, second, first, second])
  expect not labels.steps.has(file(template))
  expect not labels.has(process(1), "globex") and not labels.has(process(2), "acme")
}

test "a process that can only write a file gets nothing from it" {
  first = look(10, 1, reads: [acme_file], writes: [scratch])
  labels = after([first, first, look(20, 2, writes: [scratch])])
  expect not labels.has(process(2), "acme")
}

test "a child inherits what its parent had when it started, even if it's found later" {
  var labels = after([look(10, 1, reads: [acme_file]), look(30, 1, reads: [globex_file])])
  labels.add_fork(fork(20, parent: 1, child: 2), 2)
  labels.add_fork(fork(20, parent: 2, child: 3), 3)
  labels.add_look(look(40, 3, reads: [samples.initech_file]), 4)

  expect labels.chain(process(3), "acme").map(step => step.place)
    == [process(1), process(2), process(3)]
  expect not labels.has(process(2), "globex") and not labels.has(process(2), "initech")
}

test "a look is news only if it moves a label" {
  var labels = Labels.new()
  both = look(10, 1, reads: [acme_file], writes: [scratch])
  expect labels.add_look(both, 1) and labels.add_look(both, 2) and not labels.add_look(both, 3)
}
