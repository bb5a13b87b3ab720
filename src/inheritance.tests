import ./samples { acme_file, look, scratch }

// Process 1 has started 3, which has started 4, both surely by time 100. Process 2 is no relation.
fn family() -> Inheritance {
  var inheritance = Inheritance.new()
  for root in [1, 2] { _ = inheritance.add_process(ProcessId(root), none, 0, 0) }
  for (parent, child) in [(1, 3), (3, 4)] {
    _ = inheritance.add_process(ProcessId(child), ProcessId(parent), 100, 100)
  }

  inheritance
}

// Returns the processes that inherit a label, if each look takes 5 microseconds.
fn Inheritance.heirs(edit self, looks: [Look]) -> List<Int> {
  var heirs = List<Int>()
  for each_look in looks {
    for fork in @add_look(each_look, each_look.at - 5) { heirs.push(Int(fork.child)) }
  }

  heirs
}

fn heirs(looks: [Look]) -> List<Int> {
  var inheritance = family()
  inheritance.heirs(looks)
}

test "a look only shows a parent without a label if it began after the child had surely started" {
  holding = look(200, 1, reads: [acme_file])
  expect heirs([look(104, 1), holding]) == [3, 4]
  expect heirs([look(105, 1), holding]).is_empty()
}

test "a look that couldn't see everything doesn't show a parent without a label" {
  var inheritance = family()
  _ = inheritance.add_look(look(150, 1), none)
  expect inheritance.heirs([look(200, 1, reads: [acme_file])]) == [3, 4]
}

test "a grandchild inherits what its parent was born with, whenever that was looked at" {
  expect heirs([look(150, 3), look(200, 1, reads: [acme_file])]) == [3, 4]
}

test "a label that's on its way through a file is inherited, unless some look rules that out" {
  reading = look(150, 1, reads: [scratch])
  writing = look(160, 2, reads: [acme_file], writes: [scratch])
  handover = [writing, writing, look(200, 1, reads: [scratch])]
  expect heirs([reading] + handover) == [3, 4]

  without = each(look(140, 1), look(140, 2, writes: [scratch]), look(140, 2, reads: [acme_file]))
  expect heirs([without, reading] + handover).is_empty()
}

test "a look that couldn't see everything doesn't show that a file had been let go" {
  reading = look(150, 1, reads: [scratch])
  writing = look(150, 2, reads: [acme_file], writes: [scratch])
  var inheritance = family()
  _ = inheritance.heirs([reading, writing])
  _ = inheritance.add_look(look(160, each(1, 2)), none)
  expect inheritance.heirs([Look { ..writing, at: 170 }, Look { ..reading, at: 200 }]) == [3, 4]
}

test "a label is inherited if any of its routes may have come first" {
  reading = look(150, 1, reads: [scratch])
  holding = look(155, 1, reads: [scratch, acme_file])
  writing = look(160, 2, reads: [acme_file], writes: [scratch])
  expect heirs([reading, holding, writing, writing, Look { ..holding, at: 200 }]) == [3, 4]
}

test "a parent that has a label at its first look passes it on, though its writer is younger" {
  var inheritance = family()
  _ = inheritance.add_process(ProcessId(5), none, 150, 150)
  writing = look(160, 5, reads: [acme_file], writes: [scratch])
  expect inheritance.heirs([writing, writing, look(200, 1, reads: [scratch])]) == [3, 4]
}
