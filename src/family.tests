fn status(pid: Int, parent: Int, started: Size, session: Int = 1, command: Str = "a") -> Status {
  Status { pid, command, parent, session, started, is_exiting: false, threads: 1 }
}

const root: Status = Status {
  pid: 10,
  command: "a",
  parent: 1,
  session: 10,
  started: 100,
  is_exiting: false,
  threads: 1,
}

fn family_of_root() -> Family {
  var family = Family.new()
  _ = family.join(root)
  family
}

// Returns each pid that joined, with its parent's number in the family.
fn joins_in(changes: [Change]) -> List<(Int, Int?)> {
  changes.filter_map(change => {
    :joined(member, parent) = change else return none
    (member.status.pid, parent.map(id => Int(id)))
  })
}

fn Family.joins(edit self, running: [Status]) -> List<(Int, Int?)> {
  joins_in(@update(Map.of(running, status => (status.pid, status))))
}

test "descendants join after their parents, though pids wrap round" {
  var family = family_of_root()
  running = [status(1, 0, 0), status(5, 20, 101), root, status(11, 1, 101), status(20, 10, 101)]
  expect family.joins(running) == [(20, 0), (5, 1)]
  expect family.joins(running).is_empty()
}

test "a named process that descends from another joins as its parent's child" {
  var family = Family.new()
  running = [status(1, 0, 0), status(5, 20, 100), root, status(20, 10, 100), status(30, 1, 100)]
  changes = family.join_roots(Set.of([5, 30, 10]), Map.of(running, status => (status.pid, status)))
  expect joins_in(changes) == [(30, none), (10, none), (20, 1), (5, 2)]
}

test "a member stays after its parent has gone" {
  var family = family_of_root()
  expect family.joins([status(11, 10, 101)]) == [(11, 0)]
  expect family.joins([status(11, 1, 101), status(12, 11, 102)]) == [(12, 1)]
  expect family.members.keys() == [11, 12]
}

test "a reused pid isn't the process that had it before" {
  var family = family_of_root()
  expect family.joins([root, status(11, 10, 101)]) == [(11, 0)]
  expect family.joins([root, status(11, 10, 150)]) == [(11, 0)]
  expect Int(family.members[11].id) == 2

  expect family.joins([status(10, 1, 200), status(12, 10, 201)]).is_empty()
  expect family.members.is_empty()
}

test "an orphan is found by its session, and its own children by their parent" {
  var family = family_of_root()
  running = [root, status(3, 12, 101, session: 10), status(12, 1, 101, session: 10)]
  expect family.joins(running) == [(12, none), (3, 1)]
}

test "a process that runs another program is renamed" {
  var family = family_of_root()
  changes = family.update(Map.of_pairs([(10, Status { ..root, command: "b" })]))
  expect changes is [:renamed(member)] and member.status.command == "b"
}
