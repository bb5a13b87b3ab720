import random
import ./procfs { Ticks }

fn status(pid: Int, parent: Int, started: Ticks, session: Int = 1, command: Str = "a") -> Status {
  Status { pid, command, parent, session, started, is_exiting: false, threads: 1 }
}

const root: Status = Status {
  pid: 10,
  command: "a",
  parent: 1,
  session: 10,
  started: 100,
  is_exiting: false,
  threads: 1,
}

fn family_of_root() -> Family {
  var family = Family.new()
  _ = family.join(root)
  family
}

// Returns each pid that joined, with its parent's number in the family.
fn joins_in(changes: [Change]) -> List<(Int, Int?)> {
  changes.filter_map(change => {
    :joined(member, parent) = change else return none
    (member.status.pid, parent.map(id => Int(id)))
  })
}

fn Family.joins(edit self, running: [Status]) -> List<(Int, Int?)> {
  joins_in(@update(Map.of(running, status => (status.pid, status))))
}

test "descendants join after their parents, though pids wrap round" {
  var family = family_of_root()
  running = [status(1, 0, 0), status(5, 20, 101), root, status(11, 1, 101), status(20, 10, 101)]
  expect family.joins(running) == [(20, 0), (5, 1)]
  expect family.joins(running).is_empty()
}

test "a named process that descends from another joins as its parent's child" {
  var family = Family.new()
  running = [status(1, 0, 0), status(5, 20, 100), root, status(20, 10, 100), status(30, 1, 100)]
  changes = family.join_roots(Set.of([5, 30, 10]), Map.of(running, status => (status.pid, status)))
  expect joins_in(changes) == [(30, none), (10, none), (20, 1), (5, 2)]
}

test "a member stays after its parent has gone" {
  var family = family_of_root()
  expect family.joins([status(11, 10, 101)]) == [(11, 0)]
  expect family.joins([status(11, 1, 101), status(12, 11, 102)]) == [(12, 1)]
  expect family.members.keys() == [11, 12]
}

test "a reused pid isn't the process that had it before" {
  var family = family_of_root()
  expect family.joins([root, status(11, 10, 101)]) == [(11, 0)]
  expect family.joins([root, status(11, 10, 150)]) == [(11, 0)]
  expect Int(family.members[11].id) == 2

  expect family.joins([status(10, 1, 200), status(12, 10, 201)]).is_empty()
  expect family.members.is_empty()
}

test "an orphan is found by its session, and its own children by their parent" {
  var family = family_of_root()
  running = [root, status(3, 12, 101, session: 10), status(12, 1, 101, session: 10)]
  expect family.joins(running) == [(12, none), (3, 1)]
}

test "a process that runs another program is renamed" {
  var family = family_of_root()
  changes = family.update(Map.of_pairs([(10, Status { ..root, command: "b" })]))
  expect changes is [:renamed(member)] and member.status.command == "b"
}

// The rest checks the family against a generated machine, on which processes start, end and lead
// sessions of their own. It has few pids, so they're soon reused.

type Life { status: Status, is_workload: Bool, is_member: Bool = false }

type Machine {
  rng: random.Rng,
  lives: Map<Int, Life> = Map.of_pairs([
    (1, Life { status: status(1, 0, 0), is_workload: false }),
    (10, Life { status: root, is_workload: true, is_member: true }),
  ]),
  members_sessions: Set<Int> = Set.of([10]),  // the pids of members, while anything has them
  taken: Set<Int> = Set.of([1, 10]),          // no pid is freed and reused between two samples
  tick: Ticks = 100,
}

fn Machine.act(edit self) {
  @tick += @rng.below(2)
  pid = @lives.keys()[@rng.below(@lives.size)]
  Life { status: actor, is_workload, .. } = copy @lives[pid]
  match @rng.below(6) {
    0 if pid != 1 => @lives[pid].status.session = pid
    1 | 2 if pid != 1 => {
      _ = @lives.swap_remove(pid)
      for _, edit life in @lives {
        if life.status.parent == pid { life.status.parent = 1 }
      }
    }
    else => {
      child = 2 + @rng.below(16)
      if @taken.has(child) { return }
      @taken.add(child)
      @lives[child] = Life { status: status(child, pid, @tick, actor.session), is_workload }
    }
  }
}

// A process can be told to be the workload's by its parent, or by whoever began its session.
fn Machine.sample(edit self) -> Map<Int, Status> {
  for _ in 0..@lives.size {
    for pid in @lives.keys() {
      status = copy @lives[pid].status
      if @lives.get(status.parent)?.is_member == true or @members_sessions.has(status.session) {
        @lives[pid].is_member = true
        @members_sessions.add(pid)
      }
    }
  }

  @taken = Set.of(@lives.keys() + @lives.map((_, life) => life.status.session))
  @members_sessions = @members_sessions.intersection(@taken)
  Map.of(@lives.values(), life => (life.status.pid, life.status))
}

test "each process that can be traced to the workload is a member, and no stranger" (seed: u64) {
  var machine = Machine { rng: random.new(seed) }, family = family_of_root()
  for _ in 0..30 {
    for _ in 0..machine.rng.below(6) { machine.act() }
    _ = family.update(machine.sample())
    for pid, life in machine.lives {
      expect family.members.has(pid) == life.is_member
      expect life.is_workload or not family.members.has(pid)
    }
  }
}
