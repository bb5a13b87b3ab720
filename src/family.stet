// Keeps track of which processes belong to the workload.
import ./observations { ProcessId }
import ./procfs { Status }

pub data Member { id: ProcessId, status: Status }

// What `update` noticed. A process's parent is unknown if it's a root or an orphan.
pub type Change = joined(member: Member, parent: ProcessId?) | renamed(Member)

pub type Family {
  pub readonly members: Map<Int, Member> = Map(),  // by pid
  ended_leaders: Set<Int> = Set(),                 // the pids of past members whose sessions go on
  count: Size = 0,
}

pub fn Family.new() -> Family { Family {} }

fn Family.join(edit self, status: Status, parent: ProcessId? = none) -> Change {
  member = Member { id: ProcessId(@count), status }
  @count += 1
  @members[status.pid] = member
  :joined(member, parent)
}

// Begins with the processes that the user named. One that descends from another joins as its
// parent's child, so that it can inherit.
pub fn Family.join_roots(edit self, roots: Set<Int>, running: Map<Int, Status>) -> List<Change> {
  var changes = List<Change>()
  for pid in roots {
    status = running[pid]
    if not descends_from(status, roots, running) { changes.push(@join(status)) }
  }

  changes + @add_descendants(running)
}

fn descends_from(status: Status, pids: Set<Int>, running: Map<Int, Status>) -> Bool {
  var child = status
  for _ in 0..running.size {  // Pids that were reused during the listing could make a cycle.
    parent = running.get(child.parent) else break
    if parent.started > child.started { break }
    if pids.has(parent.pid) { return true }
    child = parent
  }

  false
}

// Takes the status of every process on the machine. A parent's change comes before its child's.
pub fn Family.update(edit self, running: Map<Int, Status>) -> List<Change> {
  // A pid that has been reused is a stranger's, and so are its children.
  @members.retain((pid, member) => {
    not (running.get(pid) is some(status) and status.started != member.status.started)
  })

  @ended_leaders.retain(pid => not running.has(pid))

  var changes = List<Change>()
  for pid, edit member in @members {
    status = running.get(pid) else continue
    is_renamed = status.command != member.status.command
    member.status = status
    if is_renamed { changes.push(:renamed(member)) }
  }

  // A parent that ended while the processes were being listed still brings in its children.
  changes.append(@add_descendants(running))
  @forget_ended(running)
  changes
}

// Linux doesn't reuse a pid while it still names a session.
fn Family.forget_ended(edit self, running: Map<Int, Status>) {
  @ended_leaders.extend(@members.keys().filter(pid => not running.has(pid)))
  @ended_leaders = @ended_leaders.intersection(Set.of(running.map((_, status) => status.session)))
  @members.retain((pid, _) => running.has(pid))
}

fn Family.add_descendants(edit self, running: Map<Int, Status>) -> List<Change> {
  var changes = List<Change>(), strangers = running.values()
  loop {
    strangers.retain(status => not @members.has(status.pid))
    children = strangers.filter(status => @elder(status.parent, status) is not none)
    joining = if children.is_empty() {
      strangers.filter(status => @is_orphan(status, running))
    } else {
      children
    }

    if joining.is_empty() { return changes }
    for status in joining { changes.push(@join(status, @elder(status.parent, status))) }
  }
}

// An orphan is given a new parent, but stays in its session. All of a session's processes descend
// from its leader, whose pid it has.
fn Family.is_orphan(self, status: Status, running: Map<Int, Status>) -> Bool {
  (@elder(status.session, status) is not none or @ended_leaders.has(status.session))
    and running.get(status.parent)?.session != status.session
}

// Returns the member that has this pid, unless it's too young to be an ancestor.
fn Family.elder(self, pid: Int, of: Status) -> ProcessId? {
  member = try @members.get(pid)
  if member.status.started <= of.started { member.id } else { none }
}
