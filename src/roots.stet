// Checks that each client's folder stays where the policy found it. inotify reports no mount, and
// no change to a link or a folder on the way to one.
import io
import ./doubts { Doubts }
import ./policy { Policy }
import ./procfs
import ./trees { Root, Trees }
import ./waypoints { Waypoints }

pub type Roots {
  pub readonly all: List<Root>,
  waypoints: Waypoints,
  mounts: List<u8>? = none,  // as /proc last listed them
}

pub fn Roots.new(policy: Policy, take waypoints: Waypoints) -> Roots {
  Roots { all: outermost_roots(policy), waypoints }
}

// A client may list one of their folders twice, or one inside another.
fn outermost_roots(policy: Policy) -> List<Root> {
  var roots = List<Root>()
  for client, paths in policy.clients {
    for path in Set.of(paths) {
      if not paths.any(other => path.starts_with("{other}/")) { roots.push(Root { client, path }) }
    }
  }

  roots
}

// Adds each root to the trees, as one of their tops.
pub fn Roots.watch(edit self, edit trees: Trees, edit doubts: Doubts) {
  @check_mounts(edit doubts)
  for root in @all {
    top = trees.add_root(root) catch e {
      doubts.lose_track(root, e.unquoted())
      continue
    }

    doubts.check_watched(trees.folders[top])
  }
}

const moved = "it was moved or removed"

pub fn Roots.lose_top(
  edit self,
  top: Int,
  edit trees: Trees,
  edit doubts: Doubts,
  reason: Str = moved,
) {
  doubts.lose_track(trees.folders[top].root, reason)
  @waypoints.add_move(trees.folders[top].path)
  trees.forget(top)
}

pub fn Roots.lose_all(self, reason: Str, edit doubts: Doubts) {
  for root in @all { doubts.lose_track(root, reason) }
}

pub fn Roots.check(edit self, edit trees: Trees, edit doubts: Doubts) {
  @check_tops(edit trees, edit doubts)
  @check_mounts(edit doubts)
  @check_paths(edit doubts)
}

fn Roots.check_tops(edit self, edit trees: Trees, edit doubts: Doubts) {
  for top in trees.tops.keys() {
    is_in_place = trees.folders[top].is_in_place() catch e {
      @lose_top(top, edit trees, edit doubts, e.unquoted())
      continue
    }

    if not is_in_place { @lose_top(top, edit trees, edit doubts) }
  }
}

fn Roots.check_mounts(edit self, edit doubts: Doubts) {
  mounts = io.read("/proc/self/mounts") catch e { return @lose_all(e.unquoted(), edit doubts) }
  before = replace(edit @mounts, mounts) else return
  if mounts == before { return }
  for root in @all {
    if procfs.mounts_in(mounts, root.path) != procfs.mounts_in(before, root.path) {
      doubts.lose_track(root, "a file system was mounted or unmounted there")
    }
  }
}

fn Roots.check_paths(edit self, edit doubts: Doubts) {
  for path in @waypoints.check() {
    is_direct = path.written == path.folder.path
    reason = if is_direct { moved } else { "{path.written} may have come to lead elsewhere" }
    doubts.lose_track(path.folder, reason)
  }
}
