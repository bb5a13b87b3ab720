// Notices when a path in the policy stops leading to the client's folder that it led to.
//
// It checks each link and folder on the way. Resolving the path again would miss a switch that was
// undone before the next sample.
import file_details
import io
import system { FileTime }
import unix { Metadata }
import ./policy { Folders }
import ./probe
import ./stamps
import ./trees { Root }

// An absolute path with the policy's links still in it, and the folder that it led to.
pub data PolicyPath { written: Text, folder: Root }

type Waypoint {
  metadata: Metadata,  // as of the last check
  is_watched: Bool,    // it's a client's outermost folder, whose moves inotify reports
  paths: List<PolicyPath> = [],
}

pub type Waypoints {
  paths: List<PolicyPath>,
  points: Map<Text, Waypoint> = Map(),  // by a name that has no link above it
  astray: Set<PolicyPath> = Set(),
}

pub fn Waypoints.new(paths: [PolicyPath], folders: Folders, began: Moment) -> Waypoints {
  var waypoints = Waypoints { paths }
  for path in paths {
    var steps = List<(Text, Metadata)>()
    _ = walk(path.written, edit steps) catch _ {
      waypoints.astray.add(path)
      continue
    }

    for (name, metadata) in steps {
      if metadata.kind is :link and metadata.changed > FileTime.of(began) {
        waypoints.astray.add(path)
      }

      is_watched = folders.owner(name) is not none and folders.owner(name.cut_last('/').0) is none
      point = Waypoint { metadata, is_watched }
      waypoints.points.get_or_insert(name, point).paths.push(path)
    }
  }

  waypoints
}

const max_links = 40  // as in Linux

// Resolves an absolute path, and adds each link and folder that it passes. The root is "".
fn walk(path: Str, edit steps: List<(Text, Metadata)>) -> Text {
  var folder = ""
  for part in path.split('/') {
    match part {
      "" | "." => {}
      ".." => folder = folder.cut_last('/').0
      else => folder = enter(folder, part, edit steps)
    }
  }

  folder
}

fn enter(folder: Str, part: Str, edit steps: List<(Text, Metadata)>) -> Text {
  name = "{folder}/{part}"
  path = system.any_path(name)

  // What's in /proc has no lasting inode or times, and Stet can't read the links there.
  if name.starts_with("/proc/") { return io.real_path(path).trim_suffix("/") }
  metadata = metadata_of(name)
  steps.push((name, metadata))
  if metadata.kind is not :link { return name }
  if steps.count(step => step.1.kind is :link) > max_links { fail io.error(path, :link) }
  target = system.decode_file_name(file_details.link_target(path))
  walk(if target.starts_with("/") { target } else { "{folder}/{target}" }, edit steps)
}

fn metadata_of(name: Str) -> Metadata {
  path = system.any_path(name)
  file_details.metadata(path, follow: false) else fail io.error(path, :missing)
}

// Takes a folder that was seen to move.
pub fn Waypoints.add_move(edit self, folder: Str) {
  if @points.get(folder) is some(point) { @astray.extend(point.paths) }
}

// Returns the paths that may have led anywhere else since the watch began.
pub fn Waypoints.check(edit self) -> List<PolicyPath> {
  for name, edit point in @points {
    if not (point.has_stayed(name) catch _ { false }) { @astray.extend(point.paths) }
  }

  for path in @paths {
    if path.written == path.folder.path { continue }
    leads_there = (io.real_path(system.any_path(path.written)) == path.folder.path) catch _ {
      false
    }

    if not leads_there { @astray.add(path) }
  }

  @astray.keys()
}

fn Waypoint.has_stayed(edit self, name: Str) -> Bool {
  now = metadata_of(name)
  before = replace(edit @metadata, now)
  if not now.is_same_file(before) or now.kind != before.kind { return false }
  if now.changed == before.changed { return true }

  // A new link may have been given the old one's inode.
  now.kind is :folder and (@is_watched or not looks_renamed(name, now))
}

// A rename changes a folder without modifying it, and modifies the one that it's in.
fn looks_renamed(name: Str, folder: Metadata) -> Bool {
  changed = folder.changed.moment()
  if changed == folder.modified.moment() { return false }

  // A lookup can fall between Linux's updates of the two times.
  if metadata_of(name).modified != folder.modified { return false }
  above = probe.metadata_at(system.any_path("{name.cut_last('/').0}/"))
  stamps.may_be_after(above.modified, stamps.earliest(changed))
}
