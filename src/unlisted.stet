// Files that were in a client's folder as the watch began, and left before the listing got to them.
// Decides whether a held file could be one of them.
//
// Unlike a fleeting file, one of these needn't have changed, and may be another client's by now.
import system
import ./observations { Client }
import ./probe { File }
import ./procfs { FileKey }
import ./stamps
import ./trees { Root, Source }

pub type UnlistedFiles {
  pub readonly began: Moment,
  fixed: Set<Text>,  // the roots and the folders above them, which are checked for moves anyway
  sources: Set<Source> = Set(),  // those that changed before their contents were known
  latecomers: Set<FileKey> = Set(),
}

pub fn UnlistedFiles.new(began: Moment, roots: [Root]) -> UnlistedFiles {
  UnlistedFiles { began, fixed: Set.of(roots.flat_map(root => folders_above("{root.path}/"))) }
}

// Leaves out "/", which can't be moved.
fn folders_above(path: Str) -> List<Text> {
  var folders = List<Text>(), rest = path.cut_last('/').0
  while rest.has('/') {
    folders.push(rest)
    rest = rest.cut_last('/').0
  }

  folders
}

pub fn UnlistedFiles.has_loss(self, source: Source) -> Bool { @sources.has(source) }

pub fn UnlistedFiles.add_loss(edit self, source: Source) { @sources.add(source) }

// Takes a file that's only a client's from when it was found, though it may have been before.
pub fn UnlistedFiles.add_latecomer(edit self, file: File) { @latecomers.add(file.key()) }

// Returns the folders of other clients than its owners that a file may have been in.
pub fn UnlistedFiles.origins_of(self, file: File, owners: [Client]) -> List<Root> {
  roots = @sources
    .filter(source => source.device == file.device and not owners.has(source.root.client))
    .map(source => source.root)
  if roots.is_empty() or @has_stayed_put(file) { [] } else { roots }
}

// Whether a file has had just this one path since the watch began.
fn UnlistedFiles.has_stayed_put(self, file: File) -> Bool {
  path = file.path else return false
  if file.has_other_names
      or stamps.may_be_after(file.changed, @began)
      or @latecomers.has(file.key()) {
    return false
  }

  for folder in folders_above(path) {
    if @fixed.has(folder) { break }
    metadata = probe.metadata_at(system.any_path(folder)) catch _ { return false }
    if stamps.may_be_after(metadata.changed, @began) { return false }
  }

  true
}
