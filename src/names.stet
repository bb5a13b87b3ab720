// Decides when the recording has to name a file.
import ./observations { FileId, ProcessId }
import ./probe { File }
import ./recording { FileName }

// What one descriptor or mapping says of a file's name.
pub data Mention {
  id: FileId,
  file: read File,
  is_first: Bool,    // the file has only just been numbered
  loses_name: Bool,  // it has no name here, and mustn't keep the one that it had
}

pub type Names {
  latest: List<Text?> = [],  // by the files' numbers
  // The changes of name that each process has caused, while it still holds the files by those
  // names. It doesn't cause them again, or two hard links would take turns in the recording for
  // ever.
  renames: Map<ProcessId, Set<(FileId, Text)>> = Map(),
}

pub fn Names.new() -> Names { Names {} }

// Returns a new file's number.
pub fn Names.add(edit self, take found_at: Text?) -> FileId {
  @latest.push(found_at)
  FileId(@latest.size - 1)
}

pub fn Names.of(self, id: FileId) -> Str? { @latest[Int(id)] }

// Takes one look's files, and returns the names that have to be recorded before it.
pub fn Names.update(edit self, process: ProcessId, mentions: [Mention]) -> List<FileName> {
  // Only a mapping shows a removed file's name. Recording it as unnamed first would make it
  // scratch.
  named =
    Set.of(mentions.filter(mention => mention.file.path is not none).map(mention => mention.id))
  earlier = @renames.swap_remove(process) else Set()
  var renames = Set<(FileId, Text)>(), names = List<FileName>()
  for mention in mentions {
    Mention { id, file, is_first, .. } = mention
    is_renamed = @rename(mention, earlier, edit renames)
    path = @latest[Int(id)]
    if (is_first or is_renamed) and (path is not none or not named.has(id)) {
      names.push(FileName { file: id, path, device: file.device, inode: file.inode })
    }
  }

  if not renames.is_empty() { @renames[process] = renames }
  names
}

// Returns true if the name changed. `earlier` are the renames of the process's previous look.
fn Names.rename(
  edit self,
  mention: Mention,
  earlier: Set<(FileId, Text)>,
  edit renames: Set<(FileId, Text)>,
) -> Bool {
  id = mention.id
  edit name = @latest[Int(id)]
  if mention.loses_name { return name.take() is not none }

  path = mention.file.path else return false
  is_repeat = earlier.has((id, path)) or renames.has((id, path))
  is_renamed = name != path and not is_repeat
  if is_repeat or (is_renamed and not mention.is_first) { renames.add((id, path)) }
  if is_renamed { name = path }
  is_renamed
}
