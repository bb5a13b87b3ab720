// Remembers which files are locks or logs.
import ./observations { ClientFile, FileId, Holds, Look, Place }

// A file's kind only ever moves down this list. All three gather their writers' labels.
pub type Kind =
  | lock     // holds no material, so it gives a reader no label and gets no finding
  | log      // gets no finding
  | scratch  // any other file, including a client's

pub fn Kind.or_lower(self, other: Kind) -> Kind {
  if Int(self) < Int(other) { other } else { self }
}

pub type Kinds { pub readonly known: Map<FileId, Kind> = Map() }

pub fn Kinds.new() -> Kinds { Kinds {} }

pub fn Kinds.of(self, file: FileId) -> Kind { @known.get(file) else :scratch }

pub fn Kinds.is_lock(self, place: Place) -> Bool { place is :file(file) and @of(file) is :lock }

// A file is a lock only if nothing has said otherwise, and is scratch once anything has said so.
pub spec fn Kinds.after(self, file: FileId, kind: Kind) -> Kind {
  before = @known.get(file)
  if before == :scratch or kind is :scratch { return :scratch }
  if before == :log or kind is :log { :log } else { :lock }
}

// Takes the kind that a file's name or its owner calls for. Returns false if nothing changed.
pub fn Kinds.add(edit self, file: FileId, kind: Kind) -> ignorable Bool {
  claim result or identical(self, old self)
  claim every other: FileId {
    @known.get(other)
      == if other == file { some((old self).after(file, kind)) } else { (old @known).get(other) }
  }

  lowest = @known.get(file)?.or_lower(kind) else kind
  if @known.get(file) == lowest { return false }
  @known[file] = lowest
  true
}

// A client's file is never a lock or a log. Returns false if nothing changed.
pub fn Kinds.add_client_files(edit self, files: [ClientFile]) -> Bool {
  claim result or identical(self, old self)
  claim every file: FileId {
    @known.get(file)
      == if any held in files { held.file == file } {
        some(Kind.scratch)
      } else {
        (old @known).get(file)
      }
  }

  var is_news = false
  for held in files {
    if @add(held.file, :scratch) { is_news = true }
  }

  is_news
}

pub spec fn Kinds.lacks_just_lock_reads(self, part: Look, look: Look) -> Bool {
  part == Look { ..look, holds: Holds { ..look.holds, reads: part.holds.reads } }
    and every file: FileId {
      part.holds.reads.has(file) == (look.holds.reads.has(file) and @of(file) is not :lock)
    }
}

// Returns the part of a look that can move labels.
pub fn Kinds.without_lock_reads(self, look: Look) -> Look {
  claim @lacks_just_lock_reads(result, look)

  reads = look.holds.reads.filter(file => @of(file) is not :lock)
  Look { ..look, holds: Holds { ..look.holds, reads } }
}
