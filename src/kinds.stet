// Remembers which files are locks or logs.
import ./observations { ClientFile, FileId, Holds, Look, Place }

// A file's kind only ever moves down this list. All three gather their writers' labels.
pub type Kind =
  | lock     // holds no material, so it gives a reader no label and gets no finding
  | log      // gets no finding
  | scratch  // any other file, including a client's

pub fn Kind.or_lower(self, other: Kind) -> Kind {
  if Int(self) < Int(other) { other } else { self }
}

pub type Kinds { pub readonly known: Map<FileId, Kind> = Map() }

pub fn Kinds.new() -> Kinds { Kinds {} }

pub fn Kinds.of(self, file: FileId) -> Kind { @known.get(file) else :scratch }

pub fn Kinds.is_lock(self, place: Place) -> Bool { place is :file(file) and @of(file) is :lock }

// Takes the kind that a file's name or its owner calls for. Returns false if nothing changed.
pub fn Kinds.add(edit self, file: FileId, kind: Kind) -> ignorable Bool {
  lowest = @known.get(file)?.or_lower(kind) else kind
  if @known.get(file) == lowest { return false }
  @known[file] = lowest
  true
}

// A client's file is never a lock or a log. Returns false if nothing changed.
pub fn Kinds.add_client_files(edit self, files: [ClientFile]) -> Bool {
  var is_news = false
  for held in files {
    if @add(held.file, :scratch) { is_news = true }
  }

  is_news
}

// Returns the part of a look that can move labels.
pub fn Kinds.without_lock_reads(self, look: Look) -> Look {
  reads = look.holds.reads.filter(file => @of(file) is not :lock)
  Look { ..look, holds: Holds { ..look.holds, reads } }
}
