// Tells holding two clients' files at once from holding them in turn, for one process.
import ./observations { Citation, Client, ClientFile, FileId, Holds }
import ./policy { Conflict }

pub data Sighting { file: FileId, seen: Citation }

// One look showed a file of each client. A look takes time, so the process may have let go of one
// and opened the other meanwhile. It held them at once if the next look, `again`, shows both too.
pub data Overlap { first: FileId, second: FileId, seen: Citation, again: Citation? }

pub type Custody {
  pub readonly holds: Holds,     // what the latest look showed
  pub readonly since: Citation,  // the look at which that last changed
  pub readonly first_held: Map<Client, Sighting> = Map(),
  pub readonly overlaps: Map<Conflict, Overlap> = Map(),
}
  claim every held in @holds.client_files { @first_held.has(held.client) }

pub fn Custody.new(since: Citation) -> Custody { Custody { holds: Holds {}, since } }

fn file_of(files: [ClientFile], client: Str) -> FileId? {
  files.first_where(held => held.client == client)?.file
}

// Returns a file of each side of the conflict, if both have one.
fn files_of(files: [ClientFile], conflict: Conflict) -> (FileId, FileId)? {
  (try file_of(files, conflict.first), try file_of(files, conflict.second))
}

pub fn Custody.held_at_once(self, conflict: Conflict) -> Bool {
  @overlaps.get(conflict) is some(overlap) and overlap.again is not none
}

spec fn has_both(files: [ClientFile], conflict: Conflict) -> Bool {
  (any held in files { held.client == conflict.first })
    and any held in files { held.client == conflict.second }
}

// Whether a file of each side was in both looks.
pub spec fn kept_both(before: [ClientFile], after: [ClientFile], conflict: Conflict) -> Bool {
  (any held in after { held.client == conflict.first and before.has(held) })
    and any held in after { held.client == conflict.second and before.has(held) }
}

spec fn Overlap.is_in(self, files: [ClientFile], conflict: Conflict) -> Bool {
  (any held in files { held.file == @first and held.client == conflict.first })
    and any held in files { held.file == @second and held.client == conflict.second }
}

// Whether a new overlap cites just the looks that show its two files: this one, or the last two.
pub spec fn Custody.shows(
  self,
  overlap: Overlap,
  conflict: Conflict,
  files: [ClientFile],
  seen: Citation,
) -> Bool {
  overlap.is_in(files, conflict)
    and if overlap.again is some(again) {
      again == seen and overlap.seen == @since and overlap.is_in(@holds.client_files, conflict)
    } else {
      overlap.seen == seen
    }
}

// `kept` are the files of this look that the one before showed too. Returns true if it's news.
fn Custody.add_overlap(
  edit self,
  conflict: Conflict,
  files: [ClientFile],
  kept: [ClientFile],
  seen: Citation,
) -> Bool {
  proved require every held in kept { files.has(held) and @holds.client_files.has(held) }
  claim result or identical(self, old self)
  claim if @overlaps.get(conflict) is some(overlap) {
    overlap == (old self).overlaps.get(conflict) or (old self).shows(overlap, conflict, files, seen)
  }

  claim @held_at_once(conflict) == ((old self).held_at_once(conflict) or has_both(kept, conflict))
  claim @overlaps.has(conflict)
    == ((old self).overlaps.has(conflict) or has_both(kept, conflict) or has_both(files, conflict))
  claim every other: Conflict {
    other == conflict or @overlaps.get(other) == (old self).overlaps.get(other)
  }

  if @held_at_once(conflict) { return false }
  if files_of(kept, conflict) is some((first, second)) {
    @overlaps[conflict] = Overlap { first, second, seen: @since, again: seen }
    return true
  }

  if @overlaps.has(conflict) { return false }
  (first, second) = files_of(files, conflict) else return false
  @overlaps[conflict] = Overlap { first, second, seen, again: none }
  true
}

// Returns false if the look changed nothing here.
pub fn Custody.add_look(
  edit self,
  holds: Holds,
  seen: Citation,
  conflicts: Set<Conflict>,
) -> ignorable Bool {
  claim result or identical(self, old self)
  claim @holds == holds
  claim @since == if holds == old @holds { old @since } else { seen }

  claim every client: Text {
    @first_held.has(client) == ((old self).first_held.has(client) or holds.has_client(client))
  }

  // What's cited is either as it was, or is shown by this look.
  claim every client, sighting in @first_held {
    sighting == (old self).first_held.get(client)
      or (sighting.seen == seen and holds.has_file(sighting.file, client))
  }

  claim every conflict, overlap in @overlaps {
    overlap == (old self).overlaps.get(conflict)
      or (old self).shows(overlap, conflict, holds.client_files, seen)
  }

  claim every conflict in conflicts {
    @held_at_once(conflict)
      == ((old self).held_at_once(conflict)
        or kept_both((old self).holds.client_files, holds.client_files, conflict))
  }

  claim every conflict in conflicts {
    @overlaps.has(conflict)
      == ((old self).overlaps.has(conflict) or has_both(holds.client_files, conflict))
  }

  files = holds.client_files
  var is_news = false
  if files.any(held => held.client != files[0].client) {
    before = Set.of(@holds.client_files)
    kept = files.filter(held => before.has(held))
    for conflict in conflicts {
      invariant every other in conflicts {
        spec is_done = not _rest.has(other)
        @held_at_once(other)
            == ((old self).held_at_once(other) or (is_done and has_both(kept, other)))
          and @overlaps.has(other)
            == ((old self).overlaps.has(other) or (is_done and has_both(files, other)))
      }

      if @add_overlap(conflict, files, kept, seen) { is_news = true }
    }
  }

  if holds == @holds { return is_news }
  for held in files {
    if not @first_held.has(held.client) {
      @first_held[held.client] = Sighting { file: held.file, seen }
    }
  }

  @holds = holds
  @since = seen
  true
}
