// Gathers the reasons why the files of a client's folder may not all be known.
//
// Either the checker lost track of the folder, or a file may have left it unidentified and a worker
// held one that could be it.
import ./catalog { Identified }
import ./fleeting { FleetingFiles, Loss, Stray }
import ./stamps
import ./trees { Folder, Root }
import ./unlisted { UnlistedFiles }
import ./visits { Visit }

pub data Doubt { folder: Text, problem: Text }

pub type Doubts {
  pub readonly began: Moment,
  untracked: Map<Text, Text> = Map(),        // the roots that it lost track of, and why
  pub readonly unreadable: List<Text> = [],  // what the listing couldn't read, and why
  pub unlisted: UnlistedFiles,
  fleeting: FleetingFiles = FleetingFiles.new(),
}
  claim @unreadable.is_empty() or any folder: Text { @untracked.has(folder) }

pub fn Doubts.new(began: Moment, roots: [Root]) -> Doubts {
  Doubts { began, unlisted: UnlistedFiles.new(began, roots) }
}

pub fn Doubts.lose_track(edit self, root: Root, reason: Str) {
  claim @has(root.path)

  if not @untracked.has(root.path) { @untracked[root.path] = reason }
}

// Takes a folder that has just been added to the trees.
pub fn Doubts.check_watched(edit self, folder: Folder) {
  if folder.refusal is some(reason) { @lose_track(folder.root, reason) }
}

pub fn Doubts.add_unreadable(edit self, root: Root, reason: Str) {
  @lose_track(root, reason)
  @unreadable.push(reason)
}

// Takes the visits of something that may have left before it was identified.
pub fn Doubts.lose(edit self, visits: [Visit]) {
  for Visit { source, origin } in visits {
    match origin {
      :listed => @unlisted.add_loss(source)
      :came(period) => {
        loss = Loss { folder: source.root.path, device: source.device, came: period.number }
        @fleeting.add_loss(loss)
      }
    }
  }
}

// Takes the files that a process held, any of which could be one that left a client's folder.
pub fn Doubts.add_held(edit self, held: Identified) {
  for (file, first_seen) in held.unowned {
    if stamps.may_be_after(file.changed, @began) {
      @fleeting.add_stray(Stray { device: file.device, first_seen })
    }
  }

  for (file, owners) in held.owners {
    for root in @unlisted.origins_of(file, owners) { @lose_track(root, left_unlisted) }
  }
}

const left_unlisted =
  "it changed before it had been listed, and a worker held a file that could have been there"

const left_quickly =
  "may have had a file too briefly to identify, and a worker held one that could be it"

pub spec fn Doubts.has(self, folder: Text) -> Bool {
  @untracked.has(folder) or @fleeting.is_doubtful(folder)
}

// A folder may have more than one.
pub fn Doubts.all(self) -> List<Doubt> {
  claim every folder: Text {
    @has(folder) == any doubt in result { doubt.folder == folder }
  }

  @untracked.map((folder, reason) => Doubt { folder, problem: "couldn't be followed: {reason}" })
    + @fleeting.doubtful_folders().map(folder => Doubt { folder, problem: left_quickly })
}
