// Files that came into a client's folder during the watch, and had gone before they were
// identified. Decides whether a held file that's nobody's could be one of them.

// Something came into a client's folder in this period, and had gone before it was identified.
pub data Loss { folder: Text, device: Int, came: Size }

// A held file that's nobody's, and that may have changed since the watch began.
pub data Stray { device: Int, first_seen: Size }

pub type FleetingFiles {
  earliest_loss: Map<(Text, Int), Size> = Map(),  // by folder and device
  latest_stray: Map<Int, Size> = Map(),           // by device
  losses: ProofOnly<List<Loss>> = proof_only([]),
  strays: ProofOnly<List<Stray>> = proof_only([]),
}
  claim every loss in @losses {
    @earliest_loss.get((loss.folder, loss.device)) is some(came) and came <= loss.came
  }

  claim every key, came in @earliest_loss {
    @losses.has(Loss { folder: key.0, device: key.1, came })
  }
  claim every stray in @strays {
    @latest_stray.get(stray.device) is some(first_seen) and stray.first_seen <= first_seen
  }

  claim every device, first_seen in @latest_stray { @strays.has(Stray { device, first_seen }) }

pub fn FleetingFiles.new() -> FleetingFiles { FleetingFiles {} }

pub fn FleetingFiles.add_loss(edit self, loss: Loss) {
  claim @losses == old @losses + [loss]

  edit came = @earliest_loss.get_or_insert((loss.folder, loss.device), loss.came)
  came = min(came, loss.came)
  @losses = proof_only(@losses + [loss])
}

pub fn FleetingFiles.add_stray(edit self, stray: Stray) {
  claim @strays == old @strays + [stray]

  edit first_seen = @latest_stray.get_or_insert(stray.device, stray.first_seen)
  first_seen = max(first_seen, stray.first_seen)
  @strays = proof_only(@strays + [stray])
}

spec fn Stray.could_be(self, loss: Loss) -> Bool {
  not (@first_seen < loss.came or @device != loss.device)
}

pub spec fn FleetingFiles.is_doubtful(self, folder: Text) -> Bool {
  any loss in @losses, stray in @strays { loss.folder == folder and stray.could_be(loss) }
}

// Returns the folders that lost something that a stray could be.
pub fn FleetingFiles.doubtful_folders(self) -> List<Text> {
  // It makes no difference which of the two was noticed first.
  claim every folder: Text { result.has(folder) == @is_doubtful(folder) }

  var folders = List<Text>()
  for (folder, device), came in @earliest_loss {
    invariant every done in folders { @is_doubtful(done) }
    invariant every loss in @losses, stray in @strays {
      if not _rest.has((loss.folder, loss.device)) and stray.could_be(loss) {
        folders.has(loss.folder)
      }
    }

    if @latest_stray.get(device) is some(first_seen) and came <= first_seen { folders.push(folder) }
  }

  folders
}
