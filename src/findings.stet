// Finds the places where conflicting labels meet.
import ./custody { Custody, Sighting }
import ./labels { Labels, Step }
import ./observations { Citation, Client, Fork, Look, Place, ProcessId }
import ./policy { Conflict }

// How two labels came together. The kinds are listed from the most direct to the least.
pub type Meeting =
  | at_once(again: Citation)  // a process held both clients' files, and still did at `again`
  | in_one_look               // only single looks showed both, so it was at once or in quick turn
  | in_turn                   // a process held both clients' files, and no look showed both
  | carried                   // a label reached a process through a file or from its parent
  | in_file

pub data Finding {
  place: Place,
  conflict: Conflict,
  meeting: Meeting,
  first: List<Step>,  // how the label of `conflict.first` could have arrived
  second: List<Step>,
}

pub type Tracker {
  conflicts: Set<Conflict>,
  pub readonly labels: Labels = Labels.new(),
  custody: Map<ProcessId, Custody> = Map(),
}

pub fn Tracker.new(take conflicts: Set<Conflict>) -> Tracker { Tracker { conflicts } }

// Returns false if the look told nothing new. Then nothing will cite it, and it needn't be
// recorded.
pub fn Tracker.add_look(edit self, look: Look, line: Int) -> ignorable Bool {
  seen = Citation { at: look.at, line }
  edit custody = @custody.get_or_insert(look.process, Custody.new(seen))
  changed_custody = custody.add_look(look.holds, seen, @conflicts)
  moved_label = @labels.add_look(look, line)
  changed_custody or moved_label
}

pub fn Tracker.add_fork(edit self, fork: Fork, line: Int) { @labels.add_fork(fork, line) }

// Returns the finding for a process that held a file of each client itself.
fn Tracker.direct_finding(self, process: ProcessId, conflict: Conflict) -> Finding? {
  custody = try @custody.get(process)
  (meeting, first, second) = if custody.overlaps.get(conflict) is some(overlap) {
    (
      if overlap.again is some(again) { Meeting.at_once(again) } else { Meeting.in_one_look },
      Sighting { file: overlap.first, seen: overlap.seen },
      Sighting { file: overlap.second, seen: overlap.seen },
    )
  } else {
    (
      Meeting.in_turn,
      try custody.first_held.get(conflict.first),
      try custody.first_held.get(conflict.second),
    )
  }

  place = Place.process(process)
  Finding {
    place,
    conflict,
    meeting,
    first: [held_step(place, conflict.first, first)],
    second: [held_step(place, conflict.second, second)],
  }
}

fn held_step(place: Place, client: Client, sighting: Sighting) -> Step {
  Step { place, client, route: :held(sighting.file), seen: sighting.seen }
}

fn Tracker.finding(self, place: Place, conflict: Conflict) -> Finding {
  if place is :process(process) and @direct_finding(process, conflict) is some(direct) {
    return direct
  }

  Finding {
    place,
    conflict,
    meeting: if place is :file(_) { :in_file } else { :carried },
    first: @labels.chain(place, conflict.first),
    second: @labels.chain(place, conflict.second),
  }
}

// Returns one finding for each conflict at each place that has both of its labels.
pub fn Tracker.findings(self) -> List<Finding> {
  var findings = List<Finding>()
  for place, steps in @labels.steps {
    if steps.size < 2 { continue }
    for conflict in @conflicts {
      if steps.has(conflict.first) and steps.has(conflict.second) {
        findings.push(@finding(place, conflict))
      }
    }
  }

  findings
}
