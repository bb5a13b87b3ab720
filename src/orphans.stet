// Decides which orphans leave a gap. An orphan may descend from any process that started before it,
// and so may have had their labels.
import ./family { Change }
import ./observations { Micros, ProcessId }
import ./probe
import ./procfs { Ticks }
import ./recording { Gap }
import ./transcript { Transcript }

type Newcomer { started: Ticks, parent: ProcessId? }

// The orphans that joined the watch in one sample.
pub type Orphans {
  processes: List<ProcessId>,
  newcomers: Map<ProcessId, Newcomer>,  // all that joined then, whose numbers only go by their pids
}

// One that has already gone will show no files, and may just have been listed before a parent that
// was waiting for it. Its children count in its place.
pub fn Orphans.among(changes: [Change]) -> Orphans {
  var orphans = Orphans { processes: [], newcomers: Map() }, gone = Set<ProcessId>()
  for change in changes {
    :joined(member, parent) = change else continue
    orphans.newcomers[member.id] = Newcomer { started: member.status.started, parent }
    if parent is some(elder) and not gone.has(elder) { continue }
    if probe.has_gone(member.status) {
      gone.add(member.id)
    } else {
      orphans.processes.push(member.id)
    }
  }

  orphans
}

pub fn Orphans.is_empty(self) -> Bool { @processes.is_empty() }

pub fn Orphans.gaps(self, transcript: Transcript, at: Micros) -> List<Gap> {
  @processes.filter(orphan => @may_inherit(orphan, transcript)).map(orphan => {
    name = transcript.evidence.name(:process(orphan), transcript.lines)
    problem = "{name} lost its parent before it was seen, so what it inherited isn't known"
    Gap { at, problem }
  })
}

fn Orphans.may_inherit(self, orphan: ProcessId, transcript: Transcript) -> Bool {
  transcript.evidence.tracker.labels.steps.any((place, _) => {
    place is :process(elder) and @may_be_earlier(elder, orphan)
  })
}

// Within a tick, only descent shows which of two processes started first.
fn Orphans.may_be_earlier(self, process: ProcessId, orphan: ProcessId) -> Bool {
  newcomer = @newcomers.get(process) else return true
  newcomer.started <= @newcomers[orphan].started and not @is_or_descends_from(process, orphan)
}

fn Orphans.is_or_descends_from(self, process: ProcessId, ancestor: ProcessId) -> Bool {
  var elder = process
  while elder != ancestor { elder = @newcomers.get(elder)?.parent else return false }
  true
}
