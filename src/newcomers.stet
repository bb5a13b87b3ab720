// Orders the processes that joined in one sample. Their numbers can't, since those go by the pids.
import ./family { Change }
import ./observations { ProcessId }
import ./procfs { Ticks }

type Birth { started: Ticks, parent: ProcessId? }

pub type Newcomers { births: Map<ProcessId, Birth> }

pub fn Newcomers.new(changes: [Change]) -> Newcomers {
  var births = Map<ProcessId, Birth>()
  for change in changes {
    :joined(member, parent) = change else continue
    births[member.id] = Birth { started: member.status.started, parent }
  }

  Newcomers { births }
}

// Within a tick, only descent shows which of two processes started first.
pub fn Newcomers.may_be_earlier(self, process: ProcessId, newcomer: ProcessId) -> Bool {
  birth = @births.get(process) else return true
  birth.started <= @births[newcomer].started and not @is_or_descends_from(process, newcomer)
}

fn Newcomers.is_or_descends_from(self, process: ProcessId, ancestor: ProcessId) -> Bool {
  var elder = process
  while elder != ancestor { elder = @births.get(elder)?.parent else return false }
  true
}
