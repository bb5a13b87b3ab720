// The observations in a recording, by line. Only proofs have these, to hold the findings against.
import ./custody
import ./labels { Step }
import ./observations { Citation, Client, FileId, Fork, Look, ProcessId, UnorderedFork }
import ./policy { Conflict }

pub type Observation = look(Look) | fork(Fork) | unordered_fork(UnorderedFork)

pub spec data History { lines: SpecMap<Int, Observation>, looks: List<Look> }

pub spec fn History.empty() -> History { History { lines: SpecMap<Int, Observation>(), looks: [] } }

pub spec fn History.and_then(self, line: Int, observation: Observation) -> History {
  History {
    lines: @lines.with_entry(line, observation),
    looks: if observation is :look(look) { @looks + [look] } else { @looks },
  }
}

pub spec fn History.ends_before(self, line: Int) -> Bool {
  every earlier: Int {
    if @lines.has(earlier) { earlier < line }
  }
}

// Whether the cited line is a look at this process, at that time, that has this file of the
// client's.
pub spec fn History.shows_held(
  self,
  seen: Citation,
  process: ProcessId,
  file: FileId,
  client: Client,
) -> Bool {
  @lines.get(seen.line) is some(:look(look))
    and look.at == seen.at
    and look.process == process
    and look.holds.has_file(file, client)
}

// Whether the line that a step cites has its time, and says what it does.
pub spec fn History.shows(self, step: Step) -> Bool {
  match @lines.get(step.seen.line) {
    some(:look(look)) => look.at == step.seen.at and labels.shows(look, step)
    some(:fork(fork)) => fork.at == step.seen.at
      and step.place == :process(fork.child)
      and step.route == :inherited(fork.parent)
    some(:unordered_fork(fork)) => fork.at == step.seen.at
      and step.place == :process(fork.child)
      and step.route == :maybe_inherited(fork.parent)
      and step.client == fork.client
    none => false
  }
}

pub spec fn History.looks_at(self, process: ProcessId) -> [Look] {
  @looks.filter(look => look.process == process)
}

pub spec fn held(looks: [Look], client: Client) -> Bool {
  any look in looks { look.holds.has_client(client) }
}

// This and the next take the looks at one process.
pub spec fn held_in_one_look(looks: [Look], conflict: Conflict) -> Bool {
  any look in looks {
    look.holds.has_client(conflict.first) and look.holds.has_client(conflict.second)
  }
}

// Whether two looks in a row showed the same file of each client.
pub spec fn held_at_once(looks: [Look], conflict: Conflict) -> Bool {
  any i in 1..looks.size {
    custody.kept_both(looks[i - 1].holds.client_files, looks[i].holds.client_files, conflict)
  }
}
