// The observations in a recording, by line. Only proofs have these, to hold the findings against.
import ./custody
import ./kinds { Kinds }
import ./labels { Labels, Step }
import ./observations {
  Citation, Client, FileId, Fork, Look, Micros, Place, ProcessId, UnorderedFork,
}
import ./policy { Conflict }

// A look comes with the kinds that the files had then.
pub type Observation = look(Look, Kinds) | fork(Fork) | unordered_fork(UnorderedFork)

pub spec fn Observation.at(self) -> Int {
  match self {
    :look(look, _) => look.at
    :fork(fork) => fork.at
    :unordered_fork(fork) => fork.at
  }
}

// Whether each label that this observation could have moved has been moved.
pub spec fn Observation.is_applied(self, line: Int, labels: Labels) -> Bool {
  opaque

  seen = Citation { at: @at(), line }
  match self {
    :look(look, kinds) => (every held in look.holds.client_files {
      labels.has(:file(held.file), held.client) and labels.has(:process(look.process), held.client)
    })
      and (every file in look.holds.reads, client: Text {
        kinds.of(file) is :lock
          or has_crossed(labels, :file(file), :process(look.process), client, seen)
      })
      and every file in look.holds.writes, client: Text {
        has_crossed(labels, :process(look.process), :file(file), client, seen)
      }
    :fork(fork) => every client: Text {
      has_crossed(labels, :process(fork.parent), :process(fork.child), client, seen)
    }
    :unordered_fork(fork) =>
      has_crossed(labels, :process(fork.parent), :process(fork.child), fork.client, seen)
  }
}

// A label that arrives later isn't owed to an earlier line.
pub proof fn stays_applied(history: History, before: Labels, after: Labels, seen: Citation) {
  require history.ends_before(seen.line), history.is_applied(before), after.adds_to(before, seen)
  claim history.is_applied(after)

  prove every line: Int, from: Place, to: Place, client: Text, at: Micros {
    if line < seen.line and has_crossed(before, from, to, client, Citation { at, line }) {
      has_crossed(after, from, to, client, Citation { at, line })
    }
  }
}

spec fn has_crossed(
  labels: Labels,
  from: Place,
  to: Place,
  client: Client,
  seen: Citation,
) -> Bool {
  if labels.had_before(from, client, seen) { labels.has(to, client) }
}

pub spec data History { lines: SpecMap<Int, Observation>, looks: List<Look> }

pub spec fn History.empty() -> History { History { lines: SpecMap<Int, Observation>(), looks: [] } }

pub spec fn History.and_then(self, line: Int, observation: Observation) -> History {
  History {
    lines: @lines.with_entry(line, observation),
    looks: if observation is :look(look, _) { @looks + [look] } else { @looks },
  }
}

pub spec fn History.ends_before(self, line: Int) -> Bool {
  every earlier: Int {
    if @lines.has(earlier) { earlier < line }
  }
}

pub spec fn History.is_applied(self, labels: Labels) -> Bool {
  every line: Int {
    if @lines.get(line) is some(observation) { observation.is_applied(line, labels) }
  }
}

// Whether the cited line is a look at this process, at that time, that has this file of the
// client's.
pub spec fn History.shows_held(
  self,
  seen: Citation,
  process: ProcessId,
  file: FileId,
  client: Client,
) -> Bool {
  @lines.get(seen.line) is some(:look(look, _))
    and look.at == seen.at
    and look.process == process
    and look.holds.has_file(file, client)
}

// Whether the line that a step cites has its time, and says what it does.
pub spec fn History.shows(self, step: Step) -> Bool {
  match @lines.get(step.seen.line) {
    some(:look(look, kinds)) => look.at == step.seen.at
      and labels.shows(look, step)
      and not (step.route is :read_from(file) and kinds.of(file) is :lock)
    some(:fork(fork)) => fork.at == step.seen.at
      and step.place == :process(fork.child)
      and step.route == :inherited(fork.parent)
    some(:unordered_fork(fork)) => fork.at == step.seen.at
      and step.place == :process(fork.child)
      and step.route == :maybe_inherited(fork.parent)
      and step.client == fork.client
    none => false
  }
}

pub spec fn History.looks_at(self, process: ProcessId) -> [Look] {
  @looks.filter(look => look.process == process)
}

pub spec fn held(looks: [Look], client: Client) -> Bool {
  any look in looks { look.holds.has_client(client) }
}

// This and the next take the looks at one process.
pub spec fn held_in_one_look(looks: [Look], conflict: Conflict) -> Bool {
  any look in looks {
    look.holds.has_client(conflict.first) and look.holds.has_client(conflict.second)
  }
}

// Whether two looks in a row showed the same file of each client.
pub spec fn held_at_once(looks: [Look], conflict: Conflict) -> Bool {
  any i in 1..looks.size {
    custody.kept_both(looks[i - 1].holds.client_files, looks[i].holds.client_files, conflict)
  }
}
