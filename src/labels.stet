// Carries clients' labels through processes and files, and remembers how each one arrived.
import ./observations { Citation, Client, FileId, Fork, Look, Place, ProcessId, UnorderedFork }

// How a label reached a place.
pub type Route =
  | held(FileId)                // a process held this file of the client's
  | owned                       // a file is the client's own
  | read_from(FileId)           // a process could read this labeled file
  | written_by(ProcessId)       // this labeled process could write a file
  | inherited(ProcessId)        // this labeled process started another
  | maybe_inherited(ProcessId)  // this process started another, before or after it got the label

pub data Step { place: Place, client: Client, route: Route, seen: Citation }

// Returns where the label came from, or none if it began here.
pub fn Step.source(self) -> Place? {
  match @route {
    :held(_) | :owned => none
    :read_from(file) => :file(file)
    :written_by(process) | :inherited(process) | :maybe_inherited(process) => :process(process)
  }
}

// The first step that brought each label to each place. A later one could carry it no further.
pub type Labels { pub readonly steps: Map<Place, Map<Client, Step>> = Map() }
  // A label only travels forward: wherever it came from had it on an earlier line, and no later.
  claim every place, present in @steps {
    every client, step in present {
      step.place == place
        and step.client == client
        and if step.source() is some(source) { was_there(@steps, source, client, step.seen) }
    }
  }

spec fn was_there(
  steps: Map<Place, Map<Client, Step>>,
  place: Place,
  client: Str,
  seen: Citation,
) -> Bool {
  steps.get(place) is some(present)
    and present.get(client) is some(step)
    and step.seen.line < seen.line
    and step.seen.at <= seen.at
}

pub fn Labels.new() -> Labels { Labels {} }

pub fn Labels.step(self, place: Place, client: Str) -> read Step? {
  (try @steps.get(place)).get(client)
}

pub fn Labels.has(self, place: Place, client: Str) -> Bool { @step(place, client) is not none }

pub spec fn Labels.had_before(self, place: Place, client: Str, seen: Citation) -> Bool {
  was_there(@steps, place, client, seen)
}

// Whether every earlier label is as it was, and every new one cites this line.
pub spec fn Labels.adds_to(self, before: Labels, seen: Citation) -> Bool {
  every place: Place, client: Text {
    if before.has(place, client) {
      @step(place, client) == before.step(place, client)
    } else if @step(place, client) is some(step) {
      step.seen == seen
    }
  }
}

// Returns true if the label is new to its place.
fn Labels.add(edit self, step: Step) -> Bool {
  proved require if step.source() is some(source) { @had_before(source, step.client, step.seen) }
  claim result or identical(self, old self)
  claim every place: Place, client: Text {
    if place == step.place and client == step.client and not (old self).has(place, client) {
      @step(place, client) == step
    } else {
      @step(place, client) == (old self).step(place, client)
    }
  }

  if @has(step.place, step.client) { return false }
  @steps.get_or_insert(step.place, Map()).put(step.client, step)
  true
}

// Gives `to` the labels that were at `from` before `seen`. Returns true if any is new there.
fn Labels.carry(edit self, from: Place, to: Place, route: Route, seen: Citation) -> Bool {
  proved require Step { place: to, client: "", route, seen }.source() == from
  claim result or identical(self, old self)
  claim every place: Place, client: Text {
    if place == to
        and (old self).had_before(from, client, seen)
        and not (old self).has(place, client) {
      @step(place, client) == Step { place, client, route, seen }
    } else {
      @step(place, client) == (old self).step(place, client)
    }
  }

  present = copy (@steps.get(from) else return false)
  var is_news = false
  for client, earlier in present {
    invariant every place: Place, other: Text {
      if place == to
          and not _rest.has(other)
          and (old self).had_before(from, other, seen)
          and not (old self).has(place, other) {
        @step(place, other) == Step { place, client: other, route, seen }
      } else {
        @step(place, other) == (old self).step(place, other)
      }
    }

    if earlier.seen.precedes(seen) and @add(Step { place: to, client, route, seen }) {
      is_news = true
    }
  }

  is_news
}

pub spec fn shows(look: Look, step: Step) -> Bool {
  holds = look.holds
  match (step.place, step.route) {
    (:process(process), :held(file)) =>
      process == look.process and holds.has_file(file, step.client)
    (:file(file), :owned) => holds.has_file(file, step.client)
    (:process(process), :read_from(file)) => process == look.process and holds.reads.has(file)
    (:file(file), :written_by(process)) => process == look.process and holds.writes.has(file)
    else => false
  }
}

// Returns true if a label reached a new place.
//
// A look takes time, and its files may have been held one after another in any order. So a label
// that a process picks up in one look isn't written anywhere until the next.
pub fn Labels.add_look(edit self, look: Look, line: Int) -> ignorable Bool {
  claim result or identical(self, old self)

  // No label is lost, and a new one cites this look, which shows it.
  claim every place: Place, client: Text {
    if (old self).has(place, client) {
      @step(place, client) == (old self).step(place, client)
    } else if @step(place, client) is some(step) {
      step.seen == Citation { at: look.at, line } and shows(look, step)
    }
  }

  // Each label that the look could have moved is moved.
  claim every held in look.holds.client_files {
    @has(:file(held.file), held.client) and @has(:process(look.process), held.client)
  }

  claim every file in look.holds.reads, client: Text {
    if (old self).had_before(:file(file), client, Citation { at: look.at, line }) {
      @has(:process(look.process), client)
    }
  }

  claim every file in look.holds.writes, client: Text {
    if (old self).had_before(:process(look.process), client, Citation { at: look.at, line }) {
      @has(:file(file), client)
    }
  }

  // A template, which is nobody's and is only read, gets no label to pass on.
  claim every file: FileId, client: Text {
    if not look.holds.writes.has(file) and look.holds.client_files.all(held => held.file != file) {
      @has(:file(file), client) == (old self).has(:file(file), client)
    }
  }

  seen = Citation { at: look.at, line }
  worker = Place.process(look.process)
  var is_news = false
  for held in look.holds.client_files {
    client = held.client
    if @add(Step { place: :file(held.file), client, route: :owned, seen }) { is_news = true }
    if @add(Step { place: worker, client, route: :held(held.file), seen }) { is_news = true }
  }

  for file in look.holds.reads {
    if @carry(:file(file), worker, :read_from(file), seen) { is_news = true }
  }

  for file in look.holds.writes {
    if @carry(worker, :file(file), :written_by(look.process), seen) { is_news = true }
  }

  is_news
}

pub fn Labels.add_fork(edit self, fork: Fork, line: Int) {
  // The child gets just the labels that its parent had by then, and nothing else changes.
  claim every place: Place, client: Text {
    spec when = Citation { at: fork.at, line }
    if place == :process(fork.child)
        and (old self).had_before(:process(fork.parent), client, when)
        and not (old self).has(place, client) {
      @step(place, client) == Step { place, client, route: :inherited(fork.parent), seen: when }
    } else {
      @step(place, client) == (old self).step(place, client)
    }
  }

  seen = Citation { at: fork.at, line }
  _ = @carry(:process(fork.parent), :process(fork.child), :inherited(fork.parent), seen)
}

// Returns true if the label is new to the child.
pub fn Labels.add_unordered_fork(edit self, fork: UnorderedFork, line: Int) -> ignorable Bool {
  claim result or identical(self, old self)

  // The child gets that one label if its parent has it, and nothing else changes.
  claim every place: Place, client: Text {
    spec when = Citation { at: fork.at, line }
    if place == :process(fork.child)
        and client == fork.client
        and (old self).had_before(:process(fork.parent), client, when)
        and not (old self).has(place, client) {
      @step(place, client)
        == Step { place, client, route: :maybe_inherited(fork.parent), seen: when }
    } else {
      @step(place, client) == (old self).step(place, client)
    }
  }

  seen = Citation { at: fork.at, line }
  client = fork.client
  @step(:process(fork.parent), client) is some(earlier)
    and earlier.seen.precedes(seen)
    and @add(Step {
      place: :process(fork.child),
      client,
      route: :maybe_inherited(fork.parent),
      seen,
    })
}

// Returns the steps that lead from one of the client's files to the place, earliest first. There
// are none if the label never got there.
pub fn Labels.chain(self, place: Place, client: Str) -> List<Step> {
  claim result.is_empty() == not @has(place, client)
  claim if not result.is_empty() {
    result[0].source() is none and result[result.size - 1].place == place
  }

  claim every step in result { @step(step.place, client) == step }
  claim every i in 1..result.size {
    result[i].source() == result[i - 1].place
      and result[i - 1].seen.at <= result[i].seen.at
      and result[i - 1].seen.line < result[i].seen.line
  }

  var chain = List<Step>(), next: Place? = place
  while next is some(current) and @step(current, client) is some(step) {
    invariant if chain.last() is some(last) {
      next == last.source() and chain[0].place == place
    } else {
      next == place
    }

    invariant every earlier in chain { @step(earlier.place, client) == earlier }
    invariant every i in 1..chain.size { chain[i - 1].source() == chain[i].place }

    chain.push(step)
    next = step.source()
  }

  chain.reverse()
  chain
}
