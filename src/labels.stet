// Carries clients' labels through processes and files, and remembers how each one arrived.
import ./observations { Citation, Client, FileId, Fork, Look, Place, ProcessId }

// How a label reached a place.
pub type Route =
  | held(FileId)           // a process held this file of the client's
  | owned                  // a file is the client's own
  | read_from(FileId)      // a process could read this labeled file
  | written_by(ProcessId)  // this labeled process could write a file
  | inherited(ProcessId)   // this labeled process started another

pub data Step { place: Place, client: Client, route: Route, seen: Citation }

// Returns where the label came from, or none if it began here.
pub fn Step.source(self) -> Place? {
  match @route {
    :held(_) | :owned => none
    :read_from(file) => :file(file)
    :written_by(process) | :inherited(process) => :process(process)
  }
}

// The first step that brought each label to each place. A later one could carry it no further.
pub type Labels { pub readonly steps: Map<Place, Map<Client, Step>> = Map() }

pub fn Labels.new() -> Labels { Labels {} }

pub fn Labels.step(self, place: Place, client: Str) -> read Step? {
  (try @steps.get(place)).get(client)
}

pub fn Labels.has(self, place: Place, client: Str) -> Bool { @step(place, client) is not none }

// Returns true if the label is new to its place.
fn Labels.add(edit self, step: Step) -> Bool {
  if @has(step.place, step.client) { return false }
  @steps.get_or_insert(step.place, Map()).put(step.client, step)
  true
}

// Gives `to` the labels that were at `from` before `seen`. Returns true if any is new there.
fn Labels.carry(edit self, from: Place, to: Place, route: Route, seen: Citation) -> Bool {
  present = copy (@steps.get(from) else return false)
  var is_news = false
  for client, earlier in present {
    if earlier.seen.precedes(seen) and @add(Step { place: to, client, route, seen }) {
      is_news = true
    }
  }

  is_news
}

// Returns true if a label reached a new place.
//
// A look takes time, and its files may have been held one after another in any order. So a label
// that a process picks up in one look isn't written anywhere until the next.
pub fn Labels.add_look(edit self, look: Look, line: Int) -> ignorable Bool {
  seen = Citation { at: look.at, line }
  worker = Place.process(look.process)
  var is_news = false
  for held in look.holds.client_files {
    client = held.client
    if @add(Step { place: :file(held.file), client, route: :owned, seen }) { is_news = true }
    if @add(Step { place: worker, client, route: :held(held.file), seen }) { is_news = true }
  }

  for file in look.holds.reads {
    if @carry(:file(file), worker, :read_from(file), seen) { is_news = true }
  }

  for file in look.holds.writes {
    if @carry(worker, :file(file), :written_by(look.process), seen) { is_news = true }
  }

  is_news
}

pub fn Labels.add_fork(edit self, fork: Fork, line: Int) {
  seen = Citation { at: fork.at, line }
  _ = @carry(:process(fork.parent), :process(fork.child), :inherited(fork.parent), seen)
}

// Returns the steps that lead from one of the client's files to the place, earliest first. There
// are none if the label never got there.
pub fn Labels.chain(self, place: Place, client: Str) -> List<Step> {
  var chain = List<Step>(), next: Place? = place
  while next is some(current) and @step(current, client) is some(step) {
    chain.push(step)
    next = step.source()
  }

  chain.reverse()
  chain
}
