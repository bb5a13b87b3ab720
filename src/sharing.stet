// Lists the files that one might declare as locks or logs.
import printf
import ./observations { FileId, ProcessId }
import ./recording { Entry, Evidence }

type Usage {
  writers: Set<ProcessId> = Set(),
  readers: Set<ProcessId> = Set(),
  is_owned: Bool = false,
}

// The files are in the order that they were first recorded.
pub type Sharing { files: Map<FileId, Usage> = Map() }

pub fn Sharing.new() -> Sharing { Sharing {} }

// Takes each entry that a replay accepts, so a file is named before it's mentioned.
pub fn Sharing.add(edit self, entry: Entry) {
  match entry {
    :file(name) => if not @files.has(name.file) { @files[name.file] = Usage {} }
    :client_file(owned) => @files[owned.file].is_owned = true
    :look(look) => {
      for file in look.holds.writes { @files[file].writers.add(look.process) }
      for file in look.holds.reads { @files[file].readers.add(look.process) }
      for owned in look.holds.client_files { @files[owned.file].is_owned = true }
    }
    :begin(_) | :process(_) | :fork(_) | :unordered_fork(_) | :gap(_) | :end(_) => {}
  }
}

// Returns a line for each file that's nobody's, got a label and was held by several processes.
pub fn Sharing.listing(self, evidence: Evidence) -> Text {
  var text = ""
  for file, usage in @files {
    if usage.is_owned or usage.writers.union(usage.readers).size < 2 { continue }
    steps = evidence.tracker.labels.steps.get(:file(file)) else continue
    labels = steps.keys().sorted_by(client => (client.lower_ascii(), client)).join(", ")
    name = evidence.name(:file(file), Int.max_value())
    kind = evidence.tracker.kinds.of(file).name
    writers = usage.writers.size.with_noun("writer", "writers")
    readers = usage.readers.size.with_noun("reader", "readers")
    line = "{name}: {kind}, {writers}, {readers}, labels {labels}"

    // The workload chooses its names, and mustn't be able to forge a line with them.
    text.add(printf.replace_control_chars(line) + "\n")
  }

  text
}
