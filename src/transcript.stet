// The text of a recording that's being made, and the evidence that it adds up to.
import io
import ./observations { Client, Micros, Place }
import ./recording { Begin, Entry, Evidence }

pub type Transcript {
  pub readonly evidence: Evidence,
  pub readonly lines: Size = 1,
  pub readonly unwritten: Text,
}
  claim @evidence.tracker.history.ends_before(@lines + 1)

pub spec fn Transcript.has(self, place: Place, client: Client) -> Bool {
  @evidence.tracker.labels.has(place, client)
}

// Whether every label had arrived by this time.
pub spec fn Transcript.ends_by(self, at: Micros) -> Bool {
  every place: Place, client: Text {
    if @evidence.tracker.labels.step(place, client) is some(step) { step.seen.at <= at }
  }
}

pub fn Transcript.new(begin: Begin) -> Transcript {
  Transcript { evidence: Evidence.new(begin), unwritten: Entry.begin(begin).to_line() }
}

// Returns false if the entry told nothing new, and was left out.
pub fn Transcript.add(edit self, entry: Entry) -> ignorable Bool {
  // An entry is written exactly when the evidence takes it, and on the line that findings will
  // cite.
  claim any Evidence.add(_, added, line) returned is_news {
    added == entry and line == old @lines + 1 and is_news == result
  }

  claim @lines == old @lines + if result { 1 } else { 0 }
  claim if result {
    @unwritten == old @unwritten + entry.to_line()
  } else {
    @unwritten == old @unwritten
  }

  if not @evidence.add(entry, @lines + 1) { return false }
  @lines += 1
  @unwritten.add(entry.to_line())
  true
}

// Writes the new lines to standard output.
pub fn Transcript.flush(edit self) {
  if @unwritten.is_empty() { return }
  io.write_stdout(@unwritten)
  @unwritten.clear()
}
