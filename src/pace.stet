// Keeps a watch's clock, says when each sample is due, and notices stalls.
import unix
import ./observations { Micros, seconds }

pub type Pace {
  // in microseconds since boot, which is the clock that processes' starts are on
  pub readonly began: Int,
  pub interval: Duration,
  pub readonly sample_began: Micros = 0,
}

pub fn micros_since_boot() -> Int { Process.read_clock(:since_boot) / 1000 }

pub fn Pace.new(interval: Duration) -> Pace { Pace { began: micros_since_boot(), interval } }

pub fn Pace.now(self) -> Micros { micros_since_boot() - @began }

pub fn Pace.elapsed(self) -> Duration { @now() * 1us }

pub fn Pace.time_until(self, time: Duration) -> Duration { max(time - @elapsed(), 0s) }

const allowed_delay = 1s

// Starts the time of the next sample. Returns the problem if it's late.
pub fn Pace.begin_sample(edit self, now: Micros) -> Text? {
  previous = replace(edit @sample_began, now)
  if (now - previous) * 1us <= @interval + allowed_delay { return none }
  "the watch stalled: no sample began for {seconds(now - previous)} after +{seconds(previous)}"
}

// Returns when the next sample is due, as one ends.
pub fn Pace.next_due(self, is_starting: Bool) -> Duration {
  began = @sample_began * 1us
  began + if is_starting { starting_interval(@interval, @elapsed() - began) } else { @interval }
}

// Leaves the listing as much time as a sample took, or less if that would bring on a stall.
fn starting_interval(interval: Duration, took: Duration) -> Duration {
  spare = interval + allowed_delay - took
  listing = if spare > 0s { min(took, max(spare / 2, 20ms)) } else { took }
  max(interval, took + listing)
}
