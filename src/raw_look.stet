// Takes a look at a process. No other module can make or change one, so however long a look waits
// to be recorded, it still says what couldn't be read.
import ./family { Member }
import ./handles { Handles }
import ./observations { Micros, ProcessId }
import ./pace { Pace }
import ./probe { Reading }

// A look whose files have yet to be identified.
pub type RawLook {
  pub readonly process: ProcessId,
  pub readonly began: Micros,
  pub readonly at: Micros,
  pub readonly reading: Reading,
}

// Returns none if the process had already ended.
pub fn RawLook.of(member: Member, pace: Pace, edit handles: Handles) -> RawLook? {
  claim if succeeds {
    last probe.read_files(member.status) returned found and found == result?.reading
  }

  claim if succeeds and result is some(look) { look.process == member.id }

  began = pace.now()
  reading = try probe.read_files(member.status, edit handles)
  RawLook { process: member.id, began, at: pace.now(), reading }
}
