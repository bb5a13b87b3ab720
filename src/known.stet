// What's known of the last file that was seen with one inode, and how surely.
//
// Without both handles, a reused inode passes for the same file. So a new file keeps the removed
// one's labels, but once it's doubted it gets none of that one's excuses.
import ./observations { Client, FileId, ProcessId }
import ./probe { File }
import ./procfs { Handle }
import ./stamps
import ./visits { Period }

// A process, and how many looks at it came earlier.
pub data LookId { process: ProcessId, number: Int }

pub type Standing = unheld(found_at: Text?) | held(id: FileId, last_look: LookId)

type FirstHold { period: Period, handle: Handle? }

// A file stays a client's once it has been seen in their folder, whatever it's called afterward.
pub type Known {
  pub standing: Standing = :unheld(none),
  pub readonly owners: List<Client> = [],
  // it can't have got all its owners from a removed file
  pub readonly has_sure_owner: Bool = false,
  handle: Handle? = none,
  is_handle_doubted: Bool = false,  // a new file may have passed for it since that was read
  first_held: FirstHold? = none,
}

pub fn Known.new() -> Known { Known {} }

// Whether the handles show if a file with this inode is the same one.
pub fn Known.can_tell_by_handle(self, file: File) -> Bool {
  (file.handle is not none and file.handle == @handle) or @is_surely_not(file)
}

fn Known.is_surely_not(self, file: File) -> Bool {
  @handle is some(then) and file.handle is some(now) and then != now and not @is_handle_doubted
}

// Takes a file with this inode. If it's surely another, the last one is forgotten.
pub fn Known.learn(edit self, file: File) {
  if @is_surely_not(file) { self = Known {} }
  if file.handle is not none {
    @handle = file.handle
    @is_handle_doubted = false
  }
}

pub fn Known.add_owner(edit self, client: Str) {
  if not @owners.has(client) { @owners.push(client) }
  @has_sure_owner = true
}

// Notes that a new file may have taken the inode.
pub fn Known.doubt(edit self) {
  @is_handle_doubted = true
  @has_sure_owner = false
}

// Notes that it's held while it may be nobody's. Returns the period in which it first surely was.
pub fn Known.add_unowned_hold(edit self, file: File, period: Period) -> Size {
  if @first_held is some(first) and first.is_surely_of(file) { return first.period.number }
  @first_held = FirstHold { period, handle: file.handle }
  period.number
}

// Here it would err toward passing to take a reused inode for the same file.
fn FirstHold.is_surely_of(self, file: File) -> Bool {
  (@handle is not none and @handle == file.handle)
    or not stamps.may_be_after(file.changed, @period.earliest_stamp)
}
