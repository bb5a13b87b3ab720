// Parses the files in /proc/PID, as proc(5) describes them. Each parser returns none for text that
// isn't in that form.
import system

// Since boot. Linux keeps this time as 64 bits of nanoseconds.
pub type Ticks = Int where 0 <= it <= 1_844_674_407_370

// From /proc/PID/stat.
pub data Status {
  pid: Int,
  command: Text,
  parent: Int,
  session: Int,
  started: Ticks,    // with the pid, this names one process
  is_exiting: Bool,  // its first thread has ended, or is ending
  threads: Int,
}

// Linux gives programs 100 ticks a second, whatever its own rate is.
pub const micros_per_tick = 10_000

const exiting_flag = 0x4  // PF_EXITING

pub fn Status.has_ended(self) -> Bool { @is_exiting and @threads <= 1 }

pub fn parse_status(text: [u8]) -> Status? {
  // The command is in parentheses, and may have any of its own.
  (pid, some(named)) = text.cut('(') else return none
  (command, some(rest)) = named.cut_last(')') else return none

  // proc(5) counts from 1, and the first two fields have been taken.
  fields = rest.words().list()
  if fields.size < 20 { return none }
  Status {
    pid: try pid.trim().to_int(),
    command: command.utf8_lossy(),
    parent: try fields[4 - 3].to_int(),
    session: try fields[6 - 3].to_int(),
    started: try Ticks.of(try fields[22 - 3].to_int()),
    is_exiting: ((try fields[9 - 3].to_int()) & exiting_flag) != 0,
    threads: try fields[20 - 3].to_int(),
  }
}

pub data Access { reads: Bool, writes: Bool }

// From /proc/PID/fdinfo/N. Linux gives the inode from 5.14 on.
pub data Descriptor { access: Access, inode: Int? }

const path_only_flag = 0o10000000  // O_PATH

pub fn parse_descriptor(text: [u8]) -> Descriptor? {
  flags = try (try field(text, "flags:")).parse_digits(8)
  mode = flags & 3
  has_contents = (flags & path_only_flag) == 0
  Descriptor {
    access: Access {
      reads: has_contents and mode is 0 | 2,
      writes: has_contents and mode is 1 | 2,
    },
    inode: if field(text, "ino:") is some(digits) { try parse_inode(digits) } else { none },
  }
}

fn field(text: [u8], name: Str) -> [u8]? {
  from text

  for line in text.split('\n') {
    if line.strip_prefix(name) is some(value) { return value.trim() }
  }

  none
}

// An inode has 64 bits, and a file's metadata keeps them in an Int in the same way.
fn parse_inode(digits: [u8], radix: Int = 10) -> Int? {
  Int.wrap(try digits.parse_digits_u64(radix))
}

// The kernel's name for a file. A new file that's given the same inode has another.
pub type Handle = Text

// From the fdinfo of an inotify descriptor that has one watch.
pub data Watched { inode: Int, handle: Handle? }

pub fn parse_watch(text: [u8]) -> Watched? {
  columns = (try field(text, "inotify ")).words().list()
  device = try (try column(columns, "sdev:")).parse_digits(16)

  // This kind of handle, with no disk behind it, is FUSE's. It can change while the file stays.
  is_fleeting = column(columns, "fhandle-type:") == "81" and device >> 20 == 0
  Watched {
    inode: try parse_inode(try column(columns, "ino:"), radix: 16),
    handle: if is_fleeting { none } else { column(columns, "f_handle:") },
  }
}

fn column(columns: [[u8]], name: Str) -> Text? {
  columns.filter_map(word => word.strip_prefix(name)).first()?.utf8_lossy()
}

// No two files that exist at once have the same key. A System V segment has its id for an inode, on
// the device where memfds have inodes of their own.
pub data FileKey { device: Int, inode: Int, is_segment: Bool }

pub fn file_key(device: Int, inode: Int, path: Str?) -> FileKey {
  is_segment =
    path?.strip_prefix("/SYSV") is some(key) and key.size == 8 and key.parse_digits(16) is not none
  FileKey { device, inode, is_segment }
}

// From a line of /proc/PID/maps.
pub data Mapping {
  range: Text,   // its name in /proc/PID/map_files
  writes: Bool,  // a private mapping's changes never reach the file
  device: Int,
  inode: Int,
  path: Text,
  is_removed: Bool = false,
}

pub fn Mapping.key(self) -> FileKey { file_key(@device, @inode, @path) }

// Returns none for a file that never had a name, which Linux lists as FOLDER/#INODE.
pub fn Mapping.name(self) -> Text? {
  is_made_up = @is_removed
    and @path.cut_last('/').1?.strip_prefix("#") is some(digits)
    and parse_inode(digits) == @inode
  if is_made_up { none } else { @path }
}

// Returns one mapping for each file that's mapped, which writes if any of that file's do.
pub fn parse_mappings(text: [u8]) -> List<Mapping>? {
  var files = Map<FileKey, Mapping>()
  for line in text.split('\n') {
    // Only a path has a slash, and the rest are the heap, stacks and the like.
    slash = line.find('/') else continue
    if line[..slash].ends_with(" ") and line[..slash].words().count() == 5 {
      mapping = try parse_mapping(line[..slash], line[slash..])
      edit first = files.get_or_insert(mapping.key(), mapping)
      if mapping.writes { first.writes = true }
    }
  }

  files.values()
}

fn parse_mapping(columns: [u8], path: [u8]) -> Mapping? {
  [range, permissions, _, device, inode] = columns.words().list() else return none
  (start, some(end)) = range.cut('-') else return none
  (major, some(minor)) = device.cut(':') else return none
  Mapping {
    range: "{without_zeros(start)}-{without_zeros(end)}",
    writes: permissions.has('w') and permissions.has('s'),
    device: device_number(
      try u32.of(try major.parse_digits(16)),
      try u32.of(try minor.parse_digits(16)),
    ),
    inode: try parse_inode(inode),
    path: system.decode_file_name(path.strip_suffix(" (deleted)") else path),
    is_removed: path.ends_with(" (deleted)"),
  }
}

fn without_zeros(digits: [u8]) -> Text { digits[digits.skip(0, "0")..].utf8_lossy() }

// Packs them as stat does.
fn device_number(major: u32, minor: u32) -> Int {
  (Int(minor) & 0xff) | (Int(major) << 8) | ((Int(minor) >> 8) << 20)
}

// Returns the lines of /proc/PID/mounts for what's mounted on a folder, or anywhere below it.
pub fn mounts_in(text: [u8], folder: Str) -> List<Text> {
  escaped = folder.trim_suffix("/")
    .replace(`\`, `\134`)
    .replace(" ", `\040`)
    .replace("\t", `\011`)
    .replace("\n", `\012`)
  lines = text.split('\n').map(line => system.decode_file_name(line))
  lines.filter(line => line.contains(" {escaped} ") or line.contains(" {escaped}/"))
}
