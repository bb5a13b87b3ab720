// Short ways to write observations in tests.
import ./observations { ClientFile, FileId, Fork, Holds, Look, Micros, Place, ProcessId }

// Files 1 and 11 are acme's, 2 is globex's and 3 is initech's. The others are nobody's.
pub const acme_file = 1
pub const other_acme_file = 11
pub const globex_file = 2
pub const initech_file = 3
pub const scratch = 4
pub const template = 5

table owner(file: Int) -> Str? {
  1 or 11 => "acme"
  2       => "globex"
  3       => "initech"
  else    => none
}

pub fn look(at: Micros, process: Int, reads: [Int] = [], writes: [Int] = []) -> Look {
  var client_files = List<ClientFile>()
  for file in reads + writes {
    if owner(file) is some(client) {
      client_files.push_unique(ClientFile { file: FileId(file), client })
    }
  }

  holds = Holds {
    reads: reads.map(file => FileId(file)),
    writes: writes.map(file => FileId(file)),
    client_files,
  }

  Look { at, process: ProcessId(process), holds }
}

pub fn fork(at: Micros, parent: Int, child: Int) -> Fork {
  Fork { at, parent: ProcessId(parent), child: ProcessId(child) }
}

pub fn process(number: Int) -> Place { :process(ProcessId(number)) }
pub fn file(number: Int) -> Place { :file(FileId(number)) }
