// What the checker sees of a workload. Findings are worked out from these alone.

// Processes and files are numbered as they're first seen, since Linux reuses pids and inodes.
pub type ProcessId = distinct Int
pub type FileId = distinct Int

pub type Client = Text

// Microseconds since the watch began.
pub type Micros = Int where it >= 0

pub fn seconds(at: Micros) -> Text { "{at / 1_000_000}.{(at % 1_000_000).zero_pad(6)}s" }

// Somewhere that a label can be.
pub type Place = process(ProcessId) | file(FileId)

pub data ClientFile { file: FileId, client: Client }

// The files that one process had open or mapped.
pub data Holds {
  reads: List<FileId> = [],
  writes: List<FileId> = [],
  client_files: List<ClientFile> = [],  // those of the above that belong to a client
  only_mapped: List<FileId> = [],       // those of the clients' files that weren't also open
}

pub spec fn Holds.has_file(self, file: FileId, client: Client) -> Bool {
  any held in @client_files { held.file == file and held.client == client }
}

pub spec fn Holds.has_client(self, client: Client) -> Bool {
  any held in @client_files { held.client == client }
}

// One reading of a process's files, which was finished by `at`.
pub data Look { at: Micros, process: ProcessId, holds: Holds }

// `parent` started `child`, in the hundredth of a second that began at `at`.
pub data Fork { at: Micros, parent: ProcessId, child: ProcessId }

// `parent` had started `child` by `at`, and may have had this client's label when it did: it wasn't
// seen without the label once the child had surely started.
pub data UnorderedFork { at: Micros, parent: ProcessId, child: ProcessId, client: Client }

// When something was observed, and the line of the recording that says so.
pub data Citation { at: Micros, line: Int }

pub fn Citation.precedes(self, later: Citation) -> Bool { @line < later.line and @at <= later.at }
