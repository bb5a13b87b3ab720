// Which folders are whose, which clients have to be kept apart, and which files are locks or logs.
import cli
import glob
import json { Json }
import system
import ./kinds { Kind }
import ./observations { Client }

pub data Policy {
  clients: Map<Client, List<Text>>,  // each client's folders
  conflicts: List<(Client, Client)>,
  locks: List<Pattern> = [],
  logs: List<Pattern> = [],
}

pub Policy is Json

// A path in whose last part each `*` matches any run of characters.
pub type Pattern = Text

// Takes a resolved pattern, whose folder may have a `*` in its real name.
pub fn matches(pattern: Str, path: Str) -> Bool {
  (folder, some(wanted)) = pattern.cut_last('/') else return false
  (parent, some(name)) = path.cut_last('/') else return false
  parent == folder and glob.matches_wildcard(wanted.replace(`\`, `\\`).replace("?", `\?`), name)
}

// Returns the kind that this name alone would give a file.
pub fn Policy.kind_for(self, name: Str?, trial: Trial) -> Kind {
  // A tried pattern counts just as it would if it were added to the policy's list.
  claim (result is :log)
    == (name is some(named) and any pattern in @logs + trial.logs { matches(pattern, named) })
  claim (result is :lock)
    == (result is not :log
      and name is some(named)
      and any pattern in @locks + trial.locks { matches(pattern, named) })

  path = name else return :scratch
  if matches_any(@logs, path) or matches_any(trial.logs, path) { return :log }
  if matches_any(@locks, path) or matches_any(trial.locks, path) { :lock } else { :scratch }
}

fn matches_any(patterns: [Pattern], path: Str) -> Bool {
  patterns.any(pattern => matches(pattern, path))
}

// Returns a declared or tried pattern with its folder's real path, unless it has to be refused.
pub fn Policy.resolve_pattern(
  self,
  pattern: Str,
  real_path: fn(Str) -> Text fails PolicyError,
) -> Pattern {
  name = pattern.cut_last('/').1 else pattern
  folder = pattern.trim_suffix(name)
  if name.is_empty() {
    fail PolicyError.bad_pattern(pattern, "has an empty last part")
  }

  if folder.has('*') {
    fail PolicyError.bad_pattern(pattern, "has a * in its folder")
  }

  resolved = "{real_path(folder).trim_suffix("/")}/{name}"
  for client, folders in @clients {
    if folders.any(theirs => resolved.starts_with("{theirs.trim_suffix("/")}/")) {
      fail PolicyError.bad_pattern(pattern, "is in a folder of the client {client}")
    }
  }

  resolved
}

// Patterns to add to those of a recording's own policy.
pub data Trial {
  locks: List<Pattern> = [],  // try this pattern as a lock
  logs: List<Pattern> = [],   // try this pattern as a log
}

pub Trial is cli.Cli {
  locks as "--lock PATTERN"
  logs as "--log PATTERN"
}

pub fn Trial.is_empty(self) -> Bool { @locks.is_empty() and @logs.is_empty() }

pub data RefusedTrial { reason: PolicyError }

pub fn Trial.check(self, recorded: Policy) {
  for pattern in @locks + @logs {
    recorded.check_tried(pattern) catch reason { fail RefusedTrial { reason } }
  }
}

// The folders may be long gone, so a tried pattern has to be written with its real path.
fn Policy.check_tried(self, pattern: Str) {
  parts =
    pattern.strip_prefix("/") else fail PolicyError.bad_pattern(pattern, "doesn't begin with /")
  if parts.split('/').any(part => part is "" | "." | "..") {
    fail PolicyError.bad_pattern(pattern, `has a part that's empty, "." or ".."`)
  }

  _ = @resolve_pattern(pattern, folder => copy folder)
}

// Two clients that have to be kept apart, in alphabetical order.
pub data Conflict { first: Client, second: Client } where first != second

pub spec fn Conflict.is_between(self, one: Client, other: Client) -> Bool {
  (@first == one and @second == other) or (@first == other and @second == one)
}

pub spec fn Policy.lists(self, conflict: Conflict) -> Bool {
  any (one, other) in @conflicts { conflict.is_between(one, other) }
}

// A mistake that could make the check pass for the wrong reason.
pub type PolicyError =
  | no_conflicts
  | no_folder(Client)
  | unknown_client(Client)
  | conflicts_with_itself(Client)
  | shared_folder(Text, Client, Client)
  | bad_pattern(pattern: Pattern, problem: Text)

pub PolicyError is Shown {
  fn text(self) -> LogLine {
    match self {
      :no_conflicts => "no conflicts are listed, so there's nothing to check"
      :no_folder(client) => "the client {client} has no folder"
      :unknown_client(client) => "a conflict names {client}, which isn't a client"
      :conflicts_with_itself(client) => "the client {client} can't conflict with itself"
      :shared_folder(folder, one, other) => "{folder} would belong to both {one} and {other}"
      :bad_pattern(pattern, problem) =>
        "the pattern \"{system.unquoted_line(pattern)}\" {system.unquoted_line(problem)}"
    }
  }
}

pub fn Policy.check(self) {
  if @conflicts.is_empty() { fail PolicyError.no_conflicts }
  for (one, other) in @conflicts {
    if not @clients.has(one) { fail PolicyError.unknown_client(one) }
    if not @clients.has(other) { fail PolicyError.unknown_client(other) }
    if one == other { fail PolicyError.conflicts_with_itself(one) }
  }

  for client, folders in @clients {
    if folders.is_empty() { fail PolicyError.no_folder(client) }
  }
}

// Returns each conflict once, whichever way round it was written. Call `check` first.
pub fn Policy.conflict_set(self) -> Set<Conflict> {
  Set.of(@conflicts.map(((one, other)) => {
    if one < other {
      Conflict { first: one, second: other }
    } else {
      Conflict { first: other, second: one }
    }
  }))
}

// Says whose a file is, by its path. Every path here is absolute, with its links resolved.
pub type Folders { owners: Map<Text, Client> }

// Fails if one client's folder is another's, or is inside it.
pub fn Folders.new(clients: Map<Client, List<Text>>) -> Folders {
  // A folder sorts before those inside it, so each is compared with all that are above it.
  var listed = List<(Text, Client)>()
  for client, paths in clients {
    for path in paths { listed.push((path.trim_suffix("/"), client)) }
  }

  var folders = Folders { owners: Map() }
  for (path, client) in listed.sorted() {
    if folders.owner(path) is some(other) and other != client {
      fail PolicyError.shared_folder(path, other, client)
    }

    folders.owners[path] = client
  }

  folders
}

pub fn Folders.owner(self, path: Str) -> Str? {
  from self

  var folder = path
  loop {
    if @owners.get(folder) is some(client) { return client }
    (above, some(_)) = folder.cut_last('/') else return none
    folder = above
  }
}
