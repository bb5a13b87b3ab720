// Loads the policy.
import file_details
import io
import json
import system
import ./policy { Folders, Pattern, Policy, PolicyError }
import ./trees { Root }
import ./waypoints { PolicyPath }

// Returns the policy with the real path of each client's folder, and of each pattern's, and the
// paths that led to the clients'.
pub fn load_policy(file: Path) -> (Policy, List<PolicyPath>) {
  var policy = json.decode_strict<Policy>(io.read(file))
  policy.check()
  var paths = List<PolicyPath>()
  for client, edit folders in policy.clients {
    for edit folder in folders {
      written = absolute(folder, file)
      folder = resolve_folder(written)
      paths.push(PolicyPath { written, folder: Root { client, path: folder } })
    }
  }

  clients = Folders.new(policy.clients)
  for edit pattern in policy.locks { pattern = resolve_pattern(pattern, file, clients) }
  for edit pattern in policy.logs { pattern = resolve_pattern(pattern, file, clients) }
  (policy, paths)
}

// A relative folder starts at the policy's own.
fn absolute(folder: Str, policy_file: Path) -> Text {
  if folder.starts_with("/") { return folder }
  var file: Text = "{policy_file}"
  if file_details.metadata(policy_file, follow: false)?.kind == :link {
    file = io.real_path(policy_file)
  } else if not file.starts_with("/") {
    file = "{io.real_path(".").trim_suffix("/")}/{file}"
  }

  "{file.cut_last('/').0}/{folder}"
}

fn resolve_folder(folder: Str) -> Text {
  path = system.any_path(folder)
  resolved = io.real_path(path)
  if io.stat(path)?.kind != :folder { fail io.error(path, :not_folder) }
  resolved
}

fn resolve_pattern(pattern: Str, policy_file: Path, clients: Folders) -> Pattern {
  name = pattern.cut_last('/').1 else pattern
  written = pattern.trim_suffix(name)
  if name.is_empty() {
    fail PolicyError.bad_pattern(pattern, "has an empty last part")
  }

  if written.has('*') {
    fail PolicyError.bad_pattern(pattern, "has a * in its folder")
  }

  folder = resolve_folder(absolute(written, policy_file)) catch e {
    fail PolicyError.bad_pattern(pattern, "has no folder: {e.unquoted()}")
  }

  if clients.owner(folder) is some(client) {
    fail PolicyError.bad_pattern(pattern, "is in a folder of the client {client}")
  }

  "{folder.trim_suffix("/")}/{name}"
}
