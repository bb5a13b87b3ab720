// Loads the policy.
import io
import json
import system
import ./policy { Folders, Pattern, Policy, PolicyError }

// Returns the policy with the real path of each client's folder, and of each pattern's.
pub fn load_policy(file: Path) -> Policy {
  var policy = json.decode_strict<Policy>(io.read(file))
  policy.check()
  for _, edit folders in policy.clients {
    for edit folder in folders { folder = resolve_folder(folder, file) }
  }

  clients = Folders.new(policy.clients)
  for edit pattern in policy.locks { pattern = resolve_pattern(pattern, file, clients) }
  for edit pattern in policy.logs { pattern = resolve_pattern(pattern, file, clients) }
  policy
}

// A relative folder starts at the policy's own.
fn resolve_folder(folder: Str, policy_file: Path) -> Text {
  start = if folder.starts_with("/") { "" } else { "{io.real_path(policy_file).cut_last('/').0}/" }
  path = system.any_path("{start}{folder}")
  resolved = io.real_path(path)
  if io.stat(path)?.kind != :folder { fail io.error(path, :not_folder) }
  resolved
}

fn resolve_pattern(pattern: Str, policy_file: Path, clients: Folders) -> Pattern {
  name = pattern.cut_last('/').1 else pattern
  written = pattern.trim_suffix(name)
  if name.is_empty() {
    fail PolicyError.bad_pattern(pattern, "has an empty last part")
  }

  if written.has('*') {
    fail PolicyError.bad_pattern(pattern, "has a * in its folder")
  }

  folder = resolve_folder(written, policy_file) catch e {
    fail PolicyError.bad_pattern(pattern, "has no folder: {e.unquoted()}")
  }

  if clients.owner(folder) is some(client) {
    fail PolicyError.bad_pattern(pattern, "is in a folder of the client {client}")
  }

  "{folder.trim_suffix("/")}/{name}"
}
