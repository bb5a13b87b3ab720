// Loads the policy.
import file_details
import io
import json
import system
import ./policy { Folders, Pattern, Policy, PolicyError }
import ./trees { Root }
import ./waypoints { PolicyPath }

pub data Setup {
  policy: Policy,  // with the real path of each client's folder, and of each pattern's
  folders: Folders,
  paths: List<PolicyPath>,  // those that led to the clients' folders
}

pub fn load_policy(file: Path) -> Setup {
  var policy = json.decode_strict<Policy>(io.read(file))
  policy.check()
  var paths = List<PolicyPath>()
  for client, edit folders in policy.clients {
    for edit folder in folders {
      written = absolute(folder, file)
      folder = resolve_folder(written)
      paths.push(PolicyPath { written, folder: Root { client, path: folder } })
    }
  }

  folders = Folders.new(policy.clients)
  policy.locks = policy.locks.map(pattern => resolve_declared(policy, pattern, file))
  policy.logs = policy.logs.map(pattern => resolve_declared(policy, pattern, file))
  Setup { policy, folders, paths }
}

// A relative folder starts at the policy's own.
fn absolute(folder: Str, policy_file: Path) -> Text {
  if folder.starts_with("/") { return folder }
  var file: Text = "{policy_file}"
  if file_details.metadata(policy_file, follow: false)?.kind == :link {
    file = io.real_path(policy_file)
  } else if not file.starts_with("/") {
    file = "{io.real_path(".").trim_suffix("/")}/{file}"
  }

  "{file.cut_last('/').0}/{folder}"
}

fn resolve_folder(folder: Str) -> Text {
  path = system.any_path(folder)
  resolved = io.real_path(path)
  if io.stat(path)?.kind != :folder { fail io.error(path, :not_folder) }
  resolved
}

fn resolve_declared(policy: Policy, pattern: Str, policy_file: Path) -> Pattern {
  policy.resolve_pattern(pattern, folder => {
    resolve_folder(absolute(folder, policy_file)) catch e {
      fail PolicyError.bad_pattern(pattern, "has no folder: {e.unquoted()}")
    }
  })
}
