// Loads the policy, and finds the clients' files before a watch begins.
import io
import json
import system
import ./catalog { Catalog }
import ./handles { Handles }
import ./policy { Folders, Policy }
import ./probe

// Returns the policy with each folder's real path. A relative one starts at the policy's folder.
pub fn load_policy(file: Path) -> Policy {
  var policy = json.decode_strict<Policy>(io.read(file))
  policy.check()
  for _, edit folders in policy.clients {
    for edit folder in folders {
      if not folder.starts_with("/") { folder = "{io.real_path(file).cut_last('/').0}/{folder}" }
      path = system.any_path(folder)
      folder = io.real_path(path)
      if io.stat(path)?.kind != :folder { fail io.error(path, :not_folder) }
    }
  }

  policy
}

// Returns a catalog of the files in the clients' folders, and says what couldn't be read.
pub fn index_folders(policy: Policy, edit handles: Handles) -> (Catalog, List<Text>) {
  var catalog = Catalog.new(Folders.new(policy.clients)), problems = List<Text>()
  for _, folders in policy.clients {
    for folder in folders {
      entries = io.walk(system.any_path(folder), _ => true, (_, e) => problems.push(e.unquoted()))
      for entry in entries {
        if entry.stat.kind is not :file { continue }
        file = probe.inspect(entry.path, edit handles) catch e {
          if e.reason is not :missing { problems.push(e.unquoted()) }
          continue
        }

        catalog.index(file else continue)
      }
    }
  }

  (catalog, problems)
}
