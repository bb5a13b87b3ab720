// Builds a policy, its clients' folders and some workers on a fake disk.
import io
import ./fake_proc { make_file }

pub const client_files: List<(Text, Text)> = [
  ("acme", "/srv/acme/deal"),
  ("globex", "/srv/globex/bid"),
]

pub const scratch_files: List<Text> = ["/srv/scratch", "/srv/draft"]

const usual_files: List<Text> = client_files.map(file => file.1) + scratch_files

pub fn start_workload(files: [Text] = usual_files, pids: [Int] = [40, 41]) {
  for path in files { make_file(path) }
  make_file("/proc/self/mounts")
  io.save(
    "/srv/policy",
    `{"clients": {"acme": ["acme"], "globex": ["/srv/globex/"]}, "conflicts": [["acme", "globex"]]}`,
  )

  for pid in pids { fake_proc.start(pid) }
}
