import sim
import system { FakeDisk }
import tasks
import unix { FakeProcess }
import ./fake_proc { make_file, read_write }
import ./report
import ./setup

with Fs, Disk, FileInfo, FileControl = FakeDisk.new(), Process = FakeProcess.new()

// Watches pids 40 and 41.
fn start_watch() -> Watch {
  for path in ["/srv/acme/deal", "/srv/globex/bid", "/srv/scratch"] { make_file(path) }
  io.save(
    "/srv/policy",
    `{"clients": {"acme": ["acme"], "globex": ["/srv/globex/"]}, "conflicts": [["acme", "globex"]]}`,
  )

  for pid in [40, 41] { fake_proc.start(pid) }
  policy = setup.load_policy("/srv/policy")
  Watch.new(policy, setup.index_folders(policy).0, [40, 41, 40])
}

fn Watch.sample_after(edit self, time: Duration) {
  _ = tasks.sleep(time)
  expect @sample()
}

fn this_tick() -> Int { micros_since_boot() / procfs.micros_per_tick }

fn Watch.headlines(self) -> List<Text> {
  report.report(@evidence).text.lines().filter_map(line => {
    copy (try (try line.strip_prefix("Possible exposure ")).cut_text(": ").1)
  })
}

test "one sample is enough to see two files held at once" {
  var watch = start_watch()
  fake_proc.open(40, 3, "/srv/acme/deal")
  fake_proc.map(40, "/srv/globex/bid", "r--p", fake_proc.inode_of("/srv/globex/bid"))
  watch.sample_after(0s)
  expect watch.headlines() == ["pid 40 (worker) held files of acme and globex at once"]
}

test "a quiet workload adds nothing to the recording" {
  var watch = start_watch()
  fake_proc.open(40, 3, "/srv/acme/deal")
  fake_proc.open(40, 4, "/srv/scratch", read_write)
  Fs.denied = ["/proc/41/fd"]
  watch.sample_after(10ms)
  recorded = watch.unwritten
  for _ in 0..5 { watch.sample_after(10ms) }
  expect watch.unwritten == recorded and watch.evidence.gaps.size == 1
}

test "a child inherits a label only if it surely started after its parent was seen with it" {
  sim.set_max_delay(0ms)  // The look has to fall inside one tick.
  var watch = start_watch()
  watch.sample_after(1s)
  fake_proc.open(40, 3, "/srv/acme/deal")
  _ = tasks.sleep(Duration.from_ms(15) - micros_since_boot() % procfs.micros_per_tick * 1us)
  tick = this_tick()
  watch.sample_after(0s)

  for (pid, started) in [(50, tick - 1), (51, tick), (52, tick + 1)] {
    fake_proc.start(pid, parent: 40, started: started)
    fake_proc.open(pid, 3, "/srv/globex/bid")
  }

  watch.sample_after(1s)
  expect watch.headlines()
    == ["material of acme and globex could have been carried to pid 52 (worker)"]
}

test "a child that's started straight after an open inherits the label" {
  var watch = start_watch()
  watch.sample_after(1s)
  fake_proc.open(40, 3, "/srv/acme/deal")
  fake_proc.start(50, parent: 40, started: this_tick())
  fake_proc.open(50, 3, "/srv/globex/bid")
  watch.sample_after(each(1ms, 10ms, 1s))
  expect watch.headlines()
    == ["material of acme and globex could have been carried to pid 50 (worker)"]
}

test "the checker leaves itself out, and stops when the rest have ended" {
  var watch = start_watch()
  fake_proc.start(Process.pid(), parent: 40)
  watch.sample_after(10ms)
  io.remove_tree("/proc/40")
  fake_proc.set_status(41, flags: 4)
  expect not watch.sample() and watch.evidence.process_count() == 2
}
