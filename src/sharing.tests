import json
import ./observations { ClientFile }
import ./policy { Policy }
import ./recording { Begin, FileName }
import ./samples { acme_file, globex_file, look, scratch }
import ./transcript { Transcript }

const declared = `{"clients": {}, "conflicts": [], "locks": ["/*.lock"], "logs": ["/ci.*"]}`

fn named(file: Int, path: Str) -> Entry {
  :file(FileName { file: FileId(file), path, device: 1, inode: file })
}

// Takes each entry twice, since a label is only written in the look after it's picked up.
fn listed(entries: [Entry]) -> List<Text> {
  var transcript =
    Transcript.new(Begin { time: Moment.epoch(), policy: json.decode<Policy>(declared) })
  var files = Sharing.new()
  for entry in [named(acme_file, "/a/deal"), named(globex_file, "/g/bid")] + entries {
    for _ in 0..2 {
      transcript.add(entry)
      files.add(entry)
    }
  }

  files.listing(transcript.evidence).lines().map(line => copy line)
}

test "files come in the order first recorded, with their last name and kind" {
  expect listed([
    named(7, "/pool.lock"),
    named(6, "/other.lock"),
    :look(look(1, 1, reads: [globex_file], writes: [6])),
    :look(look(2, 2, reads: [acme_file, 6], writes: [6, 7])),
    :look(look(3, 3, reads: [7])),
    named(7, "/ci.\nlog"),
  ])
    == [
      "/ci.\u{fffd}log: log, 1 writer, 1 reader, labels acme",
      "/other.lock: lock, 2 writers, 1 reader, labels acme, globex",
    ]
}

test "a capital letter doesn't put a label first" {
  var other = look(1, 1, reads: [globex_file], writes: [scratch])
  other.holds.client_files[0].client = "Zenith"
  expect listed([
    named(scratch, "/s"),
    :look(other),
    :look(look(2, 2, reads: [acme_file], writes: [scratch])),
  ]) == ["/s: scratch, 2 writers, 0 readers, labels acme, Zenith"]
}

test "a file isn't listed if it has no label, has only one holder or was ever a client's" {
  writing = Entry.look(look(1, 1, reads: [acme_file, scratch], writes: [scratch]))
  reading = Entry.look(look(2, 2, reads: [acme_file, scratch]))
  name = named(scratch, "/s")
  expect listed([name, writing, reading]).size == 1
  expect listed([name, writing]).is_empty()
  expect listed([name, :look(look(1, 1, writes: [scratch])), reading]).is_empty()

  given = Entry.client_file(ClientFile { file: FileId(scratch), client: "acme" })
  expect listed([name, writing, reading, given, name]).is_empty()
}
