fn stat_line(command: Str, flags: Int, threads: Int) -> Text {
  "42 ({command}) S 7 8 9 0 -1 {flags} 172 106 0 1 0 0 0 0 20 0 {threads} 0 23596 2990080 423\n"
}

test "a command can't be mistaken for other fields" {
  command = each("sleep", "a) Z 1 (b", "", "x\ny")
  expect parse_status(stat_line(command, 0x400000, 1)) == Status {
    pid: 42,
    command,
    parent: 7,
    session: 9,
    started: 23596,
    is_exiting: false,
    threads: 1,
  }
}

test "a process hasn't ended while it has other threads" {
  expect parse_status(stat_line("a", 0x40800c, 1))?.has_ended() == true
  expect parse_status(stat_line("a", 0x40800c, 2))?.has_ended() == false
}

test "a descriptor's flags say what it can do" {
  (flags, reads, writes) = each(
    ("0100000", true, false),
    ("0102001", false, true),
    ("02100002", true, true),
    ("012000000", false, false),
  )

  expect parse_descriptor("pos:\t0\nflags:\t{flags}\nmnt_id:\t32\nino:\t77\n")
    == Descriptor { access: Access { reads, writes }, inode: 77 }
}

test "an inode may be missing, or use all 64 bits" {
  expect parse_descriptor("flags:\t00\n") is some(descriptor) and descriptor.inode is none
  expect parse_descriptor("flags:\t00\nino:\t18446744073709551615\n")?.inode == -1
}

test "a watch gives its file's inode, and its handle if that lasts" {
  (columns, handle) = each(
    ("sdev:fe00000 mask:400 fhandle-bytes:8 fhandle-type:1 f_handle:d540b3", some("d540b3")),
    ("sdev:fe00000 mask:400 fhandle-bytes:c fhandle-type:81 f_handle:d540b3", some("d540b3")),
    ("sdev:1f mask:400 fhandle-bytes:c fhandle-type:1 f_handle:d540b3", some("d540b3")),
    ("sdev:1f mask:400 fhandle-bytes:c fhandle-type:81 f_handle:d540b3", none),
    ("sdev:1f mask:400", none),
  )

  expect parse_watch("pos:\t0\nino:\t1032\ninotify wd:1 ino:ff {columns}\n")
    == Watched { inode: 255, handle }
  expect parse_watch("pos:\t0\nino:\t1032\n") is none
}

test "only a shared, writable mapping writes its file" {
  maps = """
    00400000-00402000 r--p 00000000 fe:00 24        /usr/bin/a b
    00402000-00403000 rw-p 00002000 fe:00 24        /usr/bin/a b
    55a09b82c000-55a09b84d000 rw-p 00000000 00:00 0   [heap]
    55a09b84d000-55a09b84e000 rw-p 00000000 00:00 0   [anon:a /b]
    7f0000-7f1000 rw-p 00000000 00:00 0
    7f1000-7f2000 r--s 00000000 103:1a2 25          /tmp/scratch (deleted)
    7f2000-7f3000 rw-s 00001000 103:1a2 25          /tmp/scratch (deleted)
    7f3000-7f4000 r--s 00000000 00:01 26            /templates/nda

    """

  expect parse_mappings(maps) is some(mappings)
    and mappings == [
      Mapping {
        range: "400000-402000",
        writes: false,
        device: 0xfe00,
        inode: 24,
        path: "/usr/bin/a b",
      },
      Mapping {
        range: "7f1000-7f2000",
        writes: true,
        device: 0x1103a2,
        inode: 25,
        path: "/tmp/scratch",
        is_removed: true,
      },
      Mapping {
        range: "7f3000-7f4000",
        writes: false,
        device: 1,
        inode: 26,
        path: "/templates/nda",
      },
    ]
}

test "other text is refused" {
  expect parse_status(each("", "42 (a) S 7", "x")) is none
  expect parse_status(stat_line("a", 0, 1).replace("23596", "1181181181181181")) is none
  expect parse_descriptor(each("", "flags:\t9\n")) is none
  expect parse_mappings("1-2 r--p 0 fe 24 /a\n") is none
}

test "a folder's mounts are found by its name as Linux escapes it" {
  lines = [`t /a\040b t rw 0 0`, `t /a\040b/c t rw 0 0`, `t /a\040bc t rw 0 0`, `t / t rw 0 0`]
  expect mounts_in(lines.join("\n"), "/a b").join("\n") == lines[..2].join("\n")
}
