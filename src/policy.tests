fn policy_with(conflicts: Str) -> Policy {
  json.decode_strict<Policy>(
    `{"clients": {"acme": ["a"], "globex": ["g"]}, "conflicts": ` + conflicts + "}"
  )
}

fn folders(acme: List<Text>, globex: List<Text>) -> Folders {
  Folders.new(Map.of_pairs([("acme", acme), ("globex", globex)]))
}

test "a conflict counts once, whichever way round it's written" {
  policy = policy_with(`[["globex", "acme"], ["acme", "globex"]]`)
  policy.check()
  expect policy.conflict_set().keys() == [Conflict { first: "acme", second: "globex" }]
}

test "a policy that could never find anything is refused" {
  expect policy_with("[]").check() fails :no_conflicts
  expect policy_with(`[["acme", "glbex"]]`).check() fails :unknown_client("glbex")
  expect policy_with(`[["acne", "globex"]]`).check() fails :unknown_client("acne")
  expect policy_with(`[["acme", "acme"]]`).check() fails :conflicts_with_itself("acme")

  var policy = policy_with(`[["acme", "globex"]]`)
  policy.clients["globex"] = []
  expect policy.check() fails :no_folder("globex")
}

test "a file belongs to the folder that it's in, and not to one with a similar name" {
  clients = folders(["/srv/acme", "/srv/acme/old", "/mnt/a"], ["/srv/acme-rival"])
  expect clients.owner("/srv/acme/2027/deal.docx") == "acme"
  expect clients.owner("/mnt/a/deal.docx") == "acme"
  expect clients.owner("/srv/acme-rival/deal.docx") == "globex"
  expect clients.owner(each("/srv/acme.txt", "/srv", "/", "")) is none
}

test "two clients can't share a folder" {
  expect folders(["/a"], ["/a"]) fails :shared_folder("/a", "acme", "globex")
  expect folders(["/a/b/c"], ["/a", "/a-b"]) fails :shared_folder("/a/b/c", "globex", "acme")
  expect folders(["/"], ["/g"]) fails :shared_folder("/g", "acme", "globex")
}

test "a pattern matches files directly in its folder, and a star any run of characters" {
  expect matches("/demo/*.lock", each("/demo/pool.lock", "/demo/.lock", "/demo/é\n.lock.lock"))
  expect not matches("/demo/*.lock", each("/demo/sub/a.lock", "/demo2/a.lock", "/demo/a.locks"))
  expect matches("/a*b**a", each("/aba", "/ababba")) and not matches("/ab*ba", "/aba")
  expect matches("/demo/ci", "/demo/ci") and not matches("/demo/ci", each("/demo/CI", "/demo/ci2"))
}

test "nothing else is special in a pattern" {
  (pattern, other) = each(("/a?", "/ab"), ("/[ab]", "/a"), (`/\a`, "/a"), ("/*/a", "/demo/a"))
  expect matches(pattern, pattern) and not matches(pattern, other)
  expect matches(`/\*`, `/\a`) and not matches(`/\*`, "/*")
}

test "no pattern can be tried in any of a client's folders, even if that's the root" {
  var policy = policy_with("[]")
  policy.clients["globex"] = ["/g", each("/", "/mnt")]
  expect Trial { logs: ["/mnt/x"] }.check(policy) fails RefusedTrial { .. }
}
