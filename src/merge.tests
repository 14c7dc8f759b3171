fn members_of(listed: [(Str, Str, Role)]) -> Members {
  Map.of(listed, ((person, handle, role)) => (Text(person), Member { handle: Text(handle), role }))
}

test "two people called sam both stay, and the newcomer gets a new handle" {
  host = members_of([("ann", "ann", :owner), ("sam1", "sam", :member)])
  incoming = members_of([("bo", "bo", :owner), ("sam2", "sam", :guest)])
  expect merge_members(host, incoming, "beta") == members_of([
    ("ann", "ann", :owner),
    ("sam1", "sam", :member),
    ("bo", "bo", :admin),
    ("sam2", "sam-beta", :guest),
  ])
}

test "one person in both has the host's handle and the higher role" {
  host = members_of([("kim", "kim", :guest), ("lee", "lee", :former)])
  incoming = members_of([("kim", "lee", :member), ("lee", "kim", :guest)])
  expect merge_members(host, incoming, "beta")
    == members_of([("kim", "kim", :member), ("lee", "lee", :guest)])
}

test "a former member's handle isn't given to a newcomer" {
  (host, incoming) =
    (members_of([("sam1", "sam", :former)]), members_of([("sam2", "sam", :member)]))
  expect merge_members(host, incoming, "beta")["sam2"].handle == "sam-beta"
}
