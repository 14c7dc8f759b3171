expect is_name(each("a", "7", "sam", "sam-beta_2")) and is_name("a".repeat(64))
expect not is_name(each("", "Sam", "sam.b", "-sam", "sam_", "s m", "sаm"))
expect not is_name("a".repeat(65))

fn set_of(names: [Text]) -> Set<Text> { Set.of(names) }

test "a free name is kept, and a clash gets the workspace's name" {
  var namer = Namer(set_of(["sam"]), set_of(["sam", "kim"]), "beta")
  expect namer.assign("sam") == "sam-beta"
  expect namer.assign("kim") == "kim"
}

test "a new name passes over those that either workspace has" {
  var namer = Namer(set_of(["sam", "sam-beta"]), set_of(["sam", "sam-beta-2"]), "beta")
  expect namer.assign("sam") == "sam-beta-3"
  expect namer.assign("sam-beta-2") == "sam-beta-2"
}

test "the longest names are cut to fit, and stay distinct" {
  stem = "a".repeat(55)
  clashing: List<Text> = List.filled_by(2_000, i => "{stem}-{i.zero_pad(8)}")
  var namer = Namer(Set.of(clashing), Set.of(clashing), "b".repeat(64))
  assigned: List<Text> = clashing.map(name => namer.assign(name))
  expect assigned[0] == stem and assigned[1_999] == "{stem}-2000"
  expect Set.of(assigned).size == 2_000
}
