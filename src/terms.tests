import ./merge { Plan }
import ./samples { channel, channel_names, workspace }

fn acme() -> Workspace {
  workspace(
    [
      ("ann", "ann", :owner),
      ("sam1", "sam", :member),
      ("gus", "gus", :guest),
      ("dee", "dee", :former),
    ],
    [
      (1, channel("general")),
      (2, channel("engineering", ["gus"])),
      (3, channel("leads", ["sam1"], is_private: true)),
    ],
  )
}

fn beta() -> Workspace {
  workspace(
    [
      ("bo", "bo", :owner),
      ("sam2", "sam", :member),
      ("gil", "gil", :guest),
      ("gus", "gussie", :member),
    ],
    [
      (4, channel("general")),
      (5, channel("eng")),
      (6, channel("leads", is_private: true)),
      (7, channel("help", ["gil"])),
    ],
  )
}

fn handles(pairs: [(Text, Name)]) -> Terms { Terms { handles: Map.of_pairs(pairs) } }
fn names(pairs: [(Int, Name)]) -> Terms { Terms { names: Map.of_pairs(pairs) } }
fn joins(pairs: [(Int, Int)]) -> Terms { Terms { joins: Map.of_pairs(pairs) } }
fn ranks(pairs: [(Text, ChosenRole)]) -> Terms { Terms { roles: Map.of_pairs(pairs) } }

fn Terms.codes(self) -> List<Code> { @sift(acme(), beta()).1.map(problem => problem.code) }

fn Terms.refusal(self) -> Text {
  @check(acme(), beta()) catch refused { return "{refused.status} {refused.code}".trim() }
  "none"
}

fn Terms.plan(self) -> Plan {
  (host, incoming) = (acme(), beta())
  merge.plan(host, incoming, @sift(host, incoming).0, "beta")
}

test "a handle can be chosen for a newcomer, unless it's another's or is chosen twice" {
  expect handles([("sam2", "sam-k"), ("gil", "gil")]).codes().is_empty()
  expect handles([("sam2", each("sam", "ann", "dee", "bo", "gussie"))]).codes() == [:name_taken]
  expect handles([("sam2", "kim"), ("gil", "kim")]).codes() == [:name_taken]
  expect handles([("bo", "gil"), ("gil", "bo")]).codes() == [:name_taken, :name_taken]
}

test "no handle can be chosen for someone whom the host has had, or for a stranger" {
  expect handles([(each("ann", "gus", "dee"), "kim")]).codes() == [:host_member]
  expect handles([("cy", "kim")]).codes() == [:not_found]
}

test "a name can be chosen for a public incoming channel, on the same conditions" {
  expect names([(4, "lobby"), (5, "eng")]).codes().is_empty()
  expect names([(4, each("general", "engineering", "leads", "eng"))]).codes() == [:name_taken]
  expect names([(4, "lobby"), (5, "lobby")]).codes() == [:name_taken]
}

test "a private channel, or one on the wrong side, is as unknown as one that doesn't exist" {
  expect names([(each(1, 3, 6, 99), "lobby")]).codes() == [:not_found]
  expect joins([each((5, 3), (6, 1), (6, 3), (5, 4), (2, 1), (5, 99), (99, 1))]).codes()
    == [:not_found]
}

test "a join goes by who will be a guest afterward" {
  expect joins([(5, 2)]).codes().is_empty()
  expect joins([(7, 1)]).codes() == [:guests_differ]
}

test "automatic handles and names avoid those chosen, even for a private channel" {
  members = handles([("gil", "sam-beta")]).plan().members
  expect (members["gil"].handle, members["sam2"].handle) == ("sam-beta", "sam-beta-2")
  expect channel_names(names([(7, "leads-beta")]).plan())[3..]
    == ["eng", "leads-beta-2", "leads-beta"]
}

test "a chosen name keeps a channel apart, and a chosen join comes before its namesake" {
  expect channel_names(names([(4, "lobby")]).plan())[3] == "lobby"
  made = joins([(4, 2), (5, 2)]).plan()
  expect channel_names(made) == ["general", "engineering", "leads", "leads-beta", "help"]
  expect made.channels[2].messages == 9 and made.channels[1].messages == 3
}

test "a bad choice is as if it weren't made, and reserves nothing" {
  expect each(handles([("gus", "sam-beta")]), names([(6, "leads-beta")]), joins([(4, 3)])).plan()
    == Terms {}.plan()
}

test "a role can be chosen from the one in the host up to the one that the merge would give" {
  expect ranks([(each("sam2", "gus"), each(Role.guest, Role.member))]).codes().is_empty()
  expect ranks([("sam1", :member), ("gil", :guest)]).codes().is_empty()
  expect ranks([("sam1", :member), ("gil", :guest)]).plan() == Terms {}.plan()
  expect ranks([(each("sam1", "sam2", "gus", "gil"), :admin)]).codes() == [:role_not_allowed]
  expect ranks([("sam1", :guest)]).codes() == [:role_not_allowed]
}

test "no role can be chosen for an owner, for someone who stays removed, or for a stranger" {
  role = each(Role.guest, Role.member, Role.admin)
  expect ranks([(each("ann", "bo", "dee"), role)]).codes() == [:role_not_allowed]
  expect ranks([("cy", role)]).codes() == [:not_found]
}

test "someone who is brought in as a guest is added to just the public channels that they read" {
  made = ranks([("sam2", :guest)]).plan()
  expect made.members["sam2"].role == :guest and made.joined.is_empty()
  expect made.outcome().channels.filter((_, planned) => planned.listed.has("sam2")).keys()
    == [4, 5, 7]
  expect made.place_count() == 6
}

test "a channel of theirs joins only one that they're in already" {
  lowered = ranks([("gus", :guest)])
  expect Terms { ..lowered, joins: Map.of_pairs([(5, 1)]) }.codes() == [:guests_differ]
  made = Terms { ..lowered, joins: Map.of_pairs([(5, 2)]) }.plan()
  expect made.destination(5) == 2 and made.place_count() == 5
}

test "bad terms are refused for something unknown, or else for a role, or else for the first choice" {
  var terms = joins([(7, 1)])
  expect terms.refusal() == "409 guests_differ"
  terms.names[4] = "eng"
  expect terms.refusal() == "409 name_taken"
  terms.handles["gus"] = "kim"
  expect terms.refusal() == "409 host_member"
  terms.roles["gil"] = :admin
  expect terms.refusal() == "409 role_not_allowed"
  terms.joins[99] = 1
  expect terms.refusal() == "404"
}
