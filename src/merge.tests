fn members_of(listed: [(Str, Str, Role)]) -> Members {
  Map.of(listed, ((person, handle, role)) => (Text(person), Member { handle: Text(handle), role }))
}

test "two people called sam both stay, and the newcomer gets a new handle" {
  host = members_of([("ann", "ann", :owner), ("sam1", "sam", :member)])
  incoming = members_of([("bo", "bo", :owner), ("sam2", "sam", :guest)])
  expect merge_members(host, incoming, Map(), Map(), "beta") == members_of([
    ("ann", "ann", :owner),
    ("sam1", "sam", :member),
    ("bo", "bo", :admin),
    ("sam2", "sam-beta", :guest),
  ])
}

test "one person in both has the host's handle and the higher role" {
  host = members_of([("kim", "kim", :guest), ("lee", "lee", :former)])
  incoming = members_of([("kim", "lee", :member), ("lee", "kim", :guest)])
  expect merge_members(host, incoming, Map(), Map(), "beta")
    == members_of([("kim", "kim", :member), ("lee", "lee", :guest)])
}

test "a former member's handle isn't given to a newcomer" {
  (host, incoming) =
    (members_of([("sam1", "sam", :former)]), members_of([("sam2", "sam", :member)]))
  expect merge_members(host, incoming, Map(), Map(), "beta")["sam2"].handle == "sam-beta"
}

fn channel(name: Name, listed: [Text] = [], is_private: Bool = false) -> Channel {
  Channel { name, is_private, listed: Set.of(listed), messages: 3 }
}

// Gus is a guest in both workspaces, and Kim is a guest in the host but a member of the other.
fn plan_for(ours: Channel, theirs: Channel) -> Plan {
  hosts = members_of([("ann", "ann", :owner), ("gus", "gus", :guest), ("kim", "kim", :guest)])
  arrivals = members_of([("bo", "bo", :owner), ("gus", "gus", :guest), ("kim", "kim", :member)])
  plan(
    Workspace { members: hosts, channels: Map.of_pairs([(1, ours)]) },
    Workspace { members: arrivals, channels: Map.of_pairs([(2, theirs)]) },
    Terms {},
    "beta",
  )
}

fn Plan.names(self) -> List<Text> { @merged.channels.map((_, channel) => Text(channel.name)) }

test "public channels with one name are joined, and their messages add up" {
  made = plan_for(channel("general"), channel("general"))
  expect made.names() == ["general"] and made.destination(2) == 1
  expect made.merged.channels[1].messages == 6
}

test "channels with different names are left as they are" {
  expect plan_for(channel("general"), channel("random")).names() == ["general", "random"]
}

test "a private channel is renamed and not joined, even if both have the same readers" {
  (is_ours_private, is_theirs_private) = each((true, true), (true, false), (false, true))
  made = plan_for(
    channel("leads", ["gus"], is_ours_private),
    channel("leads", ["gus"], is_theirs_private),
  )
  expect made.names() == ["leads", "leads-beta"] and made.joined.is_empty()
}

test "a guest in just one of two namesakes keeps them apart" {
  expect plan_for(channel("ops", ["gus"]), channel("ops")).names() == ["ops", "ops-beta"]
  expect plan_for(channel("ops"), channel("ops", ["gus"])).names() == ["ops", "ops-beta"]
}

test "a guest who is in both, or who becomes a member, doesn't" {
  expect plan_for(channel("ops", ["gus"]), channel("ops", ["gus"])).names() == ["ops"]
  expect plan_for(channel("ops", ["kim"]), channel("ops")).names() == ["ops"]
}
