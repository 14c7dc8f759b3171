import ./samples { channel, channel_names, members_of, workspace }

test "two people called sam both stay, and the newcomer gets a new handle" {
  host = members_of([("ann", "ann", :owner), ("sam1", "sam", :member)])
  incoming = members_of([("bo", "bo", :owner), ("sam2", "sam", :guest)])
  expect merge_members(host, incoming, Map(), Map(), "beta") == members_of([
    ("ann", "ann", :owner),
    ("sam1", "sam", :member),
    ("bo", "bo", :admin),
    ("sam2", "sam-beta", :guest),
  ])
}

test "one person in both has the host's handle and the higher role" {
  host = members_of([("kim", "kim", :guest), ("lee", "lee", :former)])
  incoming = members_of([("kim", "lee", :member), ("lee", "kim", :guest)])
  expect merge_members(host, incoming, Map(), Map(), "beta")
    == members_of([("kim", "kim", :member), ("lee", "lee", :guest)])
}

test "a former member's handle isn't given to a newcomer" {
  (host, incoming) =
    (members_of([("sam1", "sam", :former)]), members_of([("sam2", "sam", :member)]))
  expect merge_members(host, incoming, Map(), Map(), "beta")["sam2"].handle == "sam-beta"
}

// Gus is a guest in both workspaces, and Kim is a guest in the host but a member of the other.
fn plan_for(ours: Channel, theirs: Channel) -> Plan {
  host =
    workspace([("ann", "ann", :owner), ("gus", "gus", :guest), ("kim", "kim", :guest)], [(1, ours)])
  incoming = workspace(
    [("bo", "bo", :owner), ("gus", "gus", :guest), ("kim", "kim", :member)],
    [(2, theirs)],
  )
  plan(host, incoming, Terms {}, "beta")
}

test "public channels with one name are joined, and their messages add up" {
  made = plan_for(channel("general"), channel("general"))
  expect channel_names(made) == ["general"] and made.destination(2) == 1
  expect made.channels[1].messages == 6
}

test "channels with different names are left as they are" {
  expect channel_names(plan_for(channel("general"), channel("random"))) == ["general", "random"]
}

test "a private channel is renamed and not joined, even if both have the same readers" {
  (is_ours_private, is_theirs_private) = each((true, true), (true, false), (false, true))
  made = plan_for(
    channel("leads", ["gus"], is_ours_private),
    channel("leads", ["gus"], is_theirs_private),
  )
  expect channel_names(made) == ["leads", "leads-beta"] and made.joined.is_empty()
}

test "a guest in just one of two namesakes keeps them apart" {
  expect channel_names(plan_for(channel("ops", ["gus"]), channel("ops"))) == ["ops", "ops-beta"]
  expect channel_names(plan_for(channel("ops"), channel("ops", ["gus"]))) == ["ops", "ops-beta"]
}

test "a guest who is in both, or who becomes a member, doesn't" {
  expect channel_names(plan_for(channel("ops", ["gus"]), channel("ops", ["gus"]))) == ["ops"]
  expect channel_names(plan_for(channel("ops", ["kim"]), channel("ops"))) == ["ops"]
}
