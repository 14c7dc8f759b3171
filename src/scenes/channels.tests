import server/scenarios
import ./steps {
  channel_names, column, create_channel, found_workspace, hire, try_create_channel, with_server,
}

with scenarios

test "a private channel is hidden from all but its members, even the owner" {
  with_server(() => {
    ann = found_workspace("acme", "ann")
    (sam, kim) = (hire(ann, "acme", "sam"), hire(ann, "acme", "kim"))
    path = "/workspaces/acme/channels/{create_channel(sam, "acme", "union", true, ["kim"])}"
    expect channel_names(kim, "acme") == ["union"] and channel_names(ann, "acme").is_empty()
    expect column(kim.get("{path}/members"), "handle") == ["kim", "sam"]
    expect ann.get("{path}/members").status() == 404
    expect ann.put("{path}/members/ann", "").status() == 404

    expect kim.delete("{path}/members/sam").status() == 403
    expect kim.delete("{path}/members/kim").status() == 204
    expect channel_names(kim, "acme").is_empty()
  })
}

test "a guest reads only the channels that they've been added to" {
  with_server(() => {
    ann = found_workspace("acme", "ann")
    (sam, gus) = (hire(ann, "acme", "sam"), hire(ann, "acme", "gus", "guest"))
    general = create_channel(ann, "acme", "general")
    audit = create_channel(ann, "acme", "audit", true, ["gus"])
    _ = create_channel(ann, "acme", "help", adding: ["gus"])
    expect channel_names(sam, "acme") == ["general", "help"]
    expect channel_names(gus, "acme") == ["audit", "help"]

    expect sam.put("/workspaces/acme/channels/{general}/members/gus", "").status() == 403
    expect gus.put("/workspaces/acme/channels/{audit}/members/sam", "").status() == 403
    expect try_create_channel(gus, "acme", "mine", true).status() == 403
  })
}

test "a channel belongs to one workspace, where its name is unique" {
  with_server(() => {
    (ann, bo) = (found_workspace("acme", "ann"), found_workspace("beta", "bo"))
    (ours, theirs) = (create_channel(ann, "acme", "general"), create_channel(bo, "beta", "general"))
    expect try_create_channel(ann, "acme", "general", true).text_at("code") == "name_taken"
    expect ann.get("/workspaces/acme/channels/{theirs}/members").status() == 404
    expect ann.put("/workspaces/acme/channels/{ours}/members/bo", "").status() == 404
  })
}
