import server/db
import server/scenarios
import server/test_db
import ../roles { Role, may_read }
import ./steps {
  channel_names, column, create_channel, found_workspace, hire, post, try_create_channel,
  with_server,
}

with scenarios

test "a private channel is hidden from all but its members, even the owner" {
  with_server(() => {
    ann = found_workspace("acme", "ann")
    (sam, kim) = (hire(ann, "acme", "sam"), hire(ann, "acme", "kim"))
    path = "/workspaces/acme/channels/{create_channel(sam, "acme", "union", true, ["kim"])}"
    expect channel_names(kim, "acme") == ["union"] and channel_names(ann, "acme").is_empty()
    expect column(kim.get("{path}/members"), "handle") == ["kim", "sam"]
    expect ann.get("{path}/members").status() == 404
    expect ann.put("{path}/members/ann", "").status() == 404

    expect kim.delete("{path}/members/sam").status() == 403
    expect kim.delete("{path}/members/kim").status() == 204
    expect channel_names(kim, "acme").is_empty()
  })
}

test "a guest reads only the channels that they've been added to" {
  with_server(() => {
    ann = found_workspace("acme", "ann")
    (sam, gus) = (hire(ann, "acme", "sam"), hire(ann, "acme", "gus", "guest"))
    general = create_channel(ann, "acme", "general")
    audit = create_channel(ann, "acme", "audit", true, ["gus"])
    _ = create_channel(ann, "acme", "help", adding: ["gus"])
    expect channel_names(sam, "acme") == ["general", "help"]
    expect channel_names(gus, "acme") == ["audit", "help"]

    expect sam.put("/workspaces/acme/channels/{general}/members/gus", "").status() == 403
    expect gus.put("/workspaces/acme/channels/{audit}/members/sam", "").status() == 403
    expect try_create_channel(gus, "acme", "mine", true).status() == 403
  })
}

test "a channel belongs to one workspace, where its name is unique" {
  with_server(() => {
    (ann, bo) = (found_workspace("acme", "ann"), found_workspace("beta", "bo"))
    (ours, theirs) = (create_channel(ann, "acme", "general"), create_channel(bo, "beta", "general"))
    expect try_create_channel(ann, "acme", "general", true).text_at("code") == "name_taken"
    expect ann.get("/workspaces/acme/channels/{theirs}/members").status() == 404
    expect ann.put("/workspaces/acme/channels/{ours}/members/bo", "").status() == 404
  })
}

// The proofs are about `may_read`, so the routes have to agree with it. The rows are set directly,
// to reach the cases that no request leads to, such as a former member who is still in a channel.
test "for every role and kind of channel, each route lets in just those whom may_read does" {
  with_server(() => {
    ann = found_workspace("acme", "ann")
    sam = hire(ann, "acme", "sam", "guest")
    var channels = List<(Int, Bool, Bool)>()
    for is_private in [false, true] {
      for is_listed in [false, true] {
        adding = if is_listed { ["sam"] } else { List<Str>() }
        id = create_channel(ann, "acme", "c{channels.size}", is_private, adding)
        _ = post(ann, "acme", id, "@sam")
        channels.push((id, is_private, is_listed))
      }
    }

    for role in Role.all {
      with db.Pool = db.new_pool(), db.Db = test_db.of_scene() {
        _ = db.execute("update member set role = 'admin' where handle = 'ann'")
        _ = db.execute("update member set role = {role} where handle = 'sam'")
      }

      var readable = List<Text>()
      for (id, is_private, is_listed) in channels {
        path = "/workspaces/acme/channels/{id}"
        pin = "{path}/pins/{ann.get("{path}/messages").int_at("items.0.id")}"
        replies = [
          sam.get("{path}/messages"),
          sam.get("{path}/pins"),
          sam.get("{path}/members"),
          sam.post("{path}/messages", `{"text":"hi"}`),
          sam.put(pin, ""),
          sam.delete(pin),
        ]

        is_allowed = may_read(role, is_private, is_listed)
        expect replies.map(reply => reply.status())
          == if is_allowed { [200, 200, 200, 201, 204, 204] } else { [404; 6] }
        if is_allowed { readable.push("{id}") }
      }

      (listing, mentioning) =
        (sam.get("/workspaces/acme/channels"), sam.get("/workspaces/acme/mentions"))
      if role == :former {
        expect listing.status() == 404 and mentioning.status() == 404
      } else {
        expect column(listing, "id") == readable
        expect column(mentioning, "channel").reversed() == readable
      }
    }
  })
}
