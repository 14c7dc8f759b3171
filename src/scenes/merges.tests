import server/scenarios
import ./steps {
  accept_invitation, accept_offer, add_member, channel_names, column, count_messages,
  create_channel, found_workspace, hire, history, invite, merge, merge_with_version, offer, post,
  refusal, set_role, sign_up, transcript, try_create_channel, try_create_workspace, try_post,
  with_server,
}

with scenarios

test "two companies each have a general and a sam" {
  with_server(() => {
    (ann, bo) = (found_workspace("acme", "ann"), found_workspace("beta", "bo"))
    (our_sam, their_sam, kim) =
      (hire(ann, "acme", "sam"), sign_up("sam2"), hire(ann, "acme", "kim"))
    add_member(bo, "beta", their_sam, "sam", "member")
    add_member(bo, "beta", kim, "kimberly", "admin")
    (ours, theirs) = (create_channel(ann, "acme", "general"), create_channel(bo, "beta", "general"))
    pinned = post(their_sam, "beta", theirs, "ask @kimberly")
    _ = post(ann, "acme", ours, "hi @sam")
    _ = post(kim, "beta", theirs, "hi @sam, and whoever @ann is")
    expect bo.put("/workspaces/beta/channels/{theirs}/pins/{pinned}", "").status() == 204

    expect offer(bo, "beta", "acme").status() == 204
    expect accept_offer(ann, "acme", "beta").json_at("messages")
      == `{"host":1,"incoming":2,"merged":3}`

    members = bo.get("/workspaces/acme/members")
    expect column(members, "handle") == ["ann", "bo", "kim", "sam", "sam-beta"]
    expect column(members, "role") == ["owner", "admin", "admin", "member", "member"]
    expect channel_names(bo, "acme") == ["general"] and count_messages(ann, "acme") == 3
    expect history(bo, "acme", ours)
      == ["sam-beta: ask @kim", "ann: hi @sam", "kim: hi @sam-beta, and whoever @ann is"]
    expect transcript(ann.get("/workspaces/acme/channels/{ours}/pins")) == ["sam-beta: ask @kim"]
    expect column(our_sam.get("/workspaces/acme/mentions"), "author.handle") == ["ann"]
    expect column(their_sam.get("/workspaces/acme/mentions"), "author.handle") == ["kim"]
    expect column(ann.get("/workspaces/acme/mentions"), "text").is_empty()
  })
}

test "private channels keep their readers, and guests gain nothing" {
  with_server(() => {
    (ann, bo) = (found_workspace("acme", "ann"), found_workspace("beta", "bo"))
    (gus, gwen) = (hire(ann, "acme", "gus", "guest"), hire(bo, "beta", "gwen", "guest"))
    ours = create_channel(ann, "acme", "leads", true)
    theirs = create_channel(bo, "beta", "leads", true, ["gwen"])
    _ = create_channel(ann, "acme", "help", adding: ["gus"])
    _ = create_channel(bo, "beta", "help")
    _ = post(bo, "beta", theirs, "our lowest price")
    merge(bo, "beta", ann, "acme")

    expect channel_names(ann, "acme") == ["help", "help-beta", "leads"]
    expect channel_names(bo, "acme") == ["help", "help-beta", "leads-beta"]
    expect channel_names(gus, "acme") == ["help"] and channel_names(gwen, "acme") == ["leads-beta"]
    expect history(gwen, "acme", theirs) == ["bo: our lowest price"]
    expect ann.get("/workspaces/acme/channels/{theirs}/messages").status() == 404
    expect bo.get("/workspaces/acme/channels/{ours}/messages").status() == 404
  })
}

test "someone whom the host removed comes in with their other role, but not to what they lost" {
  with_server(() => {
    (ann, bo) = (found_workspace("acme", "ann"), found_workspace("beta", "bo"))
    dee = hire(ann, "acme", "dee")
    add_member(bo, "beta", dee, "dee", "admin")
    _ = create_channel(ann, "acme", "news")
    leads = create_channel(ann, "acme", "leads", true, ["dee"])
    _ = create_channel(bo, "beta", "deals", true, ["dee"])
    expect ann.delete("/workspaces/acme/members/dee").status() == 204
    merge_with_version(bo, "beta", ann, "acme")

    expect column(dee.get("/workspaces"), "role") == ["admin"]
    expect channel_names(dee, "acme") == ["deals", "news"]
    expect dee.get("/workspaces/acme/channels/{leads}/messages").status() == 404
  })
}

test "the host's guest who is a member of the other side reads all public channels" {
  with_server(() => {
    (ann, bo) = (found_workspace("acme", "ann"), found_workspace("beta", "bo"))
    gus = hire(ann, "acme", "gus", "guest")
    add_member(bo, "beta", gus, "gus", "member")
    _ = (create_channel(ann, "acme", "news"), create_channel(bo, "beta", "help"))
    private = [
      create_channel(ann, "acme", "leads", true),
      create_channel(bo, "beta", "deals", true),
    ]
    expect channel_names(gus, "acme").is_empty()
    merge_with_version(bo, "beta", ann, "acme")

    expect column(gus.get("/workspaces"), "role") == ["member"]
    expect channel_names(gus, "acme") == ["help", "news"]
    for id in private {
      expect gus.get("/workspaces/acme/channels/{id}/messages").status() == 404
    }
  })
}

test "nothing is merged unless both owners agree" {
  with_server(() => {
    (ann, bo) = (found_workspace("acme", "ann"), found_workspace("beta", "bo"))
    (al, cy) = (hire(ann, "acme", "al", "admin"), found_workspace("core", "cy"))
    expect accept_offer(ann, "acme", "beta").status() == 404
    expect offer(bo, "beta", "acme").status() == 204
    expect accept_offer(al, "acme", "beta").status() == 403
    expect accept_offer(bo, "acme", "beta").status() == 404
    expect accept_offer(bo, "beta", "acme").status() == 404
    expect accept_offer(cy, "core", "beta").status() == 404
    expect bo.delete("/workspaces/beta/merge-offer").status() == 204
    expect accept_offer(ann, "acme", "beta").status() == 404
    expect column(bo.get("/workspaces"), "name") == ["beta"]
  })
}

test "nothing leads to the old workspace afterward, and its name isn't given out again" {
  with_server(() => {
    (ann, bo) = (found_workspace("acme", "ann"), found_workspace("beta", "bo"))
    (cy, random) = (found_workspace("core", "cy"), create_channel(bo, "beta", "random"))
    invitation = invite(bo, "beta", "cy@example.com", "admin").int_at("id")
    expect offer(cy, "core", "beta").status() == 204 and offer(ann, "acme", "core").status() == 204
    merge(bo, "beta", ann, "acme")

    expect column(bo.get("/workspaces"), "name") == ["acme"]
    expect try_post(bo, "beta", random, "@sam?").status() == 404
    expect accept_invitation(cy, invitation, "cy").status() == 404
    expect column(cy.get("/workspaces/core/merge-offers"), "host").is_empty()
    expect offer(cy, "core", "beta").status() == 404
    expect accept_offer(ann, "acme", "beta").status() == 404
    expect try_create_workspace(cy, "beta", "cy").status() == 409
  })
}

test "a private channel that everyone has left is moved, counted and renamed, and shown to nobody" {
  with_server(() => {
    (ann, bo) = (found_workspace("acme", "ann"), found_workspace("beta", "bo"))
    (public, private) =
      (create_channel(ann, "acme", "leads"), create_channel(bo, "beta", "leads", true))
    for text in ["one", "two"] { _ = post(bo, "beta", private, text) }
    expect bo.delete("/workspaces/beta/channels/{private}/members/bo").status() == 204
    expect offer(bo, "beta", "acme").status() == 204
    expect accept_offer(ann, "acme", "beta").json_at("messages")
      == `{"host":0,"incoming":2,"merged":2}`

    for person in [ann, bo] {
      (listed, report) = (person.get("/workspaces/acme/channels"), person.get("/merges/1"))
      expect column(listed, "id") == ["{public}"] and column(listed, "name") == ["leads"]
      expect report.int_at("channels.size") == 1 and report.int_at("channels.0.id") == public
      expect person.get("/workspaces/acme/channels/{private}/messages").status() == 404
    }

    expect refusal(try_create_channel(ann, "acme", "leads-beta", false)) == "409 name_taken"
  })
}

test "the host's invitation outlasts a merge, and gives no newcomer's handle and no report" {
  with_server(() => {
    (ann, bo) = (found_workspace("acme", "ann"), found_workspace("beta", "bo"))
    _ = hire(bo, "beta", "sam")
    invitation = invite(ann, "acme", "kim@example.com", "member").int_at("id")
    merge(bo, "beta", ann, "acme")

    kim = sign_up("kim")
    expect refusal(accept_invitation(kim, invitation, "sam")) == "409 handle_taken"
    joined = accept_invitation(kim, invitation, "kim")
    expect joined.status() == 201 and joined.text_at("role") == "member"
    expect column(kim.get("/merges"), "id").is_empty() and kim.get("/merges/1").status() == 404
  })
}

test "a guest whom a merge promotes stays listed in their public channels, until their role changes" {
  with_server(() => {
    (ann, bo) = (found_workspace("acme", "ann"), found_workspace("beta", "bo"))
    gus = hire(ann, "acme", "gus", "guest")
    add_member(bo, "beta", gus, "gus", "member")
    general = create_channel(ann, "acme", "general", adding: ["gus"])
    merge_with_version(bo, "beta", ann, "acme")

    members = "/workspaces/acme/channels/{general}/members"
    expect column(ann.get(members), "handle") == ["gus"]
    expect set_role(ann, "acme", "gus", "guest").status() == 204
    expect column(ann.get(members), "handle").is_empty() and channel_names(gus, "acme").is_empty()
  })
}
