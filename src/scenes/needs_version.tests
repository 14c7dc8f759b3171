// A merge that promotes a guest, or lets a removed person back in, needs a version even if nobody
// asked for a review.
import server/scenarios
import ./steps {
  accept_offer, accept_version, add_member, channel_names, column, create_channel, found_workspace,
  hire, offer, preview, refusal, try_post, with_server,
}

with scenarios

test "a guest isn't made a member until the host's owner accepts a version" {
  with_server(() => {
    (ann, bo) = (found_workspace("acme", "ann"), found_workspace("beta", "bo"))
    gus = hire(ann, "acme", "gus", "guest")
    add_member(bo, "beta", gus, "gus", "member")
    _ = (
      create_channel(ann, "acme", "general", adding: ["gus"]),
      create_channel(ann, "acme", "finance"),
    )
    lobby = create_channel(bo, "beta", "lobby")
    expect offer(bo, "beta", "acme").status() == 204

    for body in ["", `{}`, `{"version":null}`] {
      reply = ann.post("/workspaces/acme/merge-offers/beta/accept", body)
      expect refusal(reply) == "409 needs_version"
      expect reply.text_at("error").contains("preview")
    }

    expect channel_names(gus, "acme") == ["general"]
    expect try_post(bo, "beta", lobby, "still here").status() == 201
    expect column(ann.get("/workspaces/acme/merge-offers"), "incoming") == ["beta"]

    expect accept_version(ann, preview(ann, "acme").text_at("version")).status() == 200
    expect column(gus.get("/workspaces"), "role") == ["member"]
  })
}

test "someone who was removed needs a version to come back, and none to stay out" {
  with_server(() => {
    (ann, bo) = (found_workspace("acme", "ann"), found_workspace("beta", "bo"))
    (rex, gil) = (hire(ann, "acme", "rex"), hire(ann, "acme", "gil", "guest"))
    add_member(bo, "beta", rex, "rex", "admin")
    add_member(bo, "beta", gil, "gil", "guest")
    expect ann.delete("/workspaces/acme/members/rex").status() == 204
    expect offer(bo, "beta", "acme").status() == 204
    expect refusal(accept_offer(ann, "acme", "beta")) == "409 needs_version"

    expect bo.delete("/workspaces/beta/members/rex").status() == 204
    expect accept_offer(ann, "acme", "beta").status() == 200
    expect column(rex.get("/workspaces"), "role").is_empty()
    expect column(gil.get("/workspaces"), "role") == ["guest"]
  })
}
