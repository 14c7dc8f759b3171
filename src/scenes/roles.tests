import server/scenarios
import ./steps {
  accept_invitation, add_member, channel_names, column, create_channel, found_workspace, hire,
  invite, set_role, sign_up, with_server,
}

with scenarios

test "admins change only the roles below their own, and the owner stays" {
  with_server(() => {
    ann = found_workspace("acme", "ann")
    (al, sam) = (hire(ann, "acme", "al", "admin"), hire(ann, "acme", "sam"))
    expect set_role(sam, "acme", "sam", "admin").status() == 403
    expect set_role(al, "acme", "sam", "admin").status() == 403
    expect set_role(al, "acme", "ann", "guest").status() == 403
    expect set_role(ann, "acme", "al", "owner").status() == 403
    expect ann.delete("/workspaces/acme/members/ann").status() == 403
    expect sam.delete("/workspaces/acme/members/al").status() == 403
    expect set_role(al, "acme", "sam", "guest").status() == 204
    expect sam.delete("/workspaces/acme/members/sam").status() == 204
    expect sam.get("/workspaces").int_at("items.size") == 0
  })
}

test "a new guest keeps only their private channels, and someone who returns has none" {
  with_server(() => {
    ann = found_workspace("acme", "ann")
    sam = hire(ann, "acme", "sam", "guest")
    _ = create_channel(ann, "acme", "general", adding: ["sam"])
    _ = create_channel(ann, "acme", "leads", true, ["sam"])
    expect set_role(ann, "acme", "sam", "guest").status() == 204
    expect channel_names(sam, "acme") == ["general", "leads"]
    expect set_role(ann, "acme", "sam", "member").status() == 204
    expect set_role(ann, "acme", "sam", "guest").status() == 204
    expect channel_names(sam, "acme") == ["leads"]

    expect ann.delete("/workspaces/acme/members/sam").status() == 204
    expect sam.get("/workspaces/acme/channels").status() == 404
    add_member(ann, "acme", sam, "sam", "member")
    expect channel_names(sam, "acme") == ["general"]
  })
}

test "removing someone ends the invitations from them and to them, and keeps their handle" {
  with_server(() => {
    ann = found_workspace("acme", "ann")
    (al, pal) = (hire(ann, "acme", "al", "admin"), sign_up("pal"))
    from_al = invite(al, "acme", "pal@example.com", "member").int_at("id")
    to_al = invite(ann, "acme", "al@example.com", "member").int_at("id")
    expect ann.delete("/workspaces/acme/members/al").status() == 204
    expect accept_invitation(pal, from_al, "pal").status() == 404
    expect accept_invitation(al, to_al, "al").status() == 404

    to_pal = invite(ann, "acme", "pal@example.com", "member").int_at("id")
    expect accept_invitation(pal, to_pal, "al").text_at("code") == "handle_taken"
  })
}

test "an admin's invitations end when their role changes, and not when it's set to what it is" {
  with_server(() => {
    ann = found_workspace("acme", "ann")
    al = hire(ann, "acme", "al", "admin")
    expect invite(al, "acme", "pal@example.com", "member").status() == 201
    expect invite(ann, "acme", "kim@example.com", "member").status() == 201

    sent = "/workspaces/acme/invitations"
    expect set_role(ann, "acme", "al", "admin").status() == 204
    expect column(ann.get(sent), "email") == ["pal@example.com", "kim@example.com"]
    expect set_role(ann, "acme", "al", "member").status() == 204
    expect column(ann.get(sent), "email") == ["kim@example.com"]
  })
}
