import tasks
import server/db
import server/scenarios { TestClient }
import server/test_db
import ./steps {
  accept_invitation, column, found_workspace, hire, invite, refusal, sign_up, with_server,
}

with scenarios

test "only the address's owner can use an invitation, and only once" {
  with_server(() => {
    (ann, sam, eve) = (found_workspace("acme", "ann"), sign_up("sam"), sign_up("eve"))
    id = invite(ann, "acme", "Sam@Example.com", "member").int_at("id")
    expect invite(ann, "acme", "sam@example.com", "guest").status() == 409
    expect column(sam.get("/invitations"), "workspace") == ["acme"]
    expect column(eve.get("/invitations"), "workspace").is_empty()
    expect accept_invitation(eve, id, "sam").status() == 404
    expect accept_invitation(sam, id, "sam").text_at("role") == "member"
    expect accept_invitation(sam, id, "sam").status() == 404
  })
}

test "admins invite people to roles below their own" {
  with_server(() => {
    ann = found_workspace("acme", "ann")
    (al, sam) = (hire(ann, "acme", "al", "admin"), hire(ann, "acme", "sam"))
    expect invite(ann, "acme", "x@example.com", "owner").status() == 403
    expect invite(ann, "acme", "x@example.com", "former").status() == 400
    expect invite(al, "acme", "x@example.com", "admin").status() == 403
    expect invite(sam, "acme", "x@example.com", "guest").status() == 403
    expect sam.get("/workspaces/acme/invitations").status() == 403
    expect hire(al, "acme", "gus", "guest").get("/workspaces/acme/members").status() == 403
  })
}

test "an invitation can be withdrawn, and doesn't change a member's role" {
  with_server(() => {
    ann = found_workspace("acme", "ann")
    id = invite(ann, "acme", "ann@example.com", "guest").int_at("id")
    expect accept_invitation(ann, id, "ann").text_at("code") == "already_a_member"
    expect column(ann.get("/workspaces/acme/invitations"), "email") == ["ann@example.com"]
    expect ann.delete("/workspaces/acme/invitations/{id}").status() == 204
    expect accept_invitation(ann, id, "ann").status() == 404
  })
}

test "when two people ask for a handle at once, the loser can choose another" {
  with_server(() => {
    (ann, people) = (found_workspace("acme", "ann"), [sign_up("sam1"), sign_up("sam2")])
    ids = people.map(
      person => invite(ann, "acme", "{person.name}@example.com", "member").int_at("id")
    )
    statuses = tasks.map_index(2, i => accept_invitation(people[i], ids[i], "sam").status())
    expect statuses.sorted() == [201, 409]
    loser = if statuses[0] == 409 { 0 } else { 1 }
    expect accept_invitation(people[loser], ids[loser], "sammy").status() == 201
  })
}

fn invited_to(person: TestClient) -> List<Text> { column(person.get("/invitations"), "workspace") }

test "an invitation reaches the account that its address signs in to, in any script" {
  with_server(() => {
    (ann, emile) = (found_workspace("acme", "ann"), sign_up("Émile"))
    others = [sign_up("emile"), sign_up("ſam")]
    id = invite(ann, "acme", "émile@example.com", "member").int_at("id")
    expect invited_to(emile) == ["acme"]
    expect refusal(invite(ann, "acme", "ÉMILE@example.com", "guest")) == "409 already_invited"
    expect accept_invitation(others[0], id, "emile").status() == 404
    expect accept_invitation(emile, id, "emile").text_at("role") == "member"

    for email in ["ZOË@example.com", "sam@example.com"] {
      expect invite(ann, "acme", email, "member").status() == 201
    }

    expect invited_to(sign_up("zoë")) == ["acme"]
    expect others.all(person => invited_to(person).is_empty())
  })
}

test "a workspace holds 20,000 invitations, and withdrawing one makes room" {
  with_server(() => {
    ann = found_workspace("acme", "ann")
    with db.Pool = db.new_pool(), db.Db = test_db.of_scene() {
      _ = db.execute("""
        insert into invitation (workspace_id, email, email_key, role, invited_by)
        select id, n || '@example.com', n || '@example.com', 'member', created_by
        from workspace, generate_series(1, 19999) n
        """)
    }

    last = invite(ann, "acme", "kim@example.com", "member")
    expect last.status() == 201
    expect refusal(invite(ann, "acme", "lee@example.com", "member")) == "409 full"
    expect ann.delete("/workspaces/acme/invitations/{last.int_at("id")}").status() == 204
    expect invite(ann, "acme", "lee@example.com", "member").status() == 201
  })
}
