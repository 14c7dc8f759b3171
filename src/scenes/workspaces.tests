import tasks
import server/scenarios { anonymous }
import ./steps { column, found_workspace, sign_up, try_create_workspace, with_server }

with scenarios

test "whoever creates a workspace owns it, and strangers can't see it" {
  with_server(() => {
    (ann, bo) = (found_workspace("acme", "ann"), found_workspace("beta", "bo"))
    expect column(ann.get("/workspaces"), "name") == ["acme"]
    members = ann.get("/workspaces/acme/members")
    expect column(members, "email") == ["ann@example.com"] and column(members, "role") == ["owner"]
    expect bo.get("/workspaces/acme/members").status() == 404
    expect anonymous().get("/workspaces/acme/members").status() == 401
  })
}

test "a name has to be well formed, and only one of two people gets it" {
  with_server(() => {
    people = [sign_up("ann"), sign_up("bo")]
    expect try_create_workspace(people[0], "Acme Inc", "ann").status() == 400
    statuses = tasks.map_index(2, i => try_create_workspace(people[i], "acme", "boss").status())
    expect statuses.sorted() == [201, 409]
  })
}

test "one person can create a hundred workspaces" {
  with_server(() => {
    ann = sign_up("ann")
    for i in 0..100 {
      expect try_create_workspace(ann, "w{i}", "ann").status() == 201
    }

    expect try_create_workspace(ann, "one-more", "ann").text_at("code") == "full"
  })
}
