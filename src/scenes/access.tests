import json
import server/access_test { Customer }
import server/scenarios
import server/test_db
import ./steps {
  create_channel, found_workspace, hire, invite, merge, offer, post, try_create_workspace,
  with_server,
}

with scenarios

fn set_up_company(name: Str) -> Customer {
  owner = found_workspace(name, name)
  spare = hire(owner, name, "{name}-spare", "admin")
  (member, guest) = (hire(owner, name, "{name}-member"), hire(owner, name, "{name}-guest", "guest"))

  for workspace in ["{name}-old", "{name}-next", "{name}-other"] {
    expect try_create_workspace(owner, workspace, name).status() == 201
  }

  leads = create_channel(owner, "{name}-old", "{name}-leads", true)
  _ = post(owner, "{name}-old", leads, "a secret of {name}")
  merge(owner, "{name}-old", owner, name)
  expect offer(owner, "{name}-next", name).status() == 204

  general = create_channel(owner, name, "{name}-general", adding: ["{name}-guest"])
  message = post(member, name, general, "hello @{name}")
  expect owner.put("/workspaces/{name}/channels/{general}/pins/{message}", "").status() == 204
  expect invite(owner, name, "{name}-friend@example.com", "guest").status() == 201
  expect invite(owner, "{name}-other", "{name}-member@example.com", "guest").status() == 201

  expect offer(owner, "{name}-other", name).status() == 204
  expect owner.put("/workspaces/{name}/merge-offers/{name}-other/terms", `{}`).status() == 204
  review = "/workspaces/{name}-other/merge-offers/{name}-other"
  approval = json.object().put("version", owner.get("{review}/preview").text_at("version")).finish()
  expect owner.put("{review}/approval", approval).status() == 204
  expect owner.delete("{review}/approval").status() == 204

  Customer {
    people: [owner, spare, member, guest],
    never_sees: [([member, guest], "select body from message where channel_id = {leads}")],
    never_changes: [([member, guest], "select * from listing where channel_id = {leads}")],
    refused: [
      (member, "GET POST PUT DELETE /workspaces/:workspace/merge-offers/*"),
      (member, "PUT DELETE /workspaces/:workspace/merge-offer"),
    ],
    leavers: [(spare, owner.new_request("DELETE", "/workspaces/{name}/members/{name}-spare", ""))],
  }
}

// This finds each route by itself, including any that's added later.
test "each route keeps companies apart, and private talk private" {
  set_time_limit(15m)
  access_test.run(with_server, set_up_company, [], read_rows: test_db.rows)
}
