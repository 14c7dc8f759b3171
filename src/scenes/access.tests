import server/access_test { Customer }
import server/scenarios
import server/test_db
import ./steps {
  approve, create_channel, found_workspace, hire, invite, merge, no_terms, offer, post, preview,
  set_terms, take_back, try_create_workspace, with_server,
}

with scenarios

fn set_up_company(name: Str) -> Customer {
  owner = found_workspace(name, name)
  spare = hire(owner, name, "{name}-spare", "admin")
  (member, guest) = (hire(owner, name, "{name}-member"), hire(owner, name, "{name}-guest", "guest"))

  for workspace in ["{name}-old", "{name}-next", "{name}-other"] {
    expect try_create_workspace(owner, workspace, name).status() == 201
  }

  leads = create_channel(owner, "{name}-old", "{name}-leads", true)
  _ = post(owner, "{name}-old", leads, "a secret of {name}")
  merge(owner, "{name}-old", owner, name)
  expect offer(owner, "{name}-next", name).status() == 204

  general = create_channel(owner, name, "{name}-general", adding: ["{name}-guest"])
  message = post(member, name, general, "hello @{name}")
  expect owner.put("/workspaces/{name}/channels/{general}/pins/{message}", "").status() == 204
  expect invite(owner, name, "{name}-friend@example.com", "guest").status() == 201
  expect invite(owner, "{name}-other", "{name}-member@example.com", "guest").status() == 201

  other = "{name}-other"
  expect offer(owner, other, name).status() == 204
  expect set_terms(owner, name, no_terms, other).status() == 204
  version = preview(owner, other, other).text_at("version")
  expect approve(owner, other, version, other).status() == 204
  expect take_back(owner, other, other).status() == 204

  Customer {
    people: [owner, spare, member, guest],
    never_sees: [([member, guest], "select body from message where channel_id = {leads}")],
    never_changes: [([member, guest], "select * from listing where channel_id = {leads}")],
    refused: [
      (member, "GET POST PUT DELETE /workspaces/:workspace/merge-offers/*"),
      (member, "PUT DELETE /workspaces/:workspace/merge-offer"),
    ],
    leavers: [(spare, owner.new_request("DELETE", "/workspaces/{name}/members/{name}-spare", ""))],
  }
}

// This finds each route by itself, including any that's added later.
test "each route keeps companies apart, and private talk private" {
  set_time_limit(15m)
  access_test.run(with_server, set_up_company, [], read_rows: test_db.rows)
}
