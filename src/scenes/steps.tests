// The steps that scenes share. A scene runs the real server beside an empty database, on a
// simulated network and clock.
import json
import sql
import server/db { Schema }
import server/scenarios {
  Reply, TestClient, anonymous, as_user, becomes_true, checkpoint, last_as_reply,
  mail_relay_address,
}
import server/test_db
import ../database
import ../main

// ## Starting the server

pub fn with_server(scene: fn()) { with_server_after([], scene) }

// Runs `statements` on the database first.
pub fn with_server_after(statements: [Sql], scene: fn()) {
  with_upgrade(database.Migrations.steps.size, statements, scene)
}

// Runs them once just that many migrations have run. The server runs the rest as it starts.
pub fn with_upgrade(migrations: Int, statements: [Sql], scene: fn()) {
  settings = ["SMTP={mail_relay_address("smtp")}", "MAIL_FROM=chat@example.com"]
  test_db.run(
    main.main,
    database.Migrations.steps[..migrations],
    settings: settings,
    inserts: statements,
    scene,
  )
}

// ## Reading replies

// Returns one field of each item of a page.
pub fn column(page: Reply, field: Str) -> List<Text> {
  List.filled_by(page.int_at("items.size"), i => page.text_at("items.{i}.{field}"))
}

// It's like "409 stale".
pub fn refusal(reply: Reply) -> Text { "{reply.status()} {reply.text_at("code")}" }

// ## Accounts

pub fn mailed_code(email: Str) -> Text {
  since = checkpoint()
  body = json.object().put("email", email).finish()
  expect anonymous().post("/email-codes", body).status() == 202
  expect becomes_true(20s, () => not since.outgoing_calls("MAIL").is_empty())
  last_as_reply(since.outgoing_calls("MAIL")).body.cut('\n').0.trim()
}

pub const password: Str = "a password for tests"

pub fn try_sign_up(email: Str, code: Str) -> Reply {
  body = json.object().put("email", email).put("code", code).put("password", password).finish()
  anonymous().post("/accounts", body)
}

pub fn sign_up(name: Str) -> TestClient {
  email = "{name}@example.com"
  as_user(name).with_login(try_sign_up(email, mailed_code(email)))
}

pub fn try_log_in(email: Str, given: Str) -> Reply {
  anonymous().post("/session", json.object().put("email", email).put("password", given).finish())
}

// Begins another session for someone who has signed up.
pub fn log_in(name: Str) -> TestClient {
  as_user(name).with_login(try_log_in("{name}@example.com", password))
}

// ## Workspaces and members

pub fn try_create_workspace(owner: TestClient, name: Str, handle: Str) -> Reply {
  owner.post("/workspaces", json.object().put("name", name).put("handle", handle).finish())
}

// Signs someone up, as the owner of a new workspace.
pub fn found_workspace(workspace: Str, name: Str) -> TestClient {
  owner = sign_up(name)
  expect try_create_workspace(owner, workspace, name).status() == 201
  owner
}

pub fn invite(admin: TestClient, workspace: Str, email: Str, role: Str) -> Reply {
  body = json.object().put("email", email).put("role", role).finish()
  admin.post("/workspaces/{workspace}/invitations", body)
}

pub fn accept_invitation(person: TestClient, id: Int, handle: Str) -> Reply {
  person.post("/invitations/{id}/accept", json.object().put("handle", handle).finish())
}

pub fn add_member(admin: TestClient, workspace: Str, person: TestClient, handle: Str, role: Str) {
  id = invite(admin, workspace, "{person.name}@example.com", role).int_at("id")
  expect accept_invitation(person, id, handle).status() == 201
}

// Signs someone up, and adds them with their name as their handle.
pub fn hire(admin: TestClient, workspace: Str, name: Str, role: Str = "member") -> TestClient {
  person = sign_up(name)
  add_member(admin, workspace, person, name, role)
  person
}

// Returns each member's id, by their handle.
pub fn person_ids(member: TestClient, workspace: Str) -> Map<Text, Text> {
  page = member.get("/workspaces/{workspace}/members")
  (handles, ids) = (column(page, "handle"), column(page, "person"))
  Map.of_pairs(List.filled_by(ids.size, i => (copy handles[i], copy ids[i])))
}

pub fn person_id(member: TestClient, workspace: Str, handle: Str) -> Text {
  person_ids(member, workspace).get(handle) else panic("there's no {handle}")
}

pub fn set_role(admin: TestClient, workspace: Str, handle: Str, role: Str) -> Reply {
  body = json.object().put("role", role).finish()
  admin.put("/workspaces/{workspace}/members/{handle}/role", body)
}

// ## Channels and messages

pub fn try_create_channel(
  member: TestClient,
  workspace: Str,
  name: Str,
  is_private: Bool,
) -> Reply {
  body = json.object().put("name", name).put("is_private", is_private).finish()
  member.post("/workspaces/{workspace}/channels", body)
}

pub fn create_channel(
  member: TestClient,
  workspace: Str,
  name: Str,
  is_private: Bool = false,
  adding: [Str] = [],
) -> Int {
  id = try_create_channel(member, workspace, name, is_private).int_at("id")
  for handle in adding {
    expect member.put("/workspaces/{workspace}/channels/{id}/members/{handle}", "").status() == 204
  }

  id
}

pub fn channel_names(member: TestClient, workspace: Str) -> List<Text> {
  column(member.get("/workspaces/{workspace}/channels"), "name")
}

pub fn try_post(author: TestClient, workspace: Str, channel: Int, text: Str) -> Reply {
  body = json.object().put("text", text).finish()
  author.post("/workspaces/{workspace}/channels/{channel}/messages", body)
}

pub fn post(author: TestClient, workspace: Str, channel: Int, text: Str) -> Int {
  try_post(author, workspace, channel, text).int_at("id")
}

// Returns the oldest first, each as "author: text".
pub fn transcript(page: Reply) -> List<Text> {
  (authors, texts) = (column(page, "author.handle"), column(page, "text"))
  List.filled_by(texts.size, i => "{authors[i]}: {texts[i]}").reversed()
}

pub fn history(reader: TestClient, workspace: Str, channel: Int) -> List<Text> {
  transcript(reader.get("/workspaces/{workspace}/channels/{channel}/messages"))
}

pub data Named { person: Text, handle: Text }
pub data Seen { id: Int, author: Named, text: Text, mentions: List<Named>, is_pinned: Bool }

fn named_at(page: Reply, path: Str) -> Named {
  Named { person: page.text_at("{path}.person"), handle: page.text_at("{path}.handle") }
}

// Reads every page of a list of messages, and returns the oldest first.
pub fn seen_at(reader: TestClient, path: Str) -> List<Seen> {
  var seen = List<Seen>(), page = reader.get(path)
  loop {
    for i in 0..page.int_at("items.size") {
      seen.push(Seen {
        id: page.int_at("items.{i}.id"),
        author: named_at(page, "items.{i}.author"),
        text: page.text_at("items.{i}.text"),
        mentions: List.filled_by(
          page.int_at("items.{i}.mentions.size"),
          j => named_at(page, "items.{i}.mentions.{j}"),
        ),
        is_pinned: page.json_at("items.{i}.is_pinned") == "true",
      })
    }

    if not page.body.contains(`"next":"`) { return seen.reversed() }
    page = reader.get("{path}?after={page.text_at("next")}")
  }
}

pub fn Seen.people(self) -> List<Text> { @mentions.map(named => copy named.person) }

pub fn count_messages(admin: TestClient, workspace: Str) -> Int {
  admin.get("/workspaces/{workspace}/message-count").int_at("messages")
}

// ## Merges

pub fn offer(owner: TestClient, incoming: Str, host: Str) -> Reply {
  body = json.object().put("host", host).finish()
  owner.put("/workspaces/{incoming}/merge-offer", body)
}

pub fn accept_offer(owner: TestClient, host: Str, incoming: Str) -> Reply {
  owner.post("/workspaces/{host}/merge-offers/{incoming}/accept", "")
}

pub fn merge(incoming_owner: TestClient, incoming: Str, host_owner: TestClient, host: Str) {
  expect offer(incoming_owner, incoming, host).status() == 204
  expect accept_offer(host_owner, host, incoming).status() == 200
}

// For a merge that promotes a guest, or lets a removed person back in.
pub fn merge_with_version(
  incoming_owner: TestClient,
  incoming: Str,
  host_owner: TestClient,
  host: Str,
) {
  expect offer(incoming_owner, incoming, host).status() == 204
  version = preview(host_owner, host, incoming).text_at("version")
  expect accept_version(host_owner, version, host, incoming).status() == 200
}

// Each is like "eng unchanged".
pub fn channel_changes(report: Reply) -> List<Text> {
  List.filled_by(report.int_at("channels.size"), i => {
    "{report.text_at("channels.{i}.name")} {report.text_at("channels.{i}.change")}"
  })
}

// ## Reviews
// An owner reaches an offer under their `own` workspace. Most scenes have beta on offer to acme.

pub fn preview(owner: TestClient, own: Str, incoming: Str = "beta") -> Reply {
  owner.get("/workspaces/{own}/merge-offers/{incoming}/preview")
}

pub const no_terms: Str = `{}`

pub fn set_terms(owner: TestClient, own: Str, terms: Str, incoming: Str = "beta") -> Reply {
  owner.put("/workspaces/{own}/merge-offers/{incoming}/terms", terms)
}

fn with_version(version: Str) -> Text { json.object().put("version", version).finish() }

pub fn approve(owner: TestClient, own: Str, version: Str, incoming: Str = "beta") -> Reply {
  owner.put("/workspaces/{own}/merge-offers/{incoming}/approval", with_version(version))
}

pub fn take_back(owner: TestClient, own: Str, incoming: Str = "beta") -> Reply {
  owner.delete("/workspaces/{own}/merge-offers/{incoming}/approval")
}

pub fn accept_version(
  owner: TestClient,
  version: Str,
  host: Str = "acme",
  incoming: Str = "beta",
) -> Reply {
  owner.post("/workspaces/{host}/merge-offers/{incoming}/accept", with_version(version))
}

// Each is like "dee@example.com dee admin renamed returns".
pub fn members_shown(preview: Reply) -> List<Text> {
  json.parse(preview.body).at("members").items().map(member => {
    words = ["email", "handle", "role"].map(field => Text(member.at(field).text()))
    (words + member.at("flags").items().map(flag => Text(flag.text()))).join(" ")
  })
}

// Each is like "beta/general general-beta guests_differ", or "beta/eng engineering joins 2".
pub fn channels_shown(preview: Reply) -> List<Text> {
  json.parse(preview.body).at("channels").items().map(channel => {
    var line = "{channel.at("workspace").text()}/{channel.at("name").text()}"
    line.add(" {channel.at("new_name").text()}")
    if channel.at("joins").opt_int() is some(id) { line.add(" joins {id}") }
    if channel.at("reason").opt_text() is some(reason) { line.add(" {reason}") }
    line
  })
}
