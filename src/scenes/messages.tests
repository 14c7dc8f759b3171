import server/db
import server/scenarios
import server/test_db
import ./steps {
  add_member, column, count_messages, create_channel, found_workspace, hire, history, post,
  transcript, try_post, with_server,
}

with scenarios

test "only a channel's readers post to it and read it, even if others are mentioned" {
  with_server(() => {
    ann = found_workspace("acme", "ann")
    (sam, kim) = (hire(ann, "acme", "sam"), hire(ann, "acme", "kim"))
    union = create_channel(sam, "acme", "union", true, ["kim"])
    _ = post(sam, "acme", union, "@Kim, don't tell @ann")
    expect history(kim, "acme", union) == ["sam: @kim, don't tell @ann"]
    expect transcript(kim.get("/workspaces/acme/mentions")) == history(kim, "acme", union)

    expect transcript(ann.get("/workspaces/acme/mentions")).is_empty()
    expect ann.get("/workspaces/acme/channels/{union}/messages").status() == 404
    expect try_post(ann, "acme", union, "hello?").status() == 404
    expect count_messages(ann, "acme") == 1
    expect sam.get("/workspaces/acme/message-count").status() == 403
  })
}

test "a mention follows its person, and not their handle" {
  with_server(() => {
    ann = found_workspace("acme", "ann")
    (sam, general) = (hire(ann, "acme", "sam"), create_channel(ann, "acme", "general"))
    _ = post(ann, "acme", general, "@sam or @kim?")
    expect ann.delete("/workspaces/acme/members/sam").status() == 204
    expect history(ann, "acme", general) == ["ann: @sam or @kim?"]

    add_member(ann, "acme", sam, "samuel", "member")
    kim = hire(ann, "acme", "kim")
    expect transcript(sam.get("/workspaces/acme/mentions")) == ["ann: @samuel or @kim?"]
    expect transcript(kim.get("/workspaces/acme/mentions")).is_empty()
  })
}

test "messages come in pages, newest first, and have 1 to 4,000 characters" {
  with_server(() => {
    ann = found_workspace("acme", "ann")
    general = create_channel(ann, "acme", "general")
    for text in ["", "é".repeat(4_001), "\u{0}"] {
      expect try_post(ann, "acme", general, text).status() == 400
    }

    for text in ["é".repeat(4_000), "two", "three"] { _ = post(ann, "acme", general, text) }
    path = "/workspaces/acme/channels/{general}/messages?limit=2"
    first = ann.get(path)
    expect column(first, "text") == ["three", "two"]
    expect column(ann.get("{path}&after={first.text_at("next")}"), "text") == ["é".repeat(4_000)]
  })
}

test "a retry under the same key doesn't post twice" {
  with_server(() => {
    ann = found_workspace("acme", "ann")
    general = create_channel(ann, "acme", "general")
    retrying = ann.with_header("idempotency-key", "k")
    expect post(retrying, "acme", general, "hi") == post(retrying, "acme", general, "hi")
    expect count_messages(ann, "acme") == 1
  })
}

test "a message is pinned and unpinned through its own channel" {
  with_server(() => {
    ann = found_workspace("acme", "ann")
    (general, random) =
      (create_channel(ann, "acme", "general"), create_channel(ann, "acme", "random"))
    (rules, _) = (post(ann, "acme", general, "be kind"), post(ann, "acme", general, "lunch?"))
    pins = "/workspaces/acme/channels/{general}/pins"
    expect ann.put("/workspaces/acme/channels/{random}/pins/{rules}", "").status() == 404
    expect ann.put("{pins}/{rules}", "").status() == 204
    expect transcript(ann.get(pins)) == ["ann: be kind"]
    expect ann.delete("{pins}/{rules}").status() == 204
    expect transcript(ann.get(pins)).is_empty()
  })
}

test "the database refuses to point a mention at someone else" {
  with_server(() => {
    ann = found_workspace("acme", "ann")
    (_, general) = (hire(ann, "acme", "sam"), create_channel(ann, "acme", "general"))
    _ = post(ann, "acme", general, "@sam")
    with db.Pool = db.new_pool(), db.Db = test_db.of_scene() {
      expect db.execute("update mention set person_id = (select author_id from message)") fails _
    }

    expect history(ann, "acme", general) == ["ann: @sam"]
  })
}
