// Builds two random workspaces through the API, merges them, and compares what each person can read
// before and after. It takes the rules from SPEC.md, and uses none of the merge's own code.
import random
import server/scenarios { TestClient }
import ./steps {
  add_member, column, count_messages, create_channel, found_workspace, merge_with_version, post,
  seen_at, sign_up, with_server,
}

with scenarios

// All that a merge mustn't change about a message.
data Lasting { id: Int, is_private: Bool, is_pinned: Bool, author: Text, mentioned: List<Text> }

// The steps draw from so few names that most of them clash, even with the names that a merge picks.
const handles: List<Text> = ["sam", "sam-beta", "sam-beta-2", "kim", "lee", "max", "pat"]
const channel_names: List<Text> = ["general", "general-beta", "help", "leads", "ops"]

fn fill(edit rng: random.Rng, workspace: Str, owner: TestClient, others: [TestClient]) {
  var free = copy handles, present = List<(TestClient, Text)>()
  rng.shuffle(edit free)
  for i, person in others {
    if rng.below(4) == 0 { continue }
    add_member(
      owner,
      workspace,
      person,
      free[i],
      if rng.below(2) == 0 { "guest" } else { "member" },
    )
    present.push((person, free[i]))
  }

  for name in channel_names {
    is_private = rng.below(3) == 0
    added = present.filter(_ => rng.below(if is_private { 2 } else { 4 }) == 0)
    id = create_channel(owner, workspace, name, is_private, added.map(((_, handle)) => handle[..]))
    first = post(owner, workspace, id, "@sam @sam-beta @{handles[rng.below(handles.size)]}")
    for (author, _) in added { _ = post(author, workspace, id, "@kim, @{owner.name}") }
    if rng.below(2) == 0 {
      expect owner.put("/workspaces/{workspace}/channels/{id}/pins/{first}", "").status() == 204
    }
  }

  if present.first() is some((_, handle)) {
    expect owner.delete("/workspaces/{workspace}/members/{handle}").status() == 204
  }
}

fn all_seen_by(person: TestClient) -> List<Lasting> {
  var seen = List<Lasting>()
  for workspace in column(person.get("/workspaces"), "name") {
    channels = person.get("/workspaces/{workspace}/channels")
    for i, id in column(channels, "id") {
      for message in seen_at(person, "/workspaces/{workspace}/channels/{id}/messages") {
        seen.push(Lasting {
          id: message.id,
          is_private: channels.json_at("items.{i}.is_private") == "true",
          is_pinned: message.is_pinned,
          author: message.author.person,
          mentioned: message.people(),
        })
      }
    }
  }

  seen.sorted_by(message => message.id)
}

test "in random workspaces, everyone reads just what the rules allow" {
  set_time_limit(5m)
  seed = each(0..8)
  with_server(() => {
    var rng = random.new(seed)
    (ann, bo) = (found_workspace("acme", "ann"), found_workspace("beta", "bo"))
    staff = List.filled_by(6, i => sign_up("p{i}"))
    fill(edit rng, "acme", ann, staff + [bo])
    fill(edit rng, "beta", bo, staff + [ann])

    everyone = staff + [ann, bo]
    before = everyone.map(person => all_seen_by(person))
    is_full_member =
      everyone.map(person => column(person.get("/workspaces"), "role").any(role => role != "guest"))
    total = count_messages(ann, "acme") + count_messages(bo, "beta")
    merge_with_version(bo, "beta", ann, "acme")

    expect count_messages(ann, "acme") == total
    public = before.flat_map(seen => seen.filter(message => not message.is_private))
    for i, person in everyone {
      var allowed = if is_full_member[i] { before[i] + public } else { copy before[i] }
      allowed.sort_by(message => message.id)
      allowed.dedup()
      expect all_seen_by(person) == allowed
    }
  })
}
