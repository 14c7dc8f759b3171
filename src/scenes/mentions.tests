// What counts as a mention, seen through merges in which its handle changes.
import random
import server/db
import server/scenarios { TestClient }
import server/test_db
import ./steps {
  add_member, create_channel, found_workspace, hire, merge, person_id, post, seen_at, sign_up,
  with_server,
}

with scenarios

// A workspace with a public channel, and a sam who is in no other.
data Company { name: Text, owner: TestClient, sam: TestClient, sam_id: Text, channel: Int }

fn found_company(name: Str, owner_name: Str) -> Company {
  (owner, sam) = (found_workspace(name, owner_name), sign_up("sam-of-{name}"))
  add_member(owner, name, sam, "sam", "member")
  channel = create_channel(owner, name, "{name}-news")
  Company { name, owner, sam, sam_id: person_id(owner, name, "sam"), channel }
}

fn Company.take_over(self, incoming: Company) {
  merge(incoming.owner, incoming.name, @owner, @name)
}

// Returns each message's text, and the people whom it mentions.
fn texts_and_people(reader: TestClient, path: Str) -> List<(Text, List<Text>)> {
  seen_at(reader, path).map(message => (copy message.text, message.people()))
}

fn Company.messages(self, channel: Int) -> List<(Text, List<Text>)> {
  texts_and_people(@owner, "/workspaces/{@name}/channels/{channel}/messages")
}

fn Company.mentions_of(self, person: TestClient) -> List<(Text, List<Text>)> {
  texts_and_people(person, "/workspaces/{@name}/mentions")
}

test "a mention follows its person wherever it stands, except in an address or a link" {
  with_server(() => {
    (acme, beta) = (found_company("acme", "ann"), found_company("beta", "bo"))
    (bo, sam) = (person_id(beta.owner, "beta", "bo"), beta.sam_id)
    addresses = "x@sam.com josé@sam.com 7@sam"
    links = "https://example.com/@sam example.com/@sam https://example.com/map,@sam"

    // What's posted, how it reads after the merge, and whom it mentions.
    cases: List<(Text, Text, List<Text>)> = [
      ("@bo/@sam", "@bo/@sam-beta", [bo, sam]),
      ("cc:@sam", "cc:@sam-beta", [sam]),
      ("thanks—@sam", "thanks—@sam-beta", [sam]),
      ("👋@sam", "👋@sam-beta", [sam]),
      ("hi.@sam", "hi.@sam-beta", [sam]),
      (
        ">@SAM said _@sam_ or «@sam»",
        ">@sam-beta said _@sam-beta_ or «@sam-beta»",
        [sam, sam, sam],
      ),
      (addresses, addresses, []),
      (links, links, []),
      ("https://example.com/a cc:@sam", "https://example.com/a cc:@sam-beta", [sam]),
      ("cc:@ann", "cc:@ann", []),
    ]
    for (text, _, _) in cases { _ = post(beta.owner, "beta", beta.channel, text) }

    before = cases.map(((text, _, people)) => (text.replace("@SAM", "@sam"), copy people))
    expect beta.messages(beta.channel) == before
    expect beta.mentions_of(beta.sam) == before.filter(((_, people)) => people.has(sam))
    expect acme.mentions_of(acme.sam).is_empty()

    acme.take_over(beta)
    after = cases.map(((_, text, people)) => (copy text, copy people))
    expect acme.messages(beta.channel) == after
    expect acme.mentions_of(beta.sam) == after.filter(((_, people)) => people.has(sam))
    expect acme.mentions_of(acme.sam).is_empty() and acme.mentions_of(acme.owner).is_empty()
  })
}

// In these, % stands for the handle of the author's sam. An "@sam" is part of an address or a link.
const signs: List<Text> = ["", ":", "/", "—", "-", "_", "@", "=", "«", "、", "€", "👋", "❤\u{fe0f}"]
const mentioning: List<Text> = ["@%", "@%_", "@%'s", "@%/@%", "@%-@%", "@%.@%"]
const plain: List<Text> = ["é@sam.com", "e\u{301}@sam.com", "٧@sam", "a.b/(@sam)", "x://y;@sam"]

fn draw_message(edit rng: random.Rng) -> Text {
  words = mentioning + plain
  List
    .filled_by(1 + rng.below(4), _ => signs[rng.below(signs.size)] + words[rng.below(words.size)])
    .join(if rng.below(2) == 0 { " " } else { "\n" })
}

test "through three merges, random messages keep their people, and only their handles change" {
  seed = each(0..4)
  with_server(() => {
    var rng = random.new(seed)
    beta = found_company("beta", "bo")
    texts = List.filled_by(25, _ => draw_message(edit rng))
    for text in texts {
      _ = post(beta.owner, "beta", beta.channel, text.replace("%", "sam"))
    }

    // Each host has a sam, and someone else with the handle that beta's sam has by then.
    var home = copy beta, handle = "sam"
    for name in ["acme", "core", "dyne"] {
      host = found_company(name, "owner-of-{name}")
      if handle != "sam" { _ = hire(host.owner, name, handle) }
      host.take_over(home)
      handle += "-{home.name}"

      expected =
        texts.map(text => (text.replace("%", handle), List.filled(text.count("%"), beta.sam_id)))

      expect host.messages(beta.channel) == expected
      expect host.mentions_of(beta.sam) == expected.filter(((_, people)) => not people.is_empty())
      expect host.mentions_of(host.sam).is_empty()
      home = host
    }
  })
}

test "a message that was saved under another rule keeps just the mentions that it has" {
  with_server(() => {
    (acme, beta) = (found_company("acme", "ann"), found_company("beta", "bo"))
    with db.Pool = db.new_pool(), db.Db = test_db.of_scene() {
      _ = db.execute("""
        insert into message (channel_id, author_id, body)
        values ({beta.channel}, {beta.sam_id}, 'cc:@sam a.b/c,@sam')
        """)
      _ = db.execute("insert into mention select id, 14, 18, author_id from message")
    }

    acme.take_over(beta)
    expect acme.messages(beta.channel) == [("cc:@sam a.b/c,@sam-beta", [beta.sam_id])]
  })
}
