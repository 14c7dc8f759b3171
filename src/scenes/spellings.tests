// Invitations to addresses that are nearly alike. Only signing in says which of them are one.
import random
import server/scenarios { TestClient, as_user }
import ./steps {
  accept_invitation, column, found_workspace, invite, mailed_code, password, refusal, try_log_in,
  try_sign_up, with_server,
}

with scenarios

const spellings: List<Text> = [
  "émile",
  "Émile",
  "E\u{301}MILE",
  "emile",
  "sam",
  "ſam",
  "ſAM",
  "ſé",
  "ſÉ",
  "kim",
  "\u{212a}im",
  "ΟΔΟΣ",
  "οδος",
  "οδοσ",
  "straße",
  "STRAẞE",
  "strasse",
  "ipek",
  "ıpek",
  "İpek",
  "I\u{307}pek",
]

fn sign_up_unless_taken(emails: [Text]) {
  for email in emails {
    reply = try_sign_up(email, mailed_code(email))
    expect reply.status() == 201 or refusal(reply) == "409 taken"
  }
}

fn invitations_of(person: TestClient) -> List<Text> { column(person.get("/invitations"), "id") }

test "the spellings that sign in to an account are one address for invitations, and no others are" {
  set_time_limit(5m)
  seed = each(0..4)
  with_server(() => {
    var rng = random.new(seed), emails = spellings.map(name => Text("{name}@example.com"))
    ann = found_workspace("acme", "ann")
    rng.shuffle(edit emails)
    sign_up_unless_taken(emails[..emails.size / 2])
    sign_ups_left = copy emails[emails.size / 2..]
    rng.shuffle(edit emails)
    replies = emails.map(email => invite(ann, "acme", email, "member"))
    sign_up_unless_taken(sign_ups_left)

    logins = emails.map(email => try_log_in(email, password))
    for _, own in List
        .filled_by(emails.size, at => at)
        .group_by(at => logins[at].text_at("person")) {
      (person, handle) = (as_user("p{own[0]}").with_login(logins[own[0]]), "p{own[0]}")
      id = replies[own[0]].int_at("id")
      expect invitations_of(person) == ["{id}"]
      for at in own[1..] { expect refusal(replies[at]) == "409 already_invited" }

      // A removal ends another invitation, however it's spelled.
      expect accept_invitation(person, id, handle).status() == 201
      expect invite(ann, "acme", emails[own[rng.below(own.size)]], "admin").status() == 201
      expect ann.delete("/workspaces/acme/members/{handle}").status() == 204
      expect invitations_of(person).is_empty()
    }

    expect column(ann.get("/workspaces/acme/invitations"), "id").is_empty()
  })
}
