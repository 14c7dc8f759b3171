import ./samples { channel, workspace }

fn preview_of(
  host: Workspace,
  incoming: Workspace,
  terms: Terms?,
  approved: Text? = none,
) -> Preview {
  proposal = Proposal {
    host: "acme",
    incoming: "beta",
    wants_review: false,
    terms,
    approved_version: approved,
  }

  people = host.members.keys() + incoming.members.keys()
  emails = Map.of(people, person => (copy person, Text("{person}@example.com")))
  draft(proposal, host, incoming).preview(emails)
}

// The terms and the version are from a build that had no `roles`.
test "terms that were saved and approved without roles are still approved" {
  host = workspace([("ann", "ann", :owner)], [(1, channel("general"))])
  incoming = workspace([("bo", "bo", :owner)], [(2, channel("general"))])
  terms = json.decode<Terms>(`{"handles":{"bo":"bob"},"names":[[2,"lobby"]],"joins":[]}`)
  version = "aa72d25cee2827bea9c08a29a570537ea14d13a6204e85d1b89e82121675925f"
  expect preview_of(host, incoming, terms, version).approved
}

// Gus is a guest in acme's `general`, and gil in beta's `help`. Kim is listed there too, from when
// she was a guest.
fn preview_on(terms: Terms?) -> Preview {
  host = workspace(
    [("ann", "ann", :owner), ("gus", "gus", :guest), ("dee", "dee", :former)],
    [(1, channel("general", ["gus"])), (2, channel("help")), (3, channel("leads", ["ann"], true))],
  )
  incoming = workspace(
    [
      ("bo", "bo", :owner),
      ("gus", "gus", :member),
      ("dee", "dee", :admin),
      ("gil", "gil", :guest),
      ("kim", "kim", :member),
    ],
    [(4, channel("general")), (5, channel("help", ["gil", "kim"])), (6, channel("leads"))],
  )
  preview_of(host, incoming, terms)
}

fn as_guests(people: [Text]) -> Terms {
  Terms { roles: Map.of(people, person => (copy person, Role.guest)) }
}

// An approval is saved as a version, so these mustn't change from one build to the next.
test "a preview has the version that earlier builds gave it" {
  with_problems = Terms { ..as_guests(["ann", "kim"]), joins: Map.of_pairs([(6, 1)]) }
  expect preview_on(none).version
    == "3c8d37f5545e1ddfec99320581b58a73690a8897bfc1130272933bf4159f3017"
  expect preview_on(Terms {}).version
    == "082e5dca251c91807c5c32bdfa66f1df432011f57b42d8cca8845a3ea87feb43"
  expect preview_on(as_guests(["gus", "kim"])).version
    == "c9d434bca701f818bcc7caa571cbcc1e49832b432ab0f34af5ea0664ef45a434"
  expect preview_on(with_problems).version
    == "d0711e7eedd0e27c4ca8e07fdd50fefbae1b696d49f388faf3a9a1ff0755d97a"
}

test "namesakes that are kept apart show each guest who would read just one of them" {
  shown = preview_on(as_guests(["gus", "kim"])).channels
  expect shown[2].guests == some(some(["kim"]))
  expect shown[3].guests == some(some(["gil", "gus", "kim"]))
}
