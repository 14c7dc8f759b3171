import ./samples { channel, workspace }

// The terms and the version are from a build that had no `roles`.
test "terms that were saved and approved without roles are still approved" {
  proposal = Proposal {
    host: "acme",
    incoming: "beta",
    wants_review: false,
    terms: json.decode<Terms>(`{"handles":{"bo":"bob"},"names":[[2,"lobby"]],"joins":[]}`),
    approved_version: "aa72d25cee2827bea9c08a29a570537ea14d13a6204e85d1b89e82121675925f",
  }

  emails = Map.of(["ann", "bo"], person => (Text(person), Text("{person}@example.com")))
  host = workspace([("ann", "ann", :owner)], [(1, channel("general"))])
  incoming = workspace([("bo", "bo", :owner)], [(2, channel("general"))])
  expect draft(proposal, host, incoming).preview(emails).approved
}
