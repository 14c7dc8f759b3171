// Private talk mustn't show through a count, an order, a report or a refusal. The scene is played
// with two different secrets, and then the outsider tries every route and has to get the same
// bytes.
import server/scenarios
import server/two_worlds
import ./steps {
  create_channel, found_workspace, hire, merge, no_terms, offer, preview, set_terms,
  try_create_workspace, try_post, with_server,
}

with scenarios

// Each secret is one message, since ids and the count of messages do show that there's been talk.
// Every name in the scene is tried in every input, so more people would make this much slower.
test "the owner of both sides can't tell what's said or pinned in a private channel, or who is in it" {
  set_time_limit(10m)
  two_worlds.run(with_server, worlds => {
    bo = found_workspace("beta", "bo")
    expect try_create_workspace(bo, "acme", "bo").status() == 201
    sam = hire(bo, "beta", "sam")
    _ = hire(bo, "beta", "kim")
    leads = create_channel(sam, "beta", "leads", true)
    path = "/workspaces/beta/channels/{leads}"

    _ = worlds.secretly_either(
      owner: sam,
      outsiders: [bo],
      () => {
        reply = try_post(sam, "beta", leads, "@bo")
        expect sam.put("{path}/pins/{reply.int_at("id")}", "").status() == 204
        expect sam.put("{path}/members/kim", "").status() == 204
        reply
      },
      () => try_post(sam, "beta", leads, "lunch"),
    )

    expect offer(bo, "beta", "acme").status() == 204
    expect set_terms(bo, "acme", no_terms).status() == 204
    expect preview(bo, "acme").body == preview(bo, "beta").body
    merge(bo, "beta", bo, "acme")
  })
}
