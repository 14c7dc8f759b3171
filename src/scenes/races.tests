// Merges that meet other requests, crashes and lost replies.
import sim
import tasks
import server/scenarios { Reply, wait }
import ./steps {
  accept_invitation, accept_offer, channel_names, column, count_messages, create_channel,
  found_workspace, hire, history, invite, offer, post, sign_up, try_post, with_server,
}

with scenarios

// A write that comes during the merge gets 503, and one to the old workspace after it gets 404.
fn was_saved(reply: Reply, success: Int) -> Bool {
  expect [success, 404, 503].has(reply.status())
  reply.status() == success
}

test "a write that races a merge is either moved or refused" {
  set_time_limit(5m)
  with_server(() => {
    (ann, bo) = (found_workspace("acme", "ann"), found_workspace("beta", "bo"))
    (_, sam) = (hire(ann, "acme", "sam"), sign_up("sam2"))
    invitation = invite(bo, "beta", "sam2@example.com", "member").int_at("id")
    (ours, theirs) = (create_channel(ann, "acme", "general"), create_channel(bo, "beta", "general"))
    expect offer(bo, "beta", "acme").status() == 204

    replies = simulate(only: [], () => tasks.map_index(4, i => {
      wait(Duration.from_ms(Sim.below(8)))
      match i {
        0 => accept_offer(ann, "acme", "beta")
        1 => try_post(bo, "beta", theirs, "from beta")
        2 => try_post(ann, "acme", ours, "from acme")
        else => accept_invitation(sam, invitation, "sam")
      }
    }))

    expect replies[0].status() == 200
    expect history(ann, "acme", ours).has("bo: from beta") == was_saved(replies[1], 201)
    expect history(ann, "acme", ours).has("ann: from acme") == was_saved(replies[2], 201)
    expect column(sam.get("/workspaces"), "handle")
      == if was_saved(replies[3], 201) { ["sam-beta"] } else { [] }
  })
}

test "when two owners accept each other's offers at once, one merge happens" {
  set_time_limit(5m)
  with_server(() => {
    (ann, bo) = (found_workspace("acme", "ann"), found_workspace("beta", "bo"))
    expect offer(bo, "beta", "acme").status() == 204 and offer(ann, "acme", "beta").status() == 204
    statuses = simulate(only: [], () => tasks.map_index(2, i => {
      if i == 0 {
        accept_offer(ann, "acme", "beta").status()
      } else {
        accept_offer(bo, "beta", "acme").status()
      }
    }))

    expect statuses.sorted() == [200, 404]
    survivor = if statuses[0] == 200 { "acme" } else { "beta" }
    expect column(ann.get("/workspaces"), "name") == [survivor]
    expect column(bo.get("/workspaces"), "name") == [survivor]
  })
}

test "an offer that's withdrawn as it's accepted is one or the other" {
  set_time_limit(5m)
  with_server(() => {
    (ann, bo) = (found_workspace("acme", "ann"), found_workspace("beta", "bo"))
    expect offer(bo, "beta", "acme").status() == 204
    replies = simulate(only: [], () => tasks.map_index(2, i => {
      if i == 0 {
        accept_offer(ann, "acme", "beta")
      } else {
        bo.delete("/workspaces/beta/merge-offer")
      }
    }))

    is_withdrawn = was_saved(replies[1], 204)
    expect replies[0].status() == if is_withdrawn { 404 } else { 200 }
    expect column(bo.get("/workspaces"), "name") == [if is_withdrawn { "beta" } else { "acme" }]
  })
}

test "whatever fails, a merge is whole or not there, and a retry doesn't repeat it" {
  set_time_limit(10m)
  with_server(() => {
    (ann, bo) = (found_workspace("acme", "ann"), found_workspace("beta", "bo"))
    _ = post(ann, "acme", create_channel(ann, "acme", "general"), "one")
    _ = post(bo, "beta", create_channel(bo, "beta", "general"), "two")
    _ = post(bo, "beta", create_channel(bo, "beta", "leads", true), "three")
    expect offer(bo, "beta", "acme").status() == 204

    retrying = ann.with_header("idempotency-key", "k")
    _ = simulate(() => accept_offer(retrying, "acme", "beta"))
    homes = column(bo.get("/workspaces"), "name")
    expect homes.size == 1 and channel_names(bo, homes[0]) == ["general", "leads"]
    expect (count_messages(bo, homes[0]), count_messages(ann, "acme"))
      == if homes[0] == "beta" { (2, 1) } else { (3, 3) }

    expect accept_offer(retrying, "acme", "beta").int_at("messages.merged") == 3
    expect bo.get("/merges").int_at("items.size") == 1
  })
}
