// Merges that meet other requests, crashes and lost replies.
import sim
import tasks
import server/scenarios { Reply, TestClient, wait }
import ./companies { choose, set_up }
import ./steps {
  accept_invitation, accept_offer, accept_version, add_member, approve, channel_names, column,
  count_messages, create_channel, found_workspace, hire, history, invite, no_terms, offer, post,
  preview, refusal, set_role, set_terms, sign_up, take_back, try_create_channel,
  try_create_workspace, try_post, with_server,
}

with scenarios

// A write that comes during the merge gets 503, and one to the old workspace after it gets 404.
fn was_saved(reply: Reply, success: Int) -> Bool {
  expect [success, 404, 503].has(reply.status())
  reply.status() == success
}

test "a write that races a merge is either moved or refused" {
  set_time_limit(5m)
  with_server(() => {
    (ann, bo) = (found_workspace("acme", "ann"), found_workspace("beta", "bo"))
    (_, sam) = (hire(ann, "acme", "sam"), sign_up("sam2"))
    invitation = invite(bo, "beta", "sam2@example.com", "member").int_at("id")
    (ours, theirs) = (create_channel(ann, "acme", "general"), create_channel(bo, "beta", "general"))
    expect offer(bo, "beta", "acme").status() == 204

    replies = simulate(only: [], () => tasks.map_index(4, i => {
      wait(Duration.from_ms(Sim.below(8)))
      match i {
        0 => accept_offer(ann, "acme", "beta")
        1 => try_post(bo, "beta", theirs, "from beta")
        2 => try_post(ann, "acme", ours, "from acme")
        else => accept_invitation(sam, invitation, "sam")
      }
    }))

    expect replies[0].status() == 200
    expect history(ann, "acme", ours).has("bo: from beta") == was_saved(replies[1], 201)
    expect history(ann, "acme", ours).has("ann: from acme") == was_saved(replies[2], 201)
    expect column(sam.get("/workspaces"), "handle")
      == if was_saved(replies[3], 201) { ["sam-beta"] } else { [] }
  })
}

// An acceptance that meets another merge gets 503, so this tries once more, when it's told to.
fn accept_in_turn(owner: TestClient, host: Str, incoming: Str) -> Reply {
  reply = accept_offer(owner, host, incoming)
  if reply.status() != 503 { return reply }
  expect reply.text_at("code") == "merging" and reply.header("retry-after") == "1"
  wait(1s)
  accept_offer(owner, host, incoming)
}

test "when two owners accept each other's offers at once, one merge happens" {
  set_time_limit(5m)
  with_server(() => {
    (ann, bo) = (found_workspace("acme", "ann"), found_workspace("beta", "bo"))
    expect offer(bo, "beta", "acme").status() == 204 and offer(ann, "acme", "beta").status() == 204
    statuses = simulate(only: [], () => tasks.map_index(2, i => {
      if i == 0 {
        accept_in_turn(ann, "acme", "beta").status()
      } else {
        accept_in_turn(bo, "beta", "acme").status()
      }
    }))

    expect statuses.sorted() == [200, 404]
    survivor = if statuses[0] == 200 { "acme" } else { "beta" }
    expect column(ann.get("/workspaces"), "name") == [survivor]
    expect column(bo.get("/workspaces"), "name") == [survivor]
  })
}

test "an offer that's withdrawn as it's accepted is one or the other" {
  set_time_limit(5m)
  with_server(() => {
    (ann, bo) = (found_workspace("acme", "ann"), found_workspace("beta", "bo"))
    expect offer(bo, "beta", "acme").status() == 204
    replies = simulate(only: [], () => tasks.map_index(2, i => {
      if i == 0 {
        accept_offer(ann, "acme", "beta")
      } else {
        bo.delete("/workspaces/beta/merge-offer")
      }
    }))

    is_withdrawn = was_saved(replies[1], 204)
    expect replies[0].status() == if is_withdrawn { 404 } else { 200 }
    expect column(bo.get("/workspaces"), "name") == [if is_withdrawn { "beta" } else { "acme" }]
  })
}

// Starts `second` that many milliseconds after `first`, or before it if that's negative.
fn stagger(
  lead: Int,
  first: concurrent fn() -> Reply,
  second: concurrent fn() -> Reply,
) -> List<Reply> {
  tasks.map_index(2, i => {
    wait(Duration.from_ms(max(if i == 0 { -lead } else { lead }, 0)))
    if i == 0 { first() } else { second() }
  })
}

// The same, in many orders of the server's tasks.
fn overlap(
  lead: Int,
  first: concurrent fn() -> Reply,
  second: concurrent fn() -> Reply,
) -> List<Reply> {
  simulate(only: [], () => stagger(lead, first, second))
}

test "an offer that goes to another host as it's accepted is one or the other" {
  set_time_limit(5m)
  lead = each(-20, -3, 0, 20)
  with_server(() => {
    (ann, bo) = (found_workspace("acme", "ann"), found_workspace("beta", "bo"))
    cy = found_workspace("core", "cy")
    expect offer(bo, "beta", "acme").status() == 204
    replies =
      overlap(lead, () => accept_offer(ann, "acme", "beta"), () => offer(bo, "beta", "core"))

    is_redirected = was_saved(replies[1], 204)
    expect replies[0].status() == if is_redirected { 404 } else { 200 }
    expect accept_offer(cy, "core", "beta").status() == if is_redirected { 200 } else { 404 }
    expect column(bo.get("/workspaces"), "name") == [if is_redirected { "core" } else { "acme" }]
  })
}

// Bo has agreed to acme as it is and not to core, and Ann offered acme without beta.
test "a workspace can't both take one in and be taken in at once" {
  set_time_limit(5m)
  lead = each(-3, 0, 3)
  with_server(() => {
    (ann, bo) = (found_workspace("acme", "ann"), found_workspace("beta", "bo"))
    cy = found_workspace("core", "cy")
    expect offer(bo, "beta", "acme").status() == 204 and offer(ann, "acme", "core").status() == 204
    replies = overlap(
      lead,
      () => accept_in_turn(ann, "acme", "beta"),
      () => accept_in_turn(cy, "core", "acme"),
    )

    expect replies.map(reply => reply.status()).sorted() == [200, 404]
    homes = [ann, bo].flat_map(owner => column(owner.get("/workspaces"), "name"))
    expect homes == if replies[0].status() == 200 { ["acme", "acme"] } else { ["core", "beta"] }
  })
}

test "two workspaces that enter one host at once keep their messages, and their sams apart" {
  set_time_limit(5m)
  with_server(() => {
    ann = found_workspace("acme", "ann")
    general = create_channel(ann, "acme", "general")
    _ = hire(ann, "acme", "sam")
    for name in ["beta", "core"] {
      owner = sign_up(name)
      expect try_create_workspace(owner, name, "sam").status() == 201
      _ = post(owner, name, create_channel(owner, name, "general"), "I'm @sam")
      expect offer(owner, name, "acme").status() == 204
    }

    replies = overlap(
      0,
      () => accept_in_turn(ann, "acme", "beta"),
      () => accept_in_turn(ann, "acme", "core"),
    )
    expect replies.map(reply => reply.int_at("messages.merged")).sorted() == [1, 2]
    expect history(ann, "acme", general) == ["sam-beta: I'm @sam-beta", "sam-core: I'm @sam-core"]
  })
}

test "a merge doesn't undo a removal that it races" {
  set_time_limit(5m)
  lead = each(-20, -3, 0, 20)
  with_server(() => {
    (ann, bo) = (found_workspace("acme", "ann"), found_workspace("beta", "bo"))
    sam = hire(bo, "beta", "sam")
    add_member(ann, "acme", sam, "sam", "guest")
    _ = create_channel(bo, "beta", "leads", true, ["sam"])
    expect offer(bo, "beta", "acme").status() == 204
    version = preview(ann, "acme").text_at("version")
    replies = overlap(
      lead,
      () => accept_version(ann, version),
      () => bo.delete("/workspaces/beta/members/sam"),
    )

    is_removed = was_saved(replies[1], 204)
    if is_removed {
      expect refusal(replies[0]) == "409 stale"
      expect accept_version(ann, preview(ann, "acme").text_at("version")).status() == 200
    } else {
      expect replies[0].status() == 200
    }

    expect column(sam.get("/workspaces"), "role") == [if is_removed { "guest" } else { "member" }]
    expect channel_names(sam, "acme") == if is_removed { [] } else { ["leads"] }
  })
}

test "an acceptance with no version can't undo a demotion or a removal that it races" {
  set_time_limit(10m)
  (lead, side, role) =
    (each(-30, -8, -3, 0, 3, 8, 200), each("acme", "beta"), each("guest", "former"))
  with_server(() => {
    (ann, bo) = (found_workspace("acme", "ann"), found_workspace("beta", "bo"))
    sam = hire(ann, "acme", "sam")
    add_member(bo, "beta", sam, "sam", "member")
    expect offer(bo, "beta", "acme").status() == 204
    owner = if side == "acme" { ann } else { bo }
    replies = stagger(
      lead,
      () => accept_offer(ann, "acme", "beta"),
      () => set_role(owner, side, "sam", role),
    )

    members =
      owner.get("/workspaces/{if replies[0].status() == 200 { "acme" } else { side }}/members")
    is_lowered = was_saved(replies[1], 204)
    expect column(members, "role").last() == some(if is_lowered { role } else { "member" })
    expect replies[0].status() == 200 or (is_lowered and refusal(replies[0]) == "409 needs_version")
  })
}

// Beta's `eng` will join `engineering`. Returns ann, bo and that version.
fn approve_a_join() -> (TestClient, TestClient, Text) {
  (ann, bo) = (found_workspace("acme", "ann"), found_workspace("beta", "bo"))
  _ = hire(bo, "beta", "gil", "guest")
  _ = (create_channel(ann, "acme", "engineering"), create_channel(bo, "beta", "eng"))
  expect offer(bo, "beta", "acme").status() == 204
  expect set_terms(ann, "acme", `{"joins":{"2":1}}`).status() == 204
  version = preview(bo, "beta").text_at("version")
  expect approve(bo, "beta", version).status() == 204
  (ann, bo, version)
}

test "a reviewed merge that races a change is just what was agreed, or doesn't happen" {
  set_time_limit(10m)
  (lead, change) = (each(-30, -12, -8, -4, -2, 0, 2, 8), each(0..5))
  with_server(() => {
    (ann, bo, version) = approve_a_join()
    replies = stagger(
      lead,
      () => accept_version(ann, version),
      () => match change {
        0 => set_terms(bo, "beta", no_terms)
        1 => take_back(bo, "beta")
        2 => bo.put("/workspaces/beta/channels/2/members/gil", "")
        3 => set_role(bo, "beta", "gil", "admin")
        else => offer(bo, "beta", "acme")
      },
    )

    if was_saved(replies[1], 204) {
      expect refusal(replies[0]) == if change == 1 { "409 not_approved" } else { "409 stale" }
      expect column(bo.get("/workspaces"), "name") == ["beta"]
    } else {
      expect replies[0].status() == 200 and channel_names(ann, "acme") == ["engineering"]
      expect column(ann.get("/workspaces/acme/members"), "role") == ["owner", "admin", "guest"]
    }
  })
}

test "a merge that brings in a guest doesn't undo a promotion that it races, or lose a new channel" {
  set_time_limit(10m)
  (lead, is_promotion) = (each(-8, 0, 8, 12, 16, 24, 40, 200), each(true, false))
  with_server(() => {
    both = set_up("lobby")
    version = both.agree_on(choose("roles", both.person("gus"), "guest"))
    replies = stagger(
      lead,
      () => accept_version(both.ann, version),
      () => if is_promotion {
        set_role(both.ann, "acme", "gus", "member")
      } else {
        try_create_channel(both.bo, "beta", "news", false)
      },
    )

    if was_saved(replies[1], if is_promotion { 204 } else { 201 }) {
      expect refusal(replies[0]) == "409 stale"
    } else {
      expect replies[0].status() == 200 and column(both.gus.get("/workspaces"), "role") == ["guest"]
      expect channel_names(both.gus, "acme") == ["eng", "lobby"]
    }
  })
}

test "an acceptance with no version can't slip past terms that are set as it's sent" {
  set_time_limit(5m)
  lead = each(-30, -3, 0, 3)
  with_server(() => {
    (ann, bo) = (found_workspace("acme", "ann"), found_workspace("beta", "bo"))
    expect offer(bo, "beta", "acme").status() == 204
    replies =
      overlap(lead, () => accept_offer(ann, "acme", "beta"), () => set_terms(ann, "acme", no_terms))
    expect replies[0].status() == if was_saved(replies[1], 204) { 400 } else { 200 }
  })
}

test "the incoming owner can't open a new offer by setting terms as it's made" {
  set_time_limit(5m)
  lead = each(-6, -3, 0, 3, 6)
  with_server(() => {
    (_, bo, _) = approve_a_join()
    replies = overlap(lead, () => set_terms(bo, "beta", no_terms), () => offer(bo, "beta", "acme"))
    expect replies[0].status() == 204 or refusal(replies[0]) == "409 not_opened"
    expect replies[1].status() == 204 and refusal(preview(bo, "beta")) == "409 not_opened"
  })
}

test "an approval that races a removal is given or stale, and doesn't outlast it" {
  set_time_limit(5m)
  lead = each(-6..18)
  with_server(() => {
    (ann, bo, _) = approve_a_join()
    _ = create_channel(bo, "beta", "leads", true, ["gil"])
    version = preview(bo, "beta").text_at("version")
    replies = stagger(
      lead,
      () => approve(bo, "beta", version),
      () => bo.delete("/workspaces/beta/members/gil"),
    )
    expect replies[0].status() == 204 or refusal(replies[0]) == "409 stale"
    expect replies[1].status() == 204 and preview(ann, "acme").json_at("approved") == "false"
  })
}

test "whatever fails, a merge is whole or not there, and a retry doesn't repeat it" {
  set_time_limit(10m)
  with_server(() => {
    (ann, bo) = (found_workspace("acme", "ann"), found_workspace("beta", "bo"))
    _ = post(ann, "acme", create_channel(ann, "acme", "general"), "one")
    _ = post(bo, "beta", create_channel(bo, "beta", "general"), "two")
    _ = post(bo, "beta", create_channel(bo, "beta", "leads", true), "three")
    expect offer(bo, "beta", "acme").status() == 204

    retrying = ann.with_header("idempotency-key", "k")
    _ = simulate(() => accept_offer(retrying, "acme", "beta"))
    homes = column(bo.get("/workspaces"), "name")
    expect homes.size == 1 and channel_names(bo, homes[0]) == ["general", "leads"]
    expect (count_messages(bo, homes[0]), count_messages(ann, "acme"))
      == if homes[0] == "beta" { (2, 1) } else { (3, 3) }

    expect accept_offer(retrying, "acme", "beta").int_at("messages.merged") == 3
    expect bo.get("/merges").int_at("items.size") == 1
  })
}
