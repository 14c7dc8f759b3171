// What happens to other requests while a long merge runs. A statement takes none of a test's time,
// so a trigger holds the merge up instead.
import random
import sql
import tasks
import server/db
import server/scenarios { Reply, TestClient, wait }
import server/test_db
import ./steps {
  accept_offer, approve, column, count_messages, create_channel, found_workspace, hire, invite,
  log_in, no_terms, offer, password, post, preview, refusal, set_terms, sign_up, take_back,
  try_create_channel, try_create_workspace, try_post, with_server_after,
}

with scenarios

// It waits for as long as `hold_up` runs, in a merge of beta, beta-1 or the like and no other.
const pause: Sql = """
  create function pause() returns trigger language plpgsql as $$ begin
    perform pg_advisory_xact_lock(0) from merge where id = new.merge_id and incoming like 'beta%';
    return new;
  end $$
  """

// At the end of the work that grows with the workspaces. By then a merge has all of its locks.
const pause_at_work: Sql =
  "create trigger pause after insert on merge_channel for each row execute function pause()"

const pause_at_commit: Sql = """
  create constraint trigger pause after insert on merge_channel deferrable initially deferred
  for each row execute function pause()
  """

fn hold_up(time: Duration, lock: Int = 0) {
  var nothing = ()
  with db.Pool = db.new_pool(), db.Db = test_db.of_scene() {
    db.long_snapshot(edit nothing, (tx, _) => {
      _ = tx.one<Text>("select pg_advisory_xact_lock({lock})::text")
      _ = tasks.sleep(time)
    })
  }
}

// Ann accepts beta's offer to acme, and `meanwhile` has to be over before that merge is.
fn during_merge(ann: TestClient, meanwhile: fn()) {
  (finished_at, merged_at, _) = tasks.all(
    () => {
      wait(2s)
      meanwhile()
      Clock.now()
    },
    () => {
      wait(1s)
      expect accept_offer(ann, "acme", "beta").status() == 200
      Clock.now()
    },
    () => hold_up(20s),
  )

  expect finished_at < merged_at - 5s
}

// Returns the owners of acme and of beta, which is on offer to it.
fn agree_to_merge() -> (TestClient, TestClient) {
  (ann, bo) = (found_workspace("acme", "ann"), found_workspace("beta", "bo"))
  _ = create_channel(bo, "beta", "general")
  expect offer(bo, "beta", "acme").status() == 204
  (ann, bo)
}

test "an offer to a workspace that's being folded into another doesn't outlast it" {
  with_server_after([pause, each(pause_at_work, pause_at_commit)], () => {
    ((ann, _), cy) = (agree_to_merge(), found_workspace("core", "cy"))
    var status = 0
    during_merge(ann, () => status = offer(cy, "core", "beta").status())
    expect column(cy.get("/workspaces/core/merge-offers"), "host").is_empty()
    expect status == 503
  })
}

test "another workspace can withdraw or decline an offer without waiting for a merge" {
  with_server_after([pause, pause_at_work], () => {
    ((ann, _), cy) = (agree_to_merge(), found_workspace("core", "cy"))
    expect offer(cy, "core", "beta").status() == 204 and offer(ann, "acme", "core").status() == 204
    during_merge(ann, () => {
      expect cy.delete("/workspaces/core/merge-offer").status() == 204
      expect cy.delete("/workspaces/core/merge-offers/acme").status() == 204
    })
  })
}

test "accepting an offer again, or another one, doesn't wait for a merge" {
  with_server_after([pause, pause_at_work], () => {
    ((ann, _), cy) = (agree_to_merge(), found_workspace("core", "cy"))
    expect offer(cy, "core", "acme").status() == 204
    during_merge(ann, () => {
      for incoming in ["beta", "core"] {
        reply = accept_offer(ann, "acme", incoming)
        expect reply.status() == 503 and reply.header("retry-after") == "1"
      }
    })

    expect accept_offer(ann, "acme", "core").status() == 200
  })
}

fn at_once(send: fn() -> Reply) -> Reply {
  began = Clock.now()
  reply = send()
  expect Clock.now() - began < 1s
  reply
}

test "while an offer's host is being merged, its previews go on and its terms can't change" {
  with_server_after([pause, each(pause_at_work, pause_at_commit)], () => {
    ((ann, _), cy) = (agree_to_merge(), found_workspace("core", "cy"))
    expect offer(cy, "core", "acme").status() == 204
    expect set_terms(ann, "acme", no_terms, "core").status() == 204
    before = preview(cy, "core", "core")
    during_merge(ann, () => {
      expect at_once(() => preview(cy, "core", "core")).body == before.body
      expect refusal(at_once(() => set_terms(cy, "core", no_terms, "core"))) == "503 merging"
      expect refusal(at_once(() => approve(cy, "core", "x", "core"))) == "503 merging"
      expect refusal(at_once(() => take_back(cy, "core", "core"))) == "503 merging"
    })

    expect preview(cy, "core", "core").int_at("members.size") == 3
  })
}

fn expect_to_sign_out(person: TestClient) {
  expect at_once(() => person.delete("/session")).status() == 204
  expect person.get("/workspaces").status() == 401
}

test "the owner who accepted a merge is refused a sign-out at once, and holds nobody up" {
  times = each(1, 100)
  with_server_after([pause, each(pause_at_work, pause_at_commit)], () => {
    ((ann, bo), cy) = (agree_to_merge(), found_workspace("core", "cy"))
    _ = post(ann, "acme", create_channel(ann, "acme", "news"), "one")
    _ = post(bo, "beta", create_channel(bo, "beta", "news"), "two")
    general = create_channel(cy, "core", "general")
    during_merge(ann, () => {
      (replies, _) = tasks.all(
        () => tasks.map_index(times, _ => at_once(() => ann.delete("/session"))),
        () => {
          wait(500ms)
          expect at_once(() => cy.get("/workspaces/core/channels")).status() == 200
          expect at_once(() => try_post(cy, "core", general, "hello")).status() == 201
        },
      )
      expect replies.all(reply => reply.status() == 503 and reply.header("retry-after") == "1")
      expect ann.get("/workspaces").status() == 200
    })

    expect count_messages(ann, "acme") == 2
    expect_to_sign_out(ann)
  })
}

test "everyone else signs out during a merge" {
  with_server_after([pause, pause_at_work], () => {
    ((ann, bo), cy) = (agree_to_merge(), found_workspace("core", "cy"))
    al = hire(ann, "acme", "al", "admin")
    during_merge(ann, () => {
      for person in [bo, cy, al] { expect_to_sign_out(person) }
    })
  })
}

fn with_key(person: TestClient, key: Str) -> TestClient {
  person.with_header("idempotency-key", key)
}

test "a write to another workspace doesn't wait for a merge that has its idempotency key" {
  with_server_after([pause, pause_at_work], () => {
    (ann, _) = agree_to_merge()
    expect try_create_workspace(ann, "core", "ann").status() == 201
    (general, cy) = (create_channel(ann, "core", "general"), hire(ann, "core", "cy"))
    keyed = with_key(ann, "k")
    during_merge(keyed, () => {
      reply = at_once(() => try_post(keyed, "core", general, "hello"))
      expect reply.status() == 503 and reply.header("retry-after") == "1"
      expect try_post(with_key(ann, "other"), "core", general, "hello").status() == 201
      expect try_post(with_key(cy, "k"), "core", general, "hello").status() == 201
    })

    expect try_post(keyed, "core", general, "hello").text_at("code") == "key_reused"
  })
}

test "an acceptance that's repeated under its key waits for the first one's reply" {
  with_server_after([pause, pause_at_work], () => {
    keyed = with_key(agree_to_merge().0, "k")
    (replies, _) = tasks.all(
      () => tasks.map_index(2, i => {
        wait(1s + 1s * i)
        accept_offer(keyed, "acme", "beta")
      }),
      () => hold_up(5s),
    )

    expect replies.map(reply => reply.int_at("id")) == [1, 1]
  })
}

type Action = add_channel | invite | withdraw | offer(Text) | decline(Text) | accept(Text)
data Write { workspace: Text, action: Action }

fn every_write(workspaces: [Text]) -> List<Write> {
  var actions: List<Action> = [:add_channel, :invite, :withdraw]
  for other in workspaces {
    actions.extend([:offer(other), :decline(other), :accept(other)])
  }

  workspaces.flat_map(workspace => actions.map(action => Write { workspace, action }))
}

fn Write.send(self, owner: TestClient) -> Reply {
  match @action {
    :add_channel => try_create_channel(owner, @workspace, "news", false)
    :invite => invite(owner, @workspace, "al@example.com", "member")
    :withdraw => owner.delete("/workspaces/{@workspace}/merge-offer")
    :offer(host) => offer(owner, @workspace, host)
    :decline(incoming) => owner.delete("/workspaces/{@workspace}/merge-offers/{incoming}")
    :accept(incoming) => accept_offer(owner, @workspace, incoming)
  }
}

fn Write.needs(self, workspace: Text) -> Bool {
  @workspace == workspace or @action == :offer(workspace) or @action == :accept(workspace)
}

// A request that waits keeps a database connection, so a few of them would stop the whole service.
test "whatever offers link workspaces, no write waits for a merge, or is refused for another's" {
  set_time_limit(5m)
  seed = each(0..8)
  with_server_after([pause, pause_at_work], () => {
    var rng = random.new(seed)
    ((ann, bo), cy) = (agree_to_merge(), sign_up("cy"))
    others: List<Text> = ["core", "dyne", "east"]
    for name in others { expect try_create_workspace(cy, name, "cy").status() == 201 }

    workspaces = others + ["acme", "beta"]
    expect offer(ann, "acme", others[rng.below(others.size)]).status() == 204
    for name in others {
      hosts = workspaces.filter(host => host != name)
      expect offer(cy, name, hosts[rng.below(hosts.size)]).status() == 204
    }

    var writes = every_write(workspaces)
    rng.shuffle(edit writes)
    during_merge(ann, () => {
      for write in writes {
        owner = match write.workspace {
          "acme" => ann
          "beta" => bo
          else => cy
        }

        began = Clock.now()
        status = write.send(owner).status()
        expect Clock.now() - began < 1s
        is_in_the_way = write.needs("acme") or write.needs("beta")
        expect if is_in_the_way { status is 400 | 404 | 503 } else { status < 500 }
      }
    })

    offers_to_end = test_db.rows("""
      select incoming_id from offer join workspace on id in (incoming_id, host_id)
      where (name = 'beta' or (name = 'acme' and id = incoming_id))
      """)
    expect offers_to_end.is_empty()
  })
}

// One request for each route. A `~` is tried as the host, and as another workspace of its owner's.
const requests: List<(Text, Text, Text)> = [
  ("POST", "/email-codes", `{"email":"ann@example.com"}`),
  ("POST", "/accounts", `{"email":"ann@example.com","code":"x","password":"a password for tests"}`),
  ("POST", "/session", `{"email":"ann@example.com","password":"a password for tests"}`),
  ("DELETE", "/session", ""),
  ("POST", "/workspaces", `{"name":"beta","handle":"ann"}`),
  ("GET", "/workspaces", ""),
  ("POST", "~/invitations", `{"email":"bo@example.com","role":"guest"}`),
  ("GET", "~/invitations", ""),
  ("DELETE", "~/invitations/1", ""),
  ("GET", "/invitations", ""),
  ("POST", "/invitations/1/accept", `{"handle":"ann"}`),
  ("GET", "~/members", ""),
  ("PUT", "~/members/cy/role", `{"role":"admin"}`),
  ("DELETE", "~/members/ann", ""),
  ("POST", "~/channels", `{"name":"news","is_private":true}`),
  ("GET", "~/channels", ""),
  ("GET", "~/channels/2/members", ""),
  ("PUT", "~/channels/2/members/cy", ""),
  ("DELETE", "~/channels/2/members/cy", ""),
  ("POST", "~/channels/2/messages", `{"text":"hi @cy"}`),
  ("GET", "~/channels/2/messages", ""),
  ("GET", "~/channels/2/pins", ""),
  ("PUT", "~/channels/2/pins/1", ""),
  ("DELETE", "~/channels/2/pins/1", ""),
  ("GET", "~/mentions", ""),
  ("GET", "~/message-count", ""),
  ("PUT", "~/merge-offer", `{"host":"beta"}`),
  ("DELETE", "~/merge-offer", ""),
  ("GET", "~/merge-offers", ""),
  ("GET", "~/merge-offers/beta/preview", ""),
  ("PUT", "~/merge-offers/beta/terms", "\{}"),
  ("PUT", "~/merge-offers/beta/approval", `{"version":"x"}`),
  ("DELETE", "~/merge-offers/beta/approval", ""),
  ("POST", "~/merge-offers/beta/accept", ""),
  ("DELETE", "~/merge-offers/beta", ""),
  ("GET", "/merges", ""),
  ("GET", "/merges/1", ""),
]

// The server has 16 connections to its database.
const flood = 20

// A repeat waits for the first request in tries, and Postgres ends each after 10 ms of real time.
// The test's clock doesn't wait for that, so without this one try could take seconds of the test's
// time.
fn let_real_time_pass(during: Duration) {
  until = Clock.now() + during
  while Clock.now() < until {
    wait(500ms)
    _ = test_db.rows("select pg_sleep(0.05)::text")
  }
}

test "whatever an owner sends during their merge, however often, no other workspace waits" {
  set_time_limit(10m)
  (method, path, body) = requests[each(0..requests.size)]
  with_server_after([pause, pause_at_work], () => {
    (ann, bo) = agree_to_merge()
    expect invite(bo, "beta", "ann@example.com", "member").int_at("id") == 1
    expect try_create_workspace(ann, "core", "ann").status() == 201
    (cy, general) = (hire(ann, "core", "cy"), create_channel(ann, "core", "general"))
    expect (general, post(cy, "core", general, "hello")) == (2, 1)
    (phone, laptop) = (log_in("ann"), log_in("ann"))
    senders = [ann, phone].flat_map(sender => [copy sender, with_key(sender, "k")])

    _ = tasks.all(
      () => during_merge(with_key(ann, "k"), () => {
        _ = tasks.all(
          () => tasks.map_index(2 * flood, i => {
            workspace = if i < flood { "/workspaces/acme" } else { "/workspaces/core" }
            (sender, target) = (senders[i % senders.size], path.replace("~", workspace))

            // Only a repeat of the acceptance may wait for it.
            if target == "/workspaces/acme/merge-offers/beta/accept" {
              sender.call(method, target, body)
            } else {
              at_once(() => sender.call(method, target, body))
            }
          }),
          () => {
            wait(500ms)
            expect at_once(() => cy.get("/workspaces/core/channels")).status() == 200
            expect at_once(() => try_post(cy, "core", general, "hello")).status() == 201

            // Signing in that often ends her older sessions.
            status = if (method, path) == ("POST", "/session") { 401 } else { 201 }
            expect at_once(() => try_post(laptop, "core", general, "hello")).status() == status
          },
        )
      }),
      () => if path == "~/merge-offers/beta/accept" { let_real_time_pass(during: 20s) },
    )
  })
}

test "an owner who accepts many offers at once doesn't hold up another workspace, or its merge" {
  with_server_after([pause, pause_at_work], () => {
    (ann, cy) = (sign_up("ann"), found_workspace("core", "cy"))
    expect try_create_workspace(cy, "dyne", "cy").status() == 201
    for i in 0..flood {
      for name in ["acme-{i}", "beta-{i}"] {
        expect try_create_workspace(ann, name, "ann").status() == 201
      }

      _ = create_channel(ann, "beta-{i}", "general")
      expect offer(ann, "beta-{i}", "acme-{i}").status() == 204
    }

    (statuses, _, _) = tasks.all(
      () => tasks.map_index(flood, i => {
        wait(1s)
        accept_offer(ann, "acme-{i}", "beta-{i}").status()
      }),
      () => {
        wait(2s)
        expect at_once(() => offer(cy, "dyne", "core")).status() == 204
        expect at_once(() => accept_offer(cy, "core", "dyne")).status() == 200
      },
      () => hold_up(20s),
    )

    expect statuses.all(status => status is 200 | 503)
    expect statuses.count(status => status == 200) == 4
  })
}

const pause_by_id: Sql = """
  create function pause() returns trigger language plpgsql as $$ begin
    perform pg_advisory_xact_lock(new.merge_id);
    return new;
  end $$
  """

test "an owner can't sign out until the last of their merges is over" {
  with_server_after([pause_by_id, pause_at_work], () => {
    ((ann, _), cy) = (agree_to_merge(), found_workspace("dyne", "cy"))
    expect try_create_workspace(ann, "core", "ann").status() == 201
    _ = create_channel(cy, "dyne", "general")
    expect offer(cy, "dyne", "core").status() == 204
    _ = tasks.map_index(5, i => match i {
      0 => hold_up(5s, lock: 1)
      1 => hold_up(20s, lock: 2)
      2 => {
        wait(1s)
        expect accept_offer(ann, "acme", "beta").status() == 200
      }
      3 => {
        wait(2s)
        expect accept_offer(ann, "core", "dyne").status() == 200
      }
      else => {
        wait(10s)
        expect count_merges() == 1 and at_once(() => ann.delete("/session")).status() == 503
      }
    })

    expect_to_sign_out(ann)
  })
}

test "sign-outs that race an acceptance either come before the merge or are refused" {
  set_time_limit(10m)
  (lead, is_same_token) = (each(-20, -6, -3, -1, 0, 1, 3, 6, 20, 60), each(true, false))
  with_server_after([pause, pause_at_work], () => {
    (ann, _) = agree_to_merge()
    leaver = if is_same_token { copy ann } else { log_in("ann") }
    (accepted, statuses, _) = tasks.all(
      () => {
        wait(1s)
        accept_offer(ann, "acme", "beta").status()
      },
      () => tasks.map_index(3, i => {
        wait(1s + Duration.from_ms(lead + i))
        at_once(() => leaver.delete("/session")).status()
      }),
      () => hold_up(5s),
    )

    is_signed_out = statuses.has(204)
    expect leaver.get("/workspaces").status() == if is_signed_out { 401 } else { 200 }
    expect count_merges() == if accepted == 200 { 1 } else { 0 }
    if not is_signed_out {
      expect accepted == 200 and statuses == [503, 503, 503]
    } else if is_same_token {
      expect accepted is 401 | 503
    } else {
      expect accepted is 200 | 503
    }
  })
}

fn count_merges() -> Int { test_db.rows("select id from merge").size }

const pause_at_post: Sql = """
  create function pause_post() returns trigger language plpgsql as $$ begin
    perform pg_advisory_xact_lock(0);
    return new;
  end $$;
  create trigger pause after insert on message for each row execute function pause_post()
  """

test "a write that's under way is saved before its sender is told that they've signed out" {
  with_server_after([pause_at_post], () => {
    cy = found_workspace("core", "cy")
    general = create_channel(cy, "core", "general")
    _ = tasks.all(
      () => {
        wait(1s)
        post(cy, "core", general, "goodbye")
      },
      () => {
        wait(2s)
        expect cy.delete("/session").status() == 204
        expect test_db.rows("select id from message").size == 1
      },
      () => hold_up(5s),
    )
  })
}
