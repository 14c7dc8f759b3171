// What happens to other requests while a long merge runs. A statement takes none of a test's time,
// so a trigger holds the merge up instead.
import random
import sql
import tasks
import server/db
import server/scenarios { Reply, TestClient, wait }
import server/test_db
import ./steps {
  accept_offer, column, count_messages, create_channel, found_workspace, hire, invite, offer, post,
  sign_up, try_create_channel, try_create_workspace, try_post, with_server_after,
}

with scenarios

// It waits for as long as `hold_up` runs, in a merge of beta and no other.
const pause: Sql = """
  create function pause() returns trigger language plpgsql as $$ begin
    perform pg_advisory_xact_lock(0) from merge where id = new.merge_id and incoming = 'beta';
    return new;
  end $$
  """

// At the end of the work that grows with the workspaces. By then a merge has all of its locks.
const pause_at_work: Sql =
  "create trigger pause after insert on merge_channel for each row execute function pause()"

const pause_at_commit: Sql = """
  create constraint trigger pause after insert on merge_channel deferrable initially deferred
  for each row execute function pause()
  """

fn hold_up(time: Duration) {
  var nothing = ()
  with db.Pool = db.new_pool(), db.Db = test_db.of_scene() {
    db.long_snapshot(edit nothing, (tx, _) => {
      _ = tx.one<Text>("select pg_advisory_xact_lock(0)::text")
      _ = tasks.sleep(time)
    })
  }
}

// Ann accepts beta's offer to acme, and `meanwhile` has to be over before that merge is.
fn during_merge(ann: TestClient, meanwhile: fn()) {
  (finished_at, merged_at, _) = tasks.all(
    () => {
      wait(2s)
      meanwhile()
      Clock.now()
    },
    () => {
      wait(1s)
      expect accept_offer(ann, "acme", "beta").status() == 200
      Clock.now()
    },
    () => hold_up(20s),
  )

  expect finished_at < merged_at - 5s
}

// Returns the owners of acme and of beta, which is on offer to it.
fn agree_to_merge() -> (TestClient, TestClient) {
  (ann, bo) = (found_workspace("acme", "ann"), found_workspace("beta", "bo"))
  _ = create_channel(bo, "beta", "general")
  expect offer(bo, "beta", "acme").status() == 204
  (ann, bo)
}

test "an offer to a workspace that's being folded into another doesn't outlast it" {
  with_server_after([pause, each(pause_at_work, pause_at_commit)], () => {
    ((ann, _), cy) = (agree_to_merge(), found_workspace("core", "cy"))
    var status = 0
    during_merge(ann, () => status = offer(cy, "core", "beta").status())
    expect column(cy.get("/workspaces/core/merge-offers"), "host").is_empty()
    expect status == 503
  })
}

test "another workspace can withdraw or decline an offer without waiting for a merge" {
  with_server_after([pause, pause_at_work], () => {
    ((ann, _), cy) = (agree_to_merge(), found_workspace("core", "cy"))
    expect offer(cy, "core", "beta").status() == 204 and offer(ann, "acme", "core").status() == 204
    during_merge(ann, () => {
      expect cy.delete("/workspaces/core/merge-offer").status() == 204
      expect cy.delete("/workspaces/core/merge-offers/acme").status() == 204
    })
  })
}

test "accepting an offer again, or another one, doesn't wait for a merge" {
  with_server_after([pause, pause_at_work], () => {
    ((ann, _), cy) = (agree_to_merge(), found_workspace("core", "cy"))
    expect offer(cy, "core", "acme").status() == 204
    during_merge(ann, () => {
      for incoming in ["beta", "core"] {
        reply = accept_offer(ann, "acme", incoming)
        expect reply.status() == 503 and reply.header("retry-after") == "1"
      }
    })

    expect accept_offer(ann, "acme", "core").status() == 200
  })
}

fn at_once(send: fn() -> Reply) -> Reply {
  began = Clock.now()
  reply = send()
  expect Clock.now() - began < 1s
  reply
}

fn expect_to_sign_out(person: TestClient) {
  expect at_once(() => person.delete("/session")).status() == 204
  expect person.get("/workspaces").status() == 401
}

test "the owner who accepted a merge is refused a sign-out at once, and holds nobody up" {
  times = each(1, 100)
  with_server_after([pause, each(pause_at_work, pause_at_commit)], () => {
    ((ann, bo), cy) = (agree_to_merge(), found_workspace("core", "cy"))
    _ = post(ann, "acme", create_channel(ann, "acme", "news"), "one")
    _ = post(bo, "beta", create_channel(bo, "beta", "news"), "two")
    general = create_channel(cy, "core", "general")
    during_merge(ann, () => {
      (replies, _) = tasks.all(
        () => tasks.map_index(times, _ => at_once(() => ann.delete("/session"))),
        () => {
          wait(500ms)
          expect at_once(() => cy.get("/workspaces/core/channels")).status() == 200
          expect at_once(() => try_post(cy, "core", general, "hello")).status() == 201
        },
      )
      expect replies.all(reply => reply.status() == 503 and reply.header("retry-after") == "1")
      expect ann.get("/workspaces").status() == 200
    })

    expect count_messages(ann, "acme") == 2
    expect_to_sign_out(ann)
  })
}

test "everyone else signs out during a merge" {
  with_server_after([pause, pause_at_work], () => {
    ((ann, bo), cy) = (agree_to_merge(), found_workspace("core", "cy"))
    al = hire(ann, "acme", "al", "admin")
    during_merge(ann, () => {
      for person in [bo, cy, al] { expect_to_sign_out(person) }
    })
  })
}

type Action = add_channel | invite | withdraw | offer(Text) | decline(Text) | accept(Text)
data Write { workspace: Text, action: Action }

fn every_write(workspaces: [Text]) -> List<Write> {
  var actions: List<Action> = [:add_channel, :invite, :withdraw]
  for other in workspaces {
    actions.extend([:offer(other), :decline(other), :accept(other)])
  }

  workspaces.flat_map(workspace => actions.map(action => Write { workspace, action }))
}

fn Write.send(self, owner: TestClient) -> Reply {
  match @action {
    :add_channel => try_create_channel(owner, @workspace, "news", false)
    :invite => invite(owner, @workspace, "al@example.com", "member")
    :withdraw => owner.delete("/workspaces/{@workspace}/merge-offer")
    :offer(host) => offer(owner, @workspace, host)
    :decline(incoming) => owner.delete("/workspaces/{@workspace}/merge-offers/{incoming}")
    :accept(incoming) => accept_offer(owner, @workspace, incoming)
  }
}

fn Write.needs(self, workspace: Text) -> Bool {
  @workspace == workspace or @action == :offer(workspace) or @action == :accept(workspace)
}

// A request that waits keeps a database connection, so a few of them would stop the whole service.
test "whatever offers link workspaces, no write waits for a merge, or is refused for another's" {
  set_time_limit(5m)
  seed = each(0..8)
  with_server_after([pause, pause_at_work], () => {
    var rng = random.new(seed)
    ((ann, bo), cy) = (agree_to_merge(), sign_up("cy"))
    others: List<Text> = ["core", "dyne", "east"]
    for name in others { expect try_create_workspace(cy, name, "cy").status() == 201 }

    workspaces = others + ["acme", "beta"]
    expect offer(ann, "acme", others[rng.below(others.size)]).status() == 204
    for name in others {
      hosts = workspaces.filter(host => host != name)
      expect offer(cy, name, hosts[rng.below(hosts.size)]).status() == 204
    }

    var writes = every_write(workspaces)
    rng.shuffle(edit writes)
    during_merge(ann, () => {
      for write in writes {
        owner = match write.workspace {
          "acme" => ann
          "beta" => bo
          else => cy
        }

        began = Clock.now()
        status = write.send(owner).status()
        expect Clock.now() - began < 1s
        is_in_the_way = write.needs("acme") or write.needs("beta")
        expect if is_in_the_way { status is 400 | 404 | 503 } else { status < 500 }
      }
    })

    offers_to_end = test_db.rows("""
      select incoming_id from offer join workspace on id in (incoming_id, host_id)
      where (name = 'beta' or (name = 'acme' and id = incoming_id))
      """)
    expect offers_to_end.is_empty()
  })
}
