// What happens to other requests while a long merge runs. A statement takes none of a test's time,
// so a trigger holds the merge up instead.
import sql
import tasks
import server/db
import server/scenarios { TestClient, wait }
import server/test_db
import ./steps { accept_offer, column, create_channel, found_workspace, offer, with_server_after }

with scenarios

// It waits for as long as `hold_up` runs, in a merge of beta and no other.
const pause: Sql = """
  create function pause() returns trigger language plpgsql as $$ begin
    perform pg_advisory_xact_lock(0) from merge where id = new.merge_id and incoming = 'beta';
    return new;
  end $$
  """

// At the end of the work that grows with the workspaces. By then a merge has all of its locks.
const pause_at_work: Sql =
  "create trigger pause after insert on merge_channel for each row execute function pause()"

const pause_at_commit: Sql = """
  create constraint trigger pause after insert on merge_channel deferrable initially deferred
  for each row execute function pause()
  """

fn hold_up(time: Duration) {
  var nothing = ()
  with db.Pool = db.new_pool(), db.Db = test_db.of_scene() {
    db.long_snapshot(edit nothing, (tx, _) => {
      _ = tx.one<Text>("select pg_advisory_xact_lock(0)::text")
      _ = tasks.sleep(time)
    })
  }
}

// Ann accepts beta's offer to acme, and `meanwhile` has to be over before that merge is.
fn during_merge(ann: TestClient, meanwhile: fn()) {
  (finished_at, merged_at, _) = tasks.all(
    () => {
      wait(2s)
      meanwhile()
      Clock.now()
    },
    () => {
      wait(1s)
      expect accept_offer(ann, "acme", "beta").status() == 200
      Clock.now()
    },
    () => hold_up(20s),
  )

  expect finished_at < merged_at - 5s
}

// Returns the owners of acme and of beta, which is on offer to it.
fn agree_to_merge() -> (TestClient, TestClient) {
  (ann, bo) = (found_workspace("acme", "ann"), found_workspace("beta", "bo"))
  _ = create_channel(bo, "beta", "general")
  expect offer(bo, "beta", "acme").status() == 204
  (ann, bo)
}

test "an offer to a workspace that's being folded into another doesn't outlast it" {
  with_server_after([pause, each(pause_at_work, pause_at_commit)], () => {
    ((ann, _), cy) = (agree_to_merge(), found_workspace("core", "cy"))
    var status = 0
    during_merge(ann, () => status = offer(cy, "core", "beta").status())
    expect column(cy.get("/workspaces/core/merge-offers"), "host").is_empty()
    expect status == 503
  })
}

test "another workspace can withdraw or decline an offer without waiting for a merge" {
  with_server_after([pause, pause_at_work], () => {
    ((ann, _), cy) = (agree_to_merge(), found_workspace("core", "cy"))
    expect offer(cy, "core", "beta").status() == 204 and offer(ann, "acme", "core").status() == 204
    during_merge(ann, () => {
      expect cy.delete("/workspaces/core/merge-offer").status() == 204
      expect cy.delete("/workspaces/core/merge-offers/acme").status() == 204
    })
  })
}

test "accepting an offer again, or another one, doesn't wait for a merge" {
  with_server_after([pause, pause_at_work], () => {
    ((ann, _), cy) = (agree_to_merge(), found_workspace("core", "cy"))
    expect offer(cy, "core", "acme").status() == 204
    during_merge(ann, () => {
      for incoming in ["beta", "core"] {
        reply = accept_offer(ann, "acme", incoming)
        expect reply.status() == 503 and reply.header("retry-after") == "1"
      }
    })

    expect accept_offer(ann, "acme", "core").status() == 200
  })
}
