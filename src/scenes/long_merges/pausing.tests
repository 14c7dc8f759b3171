// The scenes in this folder are about what happens to other requests while a long merge runs. A
// statement takes none of a test's time, so a trigger holds the merge up instead.
import sql
import tasks
import server/db
import server/scenarios { Reply, TestClient, wait }
import server/test_db
import ../steps { accept_offer, create_channel, found_workspace, offer }

// It waits for as long as `hold_up` runs, in a merge of beta, beta-1 or the like and no other.
pub const pause: Sql = """
  create function pause() returns trigger language plpgsql as $$ begin
    perform pg_advisory_xact_lock(0) from merge where id = new.merge_id and incoming like 'beta%';
    return new;
  end $$
  """

// At the end of the work that grows with the workspaces. By then a merge has all of its locks.
pub const pause_at_work: Sql =
  "create trigger pause after insert on merge_channel for each row execute function pause()"

pub const pause_at_commit: Sql = """
  create constraint trigger pause after insert on merge_channel deferrable initially deferred
  for each row execute function pause()
  """

// Keeps a paused merge waiting for that long.
pub fn hold_up(time: Duration, lock: Int = 0) {
  var nothing = ()
  with db.Pool = db.new_pool(), db.Db = test_db.of_scene() {
    db.long_snapshot(edit nothing, (tx, _) => {
      _ = tx.one<Text>("select pg_advisory_xact_lock({lock})::text")
      _ = tasks.sleep(time)
    })
  }
}

// Returns the owners of acme and of beta, which is on offer to it.
pub fn agree_to_merge() -> (TestClient, TestClient) {
  (ann, bo) = (found_workspace("acme", "ann"), found_workspace("beta", "bo"))
  _ = create_channel(bo, "beta", "general")
  expect offer(bo, "beta", "acme").status() == 204
  (ann, bo)
}

// Ann accepts beta's offer to acme, and `meanwhile` has to be over before that merge is.
pub fn during_merge(ann: TestClient, meanwhile: fn()) {
  (finished_at, merged_at, _) = tasks.all(
    () => {
      wait(2s)
      meanwhile()
      Clock.now()
    },
    () => {
      wait(1s)
      expect accept_offer(ann, "acme", "beta").status() == 200
      Clock.now()
    },
    () => hold_up(20s),
  )

  expect finished_at < merged_at - 5s
}

// Fails unless the reply comes without waiting for a merge.
pub fn at_once(send: fn() -> Reply) -> Reply {
  began = Clock.now()
  reply = send()
  expect Clock.now() - began < 1s
  reply
}

pub fn with_key(person: TestClient, key: Str) -> TestClient {
  person.with_header("idempotency-key", key)
}
