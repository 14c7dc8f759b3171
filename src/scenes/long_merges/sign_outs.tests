// Signing out while a long merge, or another write, is under way.
import sql
import tasks
import server/scenarios { TestClient, wait }
import server/test_db
import ../steps {
  accept_offer, count_messages, create_channel, found_workspace, hire, log_in, offer, post,
  try_create_workspace, try_post, with_server_after,
}
import ./pausing {
  agree_to_merge, at_once, during_merge, hold_up, pause, pause_at_commit, pause_at_work,
}

with scenarios

// In place of `pause`, it has each merge wait for the lock that has its own id.
const pause_by_id: Sql = """
  create function pause() returns trigger language plpgsql as $$ begin
    perform pg_advisory_xact_lock(new.merge_id);
    return new;
  end $$
  """

const pause_at_post: Sql = """
  create function pause_post() returns trigger language plpgsql as $$ begin
    perform pg_advisory_xact_lock(0);
    return new;
  end $$;
  create trigger pause after insert on message for each row execute function pause_post()
  """

fn expect_to_sign_out(person: TestClient) {
  expect at_once(() => person.delete("/session")).status() == 204
  expect person.get("/workspaces").status() == 401
}

fn count_merges() -> Int { test_db.rows("select id from merge").size }

test "the owner who accepted a merge is refused a sign-out at once, and holds nobody up" {
  times = each(1, 100)
  with_server_after([pause, each(pause_at_work, pause_at_commit)], () => {
    ((ann, bo), cy) = (agree_to_merge(), found_workspace("core", "cy"))
    _ = post(ann, "acme", create_channel(ann, "acme", "news"), "one")
    _ = post(bo, "beta", create_channel(bo, "beta", "news"), "two")
    general = create_channel(cy, "core", "general")
    during_merge(ann, () => {
      (replies, _) = tasks.all(
        () => tasks.map_index(times, _ => at_once(() => ann.delete("/session"))),
        () => {
          wait(500ms)
          expect at_once(() => cy.get("/workspaces/core/channels")).status() == 200
          expect at_once(() => try_post(cy, "core", general, "hello")).status() == 201
        },
      )
      expect replies.all(reply => reply.status() == 503 and reply.header("retry-after") == "1")
      expect ann.get("/workspaces").status() == 200
    })

    expect count_messages(ann, "acme") == 2
    expect_to_sign_out(ann)
  })
}

test "everyone else signs out during a merge" {
  with_server_after([pause, pause_at_work], () => {
    ((ann, bo), cy) = (agree_to_merge(), found_workspace("core", "cy"))
    al = hire(ann, "acme", "al", "admin")
    during_merge(ann, () => {
      for person in [bo, cy, al] { expect_to_sign_out(person) }
    })
  })
}

test "an owner can't sign out until the last of their merges is over" {
  with_server_after([pause_by_id, pause_at_work], () => {
    ((ann, _), cy) = (agree_to_merge(), found_workspace("dyne", "cy"))
    expect try_create_workspace(ann, "core", "ann").status() == 201
    _ = create_channel(cy, "dyne", "general")
    expect offer(cy, "dyne", "core").status() == 204
    _ = tasks.map_index(5, i => match i {
      0 => hold_up(5s, lock: 1)
      1 => hold_up(20s, lock: 2)
      2 => {
        wait(1s)
        expect accept_offer(ann, "acme", "beta").status() == 200
      }
      3 => {
        wait(2s)
        expect accept_offer(ann, "core", "dyne").status() == 200
      }
      else => {
        wait(10s)
        expect count_merges() == 1 and at_once(() => ann.delete("/session")).status() == 503
      }
    })

    expect_to_sign_out(ann)
  })
}

test "sign-outs that race an acceptance either come before the merge or are refused" {
  set_time_limit(10m)
  (lead, is_same_token) = (each(-20, -6, -3, -1, 0, 1, 3, 6, 20, 60), each(true, false))
  with_server_after([pause, pause_at_work], () => {
    (ann, _) = agree_to_merge()
    leaver = if is_same_token { copy ann } else { log_in("ann") }
    (accepted, statuses, _) = tasks.all(
      () => {
        wait(1s)
        accept_offer(ann, "acme", "beta").status()
      },
      () => tasks.map_index(3, i => {
        wait(1s + Duration.from_ms(lead + i))
        at_once(() => leaver.delete("/session")).status()
      }),
      () => hold_up(5s),
    )

    is_signed_out = statuses.has(204)
    expect leaver.get("/workspaces").status() == if is_signed_out { 401 } else { 200 }
    expect count_merges() == if accepted == 200 { 1 } else { 0 }
    if not is_signed_out {
      expect accepted == 200 and statuses == [503, 503, 503]
    } else if is_same_token {
      expect accepted is 401 | 503
    } else {
      expect accepted is 200 | 503
    }
  })
}

test "a write that's under way is saved before its sender is told that they've signed out" {
  with_server_after([pause_at_post], () => {
    cy = found_workspace("core", "cy")
    general = create_channel(cy, "core", "general")
    _ = tasks.all(
      () => {
        wait(1s)
        post(cy, "core", general, "goodbye")
      },
      () => {
        wait(2s)
        expect cy.delete("/session").status() == 204
        expect test_db.rows("select id from message").size == 1
      },
      () => hold_up(5s),
    )
  })
}
