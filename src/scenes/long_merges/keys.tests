// Requests that have the idempotency key of a long merge.
import tasks
import server/scenarios { wait }
import ../steps {
  accept_offer, create_channel, hire, try_create_workspace, try_post, with_server_after,
}
import ./pausing { agree_to_merge, at_once, during_merge, hold_up, pause, pause_at_work, with_key }

with scenarios

test "a write to another workspace doesn't wait for a merge that has its idempotency key" {
  with_server_after([pause, pause_at_work], () => {
    (ann, _) = agree_to_merge()
    expect try_create_workspace(ann, "core", "ann").status() == 201
    (general, cy) = (create_channel(ann, "core", "general"), hire(ann, "core", "cy"))
    keyed = with_key(ann, "k")
    during_merge(keyed, () => {
      reply = at_once(() => try_post(keyed, "core", general, "hello"))
      expect reply.status() == 503 and reply.header("retry-after") == "1"
      expect try_post(with_key(ann, "other"), "core", general, "hello").status() == 201
      expect try_post(with_key(cy, "k"), "core", general, "hello").status() == 201
    })

    expect try_post(keyed, "core", general, "hello").text_at("code") == "key_reused"
  })
}

test "an acceptance that's repeated under its key waits for the first one's reply" {
  with_server_after([pause, pause_at_work], () => {
    keyed = with_key(agree_to_merge().0, "k")
    (replies, _) = tasks.all(
      () => tasks.map_index(2, i => {
        wait(1s + 1s * i)
        accept_offer(keyed, "acme", "beta")
      }),
      () => hold_up(5s),
    )

    expect replies.map(reply => reply.int_at("id")) == [1, 1]
  })
}
