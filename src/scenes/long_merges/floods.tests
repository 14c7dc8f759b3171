// An owner who sends more requests than the server has database connections, while a long merge
// runs.
import tasks
import server/scenarios { wait }
import server/test_db
import ../steps {
  accept_offer, create_channel, found_workspace, hire, invite, log_in, offer, post, sign_up,
  try_create_workspace, try_post, with_server_after,
}
import ./pausing { agree_to_merge, at_once, during_merge, hold_up, pause, pause_at_work, with_key }

with scenarios

// One request for each route. A `~` is tried as the host, and as another workspace of its owner's.
const requests: List<(Text, Text, Text)> = [
  ("POST", "/email-codes", `{"email":"ann@example.com"}`),
  ("POST", "/accounts", `{"email":"ann@example.com","code":"x","password":"a password for tests"}`),
  ("POST", "/session", `{"email":"ann@example.com","password":"a password for tests"}`),
  ("DELETE", "/session", ""),
  ("POST", "/workspaces", `{"name":"beta","handle":"ann"}`),
  ("GET", "/workspaces", ""),
  ("POST", "~/invitations", `{"email":"bo@example.com","role":"guest"}`),
  ("GET", "~/invitations", ""),
  ("DELETE", "~/invitations/1", ""),
  ("GET", "/invitations", ""),
  ("POST", "/invitations/1/accept", `{"handle":"ann"}`),
  ("GET", "~/members", ""),
  ("PUT", "~/members/cy/role", `{"role":"admin"}`),
  ("DELETE", "~/members/ann", ""),
  ("POST", "~/channels", `{"name":"news","is_private":true}`),
  ("GET", "~/channels", ""),
  ("GET", "~/channels/2/members", ""),
  ("PUT", "~/channels/2/members/cy", ""),
  ("DELETE", "~/channels/2/members/cy", ""),
  ("POST", "~/channels/2/messages", `{"text":"hi @cy"}`),
  ("GET", "~/channels/2/messages", ""),
  ("GET", "~/channels/2/pins", ""),
  ("PUT", "~/channels/2/pins/1", ""),
  ("DELETE", "~/channels/2/pins/1", ""),
  ("GET", "~/mentions", ""),
  ("GET", "~/message-count", ""),
  ("PUT", "~/merge-offer", `{"host":"beta"}`),
  ("DELETE", "~/merge-offer", ""),
  ("GET", "~/merge-offers", ""),
  ("GET", "~/merge-offers/beta/preview", ""),
  ("PUT", "~/merge-offers/beta/terms", "\{}"),
  ("PUT", "~/merge-offers/beta/approval", `{"version":"x"}`),
  ("DELETE", "~/merge-offers/beta/approval", ""),
  ("POST", "~/merge-offers/beta/accept", ""),
  ("DELETE", "~/merge-offers/beta", ""),
  ("GET", "/merges", ""),
  ("GET", "/merges/1", ""),
]

// The server has 16 connections to its database.
const flood = 20

// A repeat waits for the first request in tries, and Postgres ends each after 10 ms of real time.
// The test's clock doesn't wait for that, so without this one try could take seconds of the test's
// time.
fn let_real_time_pass(during: Duration) {
  until = Clock.now() + during
  while Clock.now() < until {
    wait(500ms)
    _ = test_db.rows("select pg_sleep(0.05)::text")
  }
}

test "whatever an owner sends during their merge, however often, no other workspace waits" {
  set_time_limit(10m)
  (method, path, body) = requests[each(0..requests.size)]
  with_server_after([pause, pause_at_work], () => {
    (ann, bo) = agree_to_merge()
    expect invite(bo, "beta", "ann@example.com", "member").int_at("id") == 1
    expect try_create_workspace(ann, "core", "ann").status() == 201
    (cy, general) = (hire(ann, "core", "cy"), create_channel(ann, "core", "general"))
    expect (general, post(cy, "core", general, "hello")) == (2, 1)
    (phone, laptop) = (log_in("ann"), log_in("ann"))
    senders = [ann, phone].flat_map(sender => [copy sender, with_key(sender, "k")])

    _ = tasks.all(
      () => during_merge(with_key(ann, "k"), () => {
        _ = tasks.all(
          () => tasks.map_index(2 * flood, i => {
            workspace = if i < flood { "/workspaces/acme" } else { "/workspaces/core" }
            (sender, target) = (senders[i % senders.size], path.replace("~", workspace))

            // Only a repeat of the acceptance may wait for it.
            if target == "/workspaces/acme/merge-offers/beta/accept" {
              sender.call(method, target, body)
            } else {
              at_once(() => sender.call(method, target, body))
            }
          }),
          () => {
            wait(500ms)
            expect at_once(() => cy.get("/workspaces/core/channels")).status() == 200
            expect at_once(() => try_post(cy, "core", general, "hello")).status() == 201

            // Signing in that often ends her older sessions.
            status = if (method, path) == ("POST", "/session") { 401 } else { 201 }
            expect at_once(() => try_post(laptop, "core", general, "hello")).status() == status
          },
        )
      }),
      () => if path == "~/merge-offers/beta/accept" { let_real_time_pass(during: 20s) },
    )
  })
}

test "an owner who accepts many offers at once doesn't hold up another workspace, or its merge" {
  with_server_after([pause, pause_at_work], () => {
    (ann, cy) = (sign_up("ann"), found_workspace("core", "cy"))
    expect try_create_workspace(cy, "dyne", "cy").status() == 201
    for i in 0..flood {
      for name in ["acme-{i}", "beta-{i}"] {
        expect try_create_workspace(ann, name, "ann").status() == 201
      }

      _ = create_channel(ann, "beta-{i}", "general")
      expect offer(ann, "beta-{i}", "acme-{i}").status() == 204
    }

    (statuses, _, _) = tasks.all(
      () => tasks.map_index(flood, i => {
        wait(1s)
        accept_offer(ann, "acme-{i}", "beta-{i}").status()
      }),
      () => {
        wait(2s)
        expect at_once(() => offer(cy, "dyne", "core")).status() == 204
        expect at_once(() => accept_offer(cy, "core", "dyne")).status() == 200
      },
      () => hold_up(20s),
    )

    expect statuses.all(status => status is 200 | 503)
    expect statuses.count(status => status == 200) == 4
  })
}
