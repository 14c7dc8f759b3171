// Offers, their reviews and other writes, while a long merge runs.
import random
import server/scenarios { Reply, TestClient }
import server/test_db
import ../steps {
  accept_offer, approve, column, found_workspace, invite, no_terms, offer, preview, refusal,
  set_terms, sign_up, take_back, try_create_channel, try_create_workspace, with_server_after,
}
import ./pausing { agree_to_merge, at_once, during_merge, pause, pause_at_commit, pause_at_work }

with scenarios

type Action = add_channel | invite | withdraw | offer(Text) | decline(Text) | accept(Text)
data Write { workspace: Text, action: Action }

fn every_write(workspaces: [Text]) -> List<Write> {
  var actions: List<Action> = [:add_channel, :invite, :withdraw]
  for other in workspaces {
    actions.extend([:offer(other), :decline(other), :accept(other)])
  }

  workspaces.flat_map(workspace => actions.map(action => Write { workspace, action }))
}

fn Write.send(self, owner: TestClient) -> Reply {
  match @action {
    :add_channel => try_create_channel(owner, @workspace, "news", false)
    :invite => invite(owner, @workspace, "al@example.com", "member")
    :withdraw => owner.delete("/workspaces/{@workspace}/merge-offer")
    :offer(host) => offer(owner, @workspace, host)
    :decline(incoming) => owner.delete("/workspaces/{@workspace}/merge-offers/{incoming}")
    :accept(incoming) => accept_offer(owner, @workspace, incoming)
  }
}

fn Write.needs(self, workspace: Text) -> Bool {
  @workspace == workspace or @action == :offer(workspace) or @action == :accept(workspace)
}

test "an offer to a workspace that's being folded into another doesn't outlast it" {
  with_server_after([pause, each(pause_at_work, pause_at_commit)], () => {
    ((ann, _), cy) = (agree_to_merge(), found_workspace("core", "cy"))
    var status = 0
    during_merge(ann, () => status = offer(cy, "core", "beta").status())
    expect column(cy.get("/workspaces/core/merge-offers"), "host").is_empty()
    expect status == 503
  })
}

test "another workspace can withdraw or decline an offer without waiting for a merge" {
  with_server_after([pause, pause_at_work], () => {
    ((ann, _), cy) = (agree_to_merge(), found_workspace("core", "cy"))
    expect offer(cy, "core", "beta").status() == 204 and offer(ann, "acme", "core").status() == 204
    during_merge(ann, () => {
      expect cy.delete("/workspaces/core/merge-offer").status() == 204
      expect cy.delete("/workspaces/core/merge-offers/acme").status() == 204
    })
  })
}

test "accepting an offer again, or another one, doesn't wait for a merge" {
  with_server_after([pause, pause_at_work], () => {
    ((ann, _), cy) = (agree_to_merge(), found_workspace("core", "cy"))
    expect offer(cy, "core", "acme").status() == 204
    during_merge(ann, () => {
      for incoming in ["beta", "core"] {
        reply = accept_offer(ann, "acme", incoming)
        expect reply.status() == 503 and reply.header("retry-after") == "1"
      }
    })

    expect accept_offer(ann, "acme", "core").status() == 200
  })
}

test "while an offer's host is being merged, its previews go on and its terms can't change" {
  with_server_after([pause, each(pause_at_work, pause_at_commit)], () => {
    ((ann, _), cy) = (agree_to_merge(), found_workspace("core", "cy"))
    expect offer(cy, "core", "acme").status() == 204
    expect set_terms(ann, "acme", no_terms, "core").status() == 204
    before = preview(cy, "core", "core")
    during_merge(ann, () => {
      expect at_once(() => preview(cy, "core", "core")).body == before.body
      expect refusal(at_once(() => set_terms(cy, "core", no_terms, "core"))) == "503 merging"
      expect refusal(at_once(() => approve(cy, "core", "x", "core"))) == "503 merging"
      expect refusal(at_once(() => take_back(cy, "core", "core"))) == "503 merging"
    })

    expect preview(cy, "core", "core").int_at("members.size") == 3
  })
}

// A request that waits keeps a database connection, so a few of them would stop the whole service.
test "whatever offers link workspaces, no write waits for a merge, or is refused for another's" {
  set_time_limit(5m)
  seed = each(0..8)
  with_server_after([pause, pause_at_work], () => {
    var rng = random.new(seed)
    ((ann, bo), cy) = (agree_to_merge(), sign_up("cy"))
    others: List<Text> = ["core", "dyne", "east"]
    for name in others { expect try_create_workspace(cy, name, "cy").status() == 201 }

    workspaces = others + ["acme", "beta"]
    expect offer(ann, "acme", others[rng.below(others.size)]).status() == 204
    for name in others {
      hosts = workspaces.filter(host => host != name)
      expect offer(cy, name, hosts[rng.below(hosts.size)]).status() == 204
    }

    var writes = every_write(workspaces)
    rng.shuffle(edit writes)
    during_merge(ann, () => {
      for write in writes {
        owner = match write.workspace {
          "acme" => ann
          "beta" => bo
          else => cy
        }

        began = Clock.now()
        status = write.send(owner).status()
        expect Clock.now() - began < 1s
        is_in_the_way = write.needs("acme") or write.needs("beta")
        expect if is_in_the_way { status is 400 | 404 | 503 } else { status < 500 }
      }
    })

    offers_to_end = test_db.rows("""
      select incoming_id from offer join workspace on id in (incoming_id, host_id)
      where (name = 'beta' or (name = 'acme' and id = incoming_id))
      """)
    expect offers_to_end.is_empty()
  })
}
