import server/scenarios { Reply, TestClient }
import ./companies { set_up }
import ./steps {
  accept_version, add_member, channel_changes, column, create_channel, found_workspace, hire,
  history, merge, merge_with_version, post, set_role, sign_up, with_server,
}

with scenarios

fn latest_report(member: TestClient) -> Reply {
  member.get("/merges/{member.get("/merges").int_at("items.0.id")}")
}

test "each member learns their own handle, role and channels" {
  with_server(() => {
    (ann, bo) = (found_workspace("acme", "ann"), found_workspace("beta", "bo"))
    (gus, sam) = (hire(ann, "acme", "gus", "guest"), sign_up("sam"))
    add_member(bo, "beta", sam, "gus", "member")
    _ = (create_channel(ann, "acme", "general"), create_channel(ann, "acme", "leads", true))
    _ = create_channel(ann, "acme", "help", adding: ["gus"])
    general = create_channel(bo, "beta", "general")
    leads = create_channel(bo, "beta", "leads", true, ["gus"])
    merge(bo, "beta", ann, "acme")

    report = latest_report(sam)
    expect report.text_at("handle") == "gus-beta" and report.text_at("merge.host") == "acme"
    expect report.json_at("was") == `[{"workspace":"beta","handle":"gus","role":"member"}]`
    expect channel_changes(report) == ["general joined", "help gained", "leads-beta renamed"]
    expect report.int_at("channels.0.was.0.id") == general
    expect report.int_at("channels.2.id") == leads
      and report.text_at("channels.2.was.0.name") == "leads"

    expect latest_report(bo).text_at("role") == "admin"
    expect latest_report(bo).text_at("was.0.role") == "owner"
    expect channel_changes(latest_report(ann))
      == ["general joined", "help unchanged", "leads unchanged"]
    expect channel_changes(latest_report(gus)) == ["help unchanged"]
  })
}

test "reports outlast a second merge, and are only for those who were there and still are" {
  with_server(() => {
    (ann, bo) = (found_workspace("acme", "ann"), found_workspace("beta", "bo"))
    (cy, sam) = (found_workspace("core", "cy"), hire(bo, "beta", "sam"))
    merge(bo, "beta", ann, "acme")
    merge(ann, "acme", cy, "core")
    expect column(sam.get("/merges"), "incoming") == ["acme", "beta"]
    expect column(cy.get("/merges"), "incoming") == ["acme"]

    first = "/merges/{sam.get("/merges").int_at("items.1.id")}"
    expect sam.get(first).status() == 200 and cy.get(first).status() == 404
    expect cy.delete("/workspaces/core/members/sam").status() == 204
    expect sam.get(first).status() == 404
  })
}

test "someone who was removed doesn't get a report back by a merge or an invitation" {
  with_server(() => {
    (ann, bo) = (found_workspace("acme", "ann"), found_workspace("beta", "bo"))
    (dee, ida, max) = (hire(ann, "acme", "dee"), hire(ann, "acme", "ida"), hire(ann, "acme", "max"))
    _ = create_channel(ann, "acme", "layoffs", true, ["dee", "ida", "max"])
    gia = found_workspace("gamma", "gia")
    add_member(gia, "gamma", dee, "dee", "guest")
    merge(bo, "beta", ann, "acme")

    for handle in ["dee", "ida"] {
      expect ann.delete("/workspaces/acme/members/{handle}").status() == 204
    }

    expect set_role(ann, "acme", "max", "guest").status() == 204
    merge_with_version(gia, "gamma", ann, "acme")
    add_member(ann, "acme", ida, "ida", "member")

    expect [dee, ida, max].map(person => person.get("/merges/1").status()) == [404, 404, 200]
    expect [dee, ida, max].map(person => column(person.get("/merges"), "id").join(" "))
      == ["2", "", "2 1"]
    expect dee.get("/merges/2").json_at("channels") == "[]" and max.get("/merges/2").status() == 200
  })
}

test "leaving a workspace loses its reports and no other's, even once the two are one" {
  with_server(() => {
    (ann, bo) = (found_workspace("acme", "ann"), found_workspace("beta", "bo"))
    (dee, max, gia) =
      (hire(ann, "acme", "dee"), hire(ann, "acme", "max"), found_workspace("gamma", "gia"))
    for person in [dee, max] { add_member(gia, "gamma", person, person.name, "member") }
    merge(bo, "beta", ann, "acme")

    expect dee.delete("/workspaces/acme/members/dee").status() == 204
    expect gia.delete("/workspaces/gamma/members/max").status() == 204
    merge_with_version(ann, "acme", gia, "gamma")
    expect [1, 2].map(id => dee.get("/merges/{id}").status()) == [404, 200]
    expect [1, 2].map(id => max.get("/merges/{id}").status()) == [200, 200]
  })
}

test "a report lists each of several channels that joined one" {
  with_server(() => {
    both = set_up()
    _ = post(both.bo, "beta", create_channel(both.bo, "beta", "engineering"), "two")
    _ = post(both.bo, "beta", create_channel(both.bo, "beta", "devs"), "three")
    version = both.agree_on(`{"joins":{"8":2,"5":2}}`)
    expect accept_version(both.ann, version).status() == 200
    expect history(both.ann, "acme", both.engineering)
      == ["bo: ask @sam-beta", "bo: two", "bo: three"]

    report = latest_report(both.sam)
    expect channel_changes(report)
      == ["engineering joined", "general gained", "general-beta renamed", "leads-beta renamed"]
    expect report.json_at("channels.0.was")
      == `[{"workspace":"beta","id":5,"name":"eng"},{"workspace":"beta","id":7,"name":"engineering"},`
        + `{"workspace":"beta","id":8,"name":"devs"}]`
    expect latest_report(both.ann).json_at("channels.0.was")
      == `[{"workspace":"acme","id":2,"name":"engineering"}]`
  })
}
