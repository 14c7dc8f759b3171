import server/scenarios { TestClient }
import ./companies { choose, set_up }
import ./steps {
  accept_offer, accept_version, approve, channel_names, channels_shown, column, create_channel,
  found_workspace, hire, history, members_shown, merge, no_terms, offer, post, preview, refusal,
  set_role, set_terms, take_back, try_create_workspace, with_server,
}

with scenarios

fn handle_of(person: TestClient) -> Text { person.get("/workspaces").text_at("items.0.handle") }

fn offer_for_review(bo: TestClient) {
  expect bo.put("/workspaces/beta/merge-offer", `{"host":"acme","review":true}`).status() == 204
}

test "a reviewed merge needs the version and its approval, and follows the terms" {
  with_server(() => {
    both = set_up()
    (ann, bo) = (both.ann, both.bo)
    expect set_terms(ann, "acme", both.usual_terms()).status() == 204
    version = both.version()
    expect accept_offer(ann, "acme", "beta").status() == 400
    expect refusal(accept_version(ann, version)) == "409 not_approved"
    expect approve(ann, "acme", version).status() == 403 and not both.is_approved()
    expect approve(bo, "beta", version).status() == 204
    expect take_back(ann, "acme").status() == 403 and both.is_approved()

    _ = post(bo, "beta", both.eng, "nearly there")
    expect both.sam.put("/workspaces/beta/channels/{both.leads}/members/deedee", "").status() == 204
    expect both.version() == version
    expect accept_version(ann, version).status() == 200

    expect history(ann, "acme", both.engineering) == ["bo: ask @sam-k", "bo: nearly there"]
    report = both.sam.get("/merges/1")
    expect report.text_at("handle") == "sam-k"
    expect (report.text_at("channels.1.name"), report.text_at("channels.1.change"))
      == ("engineering", "joined")
    expect channel_names(both.gil, "acme") == ["beta-general"]
    expect column(both.sam.get("/workspaces/acme/channels/{both.leads}/members"), "handle")
      == ["dee", "sam-k"]
    expect channel_names(both.dee, "acme").has("leads-beta")
    expect [ann, bo, both.gus].all(person => not channel_names(person, "acme").has("leads-beta"))
  })
}

test "a change to the preview needs a new approval, which can be taken back" {
  with_server(() => {
    both = set_up()
    (ann, bo) = (both.ann, both.bo)
    first = both.agree_on(no_terms)
    expect bo.delete("/workspaces/beta/channels/{both.general}/members/gil").status() == 204
    expect refusal(accept_version(ann, first)) == "409 stale"
    expect refusal(approve(bo, "beta", first)) == "409 stale"
    expect column(bo.get("/workspaces"), "name") == ["beta"]
    expect channels_shown(preview(ann, "acme")).has("beta/general general joins {both.our_general}")
    expect not both.is_approved()

    second = both.version()
    expect approve(bo, "beta", second).status() == 204 and take_back(bo, "beta").status() == 204
    expect refusal(accept_version(ann, second)) == "409 not_approved"
    expect approve(bo, "beta", second).status() == 204
    expect accept_version(ann, second).status() == 200
    expect channel_names(ann, "acme") == ["eng", "engineering", "general"]
    expect channel_names(both.gil, "acme").is_empty()
  })
}

test "nobody can agree to a preview that has problems" {
  with_server(() => {
    both = set_up()
    (ann, bo) = (both.ann, both.bo)
    version = both.agree_on(both.usual_terms())
    expect ann.put("/workspaces/acme/channels/{both.engineering}/members/gus", "").status() == 204
    expect both.version() == version

    expect bo.put("/workspaces/beta/channels/{both.eng}/members/gil", "").status() == 204
    shown = preview(ann, "acme")
    expect shown.json_at("problems") == `[{"code":"guests_differ","channel":5}]`
    expect channels_shown(shown).has("beta/eng eng")
    expect refusal(approve(bo, "beta", both.version())) == "409 problems"
    expect refusal(accept_version(ann, both.version())) == "409 problems"
    expect refusal(accept_version(ann, version)) == "409 stale"

    without_join = both.usual_terms().replace(`"5":2`, "")
    expect set_terms(bo, "beta", without_join).status() == 204
    expect preview(ann, "acme").json_at("problems") == "[]"
  })
}

test "an offer can ask for a review, and an approval doesn't cover the host's later merges" {
  with_server(() => {
    (both, cy) = (set_up(), found_workspace("core", "cy"))
    offer_for_review(both.bo)
    expect accept_offer(both.ann, "acme", "beta").status() == 400
    expect refusal(accept_version(both.ann, both.version())) == "409 not_approved"
    expect refusal(approve(both.bo, "beta", both.version())) == "409 not_opened"
    expect refusal(take_back(both.bo, "beta")) == "409 not_opened"

    version = both.agree_on(no_terms)
    merge(cy, "core", both.ann, "acme")
    expect members_shown(preview(both.bo, "beta")).has("cy@example.com cy admin")
    expect refusal(accept_version(both.ann, version)) == "409 stale"
    expect refusal(accept_version(both.ann, both.version())) == "409 not_approved"
  })
}

test "an offer that's made again without a review is merged as if it never had terms" {
  with_server(() => {
    both = set_up()
    offer_for_review(both.bo)
    _ = both.agree_on(choose("handles", both.person("gil"), "sam-beta"))
    expect members_shown(preview(both.ann, "acme"))
      .has("sam2@example.com sam-beta-2 member renamed")

    expect offer(both.bo, "beta", "acme").status() == 204
    expect refusal(preview(both.bo, "beta")) == "409 not_opened"
    expect refusal(accept_offer(both.ann, "acme", "beta")) == "409 needs_version"
    expect accept_version(both.ann, both.version()).status() == 200
    expect (handle_of(both.gil), handle_of(both.sam)) == ("gil", "sam-beta")
  })
}

test "making an offer again discards its approval, even if the same terms are then set" {
  with_server(() => {
    both = set_up()
    version = both.agree_on(no_terms)
    expect offer(both.bo, "beta", "acme").status() == 204
    expect set_terms(both.ann, "acme", no_terms).status() == 204
    expect refusal(accept_version(both.ann, version)) == "409 not_approved"
  })
}

test "without a review, an acceptance may have a version, and needs no approval" {
  with_server(() => {
    both = set_up()
    version = both.version()
    _ = create_channel(both.bo, "beta", "news")
    expect refusal(accept_version(both.ann, version)) == "409 stale"
    expect both.ann.post("/workspaces/acme/merge-offers/beta/accept", `{"verison":"x"}`).status()
      == 400
    expect accept_version(both.ann, both.version()).status() == 200
  })
}

test "someone who owns both workspaces acts for the one in the path" {
  with_server(() => {
    ann = found_workspace("acme", "ann")
    expect try_create_workspace(ann, "beta", "annie").status() == 201
    offer_for_review(ann)
    expect refusal(preview(ann, "beta")) == "409 not_opened"
    expect set_terms(ann, "acme", no_terms).status() == 204
    version = preview(ann, "beta").text_at("version")
    expect approve(ann, "acme", version).status() == 403
    expect approve(ann, "beta", version).status() == 204
    expect accept_version(ann, version).status() == 200
  })
}

test "a change that's undone brings back the version, and its approval" {
  with_server(() => {
    (ann, bo) = (found_workspace("acme", "ann"), found_workspace("beta", "bo"))
    _ = hire(bo, "beta", "sam")
    expect offer(bo, "beta", "acme").status() == 204
    expect set_terms(ann, "acme", no_terms).status() == 204
    version = preview(bo, "beta").text_at("version")
    expect approve(bo, "beta", version).status() == 204

    expect set_role(bo, "beta", "sam", "admin").status() == 204
    expect preview(ann, "acme").json_at("approved") == "false"
    expect refusal(accept_version(ann, version)) == "409 stale"

    expect set_role(bo, "beta", "sam", "member").status() == 204
    shown = preview(ann, "acme")
    expect shown.text_at("version") == version and shown.json_at("approved") == "true"
    expect accept_version(ann, version).status() == 200
  })
}
