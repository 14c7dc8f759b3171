// Terms that bring someone in at a lower role. Most scenes call beta's `general` `lobby`, so that
// no public channels have one name.
import json
import server/scenarios
import ./companies { Companies, choose, set_up }
import ./steps {
  accept_invitation, accept_version, add_member, approve, channel_changes, channel_names,
  channels_shown, column, found_workspace, history, invite, members_shown, merge_with_version,
  no_terms, offer, person_id, post, preview, refusal, set_role, set_terms, transcript, try_post,
  with_server,
}

with scenarios

fn bring_in(both: Companies, handle: Str, role: Str) -> Text {
  choose("roles", both.person(handle), role)
}

fn merge_on(both: Companies, terms: Str) {
  expect accept_version(both.ann, both.agree_on(terms)).status() == 200
}

test "someone whom the host removed comes back as a member, and not as an admin" {
  with_server(() => {
    both = set_up("lobby")
    expect set_terms(both.ann, "acme", bring_in(both, "deedee", "member")).status() == 204
    shown = preview(both.bo, "beta")
    expect shown.body == preview(both.ann, "acme").body
    expect shown.json_at("terms.roles")
      == json.object().put(both.person("deedee"), "member").finish()
    expect members_shown(shown).has("dee@example.com dee member renamed returns")

    expect approve(both.bo, "beta", shown.text_at("version")).status() == 204
    expect accept_version(both.ann, shown.text_at("version")).status() == 200
    report = both.dee.get("/merges/1")
    expect report.text_at("role") == "member"
    expect report.json_at("was.1") == `{"workspace":"beta","handle":"deedee","role":"admin"}`
    expect channel_names(both.dee, "acme") == ["eng", "engineering", "general", "lobby"]
    expect invite(both.dee, "acme", "pal@example.com", "guest").status() == 403
  })
}

test "someone who is brought in as a guest keeps their channels, and can be taken out of them" {
  with_server(() => {
    both = set_up("lobby")
    (ann, gus, eng) = (both.ann, both.gus, "/workspaces/acme/channels/{both.eng}")
    version = both.agree_on(bring_in(both, "gus", "guest"))
    expect members_shown(preview(ann, "acme")).has("gus@example.com gus guest")
    expect accept_version(ann, version).status() == 200

    expect channel_names(gus, "acme") == ["eng", "lobby"]
    expect channel_changes(gus.get("/merges/1")) == ["eng unchanged", "lobby unchanged"]
    expect try_post(gus, "acme", both.eng, "still here").status() == 201
    expect column(ann.get("{eng}/members"), "handle") == ["gus"]
    expect gus.get("/workspaces/acme/channels/{both.engineering}/messages").status() == 404
    expect gus.get("/workspaces/acme/members").status() == 403

    expect ann.delete("{eng}/members/gus").status() == 204
    expect channel_names(gus, "acme") == ["lobby"]
  })
}

test "a handle and a role can be chosen for one person, and the others' roles are as usual" {
  with_server(() => {
    both = set_up("lobby")
    terms = json
      .object()
      .object("handles", json.object().put(both.person("sam"), "sam-k"))
      .object("roles", json.object().put(both.person("sam"), "guest"))
    merge_on(both, terms.finish())

    members = both.ann.get("/workspaces/acme/members")
    expect column(members, "handle") == ["ann", "bo", "dee", "gil", "gus", "sam", "sam-k"]
    expect column(members, "role")
      == ["owner", "admin", "admin", "guest", "member", "member", "guest"]
    expect transcript(both.sam.get("/workspaces/acme/mentions")) == ["bo: ask @sam-k"]
    expect channel_names(both.sam, "acme") == ["eng", "leads-beta", "lobby"]
  })
}

test "a role that isn't allowed is refused, and changes nothing" {
  with_server(() => {
    both = set_up("lobby")
    ann = both.ann
    expect set_terms(ann, "acme", bring_in(both, "deedee", "member")).status() == 204
    version = both.version()
    for terms in [
      bring_in(both, "sam", "admin"),
      bring_in(both, "gil", "member"),
      choose("roles", person_id(ann, "acme", "sam"), "guest"),
      bring_in(both, "bo", "member"),
      bring_in(both, "bo", "admin"),
      choose("roles", person_id(ann, "acme", "ann"), "admin"),
    ] {
      expect refusal(set_terms(ann, "acme", terms)) == "409 role_not_allowed"
    }

    for role in ["former", "owner", "boss"] {
      expect set_terms(ann, "acme", bring_in(both, "deedee", role)).status() == 400
    }

    expect set_terms(ann, "acme", choose("roles", "nobody", "member")).status() == 404
    expect both.version() == version
    expect set_terms(ann, "acme", bring_in(both, "gil", "guest")).status() == 204
  })
}

test "a role that isn't allowed comes after a 400 or a 404, and before the other 409s" {
  with_server(() => {
    both = set_up("lobby")
    terms = json
      .object()
      .object("handles", json.object().put(both.person("gus"), "gus-k"))
      .object("names", json.object().put("{both.eng}", "general"))
      .object("joins", json.object().put("{both.general}", both.our_general))
      .object("roles", json.object().put(both.person("gil"), "admin"))
      .finish()
    expect refusal(set_terms(both.ann, "acme", terms)) == "409 role_not_allowed"

    unknown = terms.replace("\"{both.eng}\"", `"eng"`)
    expect set_terms(both.ann, "acme", unknown).status() == 404
    expect set_terms(both.ann, "acme", terms.replace(both.person("gus"), "nobody")).status() == 404
    expect set_terms(both.ann, "acme", unknown.replace("admin", "owner")).status() == 400
  })
}

test "choosing a role needs a new approval, even if it's the one that they'd get anyway" {
  role = each("member", "admin")
  with_server(() => {
    both = set_up("lobby")
    version = both.agree_on(no_terms)
    expect set_terms(both.ann, "acme", bring_in(both, "deedee", role)).status() == 204
    expect refusal(accept_version(both.ann, version)) == "409 stale"
    expect refusal(accept_version(both.ann, both.version())) == "409 not_approved"
  })
}

test "the order of the roles doesn't change the version" {
  with_server(() => {
    both = set_up()
    versions = [("sam", "gus"), ("gus", "sam")].map(((first, second)) => {
      roles = json.object().put(both.person(first), "guest").put(both.person(second), "guest")
      both.agree_on(json.object().object("roles", roles).finish())
    })

    expect versions[0] == versions[1]
  })
}

test "a role that goes bad is previewed as if it weren't chosen, until it comes good" {
  with_server(() => {
    both = set_up("lobby")
    expect set_terms(both.ann, "acme", bring_in(both, "gus", "guest")).status() == 204
    expect set_role(both.ann, "acme", "gus", "member").status() == 204
    bad = preview(both.bo, "beta")
    expect members_shown(bad).has("gus@example.com gus member")
    expect bad.json_at("problems")
      == "[\{\"code\":\"role_not_allowed\",\"person\":\"{both.person("gus")}\"}]"
    expect refusal(approve(both.bo, "beta", bad.text_at("version"))) == "409 problems"

    expect set_role(both.ann, "acme", "gus", "guest").status() == 204
    good = preview(both.bo, "beta")
    expect good.json_at("problems") == "[]" and members_shown(good).has("gus@example.com gus guest")
  })
}

test "someone who is brought in as a guest keeps namesakes apart, unless they read both" {
  with_server(() => {
    both = set_up()
    expect both.bo.delete("/workspaces/beta/channels/{both.general}/members/gil").status() == 204
    expect channels_shown(preview(both.ann, "acme"))[2] == "beta/general general joins 1"

    version = both.agree_on(bring_in(both, "gus", "guest"))
    shown = preview(both.ann, "acme")
    expect channels_shown(shown)[2] == "beta/general general-beta guests_differ"
    expect shown.json_at("channels.2.guests") == "[\"{both.person("gus")}\"]"
    expect accept_version(both.ann, version).status() == 200
    expect channel_names(both.gus, "acme") == ["eng", "general-beta"]
    expect channel_changes(both.gus.get("/merges/1")) == ["eng unchanged", "general-beta renamed"]
  })
}

test "a join can be chosen with such a guest only if they read both channels" {
  with_server(() => {
    both = set_up("lobby")
    _ = post(both.ann, "acme", both.engineering, "welcome")
    terms = json
      .object()
      .object("joins", json.object().put("{both.eng}", both.engineering))
      .object("roles", json.object().put(both.person("gus"), "guest"))
      .finish()
    expect refusal(set_terms(both.ann, "acme", terms)) == "409 guests_differ"

    expect both.ann.put("/workspaces/acme/channels/{both.engineering}/members/gus", "").status()
      == 204
    merge_on(both, terms)
    expect history(both.gus, "acme", both.engineering) == ["bo: ask @sam-beta", "ann: welcome"]
    expect channel_changes(both.gus.get("/merges/1")) == ["engineering joined", "lobby unchanged"]
  })
}

test "a guest whom an earlier merge promoted can be brought in as a guest again" {
  with_server(() => {
    (both, cy) = (set_up("lobby"), found_workspace("core", "cy"))
    add_member(cy, "core", both.gil, "gil", "member")
    merge_with_version(cy, "core", both.bo, "beta")
    expect offer(both.bo, "beta", "acme").status() == 204
    merge_on(both, bring_in(both, "gil", "guest"))
    expect channel_names(both.gil, "acme") == ["eng", "lobby"]
  })
}

test "an old invitation from the host doesn't undo a chosen role" {
  with_server(() => {
    both = set_up("lobby")
    invitation = invite(both.ann, "acme", "dee@example.com", "admin").int_at("id")
    merge_on(both, bring_in(both, "deedee", "guest"))
    expect refusal(accept_invitation(both.dee, invitation, "dee")) == "409 already_a_member"
    expect both.dee.delete("/workspaces/acme/members/dee").status() == 204
    expect accept_invitation(both.dee, invitation, "dee").status() == 404
  })
}
