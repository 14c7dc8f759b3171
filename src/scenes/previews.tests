import server/scenarios
import ./companies { set_up }
import ./steps {
  channels_shown, column, create_channel, found_workspace, hire, members_shown, offer, preview,
  refusal, with_server,
}

with scenarios

test "the host's owner sees what would become of everyone, and of each public channel" {
  with_server(() => {
    both = set_up()
    shown = preview(both.ann, "acme")
    expect members_shown(shown) == [
      "ann@example.com ann owner",
      "bo@example.com bo admin",
      "dee@example.com dee admin renamed returns",
      "gil@example.com gil guest",
      "gus@example.com gus member guest_promoted",
      "sam@example.com sam member",
      "sam2@example.com sam-beta member renamed",
    ]
    expect shown.text_at("members.2.person") == both.person("deedee")
    expect shown.json_at("members.2.was")
      == `[{"workspace":"acme","handle":"dee","role":"former"},`
        + `{"workspace":"beta","handle":"deedee","role":"admin"}]`

    expect channels_shown(shown) == [
      "acme/general general",
      "acme/engineering engineering",
      "beta/general general-beta guests_differ",
      "beta/eng eng",
    ]
    expect shown.json_at("channels.2.guests") == "[\"{both.person("gil")}\"]"
    expect shown.json_at("channels.3")
      == `{"id":5,"workspace":"beta","name":"eng","new_name":"eng","joins":null}`
    expect not shown.contains("leads")

    expect preview(both.ann, "acme").body == shown.body
    expect column(both.bo.get("/workspaces"), "name") == ["beta"]
  })
}

test "a preview shows a join, a private namesake, either side's guests, and who stays removed" {
  with_server(() => {
    (ann, bo) = (found_workspace("acme", "ann"), found_workspace("beta", "bo"))
    _ = (hire(ann, "acme", "gus", "guest"), hire(bo, "beta", "gil", "guest"))
    _ = (hire(bo, "beta", "dee"), hire(bo, "beta", "kim", "guest"))
    expect bo.delete("/workspaces/beta/members/dee").status() == 204
    _ = (create_channel(ann, "acme", "general"), create_channel(bo, "beta", "general"))
    _ = (create_channel(ann, "acme", "ops", true), create_channel(bo, "beta", "ops"))
    _ = create_channel(ann, "acme", "help", adding: ["gus"])
    _ = create_channel(bo, "beta", "help", adding: ["gil"])
    expect offer(bo, "beta", "acme").status() == 204

    shown = preview(ann, "acme")
    expect members_shown(shown)[2] == "dee@example.com dee former"
    expect channels_shown(shown)[2..] == [
      "beta/general general joins 1",
      "beta/ops ops-beta name_taken",
      "beta/help help-beta guests_differ",
    ]
    guests = [shown.json_at("members.3.person"), shown.json_at("members.4.person")].sorted()
    expect shown.json_at("channels.4.guests") == "[{guests.join(",")}]"
  })
}

test "making an offer doesn't show anyone the host, and only an offer's owners may ask" {
  with_server(() => {
    (both, cy) = (set_up(), found_workspace("core", "cy"))
    expect refusal(preview(both.bo, "beta")) == "409 not_opened"
    expect preview(both.dee, "beta").status() == 403 and preview(both.gus, "acme").status() == 403
    expect preview(both.bo, "acme").status() == 404 and preview(both.ann, "beta").status() == 404
    expect preview(cy, "core").status() == 404

    expect both.bo.delete("/workspaces/beta/merge-offer").status() == 204
    expect preview(both.ann, "acme").status() == 404 and preview(both.bo, "beta").status() == 404
  })
}
