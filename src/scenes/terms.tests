import server/scenarios
import ./companies { choose, join, set_up }
import ./steps {
  add_member, channels_shown, create_channel, found_workspace, members_shown, no_terms, offer, post,
  preview, refusal, set_terms, with_server,
}

with scenarios

test "the host's owner sets the first terms, and then both see the same and either may replace them" {
  with_server(() => {
    (both, cy) = (set_up(), found_workspace("core", "cy"))
    expect refusal(set_terms(both.bo, "beta", no_terms)) == "409 not_opened"
    expect set_terms(both.dee, "beta", no_terms).status() == 403
    expect set_terms(cy, "core", no_terms).status() == 404
    expect preview(both.ann, "acme").json_at("terms") == "null"

    expect set_terms(both.ann, "acme", both.usual_terms()).status() == 204
    shown = preview(both.bo, "beta")
    expect shown.body == preview(both.ann, "acme").body
    expect shown.json_at("terms") == both.usual_terms() and shown.json_at("problems") == "[]"
    expect members_shown(shown).has("sam2@example.com sam-k member renamed")
    expect channels_shown(shown)[2..]
      == ["beta/general beta-general chosen", "beta/eng engineering joins {both.engineering}"]

    expect set_terms(both.bo, "beta", no_terms).status() == 204
    expect preview(both.ann, "acme").json_at("terms")
      == `{"handles":{},"names":{},"joins":{},"roles":{}}`
    expect both.version() != shown.text_at("version")
  })
}

test "refused terms change nothing" {
  with_server(() => {
    both = set_up()
    expect set_terms(both.ann, "acme", both.usual_terms()).status() == 204
    (version, sam, gus) = (both.version(), both.person("sam"), both.person("gus"))
    refused: List<(Text, Text)> = [
      (join(both.general, both.our_general), "409 guests_differ"),
      (choose("handles", sam, "bo"), "409 name_taken"),
      (choose("handles", sam, "dee"), "409 name_taken"),
      (choose("names", "{both.eng}", "leads"), "409 name_taken"),
      (choose("handles", gus, "gus-k"), "409 host_member"),
      (choose("handles", gus, "bo"), "409 host_member"),
    ]
    for (terms, expected) in refused {
      expect refusal(set_terms(both.ann, "acme", terms)) == expected
    }

    unknown = set_terms(both.ann, "acme", join(both.eng, 99))
    expect unknown.status() == 404
    for terms in [
      join(both.eng, both.our_leads),
      join(both.leads, both.engineering),
      choose("names", "{both.leads}", "chiefs"),
      choose("names", "0{both.eng}", "makers"),
      choose("names", "eng", "makers"),
      choose("handles", "nobody", "kim"),
      Text(`{"names":{"4":"leads","99":"makers"}}`),
    ] {
      expect set_terms(both.bo, "beta", terms).body == unknown.body
    }

    for terms in [
      choose("handles", sam, "Sam K"),
      Text(`{"names":{"5":"makers"},"joins":{"5":2}}`),
    ] {
      expect set_terms(both.ann, "acme", terms).status() == 400
    }

    expect both.version() == version
  })
}

test "talk, pins, private readers and the order of the terms don't change the version" {
  with_server(() => {
    both = set_up()
    expect set_terms(both.ann, "acme", `{"names":{"4":"a","5":"b"}}`).status() == 204
    version = both.version()
    message = post(both.bo, "beta", both.eng, "soon")
    expect both.bo.put("/workspaces/beta/channels/{both.eng}/pins/{message}", "").status() == 204
    expect both.sam.put("/workspaces/beta/channels/{both.leads}/members/gil", "").status() == 204
    expect set_terms(both.bo, "beta", `{"names":{"5":"b","4":"a"}}`).status() == 204
    expect both.version() == version

    _ = create_channel(both.ann, "acme", "news")
    expect both.version() != version
  })
}

test "a choice that goes bad is previewed as if it weren't made, and is a problem" {
  with_server(() => {
    both = set_up()
    sam = both.person("sam")
    expect set_terms(both.ann, "acme", both.usual_terms()).status() == 204
    add_member(both.ann, "acme", both.sam, "samuel", "member")
    _ = create_channel(both.gus, "beta", "beta-general", true)
    expect both.bo.put("/workspaces/beta/channels/{both.eng}/members/gil", "").status() == 204

    shown = preview(both.bo, "beta")
    expect shown.json_at("problems")
      == "[\{\"code\":\"host_member\",\"person\":\"{sam}\"},"
        + `{"code":"name_taken","channel":4},{"code":"guests_differ","channel":5}]`
    expect shown.json_at("terms") == both.usual_terms()
    expect members_shown(shown).has("sam2@example.com samuel member renamed")
    expect channels_shown(shown)[2..] == ["beta/general general-beta guests_differ", "beta/eng eng"]
  })
}

test "replacing or ending an offer discards its terms" {
  ending = each("replace", "withdraw", "decline")
  with_server(() => {
    both = set_up()
    expect set_terms(both.ann, "acme", both.usual_terms()).status() == 204
    if ending == "withdraw" {
      expect both.bo.delete("/workspaces/beta/merge-offer").status() == 204
    }

    if ending == "decline" {
      expect both.ann.delete("/workspaces/acme/merge-offers/beta").status() == 204
    }

    expect offer(both.bo, "beta", "acme").status() == 204
    expect refusal(preview(both.bo, "beta")) == "409 not_opened"
    expect preview(both.ann, "acme").json_at("terms") == "null"
  })
}
