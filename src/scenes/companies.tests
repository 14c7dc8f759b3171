// The two companies that the scenes about reviews start from, and terms for merging them.
import json
import server/scenarios { TestClient }
import ./steps {
  add_member, approve, create_channel, found_workspace, hire, offer, person_id, post, preview,
  set_terms, sign_up,
}

// Beta is on offer to acme. Each has a sam, a `general` and a private `leads`.
pub data Companies {
  ann: TestClient,  // acme's owner
  bo: TestClient,   // beta's owner
  sam: TestClient,  // beta's
  gil: TestClient,  // a guest in beta's `general`
  gus: TestClient,  // acme's guest, and beta's member
  dee: TestClient,  // removed from acme, and beta's admin as deedee
  our_general: Int,
  engineering: Int,
  our_leads: Int,
  general: Int,
  eng: Int,
  leads: Int,
}

// `general` is the name of beta's channel that has gil.
pub fn set_up(general: Str = "general") -> Companies {
  (ann, bo) = (found_workspace("acme", "ann"), found_workspace("beta", "bo"))
  (our_sam, sam) = (hire(ann, "acme", "sam"), sign_up("sam2"))
  (gus, dee) = (hire(ann, "acme", "gus", "guest"), hire(ann, "acme", "dee"))
  expect ann.delete("/workspaces/acme/members/dee").status() == 204
  add_member(bo, "beta", sam, "sam", "member")
  add_member(bo, "beta", gus, "gus", "member")
  add_member(bo, "beta", dee, "deedee", "admin")
  gil = hire(bo, "beta", "gil", "guest")

  companies = Companies {
    ann,
    bo,
    sam,
    gil,
    gus,
    dee,
    our_general: create_channel(ann, "acme", "general"),
    engineering: create_channel(ann, "acme", "engineering"),
    our_leads: create_channel(our_sam, "acme", "leads", true),
    general: create_channel(bo, "beta", general, adding: ["gil"]),
    eng: create_channel(bo, "beta", "eng"),
    leads: create_channel(sam, "beta", "leads", true),
  }

  _ = post(bo, "beta", companies.eng, "ask @sam")
  expect offer(bo, "beta", "acme").status() == 204
  companies
}

// Returns the id of one of beta's people.
pub fn Companies.person(self, handle: Str) -> Text { person_id(@bo, "beta", handle) }

// Returns terms with one choice.
pub fn choose(part: Str, key: Str, name: Str) -> Text {
  json.object().object(part, json.object().put(key, name)).finish()
}

pub fn join(id: Int, into: Int) -> Text { "\{\"joins\":\{\"{id}\":{into}}}" }

// Beta's sam is sam-k, its `general` is `beta-general`, and `eng` joins `engineering`.
pub fn Companies.usual_terms(self) -> Text {
  json
    .object()
    .object("handles", json.object().put(@person("sam"), "sam-k"))
    .object("names", json.object().put("{@general}", "beta-general"))
    .object("joins", json.object().put("{@eng}", @engineering))
    .object("roles", json.object())
    .finish()
}

pub fn Companies.version(self) -> Text { preview(@ann, "acme").text_at("version") }

// Ann sets the terms, and Bo approves them. Returns that version.
pub fn Companies.agree_on(self, terms: Str) -> Text {
  expect set_terms(@ann, "acme", terms).status() == 204
  version = preview(@bo, "beta").text_at("version")
  expect approve(@bo, "beta", version).status() == 204
  version
}

pub fn Companies.is_approved(self) -> Bool { preview(@ann, "acme").json_at("approved") == "true" }
