// Who may make an offer to merge, and who may review one.
part of access

// ## Offers to merge

// A workspace that has been folded into another has no members left, and isn't found.
fn find_workspace(edit tx: Tx, name: Str) -> Int {
  error.found(tx.one<Int>("""
    select id from {Workspaces.rows()}
    where name = {name} and id in (select workspace_id from {Members.rows()} where role = 'owner')
    """))
}

// This replaces any earlier offer, and discards its terms and its approval.
pub fn make_offer(edit tx: Tx, writer: Writer, host: Str, wants_review: Bool) {
  writer.viewer.require_role(:owner)
  (incoming_id, host_id) = (writer.viewer.workspace_id, find_workspace(edit tx, host))
  error.check(host_id != incoming_id, "A workspace can't be merged into itself.")

  // A merge ends the offers to a workspace that it folds in, but wouldn't see one saved meanwhile.
  hold_off_merges(edit tx, host_id)
  if find_workspace(edit tx, host) != host_id { fail error.not_found() }
  save_offer(edit tx, incoming_id, host_id, wants_review)
}

// Every offer has to be saved here, where the claims in main.stet about making one apply.
fn save_offer(edit tx: Tx, incoming_id: Int, host_id: Int, wants_review: Bool) {
  tx.execute("""
    insert into {Offers.rows()} (incoming_id, host_id, wants_review)
    values ({incoming_id}, {host_id}, {wants_review})
    on conflict (incoming_id) do update set host_id = excluded.host_id,
      wants_review = excluded.wants_review, terms = null, approved_version = null
    """)
}

pub fn withdraw_offer(edit tx: Tx, writer: Writer) {
  writer.viewer.require_role(:owner)
  tx.must_change("delete from {Offers.rows()} where incoming_id = {writer.viewer.workspace_id}")
}

pub fn decline_offer(edit tx: Tx, writer: Writer, incoming: Str) {
  writer.viewer.require_role(:owner)
  incoming_id = find_workspace(edit tx, incoming)
  tx.must_change(
    "delete from {Offers.rows()} where incoming_id = {incoming_id} and host_id = {writer.viewer.workspace_id}"
  )
}

// Anyone can give a workspace any free name, so an offer says whose verified address is behind it.
pub data Offer is Json, Row { incoming: Text, host: Text, offered_by: Text }

// Those from the caller's workspace, and those to it.
pub fn offers(viewer: Viewer) -> Rows<Offer> {
  viewer.require_role(:owner)
  """
    select incoming.name as incoming, host.name as host, email as offered_by
    from {Offers.rows()}
      join {Workspaces.rows()} incoming on incoming.id = incoming_id
      join {Workspaces.rows()} host on host.id = host_id
      join {Members.rows()} on member.workspace_id = incoming_id and role = 'owner'
      join {People.rows()} on person.id = member.person_id
    where {viewer.workspace_id} in (incoming_id, host_id)
    """
}

// ## Reviewing an offer

// An offer, for one of its two owners. It reads both workspaces' rows, but no messages.
pub check Review { pub readonly host_id: Int, pub readonly incoming_id: Int }

// Anyone can make an offer, so its maker isn't shown the host until the host's owner has set terms.
pub fn open_review(edit tx: Tx, viewer: Viewer, incoming: Str) -> Review {
  viewer.require_role(:owner)
  incoming_id = find_workspace(edit tx, incoming)
  review = Review { host_id: error.found(offered_host(edit tx, incoming_id)), incoming_id }
  if viewer.workspace_id == review.host_id { return review }
  if viewer.workspace_id != incoming_id { fail error.not_found() }
  if not error.found(tx.one<Bool>("select terms is not null from {review.offer()}")) {
    fail error.conflict("The host's owner hasn't set terms yet.", code: "not_opened")
  }

  review
}

// Until the commit, neither workspace can be merged and nobody else can change the offer. Their
// other writes go on, so that neither owner can hold up the other's company.
pub check HeldReview { pub readonly review: Review }

pub fn hold_review(edit tx: Tx, owner: Owner, incoming: Str) -> HeldReview {
  lock_offer(edit tx, open_review(edit tx, owner.viewer, incoming))

  // Before that, the offer may have been made afresh.
  HeldReview { review: open_review(edit tx, owner.viewer, incoming) }
}

pub fn HeldReview.set_terms(self, edit tx: Tx, terms: json.AsText<Terms>) {
  tx.must_change("update {@review.offer_row()} set terms = {terms}")
}

// A held review whose caller is the incoming owner.
pub check Approver { pub readonly review: Review }

pub fn hold_for_approval(edit tx: Tx, owner: Owner, incoming: Str) -> Approver {
  claim if succeeds { result.review.incoming_id == owner.viewer.workspace_id }

  review = hold_review(edit tx, owner, incoming).review
  if owner.viewer.workspace_id != review.incoming_id { fail error.forbidden() }
  Approver { review }
}

pub fn Approver.set_approval(self, edit tx: Tx, version: Text?) {
  tx.must_change("update {@review.offer_row()} set approved_version = {version}")
}

fn Review.offer_row(self) -> Writable<Offers, Everyone> {
  Offers.rows().where("incoming_id = {@incoming_id} and host_id = {@host_id}")
}

pub fn Review.offer(self) -> Rows<Offers> { @offer_row().read_only() }

pub fn Review.workspaces(self) -> Rows<Workspaces> {
  Workspaces.rows().where("id in ({@host_id}, {@incoming_id})").read_only()
}

pub fn Review.members(self) -> Rows<Members> {
  Members.rows().where("workspace_id in ({@host_id}, {@incoming_id})").read_only()
}

pub fn Review.people(self) -> Rows<People> {
  People.rows().where("id in (select person_id from {@members()})").read_only()
}

pub fn Review.channels(self) -> Rows<Channels> {
  Channels.rows().where("workspace_id in ({@host_id}, {@incoming_id})").read_only()
}

pub fn Review.listings(self) -> Rows<Listings> {
  Listings.rows().where("channel_id in (select id from {@channels()})").read_only()
}
