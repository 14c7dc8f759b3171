// Between an offer and its acceptance, the two owners can look at what the merge would do and set
// its terms, and the incoming owner can approve it.
import error
import json { Json }
import sql { Row }
import server/db { Tx }
import server/http
import server/row
import server/slots
import server/verbs { Verbs }
import ./access { Owner, Review, Viewer }
import ./limits
import ./merge_rows
import ./previews { Preview, Proposal }
import ./terms { Terms, Written }

pub fn add_routes(edit router: http.Router<Text>) {
  options = http.Options { time_limit: 30s, cpu: 5s, memory: limits.memory_for_two_workspaces }
  router.with(options, group => {
    group.read("GET /workspaces/:workspace/merge-offers/:incoming/preview", show)
    group.change("PUT /workspaces/:workspace/merge-offers/:incoming/approval", approve)
    group.change("DELETE /workspaces/:workspace/merge-offers/:incoming/approval", take_back)

    // There's room to choose every role, and the longest name for every member and every channel.
    group.with(http.Options { max_body: 4 << 20 }, large => {
      large.change("PUT /workspaces/:workspace/merge-offers/:incoming/terms", set_terms)
    })
  })
}

// A large preview keeps a database connection for a second, so a flood of them takes turns. Those
// for another workspace don't wait behind it.
fn show(viewer: Viewer, incoming: Str) -> Preview {
  slots.run_when_free("previews {viewer.workspace_id} {viewer.person}", () => 2, 20s, () => {
    db.snapshot(tx => {
      review = access.open_review(edit tx, viewer, incoming)
      merge_rows.avoid_table_scans(edit tx)
      current_preview(edit tx, review)
    })
  }) else fail error.with_retry_after(error.unavailable("too many previews are waiting"), 1s)
}

fn set_terms(owner: Owner, edit tx: Tx, incoming: Str, written: http.Later<Written>) {
  held = access.hold_review(edit tx, owner, incoming)
  wanted = written.read().terms()
  merge_rows.avoid_table_scans(edit tx)
  ours = merge_rows.load_for_review(edit tx, held.review, held.review.host_id)
  theirs = merge_rows.load_for_review(edit tx, held.review, held.review.incoming_id)
  wanted.check(ours, theirs)
  held.set_terms(edit tx, json.AsText(wanted))
}

data Approval is Json { version: Text }

fn approve(owner: Owner, edit tx: Tx, incoming: Str, approval: http.Later<Approval>) {
  approver = access.hold_for_approval(edit tx, owner, incoming)
  version = approval.read().version
  merge_rows.avoid_table_scans(edit tx)
  current_preview(edit tx, approver.review).check_agreeable(version)
  approver.set_approval(edit tx, version)
}

fn take_back(owner: Owner, edit tx: Tx, incoming: Str) {
  access.hold_for_approval(edit tx, owner, incoming).set_approval(edit tx, none)
}

fn current_preview(edit tx: Tx, review: Review) -> Preview {
  ours = merge_rows.load_for_review(edit tx, review, review.host_id)
  theirs = merge_rows.load_for_review(edit tx, review, review.incoming_id)
  previews.draft(proposal(edit tx, review), ours, theirs).preview(emails(edit tx, review))
}

data OfferRow is Row {
  host: Text,
  incoming: Text,
  wants_review: Bool,
  terms: json.AsText<Terms>?,
  approved_version: Text?,
}

pub fn proposal(edit tx: Tx, review: Review) -> Proposal {
  offer = row.required(tx.one<OfferRow>("""
    select host.name as host, incoming.name as incoming, wants_review, terms, approved_version
    from {review.offer()}
      join {review.workspaces()} host on host.id = host_id
      join {review.workspaces()} incoming on incoming.id = incoming_id
    """))
  Proposal {
    host: offer.host,
    incoming: offer.incoming,
    wants_review: offer.wants_review,
    terms: offer.terms?.value,
    approved_version: offer.approved_version,
  }
}

data Address is Row { id: Text, email: Text }

pub fn emails(edit tx: Tx, review: Review) -> Map<Text, Text> {
  addresses = tx.all<Address>("select id, email from {review.people()}")
  Map.of(addresses, address => (copy address.id, copy address.email))
}
