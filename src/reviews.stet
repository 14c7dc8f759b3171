// Between an offer and its acceptance, the two owners can look at what the merge would do.
import sql { Row }
import server/db { Tx }
import server/http
import server/row
import server/verbs { Verbs }
import ./access { Review, Viewer }
import ./merge
import ./merge_rows
import ./previews { Draft, Preview }
import ./terms { Terms }

pub fn add_routes(edit router: http.Router<Text>) {
  router.with(http.Options { time_limit: 30s, cpu: 5s }, group => {
    group.query("GET /workspaces/:workspace/merge-offers/:incoming/preview", show)
  })
}

fn show(viewer: Viewer, edit tx: Tx, incoming: Str) -> Preview {
  review = access.open_review(edit tx, viewer, incoming)
  host_name =
    row.required(tx.one<Text>("select name from {review.workspaces()} where id = {review.host_id}"))
  ours = merge_rows.load_without_messages(edit tx, review, review.host_id)
  theirs = merge_rows.load_without_messages(edit tx, review, review.incoming_id)
  plan = merge.plan(ours, theirs, Terms {}, incoming)
  draft = Draft { host_name, incoming_name: incoming, host: ours, incoming: theirs, plan }
  draft.preview(emails(edit tx, review))
}

data Address is Row { id: Text, email: Text }

fn emails(edit tx: Tx, review: Review) -> Map<Text, Text> {
  addresses = tx.all<Address>("select id, email from {review.people()}")
  Map.of(addresses, address => (copy address.id, copy address.email))
}
