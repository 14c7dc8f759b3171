// The first half of an agreement: the owner of the incoming workspace offers it to a host.
import json { Json }
import server/db { Page, Tx }
import server/http
import server/owned
import server/verbs { Verbs }
import ./access { Offer, Viewer, Writer }
import ./names { Name }

pub fn add_routes(edit router: http.Router<Text>) {
  router.change("PUT /workspaces/:workspace/merge-offer", make)
  router.change("DELETE /workspaces/:workspace/merge-offer", withdraw)
  router.query("GET /workspaces/:workspace/merge-offers", list)
  router.change("DELETE /workspaces/:workspace/merge-offers/:incoming", decline)
}

data NewOffer is Json { host: Name, review: Bool = false }

fn make(writer: Writer, edit tx: Tx, new: NewOffer) {
  access.make_offer(edit tx, writer, new.host, new.review)
}

fn withdraw(writer: Writer, edit tx: Tx) { access.withdraw_offer(edit tx, writer) }

fn list(viewer: Viewer, edit tx: Tx, paging: owned.Wanted<200>) -> Page<Offer> {
  tx.page<Offer>(access.offers(viewer), "incoming", paging.page())
}

fn decline(writer: Writer, edit tx: Tx, incoming: Str) {
  access.decline_offer(edit tx, writer, incoming)
}
