// Channels, and who has been added to them.
import error
import json { Json }
import sql { Row }
import server/db { Page, Tx }
import server/http { Created }
import server/owned
import server/row_ids { Id }
import server/verbs { Verbs }
import ./access { Channels, Named, Viewer, Writer }
import ./names { Name }

pub fn add_routes(edit router: http.Router<Text>) {
  router.change("POST /workspaces/:workspace/channels", create)
  router.query("GET /workspaces/:workspace/channels", list)
  router.query("GET /workspaces/:workspace/channels/:channel/members", list_members)
  router.change("PUT /workspaces/:workspace/channels/:channel/members/:handle", add_member)
  router.change("DELETE /workspaces/:workspace/channels/:channel/members/:handle", remove_member)
}

type Paging = owned.Wanted<200>

data NewChannel is Json { name: Name, is_private: Bool }
data Channel is Json, Row { id: Id<Channels>, name: Text, is_private: Bool }

fn create(writer: Writer, edit tx: Tx, new: NewChannel) -> Created<Channel> {
  id = access.create_channel(edit tx, writer, new.name, new.is_private)
    else fail error.conflict(code: "name_taken")
  Created(error.found(tx.find<Channel>(access.readable_channels(writer.viewer), id)))
}

fn list(viewer: Viewer, edit tx: Tx, paging: Paging) -> Page<Channel> {
  tx.page<Channel>(access.readable_channels(viewer), "name", paging.page())
}

fn list_members(viewer: Viewer, edit tx: Tx, channel: Int, paging: Paging) -> Page<Named> {
  open = access.open_channel(edit tx, viewer, channel)
  tx.page<Named>(access.listed_people(viewer, open), "handle", paging.page())
}

fn add_member(writer: Writer, edit tx: Tx, channel: Int, handle: Str) {
  open = access.open_channel(edit tx, writer.viewer, channel)
  access.add_to_channel(edit tx, writer, open, handle)
}

fn remove_member(writer: Writer, edit tx: Tx, channel: Int, handle: Str) {
  open = access.open_channel(edit tx, writer.viewer, channel)
  access.remove_from_channel(edit tx, writer, open, handle)
}
