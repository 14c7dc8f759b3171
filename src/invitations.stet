// An admin invites an email address, and whoever has verified that address may join.
import error
import json { Json }
import sql { Row }
import server/db { Page, Tx }
import server/http { Created, SignedIn }
import server/owned
import server/row
import server/verbs { Verbs }
import ./access { Newcomer, OwnWorkspace, ReceivedInvitation, Viewer, Writer }
import ./accounts { Email }
import ./addresses
import ./limits
import ./names { Name }
import ./roles { Role }

pub fn add_routes(edit router: http.Router<Text>) {
  router.change("POST /workspaces/:workspace/invitations", invite)
  router.query("GET /workspaces/:workspace/invitations", list_sent)
  router.change("DELETE /workspaces/:workspace/invitations/:id", withdraw)
  router.query("GET /invitations", list_received)
  router.change("POST /invitations/:id/accept", accept)
}

type Paging = owned.Wanted<200>

data NewInvitation is Json { email: Email, role: Role }
data Invited is Json, Row { id: Int }

fn invite(writer: Writer, edit tx: Tx, new: NewInvitation) -> Created<Invited> {
  writer.require_above(new.role)
  error.check(new.role != :former, "Nobody can be invited as a former member.")
  invitations = access.editable_invitations(writer)
  sent = row.required(tx.one<Int>("select count(*) from {invitations}"))
  limits.check_room(sent, limits.invitations_per_workspace, "invitations")

  invited = tx.execute_one<Invited>("""
    insert into {invitations} (workspace_id, email, email_key, role, invited_by)
    values ({writer.viewer.workspace_id}, {new.email.lower_ascii()}, {addresses.key(new.email)},
      {new.role}, {writer.viewer.person})
    on conflict (workspace_id, email_key) do nothing returning id
    """)
  Created(invited else fail error.conflict(code: "already_invited"))
}

data SentInvitation is Json, Row { id: Int, email: Text, role: Role }

fn list_sent(viewer: Viewer, edit tx: Tx, paging: Paging) -> Page<SentInvitation> {
  tx.page<SentInvitation>(access.sent_invitations(viewer), "id", paging.page())
}

fn withdraw(writer: Writer, edit tx: Tx, id: Int) {
  tx.must_change("delete from {access.editable_invitations(writer)} where id = {id}")
}

fn list_received(caller: SignedIn<Text>, edit tx: Tx, paging: Paging) -> Page<ReceivedInvitation> {
  received = access.received_invitations(edit tx, caller.owner())
  tx.page<ReceivedInvitation>(received, "id", paging.page())
}

data Joining is Json { handle: Name }

fn accept(caller: Newcomer, edit tx: Tx, id: Int, joining: Joining) -> Created<OwnWorkspace> {
  invitee = access.take_invitation(edit tx, caller.me, id)
  members = access.members_to_join(invitee)
  holder = tx.one<Text>("select person_id from {members} where handle = {joining.handle}")
  if holder is some(person) and person != invitee.person {
    fail error.conflict(code: "handle_taken")
  }

  match tx.one<Role>("select role from {members} where person_id = {invitee.person}") {
    none => {
      used = row.required(tx.one<Int>("select count(*) from {members}"))
      limits.check_room(used, limits.members_per_workspace, "members")
      tx.execute("""
        insert into {members} (workspace_id, person_id, handle, role)
        values ({invitee.workspace_id}, {invitee.person}, {joining.handle}, {invitee.role})
        """)
    }
    some(:former) => tx.must_change("""
      update {members} set handle = {joining.handle}, role = {invitee.role}
      where person_id = {invitee.person}
      """)
    some(_) => fail error.conflict(code: "already_a_member")
  }

  Created(
    error.found(tx.find<OwnWorkspace>(access.own_workspaces(caller.me), invitee.workspace_id))
  )
}
