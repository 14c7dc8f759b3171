// The step of an upgrade that SQL alone can't take. The server runs it each time that it starts.
part of access

data OldInvitation is Row { id: Int, workspace_id: Int, email: Text, has_account: Bool }
data RemovedAddress is Row { workspace_id: Int, email: Text }

// Finishes the migration add_invitation_key, which can only give keys to ASCII addresses.
//
// A workspace keeps one invitation to each address: the one that its account could already see, or
// else the first. If that person stands removed, one that they couldn't see is ended, since it may
// be from before the removal.
pub fn key_old_invitations(edit tx: Tx) {
  unkeyed = Invitations.rows().where("email_key is null")
  invitations = tx.all<OldInvitation>("""
    select id, workspace_id, email,
      exists (select 1 from {People.rows()} where person.email = invitation.email) as has_account
    from {unkeyed} order by has_account desc, id for update
    """)
  removals = tx.all<RemovedAddress>("""
    select workspace_id, email from {Members.rows()} join {People.rows()} on id = person_id
    where role = 'former' and workspace_id in (select invitation.workspace_id from {unkeyed})
    """)

  removed = Set.of(removals.map(former => (former.workspace_id, addresses.key(former.email))))
  var kept = Set<(Int, Text)>()
  for invitation in invitations {
    key = addresses.key(invitation.email)
    invitee = (invitation.workspace_id, copy key)
    if (invitation.has_account or not removed.has(invitee)) and kept.add(invitee) {
      tx.must_change("update {unkeyed} set email_key = {key} where id = {invitation.id}")
    } else {
      tx.must_change("delete from {unkeyed} where id = {invitation.id}")
    }
  }
}
