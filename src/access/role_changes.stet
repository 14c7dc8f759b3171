// All that a change of someone's role sets off. `set_role` decides who may make one.
part of access

fn change_role(edit tx: Tx, workspace_id: Int, person: Str, role: Role) {
  tx.must_change("""
    update {Members.rows()} set role = {role}
    where workspace_id = {workspace_id} and person_id = {person}
    """)
  take_out_of_channels(edit tx, workspace_id, person, role)
  if role == :former { delete_reports(edit tx, workspace_id, person) }
  end_invitations(edit tx, workspace_id, person)
}

// Someone who is made a guest starts with no public channels. Someone who is removed loses the
// private ones too, so that neither a new invitation nor a merge can give those back.
fn take_out_of_channels(edit tx: Tx, workspace_id: Int, person: Str, role: Role) {
  lost = channels_in(workspace_id).where("not is_private or {role == :former}")
  tx.execute(
    "delete from {Listings.rows()} where person_id = {person} and channel_id in (select id from {lost})"
  )
}

// They're deleted and not just hidden, so that coming back doesn't show them again.
fn delete_reports(edit tx: Tx, workspace_id: Int, person: Str) {
  tx.execute("""
    delete from {MergeMembers.rows()}
    where person_id = {person}
      and merge_id in (select id from {Merges.rows()} where workspace_id = {workspace_id})
    """)
}

// An old invitation, from them or to them, mustn't undo the change.
fn end_invitations(edit tx: Tx, workspace_id: Int, person: Str) {
  for ended in [
    Invitations.rows().where("invited_by = {person}"),
    invitations_to(edit tx, person),
  ] {
    tx.execute("delete from {ended} where workspace_id = {workspace_id}")
  }
}
