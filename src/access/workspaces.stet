// Who may reach people, workspaces, their members and invitations.
part of access

// ## People and workspaces

pub fn own_person(me: auth.Owner) -> Writable<People, Everyone> {
  People.rows().restrict_to("id = {me.id}")
}

pub data OwnWorkspace is Json, Row {
  id: row_ids.Id<Workspaces>,
  name: Text,
  handle: Text,
  role: Role,
}

pub fn own_workspaces(me: auth.Owner) -> Rows<OwnWorkspace> {
  """
    select workspace.id, name, handle, role
    from {Workspaces.rows()} join {Members.rows()} on member.workspace_id = workspace.id
    where person_id = {me.id} and role <> 'former'
    """
}

// Returns none if the name is taken.
pub fn create_workspace(edit tx: Tx, me: auth.Owner, name: Name, handle: Name) -> Int? {
  lock_person(edit tx, me)
  created =
    row.required(tx.one<Int>("select count(*) from {Workspaces.rows()} where created_by = {me.id}"))
  limits.check_room(created, limits.workspaces_per_creator, "workspaces")

  id = try tx.execute_one<Int>("""
    insert into {Workspaces.rows()} (name, created_by) values ({name}, {me.id})
    on conflict (name) do nothing returning id
    """)
  tx.execute("""
    insert into {Members.rows()} (workspace_id, person_id, handle, role)
    values ({id}, {me.id}, {handle}, 'owner')
    """)
  id
}

pub data DirectoryEntry is Json, Row { person: Text, handle: Text, email: Text, role: Role }

// Guests don't see this, so a merge doesn't show them the other company's staff.
pub fn directory(viewer: Viewer) -> Rows<DirectoryEntry> {
  viewer.require_role(:member)
  """
    select person_id as person, handle, email, role
    from {Members.rows()} join {People.rows()} on person.id = member.person_id
    where workspace_id = {viewer.workspace_id}
    """
}

data Colleague is Row { person_id: Text, role: Role }

fn find_colleague(edit tx: Tx, viewer: Viewer, handle: Str) -> Colleague {
  error.found(tx.one<Colleague>("""
    select person_id, role from {Members.rows()}
    where workspace_id = {viewer.workspace_id} and handle = {handle} and role <> 'former'
    """))
}

// Anyone but the owner may leave, by becoming `former`.
pub fn set_role(edit tx: Tx, writer: Writer, handle: Str, role: Role) {
  viewer = writer.viewer
  colleague = find_colleague(edit tx, viewer, handle)
  person = colleague.person_id
  is_leaving = person == viewer.person and role == :former and viewer.role != :owner
  if not is_leaving {
    writer.require_above(colleague.role)
    writer.require_above(role)
  }

  if role != colleague.role { change_role(edit tx, viewer.workspace_id, person, role) }
}

// ## Invitations

pub fn sent_invitations(viewer: Viewer) -> Rows<Invitations> {
  viewer.require_role(:admin)
  Invitations.rows().where("workspace_id = {viewer.workspace_id}").read_only()
}

pub fn editable_invitations(writer: Writer) -> Writable<Invitations, Everyone> {
  writer.viewer.require_role(:admin)
  Invitations.rows().restrict_to("workspace_id = {writer.viewer.workspace_id}")
}

pub data ReceivedInvitation is Json, Row { id: Int, workspace: Text, role: Role }

// An invitation's `email` is only for showing. It's matched by its `email_key`.
fn invitations_to(edit tx: Tx, person: Str) -> Writable<Invitations, Everyone> {
  email = row.required(tx.one<Text>("select email from {People.rows()} where id = {person}"))
  Invitations.rows().where("email_key = {addresses.key(email)}")
}

pub fn received_invitations(edit tx: Tx, me: auth.Owner) -> Rows<ReceivedInvitation> {
  invitations = invitations_to(edit tx, me.id)
  """
    select invitation.id, name as workspace, role
    from {invitations} join {Workspaces.rows()} on workspace.id = invitation.workspace_id
    """
}

// What someone was invited to be, with the workspace's lock held.
pub check Invitee {
  pub readonly workspace_id: Int,
  pub readonly person: Text,
  pub readonly role: Role,
}

// Uses the invitation up.
pub fn take_invitation(edit tx: Tx, me: auth.Owner, id: Int) -> Invitee {
  invitations = invitations_to(edit tx, me.id)
  lock_workspace(
    edit tx,
    error.found(tx.one<Int>("select workspace_id from {invitations} where id = {id}")),
  )
  seat = error.found(
    tx.execute_one<Seat>("delete from {invitations} where id = {id} returning workspace_id, role")
  )
  Invitee { workspace_id: seat.workspace_id, person: me.id, role: seat.role }
}

pub fn members_to_join(invitee: Invitee) -> Writable<Members, Everyone> {
  Members.rows().restrict_to("workspace_id = {invitee.workspace_id}")
}
