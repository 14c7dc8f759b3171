// Who may merge two workspaces, and who may read the record of that.
part of access

// ## Merging

// Both owners have agreed, and nothing else can write to either workspace until the commit. It's
// the only way to change two workspaces' rows.
pub check Agreement { pub readonly host_id: Int, pub readonly incoming_id: Int }

pub fn Agreement.review(self) -> Review { Review { host_id: @host_id, incoming_id: @incoming_id } }

pub fn accept_offer(edit tx: Tx, owner: Owner, incoming: Str) -> Agreement {
  // The offer, and the caller's role, are read once both workspaces are locked.
  claim if succeeds {
    last lock_for_merge(_, _, host_id, incoming_id) returned _
      and host_id == result.host_id
      and incoming_id == result.incoming_id
  }

  claim if succeeds {
    after lock_for_merge(_, _, _, _) returned _ {
      offered_host returned _ and find_viewer returned _
    }
  }

  // The incoming workspace is on offer to the host, and the caller owns the host.
  claim if succeeds {
    last offered_host(_, incoming_id) returned some(host_id)
      and host_id == result.host_id
      and incoming_id == result.incoming_id
  }

  claim if succeeds {
    last find_viewer(_, person, _) returned viewer
      and person == owner.viewer.person
      and viewer.workspace_id == result.host_id
      and viewer.role == :owner
  }

  (host_id, incoming_id) = (owner.viewer.workspace_id, find_workspace(edit tx, incoming))
  if offered_host(edit tx, incoming_id) != host_id { fail error.not_found() }
  lock_for_merge(edit tx, owner, host_id, incoming_id)

  // Before that, the offer may have ended, or the host may have been folded into another.
  viewer = find_viewer(edit tx, owner.viewer.person, owner.workspace)
  if viewer.workspace_id != host_id or viewer.role != :owner { fail error.not_found() }
  if offered_host(edit tx, incoming_id) != host_id { fail error.not_found() }

  Agreement { host_id, incoming_id }
}

// Uses up the offer, and ends whatever else would lead into the incoming workspace. The host's own
// offer ends too, since that was for the host as it was.
//
// This has to be a merge's last step. Other workspaces can write to those offers, and from here on
// they'd wait for the commit.
pub fn Agreement.finish(self, edit tx: Tx) {
  tx.execute("delete from {Invitations.rows()} where workspace_id = {@incoming_id}")
  tx.execute(
    "delete from {Offers.rows()} where incoming_id in ({@host_id}, {@incoming_id}) or host_id = {@incoming_id}"
  )
}

fn offered_host(edit tx: Tx, incoming_id: Int) -> Int? {
  tx.one<Int>("select host_id from {Offers.rows()} where incoming_id = {incoming_id}")
}

pub fn Agreement.members(self) -> Writable<Members, Everyone> {
  Members.rows().where("workspace_id in ({@host_id}, {@incoming_id})")
}

pub fn Agreement.channels(self) -> Writable<Channels, Everyone> {
  Channels.rows().where("workspace_id in ({@host_id}, {@incoming_id})")
}

pub fn Agreement.listings(self) -> Writable<Listings, Everyone> {
  Listings.rows().where("channel_id in (select id from {@channels()})")
}

pub fn Agreement.messages(self) -> Writable<Messages, Everyone> {
  Messages.rows().where("channel_id in (select id from {@channels()})")
}

// ## Records of merges

pub data MergeRecord {
  id: Int,
  members: Writable<MergeMembers, Everyone>,
  channels: Writable<MergeChannels, Everyone>,
}

pub fn Agreement.start_record(self, edit tx: Tx) -> MergeRecord {
  tx.execute(
    "update {Merges.rows()} set workspace_id = {@host_id} where workspace_id = {@incoming_id}"
  )
  id = row.required(tx.execute_one<Int>("""
    insert into {Merges.rows()} (workspace_id, host, incoming)
    values (
      {@host_id},
      (select name from {Workspaces.rows()} where id = {@host_id}),
      (select name from {Workspaces.rows()} where id = {@incoming_id}))
    returning id
    """))
  MergeRecord {
    id,
    members: MergeMembers.rows().where("merge_id = {id}"),
    channels: MergeChannels.rows().where("merge_id = {id}"),
  }
}

pub fn own_merge_members(me: auth.Owner) -> Rows<MergeMembers> {
  MergeMembers.rows().where("person_id = {me.id}").read_only()
}

// Those that the caller went through, for as long as they stay in the workspace.
pub fn own_merges(me: auth.Owner) -> Rows<Merges> {
  Merges.rows()
    .where("id in (select merge_id from {own_merge_members(me)})")
    .where("workspace_id in (select id from {own_workspaces(me)} own)")
    .read_only()
}

// This includes channels that the caller can't read, which `reports.describe` leaves out.
pub fn channels_of_own_merges(me: auth.Owner) -> Rows<MergeChannels> {
  MergeChannels.rows().where("merge_id in (select id from {own_merges(me)})").read_only()
}
