// Who is calling, and which rows they may reach. A statement takes each table from one of these
// functions, so a handler can't forget the rule.
//
// The tables are all `Shared`, and not a tenant's, because a merge gives rows a new workspace.
part access/locks, access/role_changes, access/upgrade

import error
import json { Json }
import sql { Everyone, Fragment, Row, Rows, Writable }
import server/auth
import server/db { Tx }
import server/http { SignedIn }
import server/rate
import server/repeats
import server/row
import server/row_ids
import server/tables
import server/verbs
import ./addresses
import ./limits
import ./names { Name }
import ./roles { Role, may_read }
import ./terms { Terms }

// ## Tables

pub type People {}

People is tables.Shared {
  name = "person"
  fixed = ["id", "email"]
}

pub type Workspaces {}

Workspaces is tables.Shared {
  name = "workspace"
  fixed = ["name"]
}

pub Workspaces is row_ids.Table {
  Key = Int
  fn column() -> row_ids.Column { Workspaces.whole().ids_in("id") }
}

pub type Members {}

Members is tables.Shared {
  name = "member"
  fixed = ["person_id"]
}

pub type Invitations {}

Invitations is tables.Shared {
  name = "invitation"
  fixed = ["workspace_id", "email"]
}

pub type Channels {}

Channels is tables.Shared {
  name = "channel"
  fixed = ["is_private"]
}

pub Channels is row_ids.Table {
  Key = Int
  fn column() -> row_ids.Column { Channels.whole().ids_in("id") }
}

// Who has been added to which channel.
pub type Listings {}

Listings is tables.Shared {
  name = "listing"
  fixed = ["channel_id", "person_id"]
}

pub type Messages {}

Messages is tables.Shared {
  name = "message"
  fixed = ["author_id", "body", "posted_at"]
}

pub type Mentions {}
Mentions is tables.Shared { name = "mention" }

// Each is one owner's agreement to fold their workspace into another.
pub type Offers {}
Offers is tables.Shared { name = "offer" }

// What each merge did. Its `workspace_id` is where its people are now, and follows later merges.
pub type Merges {}
Merges is tables.Shared { name = "merge" }

// Who has a report of which merge. The row is deleted when they leave or are removed.
pub type MergeMembers {}
MergeMembers is tables.Shared { name = "merge_member" }

pub type MergeChannels {}
MergeChannels is tables.Shared { name = "merge_channel" }

// ## Callers
// Anyone who isn't in the path's workspace gets 404, as if it didn't exist.

data InWorkspace { workspace: Text }
data WriteTo { workspace: Text, request: http.Request }
data Write { request: http.Request }

// Anyone who's signed in, for a write that has no workspace in its path.
pub check Newcomer { pub readonly me: auth.Owner }

pub Newcomer is verbs.Caller<Text> {
  checks = []
  fn admit(take by: SignedIn<Text>, given: Write, edit tx: Tx) -> Newcomer {
    refuse_key_of_merge(edit tx, by.id, given.request)
    Newcomer { me: by.owner() }
  }
}

// A member who only reads.
pub check Viewer {
  pub readonly workspace_id: Int,
  pub readonly person: Text,
  pub readonly role: Role,
}

pub Viewer is verbs.Caller<Text> {
  checks = ["member"]
  may_write = false
  fn admit(take by: SignedIn<Text>, given: InWorkspace, edit tx: Tx) -> Viewer {
    find_viewer(edit tx, by.id, given.workspace)
  }
}

// A member who holds the workspace's lock until the commit. Its writes take turns, so whatever one
// has checked is still true when it's saved.
pub check Writer { pub readonly viewer: Viewer }

const write_rate = rate.Rate { name: "writes", n: 10, per: 1s, burst: 1_000 }

pub Writer is verbs.Caller<Text> {
  checks = ["member"]

  fn enter(by: SignedIn<Text>, _request: http.Request) { rate.enforce(write_rate, by.id) }

  // It looks before it locks, so that a stranger can't hold a workspace up, and again afterward,
  // since the caller may have been removed during the wait.
  fn admit(take by: SignedIn<Text>, given: WriteTo, edit tx: Tx) -> Writer {
    refuse_key_of_merge(edit tx, by.id, given.request)
    lock_workspace(edit tx, find_viewer(edit tx, by.id, given.workspace).workspace_id)
    Writer { viewer: find_viewer(edit tx, by.id, given.workspace) }
  }
}

// An owner who holds no lock yet, because a merge or a review has to take two.
pub check Owner { pub readonly viewer: Viewer, workspace: Text }

pub Owner is verbs.Caller<Text> {
  checks = ["member", "owner"]

  fn enter(by: SignedIn<Text>, _request: http.Request) { rate.enforce(write_rate, by.id) }

  fn admit(take by: SignedIn<Text>, given: WriteTo, edit tx: Tx) -> Owner {
    refuse_key_of_merge(edit tx, by.id, given.request)
    viewer = find_viewer(edit tx, by.id, given.workspace)
    viewer.require_role(:owner)
    Owner { viewer, workspace: given.workspace }
  }
}

data Seat is Row { workspace_id: Int, role: Role }

fn find_viewer(edit tx: Tx, person: Str, workspace: Str) -> Viewer {
  seat = error.found(tx.one<Seat>("""
    select workspace_id, role from {Members.rows()}
    where person_id = {person} and role <> 'former'
      and workspace_id = (select id from {Workspaces.rows()} where name = {workspace})
    """))
  Viewer { workspace_id: seat.workspace_id, person, role: seat.role }
}

fn Viewer.require_role(self, least: Role) {
  if not @role.is_at_least(least) { fail error.forbidden() }
}

// An admin or the owner may give, or take away, a role that's below their own.
pub fn Writer.require_above(self, role: Role) {
  @viewer.require_role(:admin)
  if role.is_at_least(@viewer.role) { fail error.forbidden() }
}

// ## People and workspaces

pub fn own_person(me: auth.Owner) -> Writable<People, Everyone> {
  People.rows().restrict_to("id = {me.id}")
}

pub data OwnWorkspace is Json, Row {
  id: row_ids.Id<Workspaces>,
  name: Text,
  handle: Text,
  role: Role,
}

pub fn own_workspaces(me: auth.Owner) -> Rows<OwnWorkspace> {
  """
    select workspace.id, name, handle, role
    from {Workspaces.rows()} join {Members.rows()} on member.workspace_id = workspace.id
    where person_id = {me.id} and role <> 'former'
    """
}

// Returns none if the name is taken.
pub fn create_workspace(edit tx: Tx, me: auth.Owner, name: Name, handle: Name) -> Int? {
  lock_person(edit tx, me)
  created =
    row.required(tx.one<Int>("select count(*) from {Workspaces.rows()} where created_by = {me.id}"))
  limits.check_room(created, limits.workspaces_per_creator, "workspaces")

  id = try tx.execute_one<Int>("""
    insert into {Workspaces.rows()} (name, created_by) values ({name}, {me.id})
    on conflict (name) do nothing returning id
    """)
  tx.execute("""
    insert into {Members.rows()} (workspace_id, person_id, handle, role)
    values ({id}, {me.id}, {handle}, 'owner')
    """)
  id
}

pub data DirectoryEntry is Json, Row { person: Text, handle: Text, email: Text, role: Role }

// Guests don't see this, so a merge doesn't show them the other company's staff.
pub fn directory(viewer: Viewer) -> Rows<DirectoryEntry> {
  viewer.require_role(:member)
  """
    select person_id as person, handle, email, role
    from {Members.rows()} join {People.rows()} on person.id = member.person_id
    where workspace_id = {viewer.workspace_id}
    """
}

// ## Invitations

pub fn sent_invitations(viewer: Viewer) -> Rows<Invitations> {
  viewer.require_role(:admin)
  Invitations.rows().where("workspace_id = {viewer.workspace_id}").read_only()
}

pub fn editable_invitations(writer: Writer) -> Writable<Invitations, Everyone> {
  writer.viewer.require_role(:admin)
  Invitations.rows().restrict_to("workspace_id = {writer.viewer.workspace_id}")
}

pub data ReceivedInvitation is Json, Row { id: Int, workspace: Text, role: Role }

// An invitation's `email` is only for showing. It's matched by its `email_key`.
fn invitations_to(edit tx: Tx, person: Str) -> Writable<Invitations, Everyone> {
  email = row.required(tx.one<Text>("select email from {People.rows()} where id = {person}"))
  Invitations.rows().where("email_key = {addresses.key(email)}")
}

pub fn received_invitations(edit tx: Tx, me: auth.Owner) -> Rows<ReceivedInvitation> {
  invitations = invitations_to(edit tx, me.id)
  """
    select invitation.id, name as workspace, role
    from {invitations} join {Workspaces.rows()} on workspace.id = invitation.workspace_id
    """
}

// What someone was invited to be, with the workspace's lock held.
pub check Invitee {
  pub readonly workspace_id: Int,
  pub readonly person: Text,
  pub readonly role: Role,
}

// Uses the invitation up.
pub fn take_invitation(edit tx: Tx, me: auth.Owner, id: Int) -> Invitee {
  invitations = invitations_to(edit tx, me.id)
  lock_workspace(
    edit tx,
    error.found(tx.one<Int>("select workspace_id from {invitations} where id = {id}")),
  )
  seat = error.found(
    tx.execute_one<Seat>("delete from {invitations} where id = {id} returning workspace_id, role")
  )
  Invitee { workspace_id: seat.workspace_id, person: me.id, role: seat.role }
}

pub fn members_to_join(invitee: Invitee) -> Writable<Members, Everyone> {
  Members.rows().restrict_to("workspace_id = {invitee.workspace_id}")
}

// ## Channels

// All that a caller reads. Any other channel gets 404, along with all that's in it. The statement
// takes its answers from `may_read`, which is the rule that a merge's proofs are about.
pub fn readable_channels(viewer: Viewer) -> Rows<Channels> {
  listed = Listings.rows().where("person_id = {viewer.person}")
  reach = roles.reach(viewer.role)
  channels_in(viewer.workspace_id)
    .where("""
      is_private = any({reach.always})
        or (is_private = any({reach.if_listed}) and id in (select channel_id from {listed}))
      """)
    .read_only()
}

fn channels_in(workspace_id: Int) -> Writable<Channels, Everyone> {
  Channels.rows().where("workspace_id = {workspace_id}")
}

fn listings_in(workspace_id: Int) -> Writable<Listings, Everyone> {
  Listings.rows().where("channel_id in (select id from {channels_in(workspace_id)})")
}

// A channel that the caller reads.
pub check OpenChannel { pub readonly id: Int, pub readonly is_private: Bool }

pub fn open_channel(edit tx: Tx, viewer: Viewer, id: Int) -> OpenChannel {
  is_private =
    error.found(tx.one<Bool>("select is_private from {readable_channels(viewer)} where id = {id}"))
  OpenChannel { id, is_private }
}

// Returns none if the name is taken. A private channel's first reader is its creator.
pub fn create_channel(edit tx: Tx, writer: Writer, name: Name, is_private: Bool) -> Int? {
  viewer = writer.viewer
  viewer.require_role(:member)
  used = row.required(tx.one<Int>("select count(*) from {channels_in(viewer.workspace_id)}"))
  limits.check_room(used, limits.channels_per_workspace, "channels")

  id = try tx.execute_one<Int>("""
    insert into {Channels.rows()} (workspace_id, name, is_private)
    values ({viewer.workspace_id}, {name}, {is_private})
    on conflict (workspace_id, name) do nothing returning id
    """)
  if is_private { add_listing(edit tx, writer, id, viewer.person) }
  id
}

pub data Named is Json, Row { person: Text, handle: Text }

// Everyone who is or was a member.
pub fn handles(viewer: Viewer) -> Rows<Named> {
  "select person_id as person, handle from {Members.rows()} where workspace_id = {viewer.workspace_id}"
}

pub fn listed_people(viewer: Viewer, channel: OpenChannel) -> Rows<Named> {
  handles(viewer)
    .where("person in (select person_id from {Listings.rows()} where channel_id = {channel.id})")
}

data Colleague is Row { person_id: Text, role: Role }

fn find_colleague(edit tx: Tx, viewer: Viewer, handle: Str) -> Colleague {
  error.found(tx.one<Colleague>("""
    select person_id, role from {Members.rows()}
    where workspace_id = {viewer.workspace_id} and handle = {handle} and role <> 'former'
    """))
}

// Any full member of a private channel may add to it, but it takes an admin to let a guest into a
// public one.
pub fn add_to_channel(edit tx: Tx, writer: Writer, channel: OpenChannel, handle: Str) {
  writer.viewer.require_role(if channel.is_private { :member } else { :admin })
  added = find_colleague(edit tx, writer.viewer, handle)
  if not may_read(added.role, channel.is_private, false) {
    add_listing(edit tx, writer, channel.id, added.person_id)
  }
}

fn add_listing(edit tx: Tx, writer: Writer, channel_id: Int, person: Str) {
  used = row.required(tx.one<Int>("select count(*) from {listings_in(writer.viewer.workspace_id)}"))
  added = tx.execute_and_count("""
    insert into {Listings.rows()} (channel_id, person_id) values ({channel_id}, {person})
    on conflict do nothing
    """)
  if added > 0 {
    limits.check_room(used, limits.listings_per_workspace, "places in channels")
  }
}

// Anyone may leave, and an admin who reads the channel may remove others.
pub fn remove_from_channel(edit tx: Tx, writer: Writer, channel: OpenChannel, handle: Str) {
  person = find_colleague(edit tx, writer.viewer, handle).person_id
  if person != writer.viewer.person { writer.viewer.require_role(:admin) }
  tx.must_change(
    "delete from {Listings.rows()} where channel_id = {channel.id} and person_id = {person}"
  )
}

// ## Changing roles

// Anyone but the owner may leave, by becoming `former`.
pub fn set_role(edit tx: Tx, writer: Writer, handle: Str, role: Role) {
  viewer = writer.viewer
  colleague = find_colleague(edit tx, viewer, handle)
  person = colleague.person_id
  is_leaving = person == viewer.person and role == :former and viewer.role != :owner
  if not is_leaving {
    writer.require_above(colleague.role)
    writer.require_above(role)
  }

  if role != colleague.role { change_role(edit tx, viewer.workspace_id, person, role) }
}

// ## Messages

pub fn messages_in(channel: OpenChannel) -> Rows<Messages> {
  Messages.rows().where("channel_id = {channel.id}").read_only()
}

pub fn editable_messages(_: Writer, channel: OpenChannel) -> Writable<Messages, Everyone> {
  Messages.rows().restrict_to("channel_id = {channel.id}")
}

fn readable_messages(viewer: Viewer) -> Rows<Messages> {
  Messages.rows().where("channel_id in (select id from {readable_channels(viewer)})").read_only()
}

// Being mentioned doesn't show anyone a message that they couldn't read anyway.
pub fn messages_mentioning(viewer: Viewer) -> Rows<Messages> {
  readable_messages(viewer)
    .where("id in (select message_id from {Mentions.rows()} where person_id = {viewer.person})")
}

pub fn readable_mentions(viewer: Viewer) -> Rows<Mentions> {
  Mentions.rows().where("message_id in (select id from {readable_messages(viewer)})").read_only()
}

pub fn new_mentions(_: Writer, message_id: Int) -> Writable<Mentions, Everyone> {
  Mentions.rows().restrict_to("message_id = {message_id}")
}

// This counts private channels' messages too.
pub fn count_messages(edit tx: Tx, viewer: Viewer) -> Int {
  viewer.require_role(:admin)
  row.required(tx.one<Int>("""
    select count(*) from {Messages.rows()}
    where channel_id in (select id from {channels_in(viewer.workspace_id)})
    """))
}

// ## Offers to merge

// A workspace that has been folded into another has no members left, and isn't found.
fn find_workspace(edit tx: Tx, name: Str) -> Int {
  error.found(tx.one<Int>("""
    select id from {Workspaces.rows()}
    where name = {name} and id in (select workspace_id from {Members.rows()} where role = 'owner')
    """))
}

// This replaces any earlier offer, and discards its terms and its approval.
pub fn make_offer(edit tx: Tx, writer: Writer, host: Str, wants_review: Bool) {
  writer.viewer.require_role(:owner)
  (incoming_id, host_id) = (writer.viewer.workspace_id, find_workspace(edit tx, host))
  error.check(host_id != incoming_id, "A workspace can't be merged into itself.")

  // A merge ends the offers to a workspace that it folds in, but wouldn't see one saved meanwhile.
  hold_off_merges(edit tx, host_id)
  if find_workspace(edit tx, host) != host_id { fail error.not_found() }
  save_offer(edit tx, incoming_id, host_id, wants_review)
}

// Every offer has to be saved here, where the claims in main.stet about making one apply.
fn save_offer(edit tx: Tx, incoming_id: Int, host_id: Int, wants_review: Bool) {
  tx.execute("""
    insert into {Offers.rows()} (incoming_id, host_id, wants_review)
    values ({incoming_id}, {host_id}, {wants_review})
    on conflict (incoming_id) do update set host_id = excluded.host_id,
      wants_review = excluded.wants_review, terms = null, approved_version = null
    """)
}

pub fn withdraw_offer(edit tx: Tx, writer: Writer) {
  writer.viewer.require_role(:owner)
  tx.must_change("delete from {Offers.rows()} where incoming_id = {writer.viewer.workspace_id}")
}

pub fn decline_offer(edit tx: Tx, writer: Writer, incoming: Str) {
  writer.viewer.require_role(:owner)
  incoming_id = find_workspace(edit tx, incoming)
  tx.must_change(
    "delete from {Offers.rows()} where incoming_id = {incoming_id} and host_id = {writer.viewer.workspace_id}"
  )
}

// Anyone can give a workspace any free name, so an offer says whose verified address is behind it.
pub data Offer is Json, Row { incoming: Text, host: Text, offered_by: Text }

// Those from the caller's workspace, and those to it.
pub fn offers(viewer: Viewer) -> Rows<Offer> {
  viewer.require_role(:owner)
  """
    select incoming.name as incoming, host.name as host, email as offered_by
    from {Offers.rows()}
      join {Workspaces.rows()} incoming on incoming.id = incoming_id
      join {Workspaces.rows()} host on host.id = host_id
      join {Members.rows()} on member.workspace_id = incoming_id and role = 'owner'
      join {People.rows()} on person.id = member.person_id
    where {viewer.workspace_id} in (incoming_id, host_id)
    """
}

// ## Reviewing an offer

// An offer, for one of its two owners. It reads both workspaces' rows, but no messages.
pub check Review { pub readonly host_id: Int, pub readonly incoming_id: Int }

// Anyone can make an offer, so its maker isn't shown the host until the host's owner has set terms.
pub fn open_review(edit tx: Tx, viewer: Viewer, incoming: Str) -> Review {
  viewer.require_role(:owner)
  incoming_id = find_workspace(edit tx, incoming)
  review = Review { host_id: error.found(offered_host(edit tx, incoming_id)), incoming_id }
  if viewer.workspace_id == review.host_id { return review }
  if viewer.workspace_id != incoming_id { fail error.not_found() }
  if not error.found(tx.one<Bool>("select terms is not null from {review.offer()}")) {
    fail error.conflict("The host's owner hasn't set terms yet.", code: "not_opened")
  }

  review
}

// Until the commit, neither workspace can be merged and nobody else can change the offer. Their
// other writes go on, so that neither owner can hold up the other's company.
pub check HeldReview { pub readonly review: Review }

pub fn hold_review(edit tx: Tx, owner: Owner, incoming: Str) -> HeldReview {
  lock_offer(edit tx, open_review(edit tx, owner.viewer, incoming))

  // Before that, the offer may have been made afresh.
  HeldReview { review: open_review(edit tx, owner.viewer, incoming) }
}

pub fn HeldReview.set_terms(self, edit tx: Tx, terms: json.AsText<Terms>) {
  tx.must_change("update {@review.offer_row()} set terms = {terms}")
}

// A held review whose caller is the incoming owner.
pub check Approver { pub readonly review: Review }

pub fn hold_for_approval(edit tx: Tx, owner: Owner, incoming: Str) -> Approver {
  claim if succeeds { result.review.incoming_id == owner.viewer.workspace_id }

  review = hold_review(edit tx, owner, incoming).review
  if owner.viewer.workspace_id != review.incoming_id { fail error.forbidden() }
  Approver { review }
}

pub fn Approver.set_approval(self, edit tx: Tx, version: Text?) {
  tx.must_change("update {@review.offer_row()} set approved_version = {version}")
}

fn Review.offer_row(self) -> Writable<Offers, Everyone> {
  Offers.rows().where("incoming_id = {@incoming_id} and host_id = {@host_id}")
}

pub fn Review.offer(self) -> Rows<Offers> { @offer_row().read_only() }

pub fn Review.workspaces(self) -> Rows<Workspaces> {
  Workspaces.rows().where("id in ({@host_id}, {@incoming_id})").read_only()
}

pub fn Review.members(self) -> Rows<Members> {
  Members.rows().where("workspace_id in ({@host_id}, {@incoming_id})").read_only()
}

pub fn Review.people(self) -> Rows<People> {
  People.rows().where("id in (select person_id from {@members()})").read_only()
}

pub fn Review.channels(self) -> Rows<Channels> {
  Channels.rows().where("workspace_id in ({@host_id}, {@incoming_id})").read_only()
}

pub fn Review.listings(self) -> Rows<Listings> {
  Listings.rows().where("channel_id in (select id from {@channels()})").read_only()
}

// ## Merging

// Both owners have agreed, and nothing else can write to either workspace until the commit. It's
// the only way to change two workspaces' rows.
pub check Agreement { pub readonly host_id: Int, pub readonly incoming_id: Int }

pub fn Agreement.review(self) -> Review { Review { host_id: @host_id, incoming_id: @incoming_id } }

pub fn accept_offer(edit tx: Tx, owner: Owner, incoming: Str) -> Agreement {
  // The offer, and the caller's role, are read once both workspaces are locked.
  claim if succeeds {
    last lock_for_merge(_, _, host_id, incoming_id) returned _
      and host_id == result.host_id
      and incoming_id == result.incoming_id
  }

  claim if succeeds {
    after lock_for_merge(_, _, _, _) returned _ {
      offered_host returned _ and find_viewer returned _
    }
  }

  // The incoming workspace is on offer to the host, and the caller owns the host.
  claim if succeeds {
    last offered_host(_, incoming_id) returned some(host_id)
      and host_id == result.host_id
      and incoming_id == result.incoming_id
  }

  claim if succeeds {
    last find_viewer(_, person, _) returned viewer
      and person == owner.viewer.person
      and viewer.workspace_id == result.host_id
      and viewer.role == :owner
  }

  (host_id, incoming_id) = (owner.viewer.workspace_id, find_workspace(edit tx, incoming))
  if offered_host(edit tx, incoming_id) != host_id { fail error.not_found() }
  lock_for_merge(edit tx, owner, host_id, incoming_id)

  // Before that, the offer may have ended, or the host may have been folded into another.
  viewer = find_viewer(edit tx, owner.viewer.person, owner.workspace)
  if viewer.workspace_id != host_id or viewer.role != :owner { fail error.not_found() }
  if offered_host(edit tx, incoming_id) != host_id { fail error.not_found() }

  Agreement { host_id, incoming_id }
}

// Uses up the offer, and ends whatever else would lead into the incoming workspace. The host's own
// offer ends too, since that was for the host as it was.
//
// This has to be a merge's last step. Other workspaces can write to those offers, and from here on
// they'd wait for the commit.
pub fn Agreement.finish(self, edit tx: Tx) {
  tx.execute("delete from {Invitations.rows()} where workspace_id = {@incoming_id}")
  tx.execute(
    "delete from {Offers.rows()} where incoming_id in ({@host_id}, {@incoming_id}) or host_id = {@incoming_id}"
  )
}

fn offered_host(edit tx: Tx, incoming_id: Int) -> Int? {
  tx.one<Int>("select host_id from {Offers.rows()} where incoming_id = {incoming_id}")
}

pub fn Agreement.members(self) -> Writable<Members, Everyone> {
  Members.rows().where("workspace_id in ({@host_id}, {@incoming_id})")
}

pub fn Agreement.channels(self) -> Writable<Channels, Everyone> {
  Channels.rows().where("workspace_id in ({@host_id}, {@incoming_id})")
}

pub fn Agreement.listings(self) -> Writable<Listings, Everyone> {
  Listings.rows().where("channel_id in (select id from {@channels()})")
}

pub fn Agreement.messages(self) -> Writable<Messages, Everyone> {
  Messages.rows().where("channel_id in (select id from {@channels()})")
}

// ## Records of merges

pub data MergeRecord {
  id: Int,
  members: Writable<MergeMembers, Everyone>,
  channels: Writable<MergeChannels, Everyone>,
}

pub fn Agreement.start_record(self, edit tx: Tx) -> MergeRecord {
  tx.execute(
    "update {Merges.rows()} set workspace_id = {@host_id} where workspace_id = {@incoming_id}"
  )
  id = row.required(tx.execute_one<Int>("""
    insert into {Merges.rows()} (workspace_id, host, incoming)
    values (
      {@host_id},
      (select name from {Workspaces.rows()} where id = {@host_id}),
      (select name from {Workspaces.rows()} where id = {@incoming_id}))
    returning id
    """))
  MergeRecord {
    id,
    members: MergeMembers.rows().where("merge_id = {id}"),
    channels: MergeChannels.rows().where("merge_id = {id}"),
  }
}

pub fn own_merge_members(me: auth.Owner) -> Rows<MergeMembers> {
  MergeMembers.rows().where("person_id = {me.id}").read_only()
}

// Those that the caller went through, for as long as they stay in the workspace.
pub fn own_merges(me: auth.Owner) -> Rows<Merges> {
  Merges.rows()
    .where("id in (select merge_id from {own_merge_members(me)})")
    .where("workspace_id in (select id from {own_workspaces(me)} own)")
    .read_only()
}

// This includes channels that the caller can't read, which `changes.describe` leaves out.
pub fn channels_of_own_merges(me: auth.Owner) -> Rows<MergeChannels> {
  MergeChannels.rows().where("merge_id in (select id from {own_merges(me)})").read_only()
}
