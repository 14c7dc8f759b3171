// Who may reach channels, and what's said in them.
part of access

// ## Channels

// All that a caller reads. Any other channel gets 404, along with all that's in it. The statement
// takes its answers from `may_read`, which is the rule that a merge's proofs are about.
pub fn readable_channels(viewer: Viewer) -> Rows<Channels> {
  listed = Listings.rows().where("person_id = {viewer.person}")
  reach = roles.reach(viewer.role)
  channels_in(viewer.workspace_id)
    .where("""
      is_private = any({reach.always})
        or (is_private = any({reach.if_listed}) and id in (select channel_id from {listed}))
      """)
    .read_only()
}

fn channels_in(workspace_id: Int) -> Writable<Channels, Everyone> {
  Channels.rows().where("workspace_id = {workspace_id}")
}

fn listings_in(workspace_id: Int) -> Writable<Listings, Everyone> {
  Listings.rows().where("channel_id in (select id from {channels_in(workspace_id)})")
}

// A channel that the caller reads.
pub check OpenChannel { pub readonly id: Int, pub readonly is_private: Bool }

pub fn open_channel(edit tx: Tx, viewer: Viewer, id: Int) -> OpenChannel {
  is_private =
    error.found(tx.one<Bool>("select is_private from {readable_channels(viewer)} where id = {id}"))
  OpenChannel { id, is_private }
}

// Returns none if the name is taken. A private channel's first reader is its creator.
pub fn create_channel(edit tx: Tx, writer: Writer, name: Name, is_private: Bool) -> Int? {
  viewer = writer.viewer
  viewer.require_role(:member)
  used = row.required(tx.one<Int>("select count(*) from {channels_in(viewer.workspace_id)}"))
  limits.check_room(used, limits.channels_per_workspace, "channels")

  id = try tx.execute_one<Int>("""
    insert into {Channels.rows()} (workspace_id, name, is_private)
    values ({viewer.workspace_id}, {name}, {is_private})
    on conflict (workspace_id, name) do nothing returning id
    """)
  if is_private { add_listing(edit tx, writer, id, viewer.person) }
  id
}

pub data Named is Json, Row { person: Text, handle: Text }

// Everyone who is or was a member.
pub fn handles(viewer: Viewer) -> Rows<Named> {
  "select person_id as person, handle from {Members.rows()} where workspace_id = {viewer.workspace_id}"
}

pub fn listed_people(viewer: Viewer, channel: OpenChannel) -> Rows<Named> {
  handles(viewer)
    .where("person in (select person_id from {Listings.rows()} where channel_id = {channel.id})")
}

// Any full member of a private channel may add to it, but it takes an admin to let a guest into a
// public one.
pub fn add_to_channel(edit tx: Tx, writer: Writer, channel: OpenChannel, handle: Str) {
  writer.viewer.require_role(if channel.is_private { :member } else { :admin })
  added = find_colleague(edit tx, writer.viewer, handle)
  if not may_read(added.role, channel.is_private, false) {
    add_listing(edit tx, writer, channel.id, added.person_id)
  }
}

fn add_listing(edit tx: Tx, writer: Writer, channel_id: Int, person: Str) {
  used = row.required(tx.one<Int>("select count(*) from {listings_in(writer.viewer.workspace_id)}"))
  added = tx.execute_and_count("""
    insert into {Listings.rows()} (channel_id, person_id) values ({channel_id}, {person})
    on conflict do nothing
    """)
  if added > 0 {
    limits.check_room(used, limits.listings_per_workspace, "places in channels")
  }
}

// Anyone may leave, and an admin who reads the channel may remove others.
pub fn remove_from_channel(edit tx: Tx, writer: Writer, channel: OpenChannel, handle: Str) {
  person = find_colleague(edit tx, writer.viewer, handle).person_id
  if person != writer.viewer.person { writer.viewer.require_role(:admin) }
  tx.must_change(
    "delete from {Listings.rows()} where channel_id = {channel.id} and person_id = {person}"
  )
}

// ## Messages

pub fn messages_in(channel: OpenChannel) -> Rows<Messages> {
  Messages.rows().where("channel_id = {channel.id}").read_only()
}

pub fn editable_messages(_: Writer, channel: OpenChannel) -> Writable<Messages, Everyone> {
  Messages.rows().restrict_to("channel_id = {channel.id}")
}

fn readable_messages(viewer: Viewer) -> Rows<Messages> {
  Messages.rows().where("channel_id in (select id from {readable_channels(viewer)})").read_only()
}

// Being mentioned doesn't show anyone a message that they couldn't read anyway.
pub fn messages_mentioning(viewer: Viewer) -> Rows<Messages> {
  readable_messages(viewer)
    .where("id in (select message_id from {Mentions.rows()} where person_id = {viewer.person})")
}

pub fn readable_mentions(viewer: Viewer) -> Rows<Mentions> {
  Mentions.rows().where("message_id in (select id from {readable_messages(viewer)})").read_only()
}

pub fn new_mentions(_: Writer, message_id: Int) -> Writable<Mentions, Everyone> {
  Mentions.rows().restrict_to("message_id = {message_id}")
}

// This counts private channels' messages too.
pub fn count_messages(edit tx: Tx, viewer: Viewer) -> Int {
  viewer.require_role(:admin)
  row.required(tx.one<Int>("""
    select count(*) from {Messages.rows()}
    where channel_id in (select id from {channels_in(viewer.workspace_id)})
    """))
}
