// Reads a workspace from the database for a merge or a preview, and saves a merge's plan.
import sql { Row }
import server/db { Tx }
import ./access { Agreement, Review }
import ./merge { Plan }
import ./names { Name }
import ./roles { Role }
import ./sides { Channel, ChannelId, Member, Workspace }

data MemberRow is Row { workspace_id: Int, person_id: Text, handle: Name, role: Role }
data ChannelRow is Row { id: Int, name: Name, is_private: Bool, listed: Set<Text> }
data ListingRow is Row { channel_id: Int, person_id: Text }
data CountRow is Row { id: Int, messages: Int }

// A handler calls this before it loads a workspace. It has Postgres use the indexes for all the
// rest of the transaction, the saving included. Otherwise, if its statistics say that a few
// channels have nearly all of a table's rows, it would scan that whole table once for each channel.
pub fn avoid_table_scans(edit tx: Tx) {
  _ = tx.one<Text>("select set_config('enable_seqscan', 'off', true)")
}

pub fn load(edit tx: Tx, agreement: Agreement, id: Int) -> Workspace {
  var workspace = load_without_messages(edit tx, agreement.review(), id)
  counts = tx.all<CountRow>("""
    select id, (select count(*) from {agreement.messages()} where channel_id = channel.id) as messages
    from {agreement.channels()} where workspace_id = {id}
    """)
  for row in counts { workspace.channels[row.id].messages = row.messages }
  workspace
}

// The workspace isn't locked, so someone may be removed after its channels are read and before its
// members are. They've lost those channels by then.
pub fn load_for_review(edit tx: Tx, review: Review, id: Int) -> Workspace {
  var workspace = load_without_messages(edit tx, review, id)
  removed = workspace.members.filter((_, member) => member.role == :former)
  for _, edit channel in workspace.channels {
    channel.listed.retain(person => not removed.has(person))
  }

  workspace
}

fn load_without_messages(edit tx: Tx, review: Review, id: Int) -> Workspace {
  // The order decides who gets which new name, so it's fixed.
  channels = tx.all<ChannelRow>("""
    select id, name, is_private,
      array(select person_id from {review.listings()} where channel_id = channel.id) as listed
    from {review.channels()} where workspace_id = {id} order by id
    """)
  members =
    tx.all<MemberRow>("select * from {review.members()} where workspace_id = {id} order by handle")

  Workspace {
    members: Map.of(
      members,
      row => (copy row.person_id, Member { handle: row.handle, role: row.role }),
    ),
    channels: Map.of(channels, row => {
      (
        row.id,
        Channel { name: row.name, is_private: row.is_private, listed: row.listed, messages: 0 },
      )
    }),
  }
}

// The plan is proved, but these statements aren't. So the result is read back, and unless it's just
// what was planned, the panic rolls the transaction back.
pub fn save(edit tx: Tx, agreement: Agreement, incoming: Workspace, plan: Plan) {
  expected = planned_digests(digests(edit tx, agreement), plan)
  move_members(edit tx, agreement, incoming, plan)
  for id, _ in incoming.channels {
    if plan.joined.get(id) is some(into) {
      join_channel(edit tx, agreement, id, into)
    } else {
      tx.must_change("""
        update {agreement.channels()}
        set workspace_id = {agreement.host_id}, name = {plan.channels[id].name} where id = {id}
        """)
    }
  }

  add_guests(edit tx, agreement, plan)

  if load(edit tx, agreement, agreement.host_id) != plan.outcome() {
    panic("the merged workspace isn't the one that was planned")
  }

  left = load(edit tx, agreement, agreement.incoming_id)
  if not left.members.is_empty() or not left.channels.is_empty() {
    panic("something was left in the incoming workspace")
  }

  if digests(edit tx, agreement) != expected {
    panic("a channel doesn't have just the messages that were planned")
  }
}

// For each channel that has messages, the XOR of their hashes, since there may be too many to load.
// A hash covers a message's id, pin, author and text. Its mentions are kept by that id.
type Digests = Map<ChannelId, u64>

data DigestRow is Row { channel_id: Int, digest: Int }

fn digests(edit tx: Tx, agreement: Agreement) -> Digests {
  rows = tx.all<DigestRow>("""
    select channel_id,
      bit_xor(hashtextextended(body, hashtextextended(author_id, 2 * id + is_pinned::int))) as digest
    from {agreement.messages()} group by channel_id
    """)
  Map.of(rows, row => (row.channel_id, u64.wrap(row.digest)))
}

fn planned_digests(before: Digests, plan: Plan) -> Digests {
  var after = Digests()
  for id, digest in before { after.get_or_insert(plan.destination(id), 0) ^= digest }
  after
}

fn move_members(edit tx: Tx, agreement: Agreement, incoming: Workspace, plan: Plan) {
  rows = incoming.members.map((person, _) => {
    after = plan.members[person]
    MemberRow {
      workspace_id: agreement.host_id,
      person_id: person,
      handle: after.handle,
      role: after.role,
    }
  })

  tx.execute("delete from {agreement.members()} where workspace_id = {agreement.incoming_id}")
  _ = tx.insert_all(
    agreement.members(),
    rows,
    on_conflict: "(workspace_id, person_id) do update set role = excluded.role",
  )
}

// Someone whom an earlier merge promoted may still have a place from when they were a guest.
fn add_guests(edit tx: Tx, agreement: Agreement, plan: Plan) {
  rows = plan.adds_guests_to.keys()
    .flat_map(channel_id => plan.guests.brought_in.map(person_id => ListingRow {
      channel_id,
      person_id,
    }))

  _ = tx.insert_all(agreement.listings(), rows, on_conflict: "do nothing")
}

// A message keeps its id, so its pin and its mentions go with it, and the two histories interleave
// in the order that they were written.
fn join_channel(edit tx: Tx, agreement: Agreement, id: Int, into: Int) {
  tx.execute("update {agreement.messages()} set channel_id = {into} where channel_id = {id}")
  tx.execute("delete from {agreement.listings()} where channel_id = {id}")
  tx.must_change("delete from {agreement.channels()} where id = {id}")
}
