// A report tells a member what a merge changed for them. A merge records one row for each member
// and one for each channel, and a report is worked out from those when it's asked for.
import error
import json { Json }
import sql { Row }
import server/db { Page, Tx }
import server/http { SignedIn }
import server/owned
import server/row
import server/verbs { Verbs }
import ./access { Agreement }
import ./merge { Plan }
import ./roles { Role, may_read }
import ./sides { Workspace, role_in }

pub fn add_routes(edit router: http.Router<Text>) {
  router.query("GET /merges", list)
  router.query("GET /merges/:id", report)
}

// ## Recording

data MemberRecord is Row {
  merge_id: Int,
  person_id: Text,
  handle: Text,
  role: Role,
  host_role: Role?,
  incoming_handle: Text?,
  incoming_role: Role?,
  listed_in: List<Int>,  // on either side before the merge, or by it
}

// A channel of the merged workspace. If it's from both sides, it was joined, and it has one of
// these for each incoming channel that joined it.
data ChannelRecord is Row {
  merge_id: Int,
  id: Int,
  name: Text,
  is_private: Bool,
  is_from_host: Bool,
  incoming_id: Int?,
  incoming_name: Text?,
}

// Returns the merge's id.
pub fn record(
  edit tx: Tx,
  agreement: Agreement,
  host: Workspace,
  incoming: Workspace,
  plan: Plan,
) -> Int {
  tables = agreement.start_record(edit tx)
  _ = tx.insert_all(tables.members, member_records(tables.id, host, incoming, plan))
  _ = tx.insert_all(tables.channels, channel_records(tables.id, host, incoming, plan))
  tables.id
}

fn member_records(
  merge_id: Int,
  host: Workspace,
  incoming: Workspace,
  plan: Plan,
) -> List<MemberRecord> {
  // It has each person's own new handle and role, and lists them in no channel that they weren't
  // in, unless the plan adds them.
  claim every saved in result {
    plan.members.get(saved.person_id) is some(member)
      and saved.handle == member.handle
      and saved.role == member.role
  }

  claim every saved in result {
    every id in saved.listed_in {
      is_listed(host, saved.person_id, id)
        or is_listed(incoming, saved.person_id, id)
        or (plan.guests.brought_in.has(saved.person_id) and plan.adds_guests_to.has(id))
    }
  }

  var listed_in = Map<Text, List<Int>>()
  note_listings(edit listed_in, host)
  note_listings(edit listed_in, incoming)
  added_to = plan.adds_guests_to.keys()
  plan.members.filter_map((person, member) => {
    if member.role == :former { return none }
    before = listed_in.get(person) else []
    MemberRecord {
      merge_id,
      person_id: person,
      handle: member.handle,
      role: member.role,
      host_role: role_in(host.members, person),
      incoming_handle: incoming.members.get(person)?.handle,
      incoming_role: role_in(incoming.members, person),
      listed_in: if plan.guests.brought_in.has(person) { before + added_to } else { before },
    }
  })
}

spec fn is_listed(side: Workspace, person: Text, id: Int) -> Bool {
  side.channels.get(id) is some(channel) and channel.listed.has(person)
}

spec fn adds_only_listings(
  before: Map<Text, List<Int>>,
  after: Map<Text, List<Int>>,
  side: Workspace,
) -> Bool {
  every person, ids in after {
    every id in ids {
      is_listed(side, person, id) or (before.get(person) is some(earlier) and earlier.has(id))
    }
  }
}

fn note_listings(edit listed_in: Map<Text, List<Int>>, side: Workspace) {
  claim adds_only_listings(old listed_in, listed_in, side)

  for id, channel in side.channels {
    invariant adds_only_listings(old listed_in, listed_in, side)

    for person in channel.listed {
      invariant adds_only_listings(old listed_in, listed_in, side)

      listed_in.get_or_insert(person, []).push(id)
    }
  }
}

fn channel_records(
  merge_id: Int,
  host: Workspace,
  incoming: Workspace,
  plan: Plan,
) -> List<ChannelRecord> {
  // A private channel is never recorded as a public one, which every full member would be told of.
  claim every saved in result {
    plan.channels.get(saved.id) is some(channel)
      and saved.is_private == channel.is_private
      and saved.name == channel.name
  }

  var sources = Map<Int, List<Int?>>()
  for id, _ in incoming.channels { sources.get_or_insert(plan.destination(id), []).push(id) }

  var records = List<ChannelRecord>()
  for id, channel in plan.channels {
    for source in sources.get(id) else [none] {
      records.push(ChannelRecord {
        merge_id,
        id,
        name: channel.name,
        is_private: channel.is_private,
        is_from_host: host.channels.has(id),
        incoming_id: source,
        incoming_name: source.map(old_id => Text(incoming.channels[old_id].name)),
      })
    }
  }

  records
}

// ## Reporting

data Merge is Json, Row { id: Int, host: Text, incoming: Text, merged_at: Moment }

fn list(caller: SignedIn<Text>, edit tx: Tx, paging: owned.Wanted<200>) -> Page<Merge> {
  tx.page<Merge>(access.own_merges(caller.owner()), "id desc", paging.page())
}

pub data FormerSeat is Json { workspace: Text, handle: Text, role: Role }
data FormerChannel is Json { workspace: Text, id: Int, name: Text }
type Outcome = unchanged | renamed | joined | gained

// `was` has those of the channels that it was made from which the member could read.
data ChannelChange is Json {
  id: Int,
  name: Text,
  is_private: Bool,
  change: Outcome,
  was: List<FormerChannel>,
}

data Report is Json {
  merge: Merge,
  handle: Text,
  role: Role,
  was: List<FormerSeat>,
  channels: List<ChannelChange>,
}

fn report(caller: SignedIn<Text>, edit tx: Tx, id: Int) -> Report {
  me = caller.owner()
  found = error.found(tx.find<Merge>(access.own_merges(me), id))
  member = row.required(
    tx.one<MemberRecord>("select * from {access.own_merge_members(me)} where merge_id = {id}")
  )
  channels = tx.all<ChannelRecord>(
    "select * from {access.channels_of_own_merges(me)} where merge_id = {id} order by name, incoming_id"
  )

  listed_in = Set.of(member.listed_in)
  Report {
    merge: found,
    handle: member.handle,
    role: member.role,
    was: former_seats(found, member),
    channels: channels
      .chunks_by(channel => channel.id)
      .filter_map(records => describe(found, member, listed_in, records[0], records)),
  }
}

fn former_seats(names: Merge, member: MemberRecord) -> List<FormerSeat> {
  var seats = List<FormerSeat>()
  if member.host_role is some(role) {
    seats.push(FormerSeat { workspace: names.host, handle: member.handle, role })
  }

  if member.incoming_role is some(role) and member.incoming_handle is some(handle) {
    seats.push(FormerSeat { workspace: names.incoming, handle, role })
  }

  seats
}

// Returns none for a channel that the member couldn't read after the merge. `records` is all of
// that channel's.
fn describe(
  names: Merge,
  member: MemberRecord,
  listed_in: Set<Int>,
  channel: ChannelRecord,
  records: [ChannelRecord],
) -> ChannelChange? {
  // A report never gives away so much as the name of someone else's channel.
  claim if (channel.is_private or member.role == :guest) and not listed_in.has(channel.id) {
    result is none
  }

  ChannelRecord { id, name, is_private, .. } = channel
  if not may_read(member.role, is_private, listed_in.has(id)) { return none }

  var was = List<FormerChannel>()
  if channel.is_from_host and may_read(member.host_role, is_private, listed_in.has(id)) {
    was.push(FormerChannel { workspace: names.host, id, name })
  }

  for source in records {
    if source.incoming_id is some(old_id)
        and source.incoming_name is some(old_name)
        and may_read(member.incoming_role, is_private, listed_in.has(old_id)) {
      was.push(FormerChannel { workspace: names.incoming, id: old_id, name: old_name })
    }
  }

  ChannelChange { id, name, is_private, change: outcome(channel, was), was }
}

fn outcome(channel: ChannelRecord, was: [FormerChannel]) -> Outcome {
  before = was.first() else return :gained
  if channel.is_from_host and channel.incoming_id is not none { return :joined }
  if before.name == channel.name { :unchanged } else { :renamed }
}
