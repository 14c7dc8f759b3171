// What both owners are shown of a merge before they agree to it. Nothing here touches the database.
import codec
import error
import json { Json }
import sha256
import ./changes { FormerSeat }
import ./limits
import ./merge { Channel, ChannelId, Member, Members, Person, Plan, Workspace, role_in }
import ./roles { Role }
import ./terms { Problem, Terms, Written }

// An offer as it stands. It has no terms until the host's owner has set some.
pub data Proposal {
  host: Text,
  incoming: Text,
  wants_review: Bool,
  terms: Terms?,
  approved_version: Text?,
}

pub fn Proposal.is_reviewed(self) -> Bool { @wants_review or @terms is not none }

// The merge that a proposal would make of two workspaces as they are now.
pub data Draft {
  proposal: Proposal,
  host: Workspace,
  incoming: Workspace,
  followed: Terms,
  problems: List<Problem>,
  plan: Plan,
}

pub fn draft(take proposal: Proposal, take host: Workspace, take incoming: Workspace) -> Draft {
  (followed, bad_choices) = (proposal.terms else Terms {}).sift(host, incoming)
  plan = merge.plan(host, incoming, followed, proposal.incoming)
  var problems = bad_choices
  if not is_within_limits(plan.merged) { problems.push(Problem { code: :full }) }
  Draft { proposal, host, incoming, followed, problems, plan }
}

fn is_within_limits(workspace: Workspace) -> Bool {
  listings = workspace.channels.map((_, channel) => channel.listed.size).sum()
  workspace.members.size <= limits.members_per_workspace
    and workspace.channels.size <= limits.channels_per_workspace
    and listings <= limits.listings_per_workspace
}

pub data Preview {
  members: List<ShownMember>,
  channels: List<ShownChannel>,
  terms: Written?,
  problems: List<Problem>,
  approved: Bool,
  version: Text,
}

pub Preview is Json { writes_null = true }

pub fn Draft.preview(self, emails: Map<Person, Text>) -> Preview {
  members = @members(emails)
  channels = @host_channels() + @incoming_channels()
  written = @proposal.terms.map(chosen => chosen.written())

  // The version is a hash of just what's shown, so it gives away nothing more.
  version = codec.hex(sha256.sha256(json.encode((members, channels, written, @problems))))
  approved = @proposal.approved_version == some(version)
  Preview { members, channels, terms: written, problems: @problems, approved, version }
}

// Fails unless an owner who was shown `version` may agree to this.
pub fn Preview.check_agreeable(self, version: Str) {
  claim succeeds == (version == @version and @problems.is_empty())

  if version != @version { fail error.conflict("The preview has changed.", code: "stale") }
  if not @problems.is_empty() { fail error.conflict("The preview has problems.", code: "problems") }
}

// ## Members

pub type Flag = renamed | returns | guest_promoted

pub data ShownMember is Json {
  person: Person,
  email: Text,
  was: List<FormerSeat>,
  handle: Text,
  role: Role,
  flags: List<Flag>,
}

fn Draft.members(self, emails: Map<Person, Text>) -> List<ShownMember> {
  var shown = @plan.merged.members.map((person, after) => {
    was = @seats(person)
    ShownMember {
      person,
      email: emails[person],
      was,
      handle: after.handle,
      role: after.role,
      flags: Flag.all.filter(flag => was.any(seat => flag.applies(seat, after))),
    }
  })

  shown.sort_by(member => member.handle[..])
  shown
}

fn Draft.seats(self, person: Str) -> List<FormerSeat> {
  var seats = List<FormerSeat>()
  if @host.members.get(person) is some(member) {
    seats.push(FormerSeat { workspace: @proposal.host, handle: member.handle, role: member.role })
  }

  if @incoming.members.get(person) is some(member) {
    seats.push(FormerSeat { workspace: @proposal.incoming, handle: member.handle, role: member.role })
  }

  seats
}

fn Flag.applies(self, seat: FormerSeat, after: Member) -> Bool {
  match self {
    :renamed => seat.handle != after.handle
    :returns => seat.role == :former and after.role != :former
    :guest_promoted => seat.role == :guest and after.role.is_at_least(:member)
  }
}

// ## Channels

// Why an incoming channel joins nothing, though the host has one of its name.
pub type Reason = chosen | name_taken | guests_differ

pub data ShownChannel {
  id: ChannelId,
  workspace: Text,
  name: Text,
  new_name: Text,
  joins: ChannelId?,
  reason: Reason?? = none,
  guests: List<Person>?? = none,
}

pub ShownChannel is Json { writes_null = true }

fn Draft.host_channels(self) -> List<ShownChannel> {
  @host.channels.filter_map((id, channel) => @show(@proposal.host, id, channel))
}

fn Draft.incoming_channels(self) -> List<ShownChannel> {
  by_name = Map.of_pairs(@host.channels.map((id, channel) => (Text(channel.name), id)))
  @incoming.channels.filter_map((id, channel) => {
    var shown = try @show(@proposal.incoming, id, channel)
    if shown.joins is none and by_name.get(channel.name) is some(namesake_id) {
      namesake = @host.channels[namesake_id]
      if @followed.names.has(id) {
        shown.reason = some(:chosen)
      } else if namesake.is_private {
        shown.reason = some(:name_taken)
      } else {
        shown.reason = some(:guests_differ)
        shown.guests = some(guests_in_just_one(namesake, channel, @plan.merged.members))
      }
    }

    shown
  })
}

// Returns none for a private channel.
fn Draft.show(self, workspace: Str, id: ChannelId, channel: Channel) -> ShownChannel? {
  if channel.is_private { return none }
  ShownChannel {
    id,
    workspace,
    name: channel.name,
    new_name: @plan.merged.channels[@plan.destination(id)].name,
    joins: @plan.joined.get(id),
  }
}

fn guests_in_just_one(ours: Channel, theirs: Channel, merged: Members) -> List<Person> {
  ours.listed.union(theirs.listed)
    .filter(person => ours.listed.has(person) != theirs.listed.has(person))
    .filter(person => role_in(merged, person) is some(:guest))
    .keys()
    .sorted()
}
