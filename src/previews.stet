// What both owners are shown of a merge before they agree to it. Nothing here touches the database.
import codec
import error
import json { Json }
import sha256
import ./limits
import ./merge { Plan }
import ./names { Name }
import ./reports { FormerSeat }
import ./roles { ChosenRole, Role }
import ./sides { Channel, ChannelId, Member, Person, Workspace, role_in }
import ./terms { Problem, Terms, Written, has_choices_of }

// An offer as it stands. It has no terms until the host's owner has set some.
pub data Proposal {
  host: Text,
  incoming: Text,
  wants_review: Bool,
  terms: Terms?,
  approved_version: Text?,
}

pub fn Proposal.is_reviewed(self) -> Bool { @wants_review or @terms is not none }

// The merge that a proposal would make of two workspaces as they are now.
pub data Draft {
  proposal: Proposal,
  host: Workspace,
  incoming: Workspace,
  followed: Terms,
  problems: List<Problem>,
  plan: Plan,
}

pub fn draft(take proposal: Proposal, take host: Workspace, take incoming: Workspace) -> Draft {
  claim identical(result.proposal, old proposal)

  // The plan follows only choices that were made, and all of them unless there's a problem.
  claim identical(
    result.plan,
    merge.plan(result.host, result.incoming, result.followed, result.proposal.incoming),
  )
  claim has_choices_of(result.proposal.terms else Terms {}, result.followed)
  claim if result.problems.is_empty() {
    has_choices_of(result.followed, result.proposal.terms else Terms {})
  }

  (followed, bad_choices) = (proposal.terms else Terms {}).sift(host, incoming)
  plan = merge.plan(host, incoming, followed, proposal.incoming)
  var problems = bad_choices
  if not is_within_limits(plan) { problems.push(Problem { code: :full }) }
  Draft { proposal, host, incoming, followed, problems, plan }
}

fn is_within_limits(plan: Plan) -> Bool {
  plan.members.size <= limits.members_per_workspace
    and plan.channels.size <= limits.channels_per_workspace
    and plan.place_count() <= limits.listings_per_workspace
}

pub data Preview {
  members: List<ShownMember>,
  channels: List<ShownChannel>,
  terms: Written?,
  problems: List<Problem>,
  approved: Bool,
  version: Text,
}

pub Preview is Json { writes_null = true }

pub fn Draft.preview(self, emails: Map<Person, Text>) -> Preview {
  claim shows_members(result.members, @plan)
  claim every shown in result.members { warns_of(shown, @host) and warns_of(shown, @incoming) }
  claim every shown in result.channels {
    is_shown_right(shown, @host, @plan) or is_shown_right(shown, @incoming, @plan)
  }

  claim shows_public(result.channels, @host) and shows_public(result.channels, @incoming)
  claim result.problems == @problems
  claim result.approved == (@proposal.approved_version == some(result.version))

  members = @members(emails)
  channels = @host_channels() + @incoming_channels()
  written = @proposal.terms.map(chosen => chosen.written())
  version = version_of(members, channels, written, @problems)
  approved = @proposal.approved_version == some(version)
  Preview { members, channels, terms: written, problems: @problems, approved, version }
}

// ## The version

// It's a hash of just what's shown, so it gives away nothing more. An approval is saved as a
// version, so changing what's hashed would make those of an earlier build stale.
fn version_of(
  members: [ShownMember],
  channels: [ShownChannel],
  terms: Written?,
  problems: [Problem],
) -> Text {
  content = json.encode((members, channels, terms.map(written => as_hashed(written)), problems))
  codec.hex(sha256.sha256(content))
}

// Terms once had no `roles`, so it's left out unless one is chosen.
data HashedTerms is Json {
  handles: Map<Person, Name>,
  names: Map<Text, Name>,
  joins: Map<Text, ChannelId>,
  roles: Map<Person, ChosenRole>? = none,
}

fn as_hashed(terms: Written) -> HashedTerms {
  Written { handles, names, joins, roles } = terms
  HashedTerms { handles, names, joins, roles: if roles.is_empty() { none } else { roles } }
}

// Fails unless an owner who was shown `version` may agree to this.
pub fn Preview.check_agreeable(self, version: Str) {
  claim succeeds == (version == @version and @problems.is_empty())

  if version != @version {
    fail error.conflict("The preview has changed.", code: "stale")
  }

  if not @problems.is_empty() {
    fail error.conflict("The preview has problems.", code: "problems")
  }
}

// ## Members

pub type Flag = renamed | returns | guest_promoted

pub data ShownMember is Json {
  person: Person,
  email: Text,
  was: List<FormerSeat>,
  handle: Text,
  role: Role,
  flags: List<Flag>,
}

// Everyone is shown, with the handle and the role that they're planned to have.
spec fn shows_members(members: [ShownMember], plan: Plan) -> Bool {
  (every shown in members {
    plan.members.get(shown.person) is some(planned)
      and shown.handle == planned.handle
      and shown.role == planned.role
  })
    and every person, _ in plan.members {
      any shown in members { shown.person == person }
    }
}

// They're flagged if that side removed them and they'll be in, or if they're its guest and will be
// more.
spec fn warns_of(shown: ShownMember, side: Workspace) -> Bool {
  match role_in(side.members, shown.person) {
    some(:former) => shown.role == :former or shown.flags.has(:returns)
    some(:guest) => shown.role is :former | :guest or shown.flags.has(:guest_promoted)
    else => true
  }
}

fn Draft.members(self, emails: Map<Person, Text>) -> List<ShownMember> {
  claim shows_members(result, @plan)
  claim every shown in result { warns_of(shown, @host) and warns_of(shown, @incoming) }

  var shown = @plan.members.map((person, after) => {
    was = @seats(person)
    ShownMember {
      person,
      email: emails[person],
      was,
      handle: after.handle,
      role: after.role,
      flags: Flag.all.filter(flag => was.any(seat => flag.applies(seat, after))),
    }
  })

  shown.sort_by(member => member.handle[..])
  shown
}

fn Draft.seats(self, person: Str) -> List<FormerSeat> {
  var seats = List<FormerSeat>()
  if @host.members.get(person) is some(member) {
    seats.push(FormerSeat { workspace: @proposal.host, handle: member.handle, role: member.role })
  }

  if @incoming.members.get(person) is some(member) {
    seats.push(FormerSeat {
      workspace: @proposal.incoming,
      handle: member.handle,
      role: member.role,
    })
  }

  seats
}

fn Flag.applies(self, seat: FormerSeat, after: Member) -> Bool {
  match self {
    :renamed => seat.handle != after.handle
    :returns => seat.role == :former and after.role != :former
    :guest_promoted => seat.role == :guest and after.role.is_at_least(:member)
  }
}

// Whether the preview would flag anyone `returns` or `guest_promoted`.
pub fn Draft.promotes_or_readmits(self) -> Bool {
  @plan.members.any((person, after) => {
    @seats(person)
      .any(seat => Flag.returns.applies(seat, after) or Flag.guest_promoted.applies(seat, after))
  })
}

// ## Channels

// Why an incoming channel joins nothing, though the host has one of its name.
pub type Reason = chosen | name_taken | guests_differ

pub data ShownChannel {
  id: ChannelId,
  workspace: Text,
  name: Text,
  new_name: Text,
  joins: ChannelId?,
  reason: Reason?? = none,
  guests: List<Person>?? = none,
}

pub ShownChannel is Json { writes_null = true }

// It's a public channel of that side, with the name and the join that it's planned to have.
spec fn is_shown_right(shown: ShownChannel, side: Workspace, plan: Plan) -> Bool {
  side.channels.get(shown.id) is some(channel)
    and not channel.is_private
    and shown.name == channel.name
    and shown.joins == plan.joined.get(shown.id)
    and plan.channels.get(shown.joins else shown.id) is some(planned)
    and shown.new_name == planned.name
}

spec fn shows_public(channels: [ShownChannel], side: Workspace) -> Bool {
  every id, channel in side.channels {
    channel.is_private or any shown in channels { shown.id == id }
  }
}

fn Draft.host_channels(self) -> List<ShownChannel> {
  claim every shown in result { is_shown_right(shown, @host, @plan) }
  claim shows_public(result, @host)

  @host.channels.filter_map((id, channel) => @show(@proposal.host, id, channel))
}

fn Draft.incoming_channels(self) -> List<ShownChannel> {
  claim every shown in result { is_shown_right(shown, @incoming, @plan) }
  claim shows_public(result, @incoming)

  by_name = Map.of_pairs(@host.channels.map((id, channel) => (Text(channel.name), id)))
  brought_in = @brought_in_to_show(by_name)
  @incoming.channels.filter_map((id, channel) => {
    var shown = try @show(@proposal.incoming, id, channel)
    if shown.joins is none and by_name.get(channel.name) is some(namesake_id) {
      namesake = @host.channels[namesake_id]
      if @followed.names.has(id) {
        shown.reason = some(:chosen)
      } else if namesake.is_private {
        shown.reason = some(:name_taken)
      } else {
        shown.reason = some(:guests_differ)
        shown.guests = some(@plan.guests.in_just_one(namesake, channel, brought_in))
      }
    }

    shown
  })
}

// Returns none for a private channel.
fn Draft.show(self, workspace: Str, id: ChannelId, channel: Channel) -> ShownChannel? {
  if channel.is_private { return none }
  ShownChannel {
    id,
    workspace,
    name: channel.name,
    new_name: @plan.channels[@plan.destination(id)].name,
    joins: @plan.joined.get(id),
  }
}

// Those who are brought in as guests are shown for every namesake that's kept apart. Some are left
// out if that alone would pass the limit on places, since it could take gigabytes.
fn Draft.brought_in_to_show(self, host_names: Map<Text, ChannelId>) -> Set<Person> {
  namesakes = @plan.adds_guests_to.count(id => host_names.has(@incoming.channels[id].name))
  Set.of(
    @plan.guests.brought_in.keys().first_items(limits.listings_per_workspace / max(namesakes, 1))
  )
}
