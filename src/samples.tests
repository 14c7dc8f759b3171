// Builds workspaces as plain values, for the tests of plans, terms and previews.
import ./merge { Plan }
import ./names { Name }
import ./roles { Role }
import ./sides { Channel, ChannelId, Member, Members, Workspace }

// Each is a person, their handle and their role.
pub fn members_of(seats: [(Str, Str, Role)]) -> Members {
  Map.of(seats, ((person, handle, role)) => (Text(person), Member { handle: Text(handle), role }))
}

// It has three messages.
pub fn channel(name: Name, listed: [Text] = [], is_private: Bool = false) -> Channel {
  Channel { name, is_private, listed: Set.of(listed), messages: 3 }
}

pub fn workspace(seats: [(Str, Str, Role)], channels: [(ChannelId, Channel)]) -> Workspace {
  Workspace { members: members_of(seats), channels: Map.of_pairs(channels) }
}

pub fn channel_names(plan: Plan) -> List<Text> {
  plan.channels.map((_, planned) => Text(planned.name))
}
