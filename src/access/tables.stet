// The tables. They're all `Shared`, and not a tenant's, because a merge gives rows a new workspace.
part of access

pub type People {}

People is tables.Shared {
  name = "person"
  fixed = ["id", "email"]
}

pub type Workspaces {}

Workspaces is tables.Shared {
  name = "workspace"
  fixed = ["name"]
}

pub Workspaces is row_ids.Table {
  Key = Int
  fn column() -> row_ids.Column { Workspaces.whole().ids_in("id") }
}

pub type Members {}

Members is tables.Shared {
  name = "member"
  fixed = ["person_id"]
}

pub type Invitations {}

Invitations is tables.Shared {
  name = "invitation"
  fixed = ["workspace_id", "email"]
}

pub type Channels {}

Channels is tables.Shared {
  name = "channel"
  fixed = ["is_private"]
}

pub Channels is row_ids.Table {
  Key = Int
  fn column() -> row_ids.Column { Channels.whole().ids_in("id") }
}

// Who has been added to which channel.
pub type Listings {}

Listings is tables.Shared {
  name = "listing"
  fixed = ["channel_id", "person_id"]
}

pub type Messages {}

Messages is tables.Shared {
  name = "message"
  fixed = ["author_id", "body", "posted_at"]
}

pub type Mentions {}
Mentions is tables.Shared { name = "mention" }

// Each is one owner's agreement to fold their workspace into another.
pub type Offers {}
Offers is tables.Shared { name = "offer" }

// What each merge did. Its `workspace_id` is where its people are now, and follows later merges.
pub type Merges {}
Merges is tables.Shared { name = "merge" }

// Who has a report of which merge. The row is deleted when they leave or are removed.
pub type MergeMembers {}
MergeMembers is tables.Shared { name = "merge_member" }

pub type MergeChannels {}
MergeChannels is tables.Shared { name = "merge_channel" }
