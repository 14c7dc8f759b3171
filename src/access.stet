// Who is calling, and which rows they may reach. A statement takes each table from one of these
// functions, so a handler can't forget the rule.
//
// This file has the kinds of caller. The rest is in access/, as parts of this one module, so that
// the tables and the locks stay private to it.
part access/tables, access/locks

// The rows that each kind of caller may reach.
part access/workspaces, access/channels, access/offers, access/merges

// Work on several tables, which no handler is given.
part access/role_changes, access/upgrade

import error
import json { Json }
import sql { Everyone, Fragment, Row, Rows, Writable }
import server/auth
import server/db { Tx }
import server/http { SignedIn }
import server/rate
import server/repeats
import server/row
import server/row_ids
import server/tables
import server/verbs
import ./addresses
import ./limits
import ./names { Name }
import ./roles { Role, may_read }
import ./terms { Terms }

data InWorkspace { workspace: Text }
data WriteTo { workspace: Text, request: http.Request }
data Write { request: http.Request }

// Anyone who's signed in, for a write that has no workspace in its path.
pub check Newcomer { pub readonly me: auth.Owner }

pub Newcomer is verbs.Caller<Text> {
  checks = []
  fn admit(take by: SignedIn<Text>, given: Write, edit tx: Tx) -> Newcomer {
    refuse_key_of_merge(edit tx, by.id, given.request)
    Newcomer { me: by.owner() }
  }
}

// A member who only reads.
pub check Viewer {
  pub readonly workspace_id: Int,
  pub readonly person: Text,
  pub readonly role: Role,
}

pub Viewer is verbs.Caller<Text> {
  checks = ["member"]
  may_write = false
  fn admit(take by: SignedIn<Text>, given: InWorkspace, edit tx: Tx) -> Viewer {
    find_viewer(edit tx, by.id, given.workspace)
  }
}

// A member who holds the workspace's lock until the commit. Its writes take turns, so whatever one
// has checked is still true when it's saved.
pub check Writer { pub readonly viewer: Viewer }

const write_rate = rate.Rate { name: "writes", n: 10, per: 1s, burst: 1_000 }

pub Writer is verbs.Caller<Text> {
  checks = ["member"]

  fn enter(by: SignedIn<Text>, _request: http.Request) { rate.enforce(write_rate, by.id) }

  // It looks before it locks, so that a stranger can't hold a workspace up, and again afterward,
  // since the caller may have been removed during the wait.
  fn admit(take by: SignedIn<Text>, given: WriteTo, edit tx: Tx) -> Writer {
    refuse_key_of_merge(edit tx, by.id, given.request)
    lock_workspace(edit tx, find_viewer(edit tx, by.id, given.workspace).workspace_id)
    Writer { viewer: find_viewer(edit tx, by.id, given.workspace) }
  }
}

// An owner who holds no lock yet, because a merge or a review has to take two.
pub check Owner { pub readonly viewer: Viewer, workspace: Text }

pub Owner is verbs.Caller<Text> {
  checks = ["member", "owner"]

  fn enter(by: SignedIn<Text>, _request: http.Request) { rate.enforce(write_rate, by.id) }

  fn admit(take by: SignedIn<Text>, given: WriteTo, edit tx: Tx) -> Owner {
    refuse_key_of_merge(edit tx, by.id, given.request)
    viewer = find_viewer(edit tx, by.id, given.workspace)
    viewer.require_role(:owner)
    Owner { viewer, workspace: given.workspace }
  }
}

data Seat is Row { workspace_id: Int, role: Role }

// Anyone who isn't in the path's workspace gets 404, as if it didn't exist.
fn find_viewer(edit tx: Tx, person: Str, workspace: Str) -> Viewer {
  seat = error.found(tx.one<Seat>("""
    select workspace_id, role from {Members.rows()}
    where person_id = {person} and role <> 'former'
      and workspace_id = (select id from {Workspaces.rows()} where name = {workspace})
    """))
  Viewer { workspace_id: seat.workspace_id, person, role: seat.role }
}

fn Viewer.require_role(self, least: Role) {
  if not @role.is_at_least(least) { fail error.forbidden() }
}

// An admin or the owner may give, or take away, a role that's below their own.
pub fn Writer.require_above(self, role: Role) {
  @viewer.require_role(:admin)
  if role.is_at_least(@viewer.role) { fail error.forbidden() }
}
