// Workspaces, and who is in them.
import error
import json { Json }
import server/db { Page, Tx }
import server/http { Created, SignedIn }
import server/owned
import server/verbs { Verbs }
import ./access { DirectoryEntry, Newcomer, OwnWorkspace, Viewer, Writer }
import ./names { Name }
import ./roles { Role }

pub fn add_routes(edit router: http.Router<Text>) {
  router.change("POST /workspaces", create)
  router.query("GET /workspaces", list_own)
  router.query("GET /workspaces/:workspace/members", list_members)
  router.change("PUT /workspaces/:workspace/members/:handle/role", set_role)
  router.change("DELETE /workspaces/:workspace/members/:handle", remove_member)
}

type Paging = owned.Wanted<200>

data NewWorkspace is Json { name: Name, handle: Name }

fn create(caller: Newcomer, edit tx: Tx, new: NewWorkspace) -> Created<OwnWorkspace> {
  id = access.create_workspace(edit tx, caller.me, new.name, new.handle)
    else fail error.conflict(code: "name_taken")
  Created(error.found(tx.find<OwnWorkspace>(access.own_workspaces(caller.me), id)))
}

fn list_own(caller: SignedIn<Text>, edit tx: Tx, paging: Paging) -> Page<OwnWorkspace> {
  tx.page<OwnWorkspace>(access.own_workspaces(caller.owner()), "name", paging.page())
}

fn list_members(viewer: Viewer, edit tx: Tx, paging: Paging) -> Page<DirectoryEntry> {
  tx.page<DirectoryEntry>(access.directory(viewer), "handle", paging.page())
}

data NewRole is Json { role: Role }

fn set_role(writer: Writer, edit tx: Tx, handle: Str, new: NewRole) {
  access.set_role(edit tx, writer, handle, new.role)
}

fn remove_member(writer: Writer, edit tx: Tx, handle: Str) {
  access.set_role(edit tx, writer, handle, :former)
}
