// Who is calling, and which rows they may reach. A statement takes each table from one of these
// functions, so a handler can't forget the rule.
//
// The tables are all `Shared`, and not a tenant's, because a merge gives rows a new workspace.
import sql
import server/auth
import server/tables

pub type People {}

People is tables.Shared {
  name = "person"
  fixed = ["id", "email"]
}

pub fn own_person(me: auth.Owner) -> sql.Writable<People, sql.Everyone> {
  People.rows().restrict_to("id = {me.id}")
}
