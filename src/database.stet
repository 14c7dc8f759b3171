// The tables.
import server/db
import server/idempotency_sql
import server/jobs_sql
import server/members_sql
import server/session_sql

pub type Migrations {}

// At startup the server runs any of these that it hasn't run before. To change a table, add a step
// at the end, and never edit one that has run.
pub Migrations is db.Schema {
  steps = [
    db.app_id("b380b7ab0ff98feb"),
    members_sql.create_table,
    session_sql.create_table,
    idempotency_sql.create_table,
    jobs_sql.create_calls_table,
    members_sql.create_email_code_table,
    db.step(
      "create_person",
      "create table person (id text primary key references st_member, email text not null unique)",
    ),
  ]
}
