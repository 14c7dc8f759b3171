// What the server makes of rows that an older build saved.
import sql
import server/scenarios
import server/test_db
import ./steps { column, sign_up, with_upgrade }

with scenarios

// How many migrations that build had.
const old_migrations = 19

fn first_column(query: Sql) -> List<Text> {
  test_db.rows(query).map(row => row[0] else panic("it isn't null"))
}

// Acme and gamma have each taken one workspace in. Acme has since removed dee, and made max a
// guest.
const old_reports: Sql = """
  insert into st_member (id, name, login_name, stamp)
    select id, id, id, '' from unnest(array['dee', 'max']) id;
  insert into person select id, id || '@example.com' from st_member;
  insert into workspace (name, created_by) values ('acme', 'max'), ('gamma', 'max');
  insert into member values (1, 'dee', 'dee', 'former'), (1, 'max', 'max', 'guest'),
    (2, 'dee', 'dee', 'member'), (2, 'max', 'max', 'owner');
  insert into merge (workspace_id, host, incoming) values (1, 'acme', 'beta'), (2, 'gamma', 'dyne');
  insert into merge_member (merge_id, person_id, handle, role, listed_in)
    select workspace_id, person_id, handle, 'member', array[]::bigint[] from member
  """

test "those who stand removed lose that workspace's reports, and no others are lost" {
  with_upgrade(old_migrations, [old_reports], () => {
    expect first_column("select person_id || ' ' || merge_id from merge_member order by 1")
      == ["dee 2", "max 1", "max 2"]
  })
}

// Émile has an account, and could see the third of these. Acme has removed Åsa and Östen, and Östen
// could see his.
const old_invitations: Sql = """
  insert into st_member (id, name, login_name, stamp)
    select id, id, id, '' from unnest(array['ann', 'Émile', 'Åsa', 'Östen']) id;
  insert into person select id, id || '@example.com' from st_member;
  insert into workspace (name, created_by) values ('acme', 'ann'), ('beta', 'ann');
  insert into member values (1, 'Åsa', 'asa', 'former'), (1, 'Östen', 'osten', 'former');
  insert into invitation (workspace_id, email, role, invited_by)
    select workspace, name || '@example.com', 'member', 'ann' from (values
      (1, 'sam'), (1, 'émile'), (1, 'Émile'), (2, 'émile'), (1, 'zoË'), (1, 'zoë'), (2, 'zoë'),
      (1, 'åsa'), (2, 'åsa'), (1, 'Östen'), (1, 'ſam')) saved (workspace, name)
  """

test "saved invitations arrive, one for each address, and none undoes a removal" {
  with_upgrade(old_migrations, [old_invitations], () => {
    expect first_column(
      "select id || ' ' || split_part(email_key, '@', 1) from invitation order by invitation.id"
    ).join(", ") == "1 sam, 3 émile, 4 émile, 5 zoë, 7 zoë, 9 åsa, 10 östen, 11 ſam"
    expect column(sign_up("Zoë").get("/invitations"), "id") == ["5", "7"]
    expect column(sign_up("sam").get("/invitations"), "id") == ["1"]
  })
}
