// What the database refuses by itself, whichever statement tries it. The plan's proofs also rely on
// each side having distinct handles and channel names.
import sql
import server/db
import server/scenarios
import server/test_db
import ./steps { create_channel, found_workspace, hire, post, with_server }

with scenarios

fn is_refused(statement: sql.Statement) -> Bool {
  with db.Pool = db.new_pool(), db.Db = test_db.of_scene() {
    _ = db.execute(statement) catch _ { return true }
  }

  false
}

// Each refusal is beside a statement much like it that's accepted, so it isn't for a mistake in the
// SQL.
test "the database refuses a shared handle, address or channel name, and a second owner" {
  with_server(() => {
    ann = found_workspace("acme", "ann")
    _ = hire(ann, "acme", "sam")
    _ = (create_channel(ann, "acme", "general"), create_channel(ann, "acme", "leads", true))

    expect is_refused("update member set handle = 'ann' where handle = 'sam'")
    expect is_refused("update member set role = 'owner' where handle = 'sam'")
    expect not is_refused("update member set role = 'admin', handle = 'sammy' where handle = 'sam'")

    expect is_refused("update person set email = 'ann@example.com' where email like 'sam@%'")
    expect not is_refused("update person set email = 'al@example.com' where email like 'sam@%'")

    expect is_refused("update channel set name = 'general' where is_private")
    expect not is_refused("update channel set name = 'random' where is_private")
  })
}

test "the database refuses to lose a message or a mention" {
  with_server(() => {
    ann = found_workspace("acme", "ann")
    general = create_channel(ann, "acme", "general")
    (plain, mentioning) = (post(ann, "acme", general, "hi"), post(ann, "acme", general, "@ann"))

    expect is_refused("delete from message where id = {plain}")
    expect not is_refused("delete from message where id = 0")
    expect is_refused("delete from mention where message_id = {mentioning}")
    expect not is_refused("delete from mention where message_id = {plain}")
  })
}
