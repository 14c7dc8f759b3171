// A merge reads back what it has saved. Each trigger here stands for a bug in the statements that
// save it, which has to be caught and leave both workspaces as they were.
import sim
import sql
import server/scenarios
import server/test_db
import ./steps {
  accept_offer, channel_names, create_channel, found_workspace, offer, post, with_server_after,
}

with scenarios

fn stored_rows() -> List<List<Text?>> {
  test_db.rows("""
    select member::text from member union all select channel::text from channel
      union all select listing::text from listing union all select message::text from message
      union all select mention::text from mention union all select offer::text from offer
      union all select merge::text from merge
    order by 1
    """)
}

// Channels 1 and 2 are joined, and 3 is private. They have messages 1, 2 and 3, and 4 is in 2 too.
fn expect_rolled_back(bug: Sql) {
  sim.allow_panics(1)
  with_server_after([bug], () => {
    (ann, bo) = (found_workspace("acme", "ann"), found_workspace("beta", "bo"))
    _ = post(ann, "acme", create_channel(ann, "acme", "general"), "ours")
    general = create_channel(bo, "beta", "general")
    pinned = post(bo, "beta", general, "ask @bo")
    _ = post(bo, "beta", create_channel(bo, "beta", "leads", true), "our lowest price")
    _ = post(bo, "beta", general, "lunch?")
    expect bo.put("/workspaces/beta/channels/{general}/pins/{pinned}", "").status() == 204
    expect offer(bo, "beta", "acme").status() == 204

    (before, since) = (stored_rows(), scenarios.checkpoint())
    expect accept_offer(ann, "acme", "beta").status() == 500
    expect since.was_logged("was stopped by a panic")
    expect stored_rows() == before
    expect channel_names(ann, "acme") == ["general"]
    expect channel_names(bo, "beta") == ["general", "leads"]
  })
}

test "a merge that would give a private channel another reader is rolled back" {
  expect_rolled_back("""
    create function bug() returns trigger language plpgsql as $$ begin
      insert into listing select new.id, id from person on conflict do nothing;
      return new;
    end $$;
    create trigger bug after update on channel for each row execute function bug()
    """)
}

test "a merge in which a private message changes places with a public one is rolled back" {
  expect_rolled_back("""
    create function bug() returns trigger language plpgsql as $$ begin
      update message set channel_id = case id when 1 then 3 else 1 end where id in (1, 3);
      return new;
    end $$;
    create trigger bug after update on channel for each row execute function bug()
    """)
}

test "a merge that would move a pin to another message is rolled back" {
  expect_rolled_back("""
    create function bug() returns trigger language plpgsql as $$ begin
      new.is_pinned = not new.is_pinned;
      return new;
    end $$;
    create trigger bug before update of channel_id on message for each row execute function bug()
    """)
}

test "a merge that would change a message's text is rolled back" {
  expect_rolled_back("""
    create function bug() returns trigger language plpgsql as $$ begin
      new.body = replace(new.body, 'lunch', 'tea');
      return new;
    end $$;
    create trigger bug before update of channel_id on message for each row execute function bug()
    """)
}

test "a merge that would give a message another author is rolled back" {
  expect_rolled_back("""
    create function bug() returns trigger language plpgsql as $$ begin
      new.author_id = (select author_id from message where id = 1);
      return new;
    end $$;
    create trigger bug before update of channel_id on message for each row execute function bug()
    """)
}

test "a merge that would leave someone in the incoming workspace is rolled back" {
  expect_rolled_back("""
    create function bug() returns trigger language plpgsql as $$ begin return null; end $$;
    create trigger bug before delete on member for each row execute function bug()
    """)
}
