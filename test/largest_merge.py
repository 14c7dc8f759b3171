#!/usr/bin/env python3
"""Runs the built server, reviews and merges two workspaces into one that's at every limit, and reads it.

MESSAGES sets how many messages each has. The bulk of the rows are put in by psql.
"""
import os
import time
from concurrent.futures import ThreadPoolExecutor, as_completed

from built_server import OURS, THEIRS, add_crowd, call, channel_id, expect, found_workspace, person, running, sql

MESSAGES = int(os.environ.get("MESSAGES", 50_000))


def fill(side):
    """Gives that workspace half of each limit, with the same handles and channel names as the other."""
    add_crowd(side, 9999)
    sql(f"""
        insert into channel (workspace_id, name, is_private)
          select {side}, 'c' || n, n > 1500 from generate_series(1, 2500) n;
        select min(id) as first from channel where workspace_id = {side} \\gset
        insert into listing select :first + 1500 + c, {person(side, "n")}
          from generate_series(0, 999) c join generate_series(1, 9999) n on n % 100 = c % 100;
        insert into listing
          select :first + 1500 + c, created_by from generate_series(0, 999, 100) c, workspace where id = {side};

        insert into message (channel_id, author_id, body, is_pinned)
          select :first + case when n % 2 = 0 then 0 else n % 2500 end, {person(side, "1 + n % 9999")},
            '@p1 ' || repeat('words ', 15), n % 1000 = 0
          from generate_series(1, {MESSAGES}) n;
        insert into mention select id, 0, 3, {person(side, 1)} from message where channel_id >= :first;
        analyze person, member, channel, listing, message, mention;
        """)


def while_posting(ann, bo, send):
    """Returns what `send` does. Posts in both workspaces have to go on meanwhile."""
    posts = [(ann, "acme"), (bo, "beta")]
    posts = [(token, f"/workspaces/{name}/channels/{channel_id(name, 'c2')}/messages") for token, name in posts]
    began, slowest = time.monotonic(), 0
    with ThreadPoolExecutor() as pool:
        sending = pool.submit(send)
        while not sending.done():
            for token, path in posts:
                posted_at = time.monotonic()
                assert call(token, "POST", path, {"text": "meanwhile"})[0] == 201
                slowest = max(slowest, time.monotonic() - posted_at)
            time.sleep(0.05)
    print(f"{slowest:7.3f} s  the slowest post meanwhile")
    assert time.monotonic() - began < 10
    return sending.result()


def check_review(ann, bo):
    expect(204, bo, "PUT", "/workspaces/beta/merge-offer", {"host": "acme", "review": True})
    preview = while_posting(ann, bo, lambda: expect(200, ann, "GET", f"{OURS}/preview"))
    assert (len(preview["members"]), len(preview["channels"]), preview["problems"]) == (20_000, 3_000, [])

    # More previews than the server has database connections mustn't take them all.
    with ThreadPoolExecutor(20) as pool:
        flood = [pool.submit(call, ann, "GET", f"{OURS}/preview") for _ in range(20)]
        next(as_completed(flood))
        expect(200, bo, "GET", "/workspaces")
        assert sum(request.done() for request in flood) < 4
        assert all(request.result()[0] == 503 or request.result() == (200, preview) for request in flood)

    # The longest name for everyone who can be given one, and for each channel that isn't joined.
    people = [member["person"] for member in preview["members"] if member["was"][0]["workspace"] == "beta"]
    channels = [str(channel["id"]) for channel in preview["channels"] if channel["workspace"] == "beta"]
    into = int(channel_id("acme", "c1"))
    terms = {
        "handles": {person: f"{n:064}" for n, person in enumerate(people)},
        "names": {channel: f"{n:064}" for n, channel in enumerate(channels[:750])},
        "joins": dict.fromkeys(channels[750:], into),
        "roles": {member["person"]: "member" for member in preview["members"] if member["role"] == "member"},
    }

    # As guests, beta's staff would need 15 million places, and each would keep 1,500 namesakes apart.
    guests = {person: "guest" for person in people if person in terms["roles"]}
    expect(204, ann, "PUT", f"{OURS}/terms", {"roles": guests})
    preview = while_posting(ann, bo, lambda: expect(200, bo, "GET", f"{THEIRS}/preview"))
    assert preview["problems"] == [{"code": "full"}]
    assert [len(channel["guests"]) for channel in preview["channels"][1500:]] == [200_000 // 1500] * 1500
    assert expect(409, ann, "POST", f"{OURS}/accept", {"version": preview["version"]})["code"] == "problems"

    while_posting(ann, bo, lambda: expect(204, ann, "PUT", f"{OURS}/terms", terms))
    preview = expect(200, bo, "GET", f"{THEIRS}/preview")
    assert (preview["terms"], preview["problems"]) == (terms, [])
    while_posting(ann, bo, lambda: expect(204, bo, "PUT", f"{THEIRS}/approval", {"version": preview["version"]}))

    # With one member more, the merged workspace would be over its limit.
    sql("""insert into member select workspace.id, person.id, 'cy', 'guest' from workspace, person
           where name = 'beta' and email = 'cy@example.com'""")
    preview = expect(200, ann, "GET", f"{OURS}/preview")
    assert preview["problems"] == [{"code": "full"}]
    assert expect(409, ann, "POST", f"{OURS}/accept", {"version": preview["version"]})["code"] == "problems"
    sql("delete from member where handle = 'cy' and role = 'guest'")


def check_merge(ann, bo, cy, each_side):
    accept = f"{OURS}/accept"
    expect(204, bo, "PUT", "/workspaces/beta/merge-offer", {"host": "acme"})

    # One more place in a channel would put the merged workspace over its limit. That refusal comes
    # ahead of the one for promoting a guest.
    extra = f"/workspaces/beta/channels/{channel_id('beta', 'c1501')}/members/p1"
    expect(204, bo, "PUT", extra)
    assert expect(409, ann, "POST", accept)["code"] == "full"
    add_crowd(2, 1, crowd=1, role="'guest'", handle="'visitor'")
    assert expect(409, ann, "POST", accept)["code"] == "full"
    expect(204, bo, "DELETE", extra)
    assert expect(409, ann, "POST", accept)["code"] == "needs_version"
    sql("delete from member where handle = 'visitor'")

    expect(204, ann, "PUT", f"{OURS}/terms", {})
    agreed = {"version": expect(200, bo, "GET", f"{THEIRS}/preview")["version"]}
    expect(204, bo, "PUT", f"{THEIRS}/approval", agreed)

    ours = f"/workspaces/acme/channels/{channel_id('acme', 'c1')}/messages"
    with ThreadPoolExecutor() as pool:
        merging = pool.submit(expect, 200, ann, "POST", accept, agreed)
        while sql("select count(*) from pg_locks where locktype = 'advisory' and mode = 'ExclusiveLock'"
                  " and database = (select oid from pg_database where datname = current_database())"
                  " and classid = 1 and objsubid = 2 and granted") != "2":
            assert not merging.done(), merging.result()

        # Meanwhile its writes and ann's sign-outs are turned away, and reads and other workspaces go on.
        assert expect(503, ann, "POST", ours, {"text": "now?"})["code"] == "merging"
        assert expect(503, ann, "POST", accept)["code"] == "merging"
        with ThreadPoolExecutor(100) as impatient:
            assert set(impatient.map(lambda _: call(ann, "DELETE", "/session")[0], range(100))) == {503}
        expect(200, ann, "GET", ours)
        expect(201, cy, "POST", "/workspaces/core/channels", {"name": "general", "is_private": False})
        merged = merging.result()

    assert merged["messages"] == {"host": each_side, "incoming": each_side, "merged": 2 * each_side}
    assert expect(200, bo, "GET", ours)["items"][0]["text"].startswith("@p1-beta words")
    assert len(expect(200, bo, "GET", f"/merges/{merged['id']}")["channels"]) == 1510


def check_full_workspace(ann, cy, each_side):
    acme = "/workspaces/acme"
    general = f"{acme}/channels/{channel_id('acme', 'c1')}"
    private = f"{acme}/channels/{channel_id('acme', 'c1501')}"
    assert expect(200, ann, "GET", f"{acme}/message-count") == {"messages": 2 * each_side}
    for path in [f"{acme}/members", f"{acme}/channels", f"{private}/members", f"{general}/pins"]:
        assert expect(200, ann, "GET", path)["items"]

    # A full page of messages that each have a thousand mentions.
    text = "@ann " + " ".join(f"@p{n % 9 + 1}" for n in range(999))
    for _ in range(49):
        assert call(ann, "POST", f"{general}/messages", {"text": text})[0] == 201
    expect(201, ann, "POST", f"{general}/messages", {"text": text})
    for path in [f"{general}/messages", f"{acme}/mentions"]:
        assert [message["text"] for message in expect(200, ann, "GET", path)["items"]] == [text] * 50

    # Full pages of the longest messages without white space. The first has the most mentions that fit.
    sql("update member set handle = 'a' where handle = 'p10'")
    for text, count in [("@a/" * 1333, 1333), ("👋@p1" * 1000, 1000), ("@" * 4000, 0), ("a.b/" + ",@a" * 1332, 0)]:
        for _ in range(50):
            assert call(ann, "POST", f"{general}/messages", {"text": text})[0] == 201
        page = expect(200, ann, "GET", f"{general}/messages")["items"]
        assert [(message["text"], len(message["mentions"])) for message in page] == [(text, count)] * 50

    assert expect(409, ann, "PUT", f"{private}/members/p1")["code"] == "full"
    invited = expect(201, ann, "POST", f"{acme}/invitations", {"email": "cy@example.com", "role": "guest"})
    assert expect(409, cy, "POST", f"/invitations/{invited['id']}/accept", {"handle": "cy"})["code"] == "full"
    sql("""insert into channel (workspace_id, name, is_private)
           select id, 'more' || n, false from workspace, generate_series(1, 1499) n where name = 'acme'""")
    expect(201, ann, "POST", f"{acme}/channels", {"name": "last", "is_private": False})
    assert expect(409, ann, "POST", f"{acme}/channels", {"name": "over", "is_private": False})["code"] == "full"
    expect(204, ann, "DELETE", f"{acme}/members/p1-beta")
    expect(204, ann, "DELETE", "/session")
    expect(401, ann, "GET", "/workspaces")


def check_new_guests(guests, channels):
    """Brings in guests whose new places are just at the limit. It reuses the people that `fill` made."""
    host, incoming = f"host{guests}", f"incoming{guests}"
    di, ed = found_workspace(host, f"di{guests}"), found_workspace(incoming, f"ed{guests}")
    add_crowd(sql(f"select id from workspace where name = '{incoming}'"), guests + 1, crowd=2)
    sql(f"""
        insert into channel (workspace_id, name, is_private)
          select id, 'c' || n, false from workspace, generate_series(1, {channels}) n
          where name in ('{host}', '{incoming}');
        """)
    ours, theirs = (f"/workspaces/{own}/merge-offers/{incoming}" for own in [host, incoming])
    expect(204, ed, "PUT", f"/workspaces/{incoming}/merge-offer", {"host": host})
    members = expect(200, di, "GET", f"{ours}/preview")["members"]
    people = [member["person"] for member in members if member["role"] == "member"]
    expect(204, di, "PUT", f"{ours}/terms", {"roles": dict.fromkeys(people, "guest")})
    assert expect(200, ed, "GET", f"{theirs}/preview")["problems"] == [{"code": "full"}]

    expect(204, di, "PUT", f"{ours}/terms", {"roles": dict.fromkeys(people[1:], "guest")})
    preview = expect(200, ed, "GET", f"{theirs}/preview")
    assert [channel["guests"] for channel in preview["channels"][channels:]] == [sorted(people[1:])] * channels
    expect(204, ed, "PUT", f"{theirs}/approval", {"version": preview["version"]})
    expect(200, di, "POST", f"{ours}/accept", {"version": preview["version"]})
    assert sql(f"""select count(*) from listing join channel on channel.id = channel_id
                   join workspace on workspace.id = workspace_id where workspace.name = '{host}'""") == "200000"


def check_joins_with_new_guests():
    """Joins 5,000 channels to one whose 19,998 guests are all the incoming workspace's members."""
    di, ed = found_workspace("hall", "di"), found_workspace("rooms", "ed")
    hall, rooms = (sql(f"select id from workspace where name = '{name}'") for name in ["hall", "rooms"])
    add_crowd(hall, 19_998, role="'guest'")
    add_crowd(rooms, 19_998, crowd=hall)
    sql(f"""
        insert into channel (workspace_id, name, is_private) values ({hall}, 'all', false) returning id as target \\gset
        insert into listing select :target, person_id from member where workspace_id = {hall} and role = 'guest';
        insert into channel (workspace_id, name, is_private) select {rooms}, 'c' || n, false from generate_series(1, 5000) n;
        """)
    offer = "/workspaces/hall/merge-offers/rooms"
    expect(204, ed, "PUT", "/workspaces/rooms/merge-offer", {"host": "hall"})
    preview = expect(200, di, "GET", f"{offer}/preview")
    into, *channels = [channel["id"] for channel in preview["channels"]]
    roles = {member["person"]: "guest" for member in preview["members"] if member["role"] == "member"}
    expect(204, di, "PUT", f"{offer}/terms", {"roles": roles, "joins": dict.fromkeys(channels, into)})
    preview = expect(200, di, "GET", f"{offer}/preview")
    assert ([channel["joins"] for channel in preview["channels"][1:]], preview["problems"]) == ([into] * 5000, [])


def main():
    with running():
        ann, bo, cy = found_workspace("acme", "ann"), found_workspace("beta", "bo"), found_workspace("core", "cy")
        fill(1)
        fill(2)
        check_review(ann, bo)
        each_side = MESSAGES + int(sql("select count(*) from message where body = 'meanwhile'")) // 2
        check_merge(ann, bo, cy, each_side)
        check_full_workspace(ann, cy, each_side)
        check_new_guests(guests=80, channels=2500)
        check_new_guests(guests=8000, channels=25)
        check_joins_with_new_guests()


main()
