#!/usr/bin/env python3
"""Merges two workspaces into one that's at every limit, while other requests are answered."""
from concurrent.futures import ThreadPoolExecutor

from built_server import OURS, THEIRS, add_crowd, call, channel_id, expect, running, sql
from half_full import MESSAGES, set_up

ACCEPT = f"{OURS}/accept"


def check_refusals(ann, bo):
    """One more place in a channel would put the merged workspace over its limit. That refusal comes
    ahead of the one for promoting a guest. Both are undone afterward."""
    extra = f"/workspaces/beta/channels/{channel_id('beta', 'c1501')}/members/p1"
    expect(204, bo, "PUT", extra)
    assert expect(409, ann, "POST", ACCEPT)["code"] == "full"
    add_crowd(2, 1, crowd=1, role="'guest'", handle="'visitor'")
    assert expect(409, ann, "POST", ACCEPT)["code"] == "full"
    expect(204, bo, "DELETE", extra)
    assert expect(409, ann, "POST", ACCEPT)["code"] == "needs_version"
    sql("delete from member where handle = 'visitor'")


def check_merge(ann, bo, cy):
    expect(204, ann, "PUT", f"{OURS}/terms", {})
    agreed = {"version": expect(200, bo, "GET", f"{THEIRS}/preview")["version"]}
    expect(204, bo, "PUT", f"{THEIRS}/approval", agreed)

    ours = f"/workspaces/acme/channels/{channel_id('acme', 'c1')}/messages"
    with ThreadPoolExecutor() as pool:
        merging = pool.submit(expect, 200, ann, "POST", ACCEPT, agreed)
        while sql("select count(*) from pg_locks where locktype = 'advisory' and mode = 'ExclusiveLock'"
                  " and database = (select oid from pg_database where datname = current_database())"
                  " and classid = 1 and objsubid = 2 and granted") != "2":
            assert not merging.done(), merging.result()

        # Meanwhile its writes and ann's sign-outs are turned away, and reads and other workspaces go on.
        assert expect(503, ann, "POST", ours, {"text": "now?"})["code"] == "merging"
        assert expect(503, ann, "POST", ACCEPT)["code"] == "merging"
        with ThreadPoolExecutor(100) as impatient:
            assert set(impatient.map(lambda _: call(ann, "DELETE", "/session")[0], range(100))) == {503}
        expect(200, ann, "GET", ours)
        expect(201, cy, "POST", "/workspaces/core/channels", {"name": "general", "is_private": False})
        merged = merging.result()

    assert merged["messages"] == {"host": MESSAGES, "incoming": MESSAGES, "merged": 2 * MESSAGES}
    assert expect(200, bo, "GET", ours)["items"][0]["text"].startswith("@p1-beta words")
    assert len(expect(200, bo, "GET", f"/merges/{merged['id']}")["channels"]) == 1510
    expect(204, ann, "DELETE", "/session")
    expect(401, ann, "GET", "/workspaces")


def main():
    with running():
        ann, bo, cy = set_up()
        expect(204, bo, "PUT", "/workspaces/beta/merge-offer", {"host": "acme"})
        check_refusals(ann, bo)
        check_merge(ann, bo, cy)


main()
