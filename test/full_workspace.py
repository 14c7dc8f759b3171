#!/usr/bin/env python3
"""Uses a workspace that a merge has brought to its limits."""
import half_full
from built_server import OURS, call, channel_id, expect, running, sql

ACME = "/workspaces/acme"


def channel(name):
    return f"{ACME}/channels/{channel_id('acme', name)}"


def check_lists(ann):
    assert expect(200, ann, "GET", f"{ACME}/message-count") == {"messages": 2 * half_full.MESSAGES}
    for path in [f"{ACME}/members", f"{ACME}/channels", f"{channel('c1501')}/members", f"{channel('c1')}/pins"]:
        assert expect(200, ann, "GET", path)["items"]


def check_fullest_pages(ann):
    general = channel("c1")

    # A full page of messages that each have a thousand mentions.
    text = "@ann " + " ".join(f"@p{n % 9 + 1}" for n in range(999))
    for _ in range(49):
        assert call(ann, "POST", f"{general}/messages", {"text": text})[0] == 201
    expect(201, ann, "POST", f"{general}/messages", {"text": text})
    for path in [f"{general}/messages", f"{ACME}/mentions"]:
        assert [message["text"] for message in expect(200, ann, "GET", path)["items"]] == [text] * 50

    # Full pages of the longest messages without white space. The first has the most mentions that fit.
    sql("update member set handle = 'a' where handle = 'p10'")
    for text, count in [("@a/" * 1333, 1333), ("👋@p1" * 1000, 1000), ("@" * 4000, 0), ("a.b/" + ",@a" * 1332, 0)]:
        for _ in range(50):
            assert call(ann, "POST", f"{general}/messages", {"text": text})[0] == 201
        page = expect(200, ann, "GET", f"{general}/messages")["items"]
        assert [(message["text"], len(message["mentions"])) for message in page] == [(text, count)] * 50


def check_limits(ann, cy):
    assert expect(409, ann, "PUT", f"{channel('c1501')}/members/p1")["code"] == "full"
    invited = expect(201, ann, "POST", f"{ACME}/invitations", {"email": "cy@example.com", "role": "guest"})
    assert expect(409, cy, "POST", f"/invitations/{invited['id']}/accept", {"handle": "cy"})["code"] == "full"
    sql("""insert into channel (workspace_id, name, is_private)
           select id, 'more' || n, false from workspace, generate_series(1, 1499) n where name = 'acme'""")
    expect(201, ann, "POST", f"{ACME}/channels", {"name": "last", "is_private": False})
    assert expect(409, ann, "POST", f"{ACME}/channels", {"name": "over", "is_private": False})["code"] == "full"
    expect(204, ann, "DELETE", f"{ACME}/members/p1-beta")


def main():
    with running():
        ann, bo, cy = half_full.set_up()
        expect(204, bo, "PUT", "/workspaces/beta/merge-offer", {"host": "acme"})
        expect(200, ann, "POST", f"{OURS}/accept")
        check_lists(ann)
        check_fullest_pages(ann)
        check_limits(ann, cy)


main()
