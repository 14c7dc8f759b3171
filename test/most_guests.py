#!/usr/bin/env python3
"""Brings in as many people as guests as the limits allow. Each case has the database to itself."""
from built_server import OURS, THEIRS, add_crowd, expect, found_workspace, running, scratch_database, sql


def offer_beta():
    ann, bo = found_workspace("acme", "ann"), found_workspace("beta", "bo")
    expect(204, bo, "PUT", "/workspaces/beta/merge-offer", {"host": "acme"})
    return ann, bo


def full_members(preview):
    return [member["person"] for member in preview["members"] if member["role"] == "member"]


def check_most_places(guests, channels):
    """Their new places are just at the limit, and one guest more would pass it."""
    with scratch_database(), running():
        ann, bo = offer_beta()
        add_crowd(2, guests + 1)
        sql(f"""insert into channel (workspace_id, name, is_private)
                select id, 'c' || n, false from workspace, generate_series(1, {channels}) n""")
        people = full_members(expect(200, ann, "GET", f"{OURS}/preview"))
        expect(204, ann, "PUT", f"{OURS}/terms", {"roles": dict.fromkeys(people, "guest")})
        assert expect(200, bo, "GET", f"{THEIRS}/preview")["problems"] == [{"code": "full"}]

        expect(204, ann, "PUT", f"{OURS}/terms", {"roles": dict.fromkeys(people[1:], "guest")})
        preview = expect(200, bo, "GET", f"{THEIRS}/preview")
        assert [channel["guests"] for channel in preview["channels"][channels:]] == [sorted(people[1:])] * channels
        expect(204, bo, "PUT", f"{THEIRS}/approval", {"version": preview["version"]})
        expect(200, ann, "POST", f"{OURS}/accept", {"version": preview["version"]})
        assert sql("select count(*) from listing join channel on id = channel_id where workspace_id = 1") == "200000"


def check_most_joins():
    """Joins 5,000 channels to one whose 19,998 guests are all the incoming workspace's members."""
    with scratch_database(), running():
        ann, bo = offer_beta()
        add_crowd(1, 19_998, role="'guest'")
        add_crowd(2, 19_998, crowd=1)
        sql("""
            insert into channel (workspace_id, name, is_private) values (1, 'all', false);
            insert into listing select 1, person_id from member where role = 'guest';
            insert into channel (workspace_id, name, is_private) select 2, 'c' || n, false from generate_series(1, 5000) n;
            """)
        preview = expect(200, ann, "GET", f"{OURS}/preview")
        into, *channels = [channel["id"] for channel in preview["channels"]]
        terms = {"roles": dict.fromkeys(full_members(preview), "guest"), "joins": dict.fromkeys(channels, into)}
        expect(204, ann, "PUT", f"{OURS}/terms", terms)
        preview = expect(200, ann, "GET", f"{OURS}/preview")
        assert ([channel["joins"] for channel in preview["channels"][1:]], preview["problems"]) == ([into] * 5000, [])


check_most_places(guests=80, channels=2500)
check_most_places(guests=8000, channels=25)
check_most_joins()
