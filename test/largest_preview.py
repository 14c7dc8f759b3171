#!/usr/bin/env python3
"""Reviews a merge of two workspaces that are each at every limit. The bulk of the rows are put in by psql."""
from built_server import expect, found_workspace, running, scratch_database, sql

MEMBERS, CHANNELS, GUESTS = 20_000, 5_000, 40


def fill(side, address_size):
    """Besides its owner it gets guests, who are in every channel, and members."""
    sql(f"""
        create temp table staff as select n, 'm' || md5('{side} ' || n) as id from generate_series(1, {MEMBERS - 1}) n;
        insert into st_member (id, name, login_name, stamp) select id, id, id, '' from staff;
        insert into person select id, rpad(id || '@', {address_size - 4}, 'example.') || '.com' from staff;
        insert into member select {side}, id, 'p' || n, case when n <= {GUESTS} then 'guest' else 'member' end from staff;
        insert into channel (workspace_id, name, is_private) select {side}, 'c' || n, false from generate_series(1, {CHANNELS}) n;
        insert into listing select channel.id, staff.id from channel, staff where workspace_id = {side} and n <= {GUESTS};
        analyze person, member, channel, listing;
        """)


def check_told_full(address_size):
    ann, bo = found_workspace("acme", "ann"), found_workspace("beta", "bo")
    fill(1, address_size)
    fill(2, address_size)
    ours, theirs = (f"/workspaces/{own}/merge-offers/beta" for own in ["acme", "beta"])
    expect(204, bo, "PUT", "/workspaces/beta/merge-offer", {"host": "acme"})
    staff = sql("select person_id from member where workspace_id = 2 and role = 'member'").split()
    expect(204, ann, "PUT", f"{ours}/terms", {"roles": dict.fromkeys(staff[:GUESTS], "guest")})

    preview = expect(200, ann, "GET", f"{ours}/preview")
    assert (len(preview["members"]), preview["problems"]) == (2 * MEMBERS, [{"code": "full"}])
    agreed = {"version": preview["version"]}
    assert expect(409, bo, "PUT", f"{theirs}/approval", agreed)["code"] == "problems"
    assert expect(409, ann, "POST", f"{ours}/accept", agreed)["code"] == "problems"


for size in [120, 254]:
    with scratch_database(), running():
        check_told_full(size)
