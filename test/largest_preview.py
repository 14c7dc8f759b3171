#!/usr/bin/env python3
"""Reviews merges of two workspaces that are each at every limit. The bulk of the rows are put in by psql."""
from dataclasses import dataclass

from built_server import add_crowd, expect, found_workspace, running, sql

MEMBERS, CHANNELS, GUESTS = 20_000, 5_000, 40
HOST, INCOMING = "a" * 64, "b" * 64
OURS, THEIRS = (f"/workspaces/{own}/merge-offers/{INCOMING}" for own in [HOST, INCOMING])
FULL = {"code": "full"}


def fill(side):
    """Besides its owner it gets guests, who are in every channel, and members. Every name is the
    longest, and clashes with one of the other side's."""
    role = f"case when n <= {GUESTS} then 'guest' else 'member' end"
    add_crowd(side, MEMBERS - 1, role=role, handle="lpad(n::text, 64, 'p')")
    sql(f"""
        insert into channel (workspace_id, name, is_private)
          select {side}, lpad(n::text, 64, 'c'), false from generate_series(1, {CHANNELS}) n;
        insert into listing select channel.id, person_id from channel join member using (workspace_id)
          where workspace_id = {side} and role = 'guest';
        analyze person, member, channel, listing;
        """)


def people(side, role):
    return sql(f"select person_id from member where workspace_id = {side} and role = '{role}'").split()


@dataclass
class Owners:
    ann: str
    bo: str

    def set_terms(self, terms):
        expect(204, self.ann, "PUT", f"{OURS}/terms", terms)

    def check_told_full(self, bad_choices=0):
        preview = expect(200, self.ann, "GET", f"{OURS}/preview")
        assert (len(preview["members"]), len(preview["channels"])) == (2 * MEMBERS, 2 * CHANNELS)
        assert preview["problems"][bad_choices:] == [FULL]
        agreed = {"version": preview["version"]}
        assert expect(409, self.bo, "PUT", f"{THEIRS}/approval", agreed)["code"] == "problems"
        assert expect(409, self.ann, "POST", f"{OURS}/accept", agreed)["code"] == "problems"


def set_up():
    owners = Owners(found_workspace(HOST, "ann"), found_workspace(INCOMING, "bo"))
    fill(1)
    fill(2)
    expect(204, owners.bo, "PUT", f"/workspaces/{INCOMING}/merge-offer", {"host": HOST})
    assert expect(409, owners.ann, "POST", f"{OURS}/accept")["code"] == "full"
    return owners


def check_some_new_guests(owners, address_size):
    sql(f"update person set email = rpad(id || '@', {address_size - 4}, 'example') || '.com'")
    owners.set_terms({"roles": dict.fromkeys(people(2, "member")[:GUESTS], "guest")})
    owners.check_told_full()


def check_largest_terms(owners):
    """Each part of a preview is as long as it can be, and then most of the choices go bad."""
    ours, theirs = people(1, "member"), people(2, "member")
    handles = {person: f"{n:064}" for n, person in enumerate(theirs)}
    roles = dict.fromkeys(ours, "member") | dict.fromkeys(theirs, "guest")
    owners.set_terms({"handles": handles, "roles": roles})
    owners.check_told_full()

    sql("update member set role = 'former' where workspace_id = 1 and role = 'member'")
    sql(f"""update member set handle = lpad((n - 1)::text, 64, '0')
            from (select person_id as id, row_number() over () as n from member where role = 'former') removed
            where person_id = id""")
    owners.check_told_full(bad_choices=len(ours) + len(handles))


def check_merge_that_fits(owners):
    """Both sides have the same people, under different handles, so every channel is joined."""
    sql("""
        delete from listing where channel_id in (select id from channel where workspace_id = 2);
        delete from member where workspace_id = 2 and role <> 'owner';
        delete from member where (workspace_id, person_id) = (select 1, min(person_id) from member where role = 'former');
        update member set role = 'member' where role = 'former';
        insert into member select 2, person_id, 'b' || substr(handle, 2), role from member where workspace_id = 1 and role <> 'owner';
        insert into listing select channel.id, person_id from channel join member using (workspace_id)
          where workspace_id = 2 and role = 'guest';
        analyze member, listing;
        """)
    owners.set_terms({"roles": dict.fromkeys(people(2, "member"), "member")})
    preview = expect(200, owners.bo, "GET", f"{THEIRS}/preview")
    assert (len(preview["members"]), preview["problems"]) == (MEMBERS, [])
    agreed = {"version": preview["version"]}
    expect(204, owners.bo, "PUT", f"{THEIRS}/approval", agreed)
    expect(200, owners.ann, "POST", f"{OURS}/accept", agreed)


def main():
    with running():
        owners = set_up()
        check_some_new_guests(owners, address_size=120)
        check_some_new_guests(owners, address_size=254)
        check_largest_terms(owners)
        check_merge_that_fits(owners)


main()
