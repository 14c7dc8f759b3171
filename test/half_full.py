"""Two workspaces that each have half of every limit, for scripts to review and merge.

MESSAGES sets how many messages each has. The bulk of the rows are put in by psql.
"""
import os

from built_server import add_crowd, found_workspace, person, sql

MESSAGES = int(os.environ.get("MESSAGES", 50_000))


def fill(side):
    """Gives that workspace half of each limit, with the same handles and channel names as the other."""
    add_crowd(side, 9999)
    sql(f"""
        insert into channel (workspace_id, name, is_private)
          select {side}, 'c' || n, n > 1500 from generate_series(1, 2500) n;
        select min(id) as first from channel where workspace_id = {side} \\gset
        insert into listing select :first + 1500 + c, {person(side, "n")}
          from generate_series(0, 999) c join generate_series(1, 9999) n on n % 100 = c % 100;
        insert into listing
          select :first + 1500 + c, created_by from generate_series(0, 999, 100) c, workspace where id = {side};

        insert into message (channel_id, author_id, body, is_pinned)
          select :first + case when n % 2 = 0 then 0 else n % 2500 end, {person(side, "1 + n % 9999")},
            '@p1 ' || repeat('words ', 15), n % 1000 = 0
          from generate_series(1, {MESSAGES}) n;
        insert into mention select id, 0, 3, {person(side, 1)} from message where channel_id >= :first;
        analyze person, member, channel, listing, message, mention;
        """)


def set_up():
    """Returns the tokens of ann, bo and cy, who own acme, beta and the empty core."""
    owners = found_workspace("acme", "ann"), found_workspace("beta", "bo"), found_workspace("core", "cy")
    fill(1)
    fill(2)
    return owners
