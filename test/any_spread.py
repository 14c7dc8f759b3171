#!/usr/bin/env python3
"""However messages and places are spread over the channels, a preview and a merge read each only a few times.

Postgres chooses its plans by its statistics, so each case has the database to itself. It counts rows
and not seconds, since other scripts run beside it.
"""
import time

from built_server import OURS, add_crowd, expect, found_workspace, person, running, scratch_database, sql

CHANNELS, PEOPLE, MESSAGES = 300, 4000, 12_000

# A merge goes over a table about six times. Once for each channel would be hundreds.
MAX_READS_PER_ROW = 40


def rows_read():
    # A connection reports its counts as it ends.
    while sql("""select count(*) from pg_stat_activity where datname = current_database()
                 and backend_type = 'client backend' and pid <> pg_backend_pid()""") != "0":
        time.sleep(0.05)
    return [int(sql(f"select seq_tup_read + idx_tup_fetch from pg_stat_user_tables where relname = '{table}'"))
            for table in ["message", "listing"]]


def fill(busy_channels, statistics):
    """The two sides write in turn, each to its first few channels."""
    def rows(count):
        return f"""(select (side - 1) * {CHANNELS} + 1 + n % busy, {person(1, f'1 + n % {PEOPLE}')}
                    from generate_series(1, {count}) n, unnest(array{busy_channels}) with ordinality sides (busy, side)
                    where busy > 0 order by n, side) spread"""

    # Stale statistics know of another company's channels but not of these, and miss the last messages.
    analyze = {
        "fresh": "vacuum analyze member, channel, listing, message",
        "stale": "analyze member, listing, message",
        "missing": "",
    }
    for side in [1, 2]:
        add_crowd(side, PEOPLE, crowd=1)
    sql(f"""
        insert into workspace (name, created_by) select 'core', min(id) from person;
        insert into channel select -n, 3, 'c' || n, false from generate_series(1, 3) n;
        analyze channel;
        alter table channel set (autovacuum_enabled = false);
        alter table message set (autovacuum_enabled = false);
        alter table listing set (autovacuum_enabled = false);
        insert into channel (workspace_id, name, is_private)
          select side, 'c' || n, false from generate_series(1, 2) side, generate_series(1, {CHANNELS}) n order by side, n;
        insert into listing select * from {rows(PEOPLE)};
        insert into message (channel_id, author_id, body) select *, 'words' from {rows(MESSAGES)};
        {analyze[statistics]};
        insert into message (channel_id, author_id, body)
          select id, {person(1, 1)}, 'later' from channel where id > 0 and {statistics == "stale"};
        """)


def check(busy_channels, statistics):
    with scratch_database():
        with running():
            ann, bo = found_workspace("acme", "ann"), found_workspace("beta", "bo")
            fill(busy_channels, statistics)
            sizes = [int(sql(f"select count(*) from {table}")) for table in ["message", "listing"]]
            expect(204, bo, "PUT", "/workspaces/beta/merge-offer", {"host": "acme"})
            version = expect(200, ann, "GET", f"{OURS}/preview")["version"]
            assert expect(200, ann, "POST", f"{OURS}/accept", {"version": version})["messages"]["merged"] == sizes[0]

        per_row = [read // size for read, size in zip(rows_read(), sizes)]
    return f"{busy_channels} busy channels, {statistics} statistics: reads of a message and a place", per_row


spreads = [[1, 1], [0, 1], [1, 0], [2, 2], [0, 2], [0, 3], [0, 5], [0, 6], [0, 10], [5, 5], [CHANNELS, CHANNELS]]
results = [check(spread, "fresh") for spread in spreads]
results += [check(spread, statistics) for spread in [[1, 1], [0, 5]] for statistics in ["stale", "missing"]]
for case, per_row in results:
    print(case, per_row)
assert all(max(per_row) <= MAX_READS_PER_ROW for _, per_row in results)
