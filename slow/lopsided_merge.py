#!/usr/bin/env python3
"""Times a merge of a million messages that are all in one channel a side, against one with a message more in each.

It takes over a minute, so the gate doesn't run it. From an empty folder:

    PROGRAM=$PROJECT/tmp/main URL=http://127.0.0.1:8080 $PROJECT/kit/bin/with-database $PROJECT/slow/lopsided_merge.py
"""
import os
import sys
import time
from pathlib import Path

sys.path.append(str(Path(__file__).resolve().parent.parent / "test"))
from built_server import OURS, add_crowd, expect, found_workspace, person, running, scratch_database, sql

CHANNELS, MESSAGES = int(os.environ.get("CHANNELS", 1000)), int(os.environ.get("MESSAGES", 500_000))


def time_merge(in_every_channel):
    with scratch_database(), running():
        ann, bo = found_workspace("acme", "ann"), found_workspace("beta", "bo")
        for side in [1, 2]:
            add_crowd(side, 200)
        sql(f"""
            insert into channel (workspace_id, name, is_private)
              select side, 'c' || n, false from generate_series(1, 2) side, generate_series(1, {CHANNELS}) n order by side, n;
            insert into message (channel_id, author_id, body)
              select 1 + n % 2 * {CHANNELS}, {person("1 + n % 2", "1 + n / 2 % 200")}, repeat('words ', 15)
              from generate_series(1, {2 * MESSAGES}) n;
            insert into message (channel_id, author_id, body)
              select id, {person("workspace_id", 1)}, 'one more' from channel, generate_series(1, {in_every_channel});
            vacuum analyze person, workspace, member, channel, listing, message, mention;
            """)
        expect(204, bo, "PUT", "/workspaces/beta/merge-offer", {"host": "acme"})
        began = time.monotonic()
        merged = expect(200, ann, "POST", f"{OURS}/accept")
        assert merged["messages"]["merged"] == 2 * (MESSAGES + in_every_channel * CHANNELS)
        return time.monotonic() - began


lopsided, usual = time_merge(in_every_channel=0), time_merge(in_every_channel=1)
assert lopsided <= 2 * usual, f"it took {lopsided:.0f} s, against {usual:.0f} s"
