#!/usr/bin/env python3
"""Reviews a merge that would be at every limit, while other requests have to go on."""
import time
from concurrent.futures import ThreadPoolExecutor, as_completed

import half_full
from built_server import OURS, THEIRS, add_crowd, call, channel_id, expect, running


def while_posting(ann, bo, send):
    """Returns what `send` does. Posts in both workspaces have to go on meanwhile."""
    posts = [(ann, "acme"), (bo, "beta")]
    posts = [(token, f"/workspaces/{name}/channels/{channel_id(name, 'c2')}/messages") for token, name in posts]
    began, slowest = time.monotonic(), 0
    with ThreadPoolExecutor() as pool:
        sending = pool.submit(send)
        while not sending.done():
            for token, path in posts:
                posted_at = time.monotonic()
                assert call(token, "POST", path, {"text": "meanwhile"})[0] == 201
                slowest = max(slowest, time.monotonic() - posted_at)
            time.sleep(0.05)
    print(f"{slowest:7.3f} s  the slowest post meanwhile")
    assert time.monotonic() - began < 10
    return sending.result()


def check_previews(ann, bo):
    preview = while_posting(ann, bo, lambda: expect(200, ann, "GET", f"{OURS}/preview"))
    assert (len(preview["members"]), len(preview["channels"]), preview["problems"]) == (20_000, 3_000, [])

    # More previews than the server has database connections mustn't take them all.
    with ThreadPoolExecutor(20) as pool:
        flood = [pool.submit(call, ann, "GET", f"{OURS}/preview") for _ in range(20)]
        next(as_completed(flood))
        expect(200, bo, "GET", "/workspaces")
        assert sum(request.done() for request in flood) < 4
        assert all(request.result()[0] == 503 or request.result() == (200, preview) for request in flood)
    return preview


def from_beta(preview):
    return [member for member in preview["members"] if member["was"][0]["workspace"] == "beta"]


def check_everyone_as_a_guest(ann, bo, usual):
    """As guests, beta's staff would need 15 million places, and each would keep 1,500 namesakes apart."""
    guests = {member["person"]: "guest" for member in from_beta(usual) if member["role"] == "member"}
    expect(204, ann, "PUT", f"{OURS}/terms", {"roles": guests})
    preview = while_posting(ann, bo, lambda: expect(200, bo, "GET", f"{THEIRS}/preview"))
    assert preview["problems"] == [{"code": "full"}]
    assert [len(channel["guests"]) for channel in preview["channels"][1500:]] == [200_000 // 1500] * 1500
    assert expect(409, ann, "POST", f"{OURS}/accept", {"version": preview["version"]})["code"] == "problems"


def check_largest_terms(ann, bo, usual):
    """They have the longest name for everyone who can be given one, and for each channel that isn't joined."""
    channels = [str(channel["id"]) for channel in usual["channels"] if channel["workspace"] == "beta"]
    terms = {
        "handles": {member["person"]: f"{n:064}" for n, member in enumerate(from_beta(usual))},
        "names": {channel: f"{n:064}" for n, channel in enumerate(channels[:750])},
        "joins": dict.fromkeys(channels[750:], int(channel_id("acme", "c1"))),
        "roles": {member["person"]: "member" for member in usual["members"] if member["role"] == "member"},
    }
    while_posting(ann, bo, lambda: expect(204, ann, "PUT", f"{OURS}/terms", terms))
    preview = expect(200, bo, "GET", f"{THEIRS}/preview")
    assert (preview["terms"], preview["problems"]) == (terms, [])
    while_posting(ann, bo, lambda: expect(204, bo, "PUT", f"{THEIRS}/approval", {"version": preview["version"]}))

    # With one member more, the merged workspace would be over its limit.
    add_crowd(2, 1, crowd=3, role="'guest'", handle="'visitor'")
    preview = expect(200, ann, "GET", f"{OURS}/preview")
    assert preview["problems"] == [{"code": "full"}]
    assert expect(409, ann, "POST", f"{OURS}/accept", {"version": preview["version"]})["code"] == "problems"


def main():
    with running():
        ann, bo, _ = half_full.set_up()
        expect(204, bo, "PUT", "/workspaces/beta/merge-offer", {"host": "acme", "review": True})
        usual = check_previews(ann, bo)
        check_everyone_as_a_guest(ann, bo, usual)
        check_largest_terms(ann, bo, usual)


main()
