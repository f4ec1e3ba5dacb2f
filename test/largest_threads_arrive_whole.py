#!/usr/bin/env python3
"""Runs the largest inputs through the built server: a very deep thread that arrives upside down, a
very wide one, and the longest line. Then kills the server, and reads them again. Last, it turns the
deep one into a loop.

COMMENTS sets each thread's size. 80000 of the longest ids nearly fill a site's default quota.
"""
import os, time
from harness import Client, deliver, ids_of, original, server

COUNT = int(os.environ.get("COMMENTS", 40_000))
CONNECTIONS = 50
LONG_SITE = "s" * 253
SITES = ["blog", "deep", LONG_SITE]
WIDE_IDS = [f"{LONG_SITE}/{i:0256}" for i in range(COUNT)]


def all_wants(site):
    client, ids = Client(site), []
    while True:
        page = client.ask(type="wants", after=ids[-1] if ids else None)
        ids += ids_of(page["wants"])
        if not page["more"]:
            return ids


def timed(label, work):
    began = time.monotonic()
    result = work()
    print(f"{label}: {time.monotonic() - began:.2f} s")
    return result


def check_threads():
    theme = Client("theme")
    deep = timed("read the deep thread", lambda: theme.thread("deep/0"))
    assert [(entry["id"], entry["depth"]) for entry in deep] == [(f"deep/{i}", i) for i in range(COUNT)]
    status = timed("climb it", lambda: theme.ask(type="status", id=f"deep/{COUNT - 1}"))
    assert status == {"type": "placed", "post": "deep/0", "depth": COUNT - 1}

    wide = timed("read the wide thread", lambda: theme.thread("blog/1"))
    assert ids_of(wide) == ["blog/1"] + WIDE_IDS
    assert wide[0]["body"] == "\x01" * 32_768 and wide[0]["author"] == "\x02" * 256

    below = timed("read the deep branch", lambda: theme.thread("deep/1", "branch"))
    assert below == [{**entry, "depth": entry["depth"] - 1} for entry in deep[1:]]
    last = timed("read its last reply's", lambda: theme.thread(deep[-1]["id"], "branch"))
    assert last == [{**deep[-1], "depth": 0}]
    assert timed("read the wide branch", lambda: theme.thread("blog/1", "branch")) == wide


with server(SITES):
    # The odd replies come first, so each of them is parked and wants its parent.
    chain = [original(f"deep/{i}", f"deep/{i - 1}" if i else None, "Hi") for i in range(COUNT)]
    timed("deliver half of the deep thread", lambda: deliver("deep", chain[1::2][::-1], CONNECTIONS))
    wanted = timed("list the wants", lambda: all_wants("deep"))
    assert wanted == sorted(reply["parent"] for reply in chain[1::2])
    timed("deliver the rest", lambda: deliver("deep", chain[::2][::-1], CONNECTIONS))
    assert all_wants("deep") == []

    # These are the longest ids, and JSON takes six bytes for each byte of the post's text.
    replies = [original(id, "blog/1", "Hi") for id in WIDE_IDS]
    timed("deliver the wide thread", lambda: deliver(LONG_SITE, replies, CONNECTIONS))
    deliver("blog", [original("blog/1", author="\x02" * 256, body="\x01" * 32_768)])
    check_threads()

killed_at = time.monotonic()
with server(SITES, keep_data=True) as process:
    print(f"restart: {time.monotonic() - killed_at:.2f} s")
    check_threads()

    deliver("deep", [original("deep/0", f"deep/{COUNT - 1}", published="2026-01-01T00:00:00Z")])
    assert timed("read a branch in the loop", lambda: Client("theme").thread("deep/1", "branch")) == []

    process.terminate()
    assert process.wait(30) == 0
