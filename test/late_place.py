#!/usr/bin/env python3
"""Fills the built server's memory, and the room that's kept back too. A stored comment can still be
deleted with its place, and that place counts.
"""
from harness import Client, deletion, deliver, edit, fill, longest_id, original, send_all, server

SITES = ["blog.example", "ann.example", "bob.example"]
POST = "blog.example/p"


def use_up_memory():
    flood = fill("bob.example", lambda i: original(f"bob.example/{i:0256}", POST, "x" * 300), "try_later")
    hides = send_all("moderator", [{"type": "hide", "id": reply["id"]} for reply in flood[:10_000]])
    assert set(hides) == {"ruled", "try_later"}, set(hides)


with server(SITES, "64M"):
    deliver("blog.example", [original(POST)])
    others = [f"ann.example/early-{i}" for i in range(1_000)]
    deliver("ann.example", [edit(id, 1, "Fixed") for id in ["ann.example/early"] + others])
    use_up_memory()

    ann, parent = Client("ann.example"), "blog.example/" + "p" * 256
    answer = ann.ask(**deletion("ann.example/early", parent))
    assert answer == {"type": "accepted", "changed": True, "wants": [{"id": parent, "need": "original"}]}, answer
    assert ann.ask(type="status", id="ann.example/early") == {"type": "parked", "missing": parent}

    # One deletion may fit by luck.
    deliver("ann.example", [deletion(id, longest_id()) for id in others])
