#!/usr/bin/env python3
"""Fills the built server's memory, and the store's reserve too. A stored comment can still be
deleted with its place, and that place counts.
"""
import random
from harness import (
    Client, deletion, deliver, edit, fill, longest_id, noise, original, outcome, send_all, server)

SITES = ["blog.example", "ann.example", "bob.example"]
POST = "blog.example/p"


def use_up_memory():
    flood = fill("bob.example", lambda i: original(f"bob.example/{i:0256}", POST, "x" * 300), "try_later")
    hides = send_all("moderator", [{"type": "hide", "id": reply["id"]} for reply in flood[:10_000]])
    outcomes = set(map(outcome, hides))
    assert outcomes == {"ruled", "try_later"}, outcomes


with server(SITES, "64M"):
    deliver("blog.example", [original(POST)])
    others = [f"ann.example/early-{i}" for i in range(1_000)]
    deliver("ann.example", [edit(id, 1, "Fixed") for id in ["ann.example/early"] + others])
    use_up_memory()

    ann, parent = Client("ann.example"), "blog.example/" + "p" * 256
    answer = ann.ask(**deletion("ann.example/early", parent))
    assert answer == {"type": "accepted", "changed": True, "wants": [{"id": parent, "need": "original"}]}, answer
    assert ann.ask(type="status", id="ann.example/early") == {"type": "parked", "missing": parent}

    # One deletion may fit by luck.
    deliver("ann.example", [deletion(id, longest_id()) for id in others])

# The filler for places really frees the memory, in any order and after a crash.
random.seed(1)
ids = [f"ann.example/{noise(random.choice([16, 88, 256]))}" for _ in range(10_000)]
with server(SITES, "64M"):
    deliver("ann.example", [random.choice([edit(id, 1, ""), deletion(id)]) for id in ids])
    use_up_memory()
    random.shuffle(ids)
    deliver("ann.example", [deletion(id, longest_id()) for id in ids[:8_000]])

with server(SITES, "64M", keep_data=True):
    deliver("ann.example", [deletion(id, longest_id()) for id in ids[8_000:]])
