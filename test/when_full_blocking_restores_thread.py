#!/usr/bin/env python3
"""Fills the built server's memory with replies to one post. Once their site is blocked, the thread
is small again, and is sent although the memory is still full.
"""
from harness import Client, RULED, deliver, fill, ids_of, original, server

SITES = ["blog.example", "ann.example", "bob.example"]
POST = "blog.example/p"


def expect_small_thread():
    for caller in ["theme", "moderator", "bob.example"]:
        for kind in ["thread", "branch"]:
            assert ids_of(Client(caller).thread(POST, kind)) == [POST, "bob.example/1"]


with server(SITES, "64M"):
    deliver("blog.example", [original(POST)])
    deliver("bob.example", [original("bob.example/1", POST)])
    flood = fill("ann.example", lambda i: original(f"ann.example/{i}", POST, "x" * 300), "try_later")
    assert len(flood) > 80_000, len(flood)
    assert Client("moderator").ask(type="policy", site="ann.example", policy="blocked") == RULED
    expect_small_thread()

with server(SITES, "64M", keep_data=True):
    expect_small_thread()

# This is the deepest chain that README.md promises to pass over, with a second answer at each level.
with server(SITES, "64M"):
    deliver("blog.example", [original(POST), original("blog.example/other")])
    deliver("bob.example", [original("bob.example/1", POST)])
    chain = [POST] + [f"ann.example/{i}" for i in range(50_000)]
    for suffix in ["", "-beside"]:
        deliver("ann.example", [original(id + suffix, parent) for parent, id in zip(chain, chain[1:])])
    fill("bob.example", lambda i: original(f"bob.example/n{i}", "blog.example/other", "x" * 8_000), "try_later")
    assert Client("moderator").ask(type="policy", site="ann.example", policy="blocked") == RULED
    expect_small_thread()
