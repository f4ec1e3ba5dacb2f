#!/usr/bin/env python3
"""Has eight blocked sites leave large threads unread on the built server, and times a small branch."""
import time
from harness import Client, RULED, deliver, original, server

SITES = [f"s{i}.example" for i in range(8)]

with server(["blog.example"] + SITES):
    deliver("blog.example", [original("blog.example/small"), original("blog.example/p")])
    deliver("blog.example", [original(f"blog.example/{i}", "blog.example/p", "x" * 32_768) for i in range(1_000)])
    for site in SITES:
        assert Client("moderator").ask(type="policy", site=site, policy="blocked") == RULED

    stalled = [Client(site) for site in SITES for _ in range(4)]
    for client in stalled:
        client.send([{"type": "thread", "id": "blog.example/p"}])

    for _ in range(5):
        for caller in ["theme", "moderator"]:
            began = time.monotonic()
            assert len(Client(caller).thread("blog.example/small", "branch")) == 1
            assert time.monotonic() - began < 1
        time.sleep(0.5)

    # Those that had no turn give up after 10 seconds.
    heads = [client.read() for client in stalled]
    assert heads.count({"type": "thread", "entries": 1_001}) == 16, heads
    assert [head.get("code") for head in heads].count("try_later") == 16, heads
