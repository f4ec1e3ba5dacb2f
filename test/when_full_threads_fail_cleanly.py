#!/usr/bin/env python3
"""Asks the built server for threads while its memory is full, which a simulated one's never is. Each
is sent whole, refused or cut off, and none has an error among its lines.
"""
import random, time
from concurrent.futures import ThreadPoolExecutor
from harness import Client, deliver, fill_one_by_one, original, outcome, server

# These run from threads that always fit to one that never does.
SIZES = [0, 100, 1_000, 2_000, 3_000, 4_000, 6_000, 20_000]


def post_thread(size):
    """Posts blog/SIZE, with that many one-letter replies."""
    # JSON takes six bytes for each of these, so memory may also run out once a thread has begun.
    deliver("blog", [original(f"blog/{size}", body="\x01" * 32_768)])
    deliver("ann", [original(f"ann/{size}-{i}", f"blog/{size}", "x") for i in range(size)])


def read_threads(seed):
    """Pipelines a few threads, and may be slow to read them. Returns how each was answered."""
    rng, client, outcomes = random.Random(seed), Client("theme"), []
    sizes = rng.choices(SIZES, k=rng.randint(1, 3))
    client.send([{"type": "thread", "id": f"blog/{size}"} for size in sizes])
    time.sleep(rng.choice([0, 0, 0.5]))
    for size in sizes:
        first = client.read()
        assert first is not None, f"seed {seed}: no answer for {size} of {sizes}"
        if first["type"] == "error":
            assert first["code"] == "try_later", first
            return outcomes + ["refused"]

        assert first == {"type": "thread", "entries": size + 1}, first
        for _ in range(size + 1):
            entry = client.read()
            if entry is None:
                return outcomes + ["cut off"]
            assert entry["type"] == "comment", f"seed {seed}: {entry} is inside a thread"
        outcomes.append("whole")
    return outcomes


with server(["blog", "ann", "bob"], "64M"):
    for size in SIZES:
        post_thread(size)
    deliver("blog", [original("blog/other")])
    fill_one_by_one("bob", lambda i: original(f"bob/{i}", "blog/other", "x" * 30_000), "try_later")

    for kind in ["thread", "branch"]:
        first = Client("theme").ask(type=kind, id="blog/20000")
        assert first == {"type": "thread", "entries": 20_001} or outcome(first) == "try_later", first

    # A small branch of that thread still fits.
    assert len(Client("theme").thread("ann/20000-7", "branch")) == 1

    for readers in [1, 4, 16]:
        with ThreadPoolExecutor(readers) as pool:
            outcomes = sum(pool.map(read_threads, range(readers, readers * 5 + 8)), [])
        print(readers, "at once:", {each: outcomes.count(each) for each in set(outcomes)})
        assert "whole" in outcomes and "refused" in outcomes, outcomes

    # A connection that ends this way stops counting toward its site's 64.
    for _ in range(70):
        answer = Client("blog").ask(type="thread", id="blog/20000")
        assert outcome(answer) == "try_later", answer
