#!/usr/bin/env python3
"""Times a small branch on the built server, with 100,000 comments beside it."""
import statistics, time
from harness import Client, deletion, deliver, original, server

POST = "blog.example/p"


def sent_at(time_of_day, id, parent=None):
    return original(id, parent, "Hi", published=f"2027-01-05T{time_of_day}:00Z")


with server(["blog.example", "ann.example", "bob.example"]):
    deliver("blog.example", [sent_at("09:00", POST)])
    deliver("bob.example", [
        sent_at("11:00", "bob.example/1", "ann.example/1"),
        sent_at("10:45", "bob.example/2", "ann.example/1"),
    ])
    deliver("ann.example", [
        sent_at("10:00", "ann.example/1", POST),
        sent_at("12:00", "ann.example/2", "bob.example/2"),
    ])
    deliver("ann.example", [deletion("ann.example/1"), deletion("ann.example/2")])
    deliver("moderator", [{"type": "hide", "id": "bob.example/2"}])

    alone = Client("theme").thread("ann.example/1", "branch")
    assert [(line["type"], line["id"], line["depth"]) for line in alone] == [
        ("placeholder", "ann.example/1", 0), ("comment", "bob.example/1", 1)]

    beside = [sent_at("14:00", f"bob.example/n{i}", POST) for i in range(100_000)]
    deliver("bob.example", beside, connections=50)

    # Other scripts run beside this one, so any one request may be held up.
    theme, times = Client("theme"), []
    for _ in range(9):
        began = time.monotonic()
        assert theme.thread("ann.example/1", "branch") == alone
        times.append(time.monotonic() - began)
    print(f"a branch: {statistics.median(times) * 1000:.2f} ms, and at worst {max(times) * 1000:.2f} ms")
    assert statistics.median(times) < 0.1, times
