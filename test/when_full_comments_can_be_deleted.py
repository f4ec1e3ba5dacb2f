#!/usr/bin/env python3
"""Fills the built server's memory, which a simulated one doesn't run out of. New activities are then
refused, but a stored comment can still be taken down, and stays down after a crash.
"""
from harness import ACCEPTED, Client, deletion, edit, fill_one_by_one, original, server

PARENT = "ann/" + "p" * 256

with server(["ann"], "64M"):
    ann = Client("ann")
    assert ann.ask(**original("ann/short")) == ACCEPTED
    assert ann.ask(**edit("ann/early", 1, ""))["changed"]

    count = len(fill_one_by_one("ann", lambda i: original(f"ann/{i}", body="x" * 32_768), "try_later"))
    assert count > 1_000, count

    # Smaller rows take what's left. Deleting what isn't stored only adds data, so that mustn't use
    # up the store's reserve, which the deletions below need.
    for size in [4_096, 512]:
        fill_one_by_one("ann", lambda i: original(f"ann/{size}-{i}", body="x" * size), "try_later")
    fill_one_by_one("ann", lambda i: deletion(f"ann/{i:0256}"), "try_later")

    # This deletion makes its row larger, since it brings the comment's place.
    assert ann.ask(**deletion("ann/early", PARENT))["changed"]
    for id in ["ann/short", "ann/0"]:
        assert ann.ask(**deletion(id)) == ACCEPTED

with server(["ann"], "256M", keep_data=True):
    ann = Client("ann")
    assert ann.ask(type="status", id="ann/early") == {"type": "parked", "missing": PARENT}
    for id in ["ann/short", "ann/0"]:
        assert ann.ask(type="thread", id=id) == {"type": "thread", "entries": 0}
    assert ann.ask(type="status", id=f"ann/{count - 1}")["type"] == "placed"
    assert ann.ask(type="status", id=f"ann/{count}")["type"] == "parked"
