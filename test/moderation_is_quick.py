#!/usr/bin/env python3
"""Times rulings and pages on the built server, with 100,000 comments that have the longest ids. The
slowest pages are those that pass over every comment and list none.

COMMENTS and BODY set how many there are, and the size of each.
"""
import os, time
from harness import Client, RULED, deliver, original, server

COUNT = int(os.environ.get("COMMENTS", 100_000))
BODY = "x" * int(os.environ.get("BODY", 100))
CONNECTIONS = 50
SITE = "s" * 253
IDS = [f"{SITE}/{i:0256}" for i in range(COUNT)]


def ask_quickly(**request):
    """Returns the moderator's answer and the lines that follow it, which have to take under a second."""
    began = time.monotonic()
    head = moderator.ask(**request)
    lines = moderator.read_entries(head) if "entries" in head else []
    took = time.monotonic() - began
    label = f"{request['type']} {request.get('why', '')}"
    slowest[label] = max(took, slowest.get(label, 0))
    assert took < 1, f"{label} took {took:.2f} s"
    return head, lines


def rule(**request):
    assert ask_quickly(**request)[0] == RULED, request


def list_all(why):
    found, more = [], True
    while more:
        head, lines = ask_quickly(type="withheld", why=why, after=found[-1][0] if found else None)
        found, more = found + [(line["id"], line["version"]) for line in lines], head["more"]
    return found


with server([SITE, "big"], quota=4096):
    deliver(SITE, [original(id, "blog/p", BODY) for id in IDS], CONNECTIONS)

    # This is the largest page, since JSON takes six bytes for each byte of its text.
    big_ids = [f"big/{i:03}" for i in range(100)]
    deliver("big", [original(id, "blog/p", author="\x02" * 256, body="\x01" * 32_768) for id in big_ids])
    moderator, slowest = Client("moderator"), {}
    rule(type="policy", site="big", policy="blocked")
    assert [id for id, _ in list_all("blocked")] == big_ids
    rule(type="policy", site="big", policy="open")

    rule(type="policy", site=SITE, policy="held")
    held = list_all("held")
    assert [id for id, _ in held] == IDS and list_all("blocked") == []

    approvals = [{"type": "approve", "id": id, "version": version} for id, version in held]
    rule(**approvals[0])
    deliver("moderator", approvals[1:-1], CONNECTIONS)
    assert list_all("held") == held[-1:]

    rule(type="policy", site=SITE, policy="blocked")
    rule(type="hide", id=IDS[0])
    deliver("moderator", [{"type": "hide", "id": id} for id in IDS[1:]], CONNECTIONS)
    rule(type="unhide", id=IDS[-1])
    assert list_all("blocked") == held[-1:] and list_all("held") == []
    for label, took in slowest.items():
        print(f"{label}: {took:.3f} s")
