#!/usr/bin/env python3
"""Has a site leave threads unread while it edits their comments, on a built server that's sized as
README.md says. Nobody else is refused.
"""
from harness import Client, RULED, deliver, edit, original, outcome, server

BLOG, ANN = "blog.example", "ann.example"
P, Q = f"{BLOG}/p", f"{BLOG}/q"

with server([BLOG, ANN], "256M", quota=50):
    deliver(BLOG, [original(P), original(Q)])
    deliver(BLOG, [original(f"{BLOG}/{i}", Q, "x" * 32_768) for i in range(1_000)])
    ids = [f"{ANN}/{i}" for i in range(1_500)]
    deliver(ANN, [original(id, P) for id in ids])

    stalled = []
    for revision in range(1, 5):
        deliver(ANN, [edit(id, revision, str(revision) * 32_768) for id in ids])
        stalled.append(Client(ANN))
        assert outcome(stalled[-1].ask(type="thread", id=P)) in ["thread", "try_later"]

    assert outcome(Client(BLOG).ask(**original(f"{BLOG}/hi", body="Hi"))) == "accepted"
    assert [line.get("revision") for line in Client("theme").thread(P)] == [None] + [4] * 1_500
    assert Client("moderator").ask(type="hide", id=f"{ANN}/1") == RULED

    for client in stalled:
        client.hang_up()
    assert len(Client(ANN).thread(Q)) == 1_001
