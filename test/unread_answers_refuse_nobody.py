#!/usr/bin/env python3
"""Has sites leave every kind of answer unread, in a drawn order and while they rewrite their comments,
on a built server that's sized as README.md says. The blog, the theme and the moderator are served
throughout.

SEED and STEPS choose what the sites do.
"""
import itertools, os, random, socket, threading
from harness import ADDRESS, Client, RULED, deliver, edit, encode, hello, noise, original, outcome, server

BLOG = "blog.example"
SITES = [letter * 253 for letter in "rstuvwxyz"]
LARGE, WIDE = f"{BLOG}/large", f"{BLOG}/wide"
revisions = itertools.count(1)


def leave_unread(site, requests, connections):
    """Sends as much of the requests as the server takes, on new connections, and reads nothing. A
    site hangs up its oldest ones first, and some may count toward its 64 for a while yet.
    """
    while len(stalled[site]) + connections > 48:
        stalled[site].pop(0).close()

    data = encode([hello(site)] + requests)
    for _ in range(connections):
        connection = socket.create_connection(ADDRESS)
        connection.setblocking(False)
        connection.send(data)
        stalled[site].append(connection)


def ask_and_rewrite():
    """An unread thread holds on to all the text that's replaced after it was asked for."""
    for site in random.sample(SITES, 3):
        leave_unread(site, [{"type": random.choice(["thread", "branch"]), "id": LARGE}], 1)
        revision = next(revisions)
        for other, editor in editors.items():
            answers = editor.ask_all([edit(id, revision, "x" * 32_768) for id in large[other]])
            assert {outcome(answer) for answer in answers} == {"accepted"}


def ask_for_outlines():
    for site in SITES:
        leave_unread(site, [{"type": "thread", "id": WIDE}], 2)


def ask_for_wants():
    for site in SITES:
        leave_unread(site, [{"type": "wants"}] * 50, 40)


def ask_for_errors():
    for site in SITES:
        leave_unread(site, [{}] * 10_000, 40)


def expect_service():
    id = f"{BLOG}/{noise(16)}"
    assert outcome(Client(BLOG).ask(**original(id, body="Hi"))) == "accepted"
    assert Client("moderator").ask(type="hide", id=id) == RULED
    assert len(Client("theme").thread(WIDE)) == 1 + 9 * 500


def read_a_little(stop):
    """A few of the connections are read very slowly, so they never look silent."""
    while not stop.wait(0.02):
        for site in SITES[:2]:
            for connection in stalled[site][:2]:
                try:
                    connection.recv(20_000)
                except OSError:
                    pass  # There's nothing to read, or it was cut off.


# 10 quotas of 5 MiB, with the extra quarter, are just under half of the memory.
random.seed(os.environ.get("SEED", "1"))
with server([BLOG] + SITES, "128M", quota=5):
    deliver(BLOG, [original(LARGE), original(WIDE)])
    stalled = {site: [] for site in SITES}
    large = {site: [f"{site}/{i}" for i in range(50)] for site in SITES}
    for site in SITES:
        deliver(site, [original(id, LARGE) for id in large[site]])
        deliver(site, [edit(id, next(revisions), "x" * 32_768) for id in large[site]])
        deliver(site, [original(f"{site}/{noise(256)}", WIDE) for _ in range(500)])
        deliver(site, [original(f"{site}/{noise(256)}", f"{site}/{noise(256)}") for _ in range(500)])

    editors = {site: Client(site) for site in SITES}
    stop = threading.Event()
    threading.Thread(target=read_a_little, args=[stop], daemon=True).start()
    kinds = [ask_and_rewrite, ask_and_rewrite, ask_for_outlines, ask_for_wants, ask_for_errors]
    for step in kinds + random.choices(kinds, k=int(os.environ.get("STEPS", 4))):
        print(step.__name__, flush=True)
        step()
        for _ in range(3):
            expect_service()
    stop.set()
