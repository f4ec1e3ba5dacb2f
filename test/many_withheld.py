#!/usr/bin/env python3
"""Times rulings and pages on the built server, with 100,000 comments that have the longest ids. The
slowest pages are those that pass over every comment and list none.

COMMENTS and BODY set how many there are, and the size of each.
"""
import json, os, socket, subprocess, time
from concurrent.futures import ThreadPoolExecutor

COUNT = int(os.environ.get("COMMENTS", 100_000))
BODY = "x" * int(os.environ.get("BODY", 100))
CONNECTIONS = 50
ADDRESS = ("127.0.0.1", int(os.environ["PORT"]))
SITE = "s" * 253
IDS = [f"{SITE}/{i:0256}" for i in range(COUNT)]
RULED = {"type": "ruled", "changed": True}


class Client:
    def __init__(self, name):
        self.socket = socket.create_connection(ADDRESS, 120)
        self.lines = self.socket.makefile("rb")
        assert self.ask_all([{"type": "hello", "token": f"secret-token-of-{name}"}])[0]["type"] == "welcome"

    def read(self):
        return json.loads(self.lines.readline())

    def ask_all(self, requests):
        self.socket.sendall("".join(json.dumps(each) + "\n" for each in requests).encode())
        return [self.read() for _ in requests]


def change_all(name, requests):
    def send_share(first):
        client, share = Client(name), requests[first::CONNECTIONS]
        for at in range(0, len(share), 50):
            for reply in client.ask_all(share[at:at + 50]):
                assert reply.get("changed") is True, reply

    with ThreadPoolExecutor(CONNECTIONS) as pool:
        list(pool.map(send_share, range(min(CONNECTIONS, len(requests)))))


def original(id, **fields):
    return {"type": "reply", "id": id, "parent": "blog/p", "published": "2027-01-05T09:00:00Z",
            "author": "Pat", "body": BODY, **fields}


def ask_quickly(**request):
    """Returns the moderator's answer and the lines that follow it, which have to take under a second."""
    began = time.monotonic()
    [head] = moderator.ask_all([request])
    lines = [moderator.read() for _ in range(head.get("entries", 0))]
    took = time.monotonic() - began
    label = f"{request['type']} {request.get('why', '')}"
    slowest[label] = max(took, slowest.get(label, 0))
    assert took < 1, f"{label} took {took:.2f} s"
    return head, lines


def rule(**request):
    assert ask_quickly(**request)[0] == RULED, request


def list_all(why):
    found, more = [], True
    while more:
        head, lines = ask_quickly(type="withheld", why=why, after=found[-1][0] if found else None)
        found, more = found + [(line["id"], line["version"]) for line in lines], head["more"]
    return found


with open("tokens", "w") as tokens:
    for name, role in [(SITE, 1), ("big", 1), ("moderator", 2)]:
        tokens.write(f"{name} {role} secret-token-of-{name}\n")

server = subprocess.Popen(
    [os.environ["PROGRAM"], "--listen", "%s:%d" % ADDRESS, "--tokens", "tokens", "--site-quota", "4096"],
    stdout=subprocess.PIPE)
try:
    assert server.stdout.readline().startswith(b"listening on")
    change_all(SITE, [original(id) for id in IDS])

    # This is the largest page, since JSON takes six bytes for each byte of its text.
    big_ids = [f"big/{i:03}" for i in range(100)]
    change_all("big", [original(id, author="\x02" * 256, body="\x01" * 32_768) for id in big_ids])
    moderator, slowest = Client("moderator"), {}
    rule(type="policy", site="big", policy="blocked")
    assert [id for id, _ in list_all("blocked")] == big_ids
    rule(type="policy", site="big", policy="open")

    rule(type="policy", site=SITE, policy="held")
    held = list_all("held")
    assert [id for id, _ in held] == IDS and list_all("blocked") == []

    approvals = [{"type": "approve", "id": id, "version": version} for id, version in held]
    rule(**approvals[0])
    change_all("moderator", approvals[1:-1])
    assert list_all("held") == held[-1:]

    rule(type="policy", site=SITE, policy="blocked")
    rule(type="hide", id=IDS[0])
    change_all("moderator", [{"type": "hide", "id": id} for id in IDS[1:]])
    rule(type="unhide", id=IDS[-1])
    assert list_all("blocked") == held[-1:] and list_all("held") == []
    for label, took in slowest.items():
        print(f"{label}: {took:.3f} s")
finally:
    server.kill()
