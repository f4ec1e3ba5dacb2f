#!/usr/bin/env python3
"""Runs the largest inputs through the built server: a very deep thread that arrives upside down, a
very wide one, and the longest line. Then kills the server, and reads them again. Last, it turns the
deep one into a loop.

COMMENTS sets each thread's size. 80000 of the longest ids nearly fill a site's default quota.
"""
import json, os, socket, subprocess, time
from concurrent.futures import ThreadPoolExecutor

COUNT = int(os.environ.get("COMMENTS", 40_000))
CONNECTIONS = 50
ADDRESS = ("127.0.0.1", int(os.environ["PORT"]))
LONG_SITE = "s" * 253


class Client:
    def __init__(self, name):
        self.socket = socket.create_connection(ADDRESS, 120)
        self.lines = self.socket.makefile("rb")
        assert self.ask({"type": "hello", "token": f"secret-token-of-{name}"})["type"] == "welcome"

    def read(self):
        return json.loads(self.lines.readline())

    def ask_all(self, requests):
        self.socket.sendall("".join(json.dumps(each) + "\n" for each in requests).encode())
        return [self.read() for _ in requests]

    def ask(self, request):
        return self.ask_all([request])[0]

    def thread(self, id, kind="thread"):
        return [self.read() for _ in range(self.ask({"type": kind, "id": id})["entries"])]

    def branch(self, id):
        return self.thread(id, "branch")


def start_server():
    server = subprocess.Popen(
        [os.environ["PROGRAM"], "--listen", "%s:%d" % ADDRESS, "--tokens", "tokens"],
        stdout=subprocess.PIPE)
    assert server.stdout.readline().startswith(b"listening on")
    return server


def original(id, parent=None, **fields):
    kind = {"type": "reply", "parent": parent} if parent else {"type": "post"}
    return {**kind, "id": id, "published": "2027-01-01T00:00:00Z", "author": "Pat", "body": "Hi", **fields}


def deliver(site, activities):
    def deliver_share(first):
        client, share = Client(site), activities[first::CONNECTIONS]
        for at in range(0, len(share), 50):
            for reply in client.ask_all(share[at:at + 50]):
                assert reply.get("changed") is True, reply

    with ThreadPoolExecutor(CONNECTIONS) as pool:
        list(pool.map(deliver_share, range(min(CONNECTIONS, len(activities)))))


def all_wants(site):
    client, ids = Client(site), []
    while True:
        page = client.ask({"type": "wants", "after": ids[-1] if ids else None})
        ids += [want["id"] for want in page["wants"]]
        if not page["more"]:
            return ids


def timed(label, work):
    began = time.monotonic()
    result = work()
    print(f"{label}: {time.monotonic() - began:.2f} s")
    return result


def check_threads():
    theme = Client("theme")
    deep = timed("read the deep thread", lambda: theme.thread("deep/0"))
    assert [(entry["id"], entry["depth"]) for entry in deep] == [(f"deep/{i}", i) for i in range(COUNT)]
    status = timed("climb it", lambda: theme.ask({"type": "status", "id": f"deep/{COUNT - 1}"}))
    assert status == {"type": "placed", "post": "deep/0", "depth": COUNT - 1}

    wide = timed("read the wide thread", lambda: theme.thread("blog/1"))
    assert [entry["id"] for entry in wide] == ["blog/1"] + wide_ids
    assert wide[0]["body"] == "\x01" * 32_768 and wide[0]["author"] == "\x02" * 256

    below = timed("read the deep branch", lambda: theme.branch("deep/1"))
    assert below == [{**entry, "depth": entry["depth"] - 1} for entry in deep[1:]]
    assert timed("read its last reply's", lambda: theme.branch(deep[-1]["id"])) == [{**deep[-1], "depth": 0}]
    assert timed("read the wide branch", lambda: theme.branch("blog/1")) == wide


with open("tokens", "w") as tokens:
    for name, role in [("blog", 1), ("deep", 1), (LONG_SITE, 1), ("theme", 0)]:
        tokens.write(f"{name} {role} secret-token-of-{name}\n")

server = start_server()
try:
    # The odd replies come first, so each of them is parked and wants its parent.
    chain = [original(f"deep/{i}", f"deep/{i - 1}" if i else None) for i in range(COUNT)]
    timed("deliver half of the deep thread", lambda: deliver("deep", chain[1::2][::-1]))
    wanted = timed("list the wants", lambda: all_wants("deep"))
    assert wanted == sorted(reply["parent"] for reply in chain[1::2])
    timed("deliver the rest", lambda: deliver("deep", chain[::2][::-1]))
    assert all_wants("deep") == []

    # These are the longest ids, and JSON takes six bytes for each byte of the post's text.
    wide_ids = [f"{LONG_SITE}/{i:0256}" for i in range(COUNT)]
    timed("deliver the wide thread", lambda: deliver(LONG_SITE, [original(id, "blog/1") for id in wide_ids]))
    deliver("blog", [original("blog/1", author="\x02" * 256, body="\x01" * 32_768)])
    check_threads()

    server.kill()
    server.wait()
    server = timed("restart", start_server)
    check_threads()

    deliver("deep", [original("deep/0", f"deep/{COUNT - 1}", published="2026-01-01T00:00:00Z")])
    assert timed("read a branch in the loop", lambda: Client("theme").branch("deep/1")) == []

    server.terminate()
    assert server.wait(30) == 0
finally:
    server.kill()
