#!/usr/bin/env python3
"""Times a small branch on the built server, with 100,000 comments beside it."""
import json, os, socket, statistics, subprocess, time
from concurrent.futures import ThreadPoolExecutor

COUNT = 100_000
CONNECTIONS = 50
ADDRESS = ("127.0.0.1", int(os.environ["PORT"]))
POST = "blog.example/p"


class Client:
    def __init__(self, name):
        self.socket = socket.create_connection(ADDRESS, 120)
        self.lines = self.socket.makefile("rb")
        [welcome] = self.ask_all([{"type": "hello", "token": f"secret-token-of-{name}"}])
        assert welcome["type"] == "welcome"

    def read(self):
        return json.loads(self.lines.readline())

    def ask_all(self, requests):
        self.socket.sendall("".join(json.dumps(each) + "\n" for each in requests).encode())
        return [self.read() for _ in requests]

    def change(self, requests):
        for reply in self.ask_all(requests):
            assert reply.get("changed") is True, reply

    def branch(self, id):
        [head] = self.ask_all([{"type": "branch", "id": id}])
        return [self.read() for _ in range(head["entries"])]


def original(id, parent, time):
    kind = {"type": "reply", "parent": parent} if parent else {"type": "post"}
    return {**kind, "id": id, "published": f"2027-01-05T{time}:00Z", "author": "Pat", "body": "Hi"}


def send_share(first):
    bob = Client("bob.example")
    share = [original(f"bob.example/n{i}", POST, "14:00") for i in range(first, COUNT, CONNECTIONS)]
    for at in range(0, len(share), 50):
        bob.change(share[at:at + 50])


with open("tokens", "w") as tokens:
    sites = [(site, 1) for site in ["blog.example", "ann.example", "bob.example"]]
    for name, role in sites + [("theme", 0), ("moderator", 2)]:
        tokens.write(f"{name} {role} secret-token-of-{name}\n")

server = subprocess.Popen(
    [os.environ["PROGRAM"], "--listen", "%s:%d" % ADDRESS, "--tokens", "tokens"], stdout=subprocess.PIPE)
try:
    assert server.stdout.readline().startswith(b"listening on")
    Client("blog.example").change([original(POST, None, "09:00")])
    Client("bob.example").change([
        original("bob.example/1", "ann.example/1", "11:00"),
        original("bob.example/2", "ann.example/1", "10:45"),
    ])
    Client("ann.example").change([
        original("ann.example/1", POST, "10:00"),
        original("ann.example/2", "bob.example/2", "12:00"),
        {"type": "delete", "id": "ann.example/1"},
        {"type": "delete", "id": "ann.example/2"},
    ])
    Client("moderator").change([{"type": "hide", "id": "bob.example/2"}])

    alone = Client("theme").branch("ann.example/1")
    assert [(line["type"], line["id"], line["depth"]) for line in alone] == [
        ("placeholder", "ann.example/1", 0), ("comment", "bob.example/1", 1)]

    with ThreadPoolExecutor(CONNECTIONS) as pool:
        list(pool.map(send_share, range(CONNECTIONS)))

    # Other scripts run beside this one, so any one request may be held up.
    theme, times = Client("theme"), []
    for _ in range(9):
        began = time.monotonic()
        assert theme.branch("ann.example/1") == alone
        times.append(time.monotonic() - began)
    print(f"a branch: {statistics.median(times) * 1000:.2f} ms, and at worst {max(times) * 1000:.2f} ms")
    assert statistics.median(times) < 0.1, times
finally:
    server.kill()
