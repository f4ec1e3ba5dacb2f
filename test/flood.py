#!/usr/bin/env python3
"""Floods the built server until its memory is full, which a simulated one's never is. A moderator
can still stop the spam, and the rulings stand after a crash.
"""
import itertools, json, os, shutil, socket, subprocess

ADDRESS = ("127.0.0.1", int(os.environ["PORT"]))
SITES = ["blog.example", "ann.example", "spam.example"]
RULED = {"type": "ruled", "changed": True}


class Client:
    def __init__(self, name):
        self.stream = socket.create_connection(ADDRESS, 60).makefile("rw")
        assert self.ask(type="hello", token=f"secret-token-of-{name}")["type"] == "welcome"

    def ask(self, **request):
        print(json.dumps(request), file=self.stream, flush=True)
        return json.loads(self.stream.readline())

    def ids(self, **request):
        entries = self.ask(**request)["entries"]
        return [json.loads(self.stream.readline())["id"] for _ in range(entries)]

    def send(self, id, body="Hi", parent="blog.example/p"):
        kind = {"type": "reply", "parent": parent} if parent else {"type": "post"}
        return self.ask(**kind, id=id, published="2027-01-05T09:00:00Z", author="Pat", body=body)


def start_server(**settings):
    server = subprocess.Popen(
        [os.environ["PROGRAM"], "--listen", "%s:%d" % ADDRESS, "--tokens", "tokens"],
        stdout=subprocess.PIPE, env={**os.environ, **settings})
    assert server.stdout.readline().startswith(b"listening on")
    return server


def flood(size):
    """Sends replies until there's no room, and returns the ids of those that were accepted."""
    spammer, ids = Client("spam.example"), []
    for count in itertools.count():
        id = f"spam.example/{size}-{count}"
        reply = spammer.send(id, "x" * size)
        if reply["type"] != "accepted":
            assert reply["code"] == "try_later", reply
            return ids
        ids.append(id)


with open("tokens", "w") as tokens:
    for name, role in [(site, 1) for site in SITES] + [("theme", 0), ("moderator", 2)]:
        tokens.write(f"{name} {role} secret-token-of-{name}\n")

server = start_server(STET_MEMORY="64M")
try:
    assert Client("blog.example").send("blog.example/p", parent=None)["changed"]
    for id in ["ann.example/1", "ann.example/2"]:
        assert Client("ann.example").send(id)["changed"]

    # Smaller replies take what's left, or a ruling might fit by luck.
    spam = sorted(flood(30_000) + flood(4_096) + flood(512) + flood(0))
    assert len(spam) > 1_000, len(spam)

    moderator = Client("moderator")
    assert moderator.ask(type="policy", site="spam.example", policy="blocked") == RULED
    assert moderator.ask(type="hide", id="ann.example/2") == RULED
    assert moderator.ids(type="withheld", why="blocked") == spam[:100]

    # One ruling is small, so make many.
    for id in spam:
        assert moderator.ask(type="hide", id=id) == RULED, id
    for count in range(100):
        assert moderator.ask(type="policy", site=f"{count:0253}", policy="held") == RULED
        assert moderator.ask(type="policy", site=f"{count:0253}", policy="blocked") == RULED
    assert moderator.ask(type="unhide", id=spam[0]) == RULED

    server.kill()
    server.wait()
    server = start_server()
    assert Client("theme").ids(type="thread", id="blog.example/p") == ["blog.example/p", "ann.example/1"]
    assert Client("moderator").ids(type="withheld", why="blocked") == spam[:1]
finally:
    server.kill()

# Deletions of stored comments share the room that's kept back, and one that corrects a place adds
# data. So a site can use all of that room, and has to be blocked all the same.
server.wait()
shutil.rmtree("data")
server = start_server(STET_MEMORY="64M")
try:
    spammer, early = Client("spam.example"), [f"spam.example/early-{i}" for i in range(10_000)]
    for id in early:
        assert spammer.ask(type="delete", id=id, place={"published": "2027-01-05T10:00:00Z"})["changed"]
    flood(30_000)

    def delete(id):
        place = {"published": "2027-01-05T09:00:00Z", "parent": id.ljust(120, "p")}
        return spammer.ask(type="delete", id=id, place=place)

    replies = [delete(id) for id in early]
    assert replies[0]["changed"] and replies[-1]["code"] == "try_later", replies[-1]

    moderator = Client("moderator")
    for policy in ["blocked", "open", "held", "blocked"]:
        assert moderator.ask(type="policy", site="spam.example", policy=policy) == RULED
finally:
    server.kill()
