#!/usr/bin/env python3
"""Asks the built server for threads while its memory is full, which a simulated one's never is."""
import itertools, json, os, random, socket, subprocess, time
from concurrent.futures import ThreadPoolExecutor

ADDRESS = ("127.0.0.1", int(os.environ["PORT"]))

# These run from threads that always fit to one that never does.
SIZES = [0, 100, 1_000, 2_000, 3_000, 4_000, 6_000, 20_000]


class Client:
    def __init__(self, name):
        self.socket = socket.create_connection(ADDRESS, 120)
        self.lines = self.socket.makefile("rb")
        self.send([{"type": "hello", "token": f"secret-token-of-{name}"}])
        assert self.read()["type"] == "welcome"

    def send(self, requests):
        self.socket.sendall("".join(json.dumps(each) + "\n" for each in requests).encode())

    def read(self):
        """Returns None if the connection ends before a whole line has arrived."""
        try:
            line = self.lines.readline()
        except ConnectionResetError:
            return None
        return json.loads(line) if line.endswith(b"\n") else None

    def ask_all(self, requests):
        self.send(requests)
        return [self.read() for _ in requests]


def original(id, parent=None, body="x"):
    kind = {"type": "reply", "parent": parent} if parent else {"type": "post"}
    return {**kind, "id": id, "published": "2027-01-05T09:00:00Z", "author": "Pat", "body": body}


def post_thread(size):
    """Posts blog/SIZE, with that many one-letter replies."""
    def send_share(first):
        client = Client("ann")
        share = [original(f"ann/{size}-{i}", f"blog/{size}") for i in range(first, size, 10)]
        for at in range(0, len(share), 100):
            assert all(reply["changed"] for reply in client.ask_all(share[at:at + 100]))

    # JSON takes six bytes for each of these, so memory may also run out once a thread has begun.
    post = original(f"blog/{size}", body="\x01" * 32_768)
    assert Client("blog").ask_all([post])[0]["changed"]
    with ThreadPoolExecutor(10) as pool:
        list(pool.map(send_share, range(10)))


def fill_memory():
    assert Client("blog").ask_all([original("blog/other")])[0]["changed"]
    client = Client("bob")
    for count in itertools.count():
        [reply] = client.ask_all([original(f"bob/{count}", "blog/other", "x" * 30_000)])
        if reply["type"] != "accepted":
            assert reply["code"] == "try_later", reply
            return


def read_threads(seed):
    """Pipelines a few threads, and may be slow to read them. Returns how each was answered."""
    rng, client, outcomes = random.Random(seed), Client("theme"), []
    sizes = rng.choices(SIZES, k=rng.randint(1, 3))
    client.send([{"type": "thread", "id": f"blog/{size}"} for size in sizes])
    time.sleep(rng.choice([0, 0, 0.5]))
    for size in sizes:
        first = client.read()
        assert first is not None, f"seed {seed}: no answer for {size} of {sizes}"
        if first["type"] == "error":
            assert first["code"] == "try_later", first
            return outcomes + ["refused"]

        assert first == {"type": "thread", "entries": size + 1}, first
        for _ in range(size + 1):
            entry = client.read()
            if entry is None:
                return outcomes + ["cut off"]
            assert entry["type"] == "comment", f"seed {seed}: {entry} is inside a thread"
        outcomes.append("whole")
    return outcomes


with open("tokens", "w") as tokens:
    for name, role in [("blog", 1), ("ann", 1), ("bob", 1), ("theme", 0)]:
        tokens.write(f"{name} {role} secret-token-of-{name}\n")

server = subprocess.Popen(
    [os.environ["PROGRAM"], "--listen", "%s:%d" % ADDRESS, "--tokens", "tokens"],
    stdout=subprocess.PIPE, env={**os.environ, "STET_MEMORY": "64M"})
try:
    assert server.stdout.readline().startswith(b"listening on")
    for size in SIZES:
        post_thread(size)
    fill_memory()

    for kind in ["thread", "branch"]:
        [first] = Client("theme").ask_all([{"type": kind, "id": "blog/20000"}])
        assert first is not None, "the theme got no answer"
        assert first == {"type": "thread", "entries": 20_001} or first["code"] == "try_later", first

    # A small branch of that thread still fits.
    [first] = Client("theme").ask_all([{"type": "branch", "id": "ann/20000-7"}])
    assert first == {"type": "thread", "entries": 1}, first

    for readers in [1, 4, 16]:
        with ThreadPoolExecutor(readers) as pool:
            outcomes = sum(pool.map(read_threads, range(readers, readers * 5 + 8)), [])
        print(readers, "at once:", {each: outcomes.count(each) for each in set(outcomes)})
        assert "whole" in outcomes and "refused" in outcomes, outcomes

    # A connection that ends this way stops counting toward its site's 64.
    for _ in range(70):
        [reply] = Client("blog").ask_all([{"type": "thread", "id": "blog/20000"}])
        assert reply["code"] == "try_later", reply
finally:
    server.kill()
