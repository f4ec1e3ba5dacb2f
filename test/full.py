#!/usr/bin/env python3
"""Fills the built server's memory, which a simulated one doesn't run out of. New activities are then
refused, but a stored comment can still be taken down, and stays down after a crash.
"""
import itertools, json, os, socket, subprocess

ADDRESS = ("127.0.0.1", int(os.environ["PORT"]))
ACCEPTED = {"type": "accepted", "changed": True, "wants": []}


def start_server(memory):
    server = subprocess.Popen(
        [os.environ["PROGRAM"], "--listen", "%s:%d" % ADDRESS, "--tokens", "tokens"],
        stdout=subprocess.PIPE, env={**os.environ, "STET_MEMORY": memory})
    assert server.stdout.readline().startswith(b"listening on")
    return server


def connect():
    stream = socket.create_connection(ADDRESS, 60).makefile("rw")

    def ask(**request):
        print(json.dumps(request), file=stream, flush=True)
        return json.loads(stream.readline())

    assert ask(type="hello", token="secret-token-of-ann")["type"] == "welcome"
    return ask


def post(ask, id, body):
    return ask(type="post", id=id, published="2027-01-01T00:00:00Z", author="Pat", body=body)


def fill(send):
    """Sends activities until there's no room, and returns how many were accepted."""
    for count in itertools.count():
        reply = send(count)
        if reply != ACCEPTED:
            assert reply["code"] == "try_later", reply
            return count


with open("tokens", "w") as tokens:
    tokens.write("ann 1 secret-token-of-ann\n")

server = start_server("64M")
try:
    ask = connect()
    assert post(ask, "ann/short", "") == ACCEPTED
    assert ask(type="edit", id="ann/early", revision=1, body="")["changed"]

    count = fill(lambda i: post(ask, f"ann/{i}", "x" * 32_768))
    assert count > 1_000, count

    # Smaller rows take what's left. Deleting what isn't stored only adds data, so that mustn't use
    # up the room that's kept back for the deletions below.
    for size in [4_096, 512]:
        fill(lambda i: post(ask, f"ann/{size}-{i}", "x" * size))
    fill(lambda i: ask(type="delete", id=f"ann/{i:0256}"))

    # This deletion makes its row larger, since it brings the comment's place.
    place = {"published": "2027-01-01T00:00:00Z", "parent": "ann/" + "p" * 256}
    assert ask(type="delete", id="ann/early", place=place)["changed"]
    for id in ["ann/short", "ann/0"]:
        assert ask(type="delete", id=id) == ACCEPTED

    server.kill()
    server.wait()
    server = start_server("256M")
    ask = connect()
    assert ask(type="status", id="ann/early") == {"type": "parked", "missing": place["parent"]}
    for id in ["ann/short", "ann/0"]:
        assert ask(type="thread", id=id) == {"type": "thread", "entries": 0}
    assert ask(type="status", id=f"ann/{count - 1}")["type"] == "placed"
    assert ask(type="status", id=f"ann/{count}")["type"] == "parked"
finally:
    server.kill()
