"""What the scripts about memory share: a built server, and clients that speak its protocol."""
import contextlib, json, os, random, shutil, socket, subprocess
from concurrent.futures import ThreadPoolExecutor

ADDRESS = ("127.0.0.1", int(os.environ["PORT"]))
PUBLISHED = "2027-01-05T09:00:00Z"
RULED = {"type": "ruled", "changed": True}


@contextlib.contextmanager
def server(sites, memory=None, quota=256, keep_data=False):
    """Runs a server for these sites, a theme and a moderator, and kills it afterward."""
    if not keep_data:
        shutil.rmtree("data", ignore_errors=True)
    with open("tokens", "w") as tokens:
        for name, role in [(site, 1) for site in sites] + [("theme", 0), ("moderator", 2)]:
            tokens.write(f"{name} {role} secret-token-of-{name}\n")

    options = ["--listen", "%s:%d" % ADDRESS, "--tokens", "tokens", "--site-quota", str(quota)]
    limit = {"STET_MEMORY": memory} if memory else {}
    process = subprocess.Popen(
        [os.environ["PROGRAM"], *options], stdout=subprocess.PIPE, env={**os.environ, **limit})
    try:
        assert process.stdout.readline().startswith(b"listening on")
        yield process
    finally:
        process.kill()
        process.wait()


class Client:
    def __init__(self, name):
        self.socket = socket.create_connection(ADDRESS, 120)
        self.lines = self.socket.makefile("rb")
        welcome = self.ask(type="hello", token=f"secret-token-of-{name}")
        assert welcome == {"type": "welcome", "name": name}, welcome

    def hang_up(self):
        self.lines.close()
        self.socket.close()

    def send(self, requests):
        self.socket.sendall("".join(json.dumps(each) + "\n" for each in requests).encode())

    def read(self):
        """Returns None if the connection ends before a whole line has arrived."""
        try:
            line = self.lines.readline()
        except ConnectionResetError:
            return None
        return json.loads(line) if line.endswith(b"\n") else None

    def ask_all(self, requests):
        self.send(requests)
        return [self.read() for _ in requests]

    def ask(self, **request):
        return self.ask_all([request])[0]

    def thread(self, id, kind="thread"):
        """Returns the lines of a thread or a branch, which has to arrive whole."""
        head = self.ask(type=kind, id=id)
        assert head is not None and head["type"] == "thread", head
        lines = [self.read() for _ in range(head["entries"])]
        assert None not in lines, f"it was cut off after {lines.index(None)} lines"
        return lines


def original(id, parent=None, body="", author="A"):
    kind = {"type": "reply", "parent": parent} if parent else {"type": "post"}
    return {**kind, "id": id, "published": PUBLISHED, "author": author, "body": body}


def edit(id, revision, body):
    return {"type": "edit", "id": id, "revision": revision, "body": body}


def deletion(id, parent=None):
    place = {"place": {"published": PUBLISHED, "parent": parent}} if parent else {}
    return {"type": "delete", "id": id, **place}


def outcome(answer):
    return "no answer" if answer is None else answer.get("code", answer["type"])


def send_all(name, requests, connections=16):
    """Sends the requests on several connections at once, and returns the outcome of each."""
    outcomes = [None] * len(requests)

    def send_share(first):
        client, share = Client(name), range(first, len(requests), connections)
        for at in range(0, len(share), 50):
            batch = share[at:at + 50]
            for i, answer in zip(batch, client.ask_all([requests[i] for i in batch])):
                outcomes[i] = outcome(answer)
        client.hang_up()

    with ThreadPoolExecutor(connections) as pool:
        list(pool.map(send_share, range(min(connections, len(requests)))))
    return outcomes


def deliver(site, activities):
    outcomes = set(send_all(site, activities))
    assert outcomes <= {"accepted"}, outcomes


def fill(site, activity, until):
    """Sends activity(0), activity(1) and so on until they get that error, and no other. Returns
    those that were accepted.
    """
    accepted, first = [], 0
    while True:
        batch = [activity(i) for i in range(first, first + min(max(first, 64), 800))]
        first += len(batch)
        outcomes = send_all(site, batch)
        assert set(outcomes) <= {"accepted", until}, set(outcomes)
        accepted += [each for each, result in zip(batch, outcomes) if result == "accepted"]
        if outcomes[-1] == until:
            return accepted


def noise(size):
    """The store shares the beginnings of keys, so random ids take the most memory."""
    return random.randbytes(size).hex()[:size]


def longest_id():
    return f"{noise(253)}/{noise(256)}"
