"""What all the scripts share: a built server, and clients that speak its protocol."""
import contextlib, itertools, json, os, random, shutil, socket, subprocess
from concurrent.futures import ThreadPoolExecutor

ADDRESS = ("127.0.0.1", int(os.environ["PORT"]))
PUBLISHED = "2027-01-05T09:00:00Z"
ACCEPTED = {"type": "accepted", "changed": True, "wants": []}
RULED = {"type": "ruled", "changed": True}


@contextlib.contextmanager
def server(sites, memory=None, quota=None, keep_data=False, options=()):
    """Runs a server for these sites, a theme and a moderator. It's killed afterward, so one that
    keeps the data starts as it would after a crash.
    """
    if not keep_data:
        shutil.rmtree("data", ignore_errors=True)
    with open("tokens", "w") as tokens:
        for name, role in [(site, 1) for site in sites] + [("theme", 0), ("moderator", 2)]:
            tokens.write(f"{name} {role} secret-token-of-{name}\n")

    command = [os.environ["PROGRAM"], "--listen", "%s:%d" % ADDRESS, "--tokens", "tokens", *options]
    if quota:
        command += ["--site-quota", str(quota)]
    limit = {"STET_MEMORY": memory} if memory else {}
    process = subprocess.Popen(command, stdout=subprocess.PIPE, env={**os.environ, **limit})
    try:
        assert process.stdout.readline().startswith(b"listening on")
        yield process
    finally:
        process.kill()
        process.wait()


class Client:
    def __init__(self, name):
        self.socket = socket.create_connection(ADDRESS, 120)
        self.lines = self.socket.makefile("rb")
        welcome = self.ask(**hello(name))
        assert welcome == {"type": "welcome", "name": name}, welcome

    def hang_up(self):
        self.lines.close()
        self.socket.close()

    def send(self, requests):
        self.socket.sendall(encode(requests))

    def read(self):
        """Returns None if the connection ends before a whole line has arrived."""
        try:
            line = self.lines.readline()
        except ConnectionResetError:
            return None
        return json.loads(line) if line.endswith(b"\n") else None

    def ask_all(self, requests):
        self.send(requests)
        return [self.read() for _ in requests]

    def ask(self, **request):
        return self.ask_all([request])[0]

    def read_entries(self, head):
        """Returns the lines that follow the head of a thread or a page, which all have to arrive."""
        lines = [self.read() for _ in range(head["entries"])]
        assert None not in lines, f"it was cut off after {lines.index(None)} lines"
        return lines

    def thread(self, id, kind="thread"):
        """Returns the lines of a thread or a branch."""
        head = self.ask(type=kind, id=id)
        assert outcome(head) == "thread", head
        return self.read_entries(head)


# These only write requests.

def encode(requests):
    return "".join(json.dumps(each) + "\n" for each in requests).encode()


def hello(name):
    return {"type": "hello", "token": f"secret-token-of-{name}"}


def original(id, parent=None, body="", author="A", published=PUBLISHED):
    kind = {"type": "reply", "parent": parent} if parent else {"type": "post"}
    return {**kind, "id": id, "published": published, "author": author, "body": body}


def edit(id, revision, body):
    return {"type": "edit", "id": id, "revision": revision, "body": body}


def deletion(id, parent=None):
    place = {"place": {"published": PUBLISHED, "parent": parent}} if parent else {}
    return {"type": "delete", "id": id, **place}


def noise(size):
    """The store shares the beginnings of keys, so random ids take the most memory."""
    return random.randbytes(size).hex()[:size]


def longest_id():
    return f"{noise(253)}/{noise(256)}"


# These read answers.

def outcome(answer):
    return "no answer" if answer is None else answer.get("code", answer["type"])


def ids_of(lines):
    return [line["id"] for line in lines]


# These send many requests.

def send_all(name, requests, connections=16):
    """Sends the requests on several connections at once, and returns the answer to each."""
    answers = [None] * len(requests)

    def send_share(first):
        client, share = Client(name), range(first, len(requests), connections)
        for at in range(0, len(share), 50):
            batch = share[at:at + 50]
            for i, answer in zip(batch, client.ask_all([requests[i] for i in batch])):
                answers[i] = answer
        client.hang_up()

    with ThreadPoolExecutor(connections) as pool:
        list(pool.map(send_share, range(min(connections, len(requests)))))
    return answers


def deliver(name, requests, connections=16):
    """Sends activities or rulings, each of which has to be confirmed as a change."""
    for answer in send_all(name, requests, connections):
        assert answer is not None and answer.get("changed") is True, answer


def fill(site, activity, until):
    """Sends activity(0), activity(1) and so on, many at once, until they get that error, and no
    other. Returns those that were accepted.
    """
    accepted, first = [], 0
    while True:
        batch = [activity(i) for i in range(first, first + min(max(first, 64), 800))]
        first += len(batch)
        outcomes = [outcome(answer) for answer in send_all(site, batch)]
        assert set(outcomes) <= {"accepted", until}, set(outcomes)
        accepted += [each for each, result in zip(batch, outcomes) if result == "accepted"]
        if outcomes[-1] == until:
            return accepted


def fill_one_by_one(site, activity, until):
    """Does what `fill` does, but stops at the very first error. It's slower, and leaves the memory
    fuller, since no other request is holding any. Each has to be new, and leave nothing wanted.
    """
    client, accepted = Client(site), []
    for each in map(activity, itertools.count()):
        answer = client.ask(**each)
        if outcome(answer) == until:
            return accepted
        assert answer == ACCEPTED, answer
        accepted.append(each)
