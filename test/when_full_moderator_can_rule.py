#!/usr/bin/env python3
"""Floods the built server until its memory is full, which a simulated one's never is. A moderator
can still stop the spam, and the rulings stand after a crash.
"""
from harness import Client, RULED, deletion, deliver, fill_one_by_one, ids_of, original, outcome, server

SITES = ["blog.example", "ann.example", "spam.example"]
POST = "blog.example/p"


def flood(size):
    """Fills the memory with replies of that size, and returns their ids."""
    return ids_of(fill_one_by_one(
        "spam.example", lambda i: original(f"spam.example/{size}-{i}", POST, "x" * size), "try_later"))


def first_page_of_blocked(moderator):
    return ids_of(moderator.read_entries(moderator.ask(type="withheld", why="blocked")))


with server(SITES, "64M"):
    deliver("blog.example", [original(POST)])
    deliver("ann.example", [original("ann.example/1", POST), original("ann.example/2", POST)])

    # Smaller replies take what's left, or a ruling might fit by luck.
    spam = sorted(flood(30_000) + flood(4_096) + flood(512) + flood(0))
    assert len(spam) > 1_000, len(spam)

    moderator = Client("moderator")
    assert moderator.ask(type="policy", site="spam.example", policy="blocked") == RULED
    assert moderator.ask(type="hide", id="ann.example/2") == RULED
    assert first_page_of_blocked(moderator) == spam[:100]

    # One ruling is small, so make many.
    for id in spam:
        assert moderator.ask(type="hide", id=id) == RULED, id
    for count in range(100):
        assert moderator.ask(type="policy", site=f"{count:0253}", policy="held") == RULED
        assert moderator.ask(type="policy", site=f"{count:0253}", policy="blocked") == RULED
    assert moderator.ask(type="unhide", id=spam[0]) == RULED

with server(SITES, keep_data=True):
    assert ids_of(Client("theme").thread(POST)) == [POST, "ann.example/1"]
    assert first_page_of_blocked(Client("moderator")) == spam[:1]

# Deletions of stored comments share the store's reserve, and one that corrects a place adds data.
# So a site can use all of the reserve, and has to be blocked all the same.
with server(SITES, "64M"):
    deliver("blog.example", [original(POST)])
    early = [f"spam.example/early-{i}" for i in range(10_000)]
    place = {"published": "2027-01-05T10:00:00Z"}
    deliver("spam.example", [{**deletion(id), "place": place} for id in early], connections=1)
    flood(30_000)

    spammer = Client("spam.example")
    answers = [spammer.ask(**deletion(id, id.ljust(120, "p"))) for id in early]
    assert answers[0]["changed"] and outcome(answers[-1]) == "try_later", answers[-1]

    moderator = Client("moderator")
    for policy in ["blocked", "open", "held", "blocked"]:
        assert moderator.ask(type="policy", site="spam.example", policy=policy) == RULED
