#!/usr/bin/env python3
"""Has every site use up its quota, and the quarter past it, on a built server that's sized as
README.md says. Whatever the sizes of the ids, parents, authors and bodies, the memory isn't full.

SEED and DRAWS choose the sizes that are tried after the costliest known ones.
"""
import collections, os, random
from harness import Client, RULED, deletion, deliver, edit, fill, noise, original, server

# An id is a site, a slash and a name. A parent of None is one post, and a body of None isn't sent.
Sizes = collections.namedtuple("Sizes", "site name parent author body edit")

COSTLIEST = [
    Sizes(site=1, name=98, parent=(253, 256), author=1, body=0, edit=None),
    Sizes(site=1, name=256, parent=(253, 256), author=1, body=0, edit=None),
    Sizes(site=253, name=256, parent=(253, 256), author=1, body=0, edit=None),
    Sizes(site=253, name=256, parent=None, author=1, body=0, edit=None),
    Sizes(site=1, name=256, parent=(253, 256), author=1, body=None, edit=0),
    Sizes(site=1, name=98, parent=(253, 256), author=256, body=10_300, edit=12_300),
]


def draw():
    def size(least, most):
        return random.choice([least, most, random.randint(least, most)])

    body, edit = (size(0, random.choice([1_000, 32_768])) for _ in range(2))
    body, edit = random.choice([(body, None), (body, edit), (None, edit)])
    parent = random.choice([None, (size(1, 253), size(12, 256))])
    return Sizes(size(1, 253), size(12, 256), parent, size(1, 256), body, edit)


def use_up_quotas(sizes):
    sites = [letter * sizes.site for letter in "vwxyz"]
    post = f"{sites[0]}/post"

    def parent():
        return "/".join(map(noise, sizes.parent)) if sizes.parent else post

    # 5 quotas of 5 MiB, with the extra quarter, are just under half of the memory.
    with server(sites, "64M", quota=5):
        deliver(sites[0], [original(post)])
        answers = set()
        for site in sites:
            ids = collections.defaultdict(lambda: f"{site}/{noise(sizes.name)}")

            def activity(i):
                if sizes.body is None or (sizes.edit is not None and i % 2 == 1):
                    return edit(ids[i if sizes.body is None else i - 1], 1, "x" * sizes.edit)
                return original(ids[i], parent(), "x" * sizes.body, "a" * sizes.author)

            stored = fill(site, activity, "over_quota")
            answers |= {each["id"] for each in stored if each.get("parent") == post}

            # A quota never refuses the place of a comment that's stored, so that comes afterward.
            deleted = fill(site, lambda _: deletion(f"{site}/{noise(sizes.name)}"), "over_quota")
            deliver(site, [deletion(each["id"], parent()) for each in deleted])

        assert Client("moderator").ask(type="hide", id="other/not-stored") == RULED
        assert {line["id"] for line in Client("theme").thread(post)} == answers | {post}


random.seed(os.environ.get("SEED", "1"))
for sizes in COSTLIEST + [draw() for _ in range(int(os.environ.get("DRAWS", 4)))]:
    print(sizes, flush=True)
    use_up_quotas(sizes)
