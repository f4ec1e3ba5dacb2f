#!/usr/bin/env python3
"""Has nine sites use up their quotas with long ids, on a built server that's sized as README.md says.
Nothing gets try_later.
"""
from harness import deletion, deliver, original, outcome, send_all, server

SITES = [f"s{i}.example" for i in range(9)]


def flood(name_size, parent_site_size, parent_name_size):
    """Returns the outcomes of the sites' replies and deletions, each under its own missing parent."""
    outcomes = set()
    with server(["blog.example"] + SITES, "256M", quota=10):
        for n, site in enumerate(SITES):
            pairs = [
                (f"{site}/" + f"{i}-".ljust(name_size, "n"),
                 f"{n}-{i}-".ljust(parent_site_size, "s") + "/" + f"{i}-".ljust(parent_name_size, "p"))
                for i in range(6_250)]
            answers = send_all(site, [original(id, parent) for id, parent in pairs[:5_000]])
            answers += send_all(site, [deletion(id, parent) for id, parent in pairs[5_000:]])
            outcomes.update(map(outcome, answers))
        deliver("blog.example", [original("blog.example/p", body="Hi")])
    return outcomes


outcomes = flood(256, 253, 256)
assert outcomes == {"accepted", "over_quota"}, outcomes

# These ids and parents have 100 characters each.
outcomes = flood(89, 49, 50)
assert outcomes == {"accepted"}, outcomes
