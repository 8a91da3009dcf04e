#!/usr/bin/env python3
# Times the largest pruning on the built server, with paths that come in no order, as hashes do.
# slow/full.sh gives the argument "full", since that check needs an idle machine.
import hashlib
import sys
import time

from console import Console, attach, publish_os

FOLDER = "debian/dists/stable/main/binary-amd64/by-hash/SHA256/"


def by_hash(version, number):
    return FOLDER + hashlib.sha256(f"{version}/{number}".encode()).hexdigest()


def in_order(version, number):
    return f"{version:03}/{number:03}/".ljust(len(FOLDER) + 64, "x")


def largest_collect():
    files = [[by_hash(version, number) for number in range(1_000)] for version in range(200)]
    with Console("hashes") as console:
        console.send_all(["PROJECT os 0 0"] + [publish_os(version, paths) for version, paths in enumerate(files)])
        console.send_all(["PROPOSE all", "PREVIEW", "CONFIRM 1"])
        time.sleep(1)
        started = time.monotonic()
        rows = console.ask("COLLECT 1", "OK files=200000 freed=200000000 (190.7 MiB)\n")
        assert time.monotonic() - started < 10
        assert rows == sorted(path for paths in files for path in paths)


def work_by_request(name_of):
    """Returns the processor time of each kind of request, which a busy machine hardly changes."""
    files = [[name_of(version, number) for number in range(1_000)] for version in range(200)]
    batches = {
        "PUBLISH": [publish_os(version, paths[:500]) for version, paths in enumerate(files)],
        "ATTACH": [attach("os", version, paths[500:], 1_000) for version, paths in enumerate(files)],
        "browse": ["RELEASES os", "SPACE"],
        "choose": ["PROPOSE all", "PREVIEW", "CONFIRM 1"],
        "COLLECT": ["COLLECT 1"],
        "DONE": ["DONE 1"],
    }
    work = {}
    with Console(name_of.__name__) as console:
        console.ask("PROJECT os 0 0")
        for kind, requests in batches.items():
            if kind == "COLLECT":
                time.sleep(1)
            before = console.processor_time()
            console.send_all(requests)
            work[kind] = console.processor_time() - before
    print(name_of.__name__, work)
    return work


def order_hardly_matters():
    ordered = work_by_request(in_order)
    for kind, seconds in work_by_request(by_hash).items():
        assert seconds < 3 * ordered[kind] + 2, (kind, seconds, ordered[kind])


if sys.argv[1:] == ["full"]:
    largest_collect()
else:
    order_hardly_matters()
