#!/usr/bin/env python3
# Times the largest pruning on the built server, with paths that come in no order, as hashes do.
# slow/full.sh gives the argument "full", since that check needs an idle machine.
import hashlib
import sys
import time

from console import Console, publish_os

FOLDER = "debian/dists/stable/main/binary-amd64/by-hash/SHA256/"


def by_hash(version, number):
    return FOLDER + hashlib.sha256(f"{version}/{number}".encode()).hexdigest()


def largest_collect():
    files = [[by_hash(version, number) for number in range(1_000)] for version in range(200)]
    with Console("hashes", STET_MEMORY="8G") as console:
        console.send_all(["PROJECT os 0 0"] + [publish_os(version, paths) for version, paths in enumerate(files)])
        console.send_all(["PROPOSE all", "PREVIEW", "CONFIRM 1"])
        time.sleep(1)
        started = time.monotonic()
        rows = console.ask("COLLECT 1", "OK files=200000 freed=200000000 (190.7 MiB)\n")
        assert time.monotonic() - started < 10
        assert rows == sorted(path for paths in files for path in paths)


if sys.argv[1:] == ["full"]:
    largest_collect()
