#!/usr/bin/env python3
# Runs ATTACH on the built server, at the real limits on a release and on a pruning.
import time

from console import Console, attach, pool, publish


def largest_attachment():
    """A release grows to 100,000 files, with the longest paths, and no further."""
    paths = pool("zlib", 100_000, 255)
    too_many = "ERR limit there can be at most 100000 files in a release"
    with Console("attach") as console:
        console.ask("PROJECT zlib 1 0")
        console.ask(publish("zlib", "1.3", "2023-08-18", ["z13.tgz"], 700))
        console.ask(attach("zlib", "1.3", paths, 1), too_many)
        console.ask(attach("zlib", "1.3", paths[1:], 1), "OK added=99999 files=100000\n")
        console.ask(attach("zlib", "1.3", paths[:1], 1), too_many)
        console.ask(attach("zlib", "1.3", ["z13.tgz"], 700), "OK added=0 files=100000\n")

        # A whole folder is sent again, with one new file.
        console.ask(publish("zlib", "1.4", "2024-01-01", paths[2:], 1))
        console.ask(attach("zlib", "1.4", paths[1:2], 1), "OK added=1 files=99999\n")
        console.ask(attach("zlib", "1.4", paths, 1), "OK added=1 files=100000\n")
    with Console("attach") as console:
        assert len(console.ask("FILES zlib 1.3", "OK files=100000 bytes=100699 ")) == 100_000


def marks_that_outgrow_a_pruning():
    """ATTACH takes marks past the real limit, which the Stet tests scale down."""
    with Console("outgrown") as console:
        console.ask("PROJECT os 0 0")
        paths = [f"old/{number}" for number in range(50_000)]
        console.send_all([publish("os", n, "2020-01-01", paths, 1) for n in range(5)])
        console.send_all(["MARK os 0 1 2 3", "PREVIEW"])
        console.ask(attach("os", 0, ["os.sig"], 1), "OK added=1 files=50001\n")
        console.ask("CONFIRM 1", "ERR stale")
        console.ask("PREVIEW", "ERR limit there can be at most 200000 files in the marked releases")
        assert console.ask("PROPOSE all", " left=1\n") == []
        console.send_all(["UNMARK os 3", "PREVIEW", "CONFIRM 2"])
        time.sleep(1)
        assert console.ask("COLLECT 2") == ["os.sig"]


largest_attachment()
marks_that_outgrow_a_pruning()
