#!/usr/bin/env python3
# Checks how much of the disk the built server takes, and that it reads what was saved before.
import os
import shutil
import time

from console import Console, attach, pool, publish_os


def signatures_one_at_a_time():
    with Console("signatures") as console:
        console.send_all(["PROJECT os 0 0", publish_os(1, pool(1, 99_000))])
        for n in range(350):
            console.ask(attach("os", 1, [f"sig/{n}"], 5), f"OK added=1 files={99_001 + n}\n")
            assert console.disk_used() <= 100_000_000, console.disk_used()
        console.kill()
    with Console("signatures") as console:
        console.ask("FILES os 1", "OK files=99350 bytes=99001750 (94.4 MiB)\n")


def folder_from_before():
    """The program of 384719d saved this folder, and gave these replies. It kept z3.sig in a manifest."""
    shutil.copytree(os.path.join(os.path.dirname(__file__), "saved-before"), "before")
    with Console("before") as console:
        assert console.ask("RELEASES zlib", "OK releases=3 newest=1 days=0\n") == [
            "5 2024-01-01 newest own=500 shared=20",
            "4 2023-01-01 pinned own=400 shared=0",
            "3 2022-01-01 removable own=305 shared=20",
        ]
        assert console.ask("FILES zlib 3", "OK files=3 bytes=325\n") == [
            "docs bytes=20 releases=3",
            "z3 bytes=300 releases=1",
            "z3.sig bytes=5 releases=1",
        ]
        parts = "OK total=1532 (1.5 KiB) kept=920 freeable=305 retired=200 deleting=107\n"
        assert console.ask("SPACE", parts) == ["zlib releases=3 bytes=1225 removable=1 freeable=305"]
        assert console.ask("MARKS", "OK releases=1 files=2 freed=305 shared=20\n") == ["zlib 3 2022-01-01 removable"]
        assert console.ask("PRUNINGS", "OK prunings=2\n") == [
            "pruning=1 stage=collected releases=1 due=2027-01-07T10:20:59.573Z by=ann",
            "pruning=2 stage=pending releases=1 due=2027-01-07T10:20:59.584Z by=ann",
        ]
        assert console.ask("COLLECT 1", "OK files=2 freed=107\n") == ["readme", "z1"]

        console.ask(attach("zlib", 3, ["z3.sig", "z3.sum"], 5), "OK added=1 files=4\n")
        console.send_all(["DONE 1", "RESTORE 2", "PREVIEW", "CONFIRM 3"])
        time.sleep(1)
        assert console.ask("COLLECT 3", "OK files=3 freed=310\n") == ["z3", "z3.sig", "z3.sum"]


def folder_with_attachments():
    """The program of 4a8de24 saved this folder, where doc, b.sig and b.sum were attached to z 2."""
    shutil.copytree(os.path.join(os.path.dirname(__file__), "saved-with-attachments"), "attachments")
    with Console("attachments") as console:
        assert console.ask("FILES z 2", "OK files=4 bytes=231\n") == [
            "b bytes=200 releases=1",
            "b.sig bytes=5 releases=1",
            "b.sum bytes=6 releases=1",
            "doc bytes=20 releases=2",
        ]
        console.ask(attach("z", 2, ["b.sig", "b.asc"], 5), "OK added=1 files=5\n")
        console.send_all(["MARK z 2", "PREVIEW", "CONFIRM 1"])
        time.sleep(1)
        assert console.ask("COLLECT 1", "OK files=4 freed=216\n") == ["b", "b.asc", "b.sig", "b.sum"]


folder_from_before()
folder_with_attachments()
signatures_one_at_a_time()
