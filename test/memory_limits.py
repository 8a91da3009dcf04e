#!/usr/bin/env python3
# Checks the limits that a small server puts on a release and a pruning, and prunes within them.
import itertools
import time

from console import Console, attach, figure, pool, publish_os


def heaviest_release():
    too_heavy = "ERR limit there can be at most 8388608 bytes of weight in a release\n"
    paths = pool(1, 12_366)
    with Console("heaviest", STET_MEMORY="64M") as console:
        console.ask("PROJECT os 0 0")
        console.ask(publish_os(1, paths), too_heavy)
        console.ask(publish_os(1, paths[:-1]), "OK files=12365\n")
    with Console("heaviest", STET_MEMORY="64M") as console:
        console.ask(attach("os", 1, paths[-1:], 1_000), too_heavy)
        console.ask("MARK os 1", "OK releases=1 files=12365 freed=12365000 (11.8 MiB) shared=0\n")


def marks_that_outgrow_their_weight():
    paths = pool(2, 1_796)
    with Console("heavy-marks", STET_MEMORY="64M") as console:
        console.send_all(["PROJECT os 0 0", publish_os(1, pool(1, 1_800)), publish_os(2, paths[:-1])])
        console.send_all(["MARK os 1 2", "PREVIEW"])
        console.ask(attach("os", 2, paths[-1:], 1_000), "OK added=1 files=1796\n")
        console.ask("PREVIEW", "ERR limit there can be at most 2446677 bytes of weight in the marked releases\n")
        console.ask("UNMARK os 1")
        console.ask("PREVIEW", "OK preview=2 releases=1 files=1796 freed=1796000 (1.7 MiB) shared=0\n")


def everything_in_rounds(memory, length):
    files = [pool(version, 1_000, length) for version in range(200)]
    with Console(f"rounds-{memory}", STET_MEMORY=memory) as console:
        console.send_all(["PROJECT os 0 0"] + [publish_os(version, paths) for version, paths in enumerate(files)])
        listed, freed = [], 0
        for number in itertools.count(1):
            _, proposed = console.reply_to("PROPOSE all")
            console.send_all(["PREVIEW", f"CONFIRM {number}"])
            time.sleep(1)
            rows, collected = console.reply_to(f"COLLECT {number}")
            listed += rows
            freed += figure(collected, "freed")
            console.ask(f"DONE {number}")
            if figure(proposed, "left") == 0:
                break
        assert sorted(listed) == sorted(path for paths in files for path in paths)
        assert freed == 200_000_000


heaviest_release()
marks_that_outgrow_their_weight()
everything_in_rounds("256M", 80)
everything_in_rounds("512M", 255)
