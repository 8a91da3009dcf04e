#!/usr/bin/env python3
# Prunes through the built server when its memory is short.
# test/filled.sh gives the argument "filled", for the tests that fill the server first, and
# test/refused.sh gives "refused", for those of requests that there's no room for.
import contextlib
import itertools
import re
import shutil
import sys
import time

from console import Connection, Console, attach, pool, publish_os


def figure(line, name):
    return int(line.split(f" {name}=")[1].split()[0])


def fill(console, requests):
    """Sends the requests until there's no room for one, and returns how many were accepted."""
    for accepted, request in enumerate(requests):
        _, last = console.reply_to(request)
        if not last.startswith("OK"):
            assert last.startswith("ERR unsaved "), last
            return accepted


def releases_from(first):
    return (publish_os(version, pool(version, 1_000)) for version in itertools.count(first))


def everything_in_rounds(memory, length):
    files = [pool(version, 1_000, length) for version in range(200)]
    with Console(f"rounds-{memory}", STET_MEMORY=memory) as console:
        console.send_all(["PROJECT os 0 0"] + [publish_os(version, paths) for version, paths in enumerate(files)])
        listed, freed = [], 0
        for number in itertools.count(1):
            _, proposed = console.reply_to("PROPOSE all")
            console.send_all(["PREVIEW", f"CONFIRM {number}"])
            time.sleep(1)
            rows, collected = console.reply_to(f"COLLECT {number}")
            listed += rows
            freed += figure(collected, "freed")
            console.ask(f"DONE {number}")
            if figure(proposed, "left") == 0:
                break
        assert sorted(listed) == sorted(path for paths in files for path in paths)
        assert freed == 200_000_000


def heaviest_release():
    too_heavy = "ERR limit there can be at most 8388608 bytes of weight in a release\n"
    paths = pool(1, 12_366)
    with Console("heaviest", STET_MEMORY="64M") as console:
        console.ask("PROJECT os 0 0")
        console.ask(publish_os(1, paths), too_heavy)
        console.ask(publish_os(1, paths[:-1]), "OK files=12365\n")
    with Console("heaviest", STET_MEMORY="64M") as console:
        console.ask(attach("os", 1, paths[-1:], 1_000), too_heavy)
        console.ask("MARK os 1", "OK releases=1 files=12365 freed=12365000 (11.8 MiB) shared=0\n")


def marks_that_outgrow_their_weight():
    paths = pool(2, 1_796)
    with Console("heavy-marks", STET_MEMORY="64M") as console:
        console.send_all(["PROJECT os 0 0", publish_os(1, pool(1, 1_800)), publish_os(2, paths[:-1])])
        console.send_all(["MARK os 1 2", "PREVIEW"])
        console.ask(attach("os", 2, paths[-1:], 1_000), "OK added=1 files=1796\n")
        console.ask("PREVIEW", "ERR limit there can be at most 2446677 bytes of weight in the marked releases\n")
        console.ask("UNMARK os 1")
        console.ask("PREVIEW", "OK preview=2 releases=1 files=1796 freed=1796000 (1.7 MiB) shared=0\n")


def pruning_after_a_restart():
    with Console("restart", STET_MEMORY="512M") as console:
        console.ask("PROJECT os 0 0")
        assert fill(console, releases_from(0)) >= 600
        console.ask(publish_os("new", pool("new", 100_000)), "ERR ")
        console.ask("PROJECTS", "OK projects=1 ")
        console.ask("FILES os new", "ERR missing ")
    with Console("restart", STET_MEMORY="512M") as console:
        totals = "OK releases=1 files=1000 freed=1000000 (976.6 KiB) shared=0\n"
        assert console.ask("PROPOSE 1", totals) == ["os 0 2020-01-01"]
        console.send_all(["MARK os 0", "PREVIEW", "CONFIRM 1"])
        time.sleep(1)
        console.ask("COLLECT 1", "OK files=1000 freed=1000000 (976.6 KiB)\n")
        console.ask("DONE 1")


def large_replies():
    with Console("replies", STET_MEMORY="512M") as console:
        console.send_all(["PROJECT os 0 0", publish_os("big", pool("big", 30_000)), publish_os("old", pool("old", 100_000))])
        console.send_all(["MARK os old", "PREVIEW", "CONFIRM 1"])
        time.sleep(1)
        totals = "OK files=100000 freed=100000000 (95.4 MiB)\n"
        paths = console.ask("COLLECT 1", totals)
        fill(console, releases_from(0))
        console.ask("FILES os big", "OK files=30000 bytes=30000000 (28.6 MiB)\n")
        console.send_all(["RELEASES os", "SPACE"])
        assert console.ask("COLLECT 1", totals) == paths
        console.ask("DONE 1")


def filled_in_the_grace_period():
    with Console("grace", STET_MEMORY="512M") as console:
        console.send_all(["PROJECT os 0 0", *itertools.islice(releases_from(0), 100), "PROPOSE all"])
        _, shown = console.reply_to("PREVIEW")
        console.ask("CONFIRM 1")
        releases = 100 + fill(console, releases_from(100))
        time.sleep(1)
    shutil.copytree("grace", "grace-copy")
    with Console("grace", STET_MEMORY="512M") as console:
        console.ask("COLLECT 1", f"OK files={figure(shown, 'files')} freed={figure(shown, 'freed')} ")
    with Console("grace-copy", STET_MEMORY="512M") as console:
        console.ask("RESTORE 1")
        assert len(console.ask("RELEASES os")) == releases


def too_full_to_prune():
    """The folder was filled with more memory than it has now. The log says how much it needs."""
    with Console("too-full") as console:
        console.send_all(["PROJECT os 0 0", *itertools.islice(releases_from(0), 140), "PROPOSE all", "PREVIEW"])
    with open("log", "w") as log, Console("too-full", log, STET_MEMORY="64M") as console:
        [needed] = re.findall(r"too full for this memory.* STET_MEMORY=(\d+M)", open("log").read())
        assert len(console.ask("RELEASES os")) == 140
        console.ask("CONFIRM 1", "ERR unsaved ")
    with Console("too-full", STET_MEMORY=needed) as console:
        console.send_all(["CLEAR", "PROPOSE all", "PREVIEW", "CONFIRM 2"])
        time.sleep(1)
        console.send_all(["COLLECT 2", "DONE 2"])


def requests_with_no_room():
    """Each gets one ERR and changes nothing, and the connection is still good."""
    with Console("no-room") as console:
        console.send_all(["PROJECT os 0 0", publish_os(0, pool(0, 100_000)), "MARK os 0", "PREVIEW", "CONFIRM 1"])
        time.sleep(1)
    with Console("no-room", STET_MEMORY="72M") as console:
        console.ask("FILES os 0", "ERR busy ")
        console.ask("COLLECT 1", "ERR unsaved ")
        console.ask("PRUNING 1", " stage=pending ")
        console.ask("RESTORE 1")


def collect_at_every_shortage():
    """Wherever in a change the memory runs out, the reply says for certain whether it was saved."""
    with Console("shortage") as console:
        console.send_all(["PROJECT os 0 0", publish_os(0, pool(0, 10_000, 255)), "MARK os 0", "PREVIEW", "CONFIRM 1"])
        time.sleep(1)
    for megabytes in itertools.count(36, 12):
        with Console("shortage", STET_MEMORY=f"{megabytes}M") as console:
            _, last = console.reply_to("COLLECT 1")
            if last.startswith("OK"):
                assert megabytes > 36
                return
            assert last.startswith("ERR unsaved "), last
            console.ask("PRUNING 1", " stage=pending ")


def uploads_that_stall():
    """They can't take the room that a COLLECT needs, and they give back what they do take."""
    with Console("stalled", STET_MEMORY="64M") as console:
        console.ask("PROJECT os 0 0")
        fill(console, releases_from(0))
        console.send_all(["PROPOSE all", "PREVIEW", "CONFIRM 1"])
        with contextlib.ExitStack() as stack:
            others = [stack.enter_context(Connection()) for _ in range(40)]
            for number, other in enumerate(others):
                other.socket.sendall(publish_os(f"s{number}", pool("s", 11_000)).removesuffix("END").encode())
            time.sleep(1)
            console.send_all(["COLLECT 1", "DONE 1"])
            for other in others[::2]:
                other.ask("END", "ERR unsaved ")
                other.ask("PROJECTS")
        time.sleep(1)
        for version in range(10):
            console.ask(publish_os(f"new{version}", pool("s", 11_000)).replace(" os ", " gone "), "ERR missing ")


if sys.argv[1:] == ["filled"]:
    pruning_after_a_restart()
    large_replies()
    filled_in_the_grace_period()
elif sys.argv[1:] == ["refused"]:
    requests_with_no_room()
    collect_at_every_shortage()
    too_full_to_prune()
    uploads_that_stall()
else:
    heaviest_release()
    marks_that_outgrow_their_weight()
    everything_in_rounds("256M", 80)
    everything_in_rounds("512M", 255)
