#!/usr/bin/env python3
# Fills small servers, and checks that they can still be browsed and pruned.
import itertools
import math
import shutil
import time

from console import Console, attach, figure, os_releases, pool, publish, publish_os


def reads_in_full_memory(users):
    """A read that covers the whole catalog mustn't need room for a second copy of its paths."""
    with Console(f"reads-{users}", STET_MEMORY="40M") as console:
        console.ask("PROJECT os 0 0")
        releases = console.fill(os_releases(files=100, length=60, size=1, users=users))
        console.ask("PROJECTS")
        assert len(console.ask("RELEASES os")) == releases
        assert len(console.ask("FILES os 0")) == 100
        most = 100 * math.ceil(releases / users)
        console.ask("SPACE", f" freeable={most} ")
        console.ask("PROPOSE 1T", f"at most {most} ")
        console.ask("PROPOSE 1T order=largest", f"at most {most} ")


def pruning_in_full_memory():
    """Once there's no room for another release, pruning still works."""
    with Console("memory", STET_MEMORY="40M") as console:
        console.ask("PROJECT os 0 0")
        console.fill(os_releases(files=100, length=255, size=1))
        assert console.ask("PROPOSE 1") == ["os 0 2020-01-01"]
        console.ask("MARK os 0 1 2")
        console.ask("PREVIEW")
        console.ask("CONFIRM 1")
        time.sleep(1)
        assert console.ask("POLICY os 1000000 0") == ["blocked pruning=1"]
        console.ask("COLLECT 1", "ERR protected")
        assert console.ask("POLICY os 0 0") == []
        console.ask("COLLECT 1", "files=300 ")
        console.ask("DONE 1")


def attachments_in_full_memory():
    """ATTACH stops where PUBLISH does, so that it can't use up the room that pruning needs."""
    with Console("attach-memory", STET_MEMORY="40M") as console:
        console.ask("PROJECT os 0 0")
        console.fill(os_releases(files=100, length=255, size=1))
        console.ask(attach("os", 0, pool("new", 100, 255), 1), "ERR unsaved")
        console.ask(attach("os", 0, pool(0, 1, 255), 1), "OK added=0 files=100\n")
        console.send_all(["MARK os 0", "PREVIEW", "CONFIRM 1"])


def pruning_after_a_restart():
    with Console("restart", STET_MEMORY="512M") as console:
        console.ask("PROJECT os 0 0")
        assert console.fill(os_releases()) >= 600
        console.ask(publish_os("new", pool("new", 100_000)), "ERR ")
        console.ask("PROJECTS", "OK projects=1 ")
        console.ask("FILES os new", "ERR missing ")
    with Console("restart", STET_MEMORY="512M") as console:
        totals = "OK releases=1 files=1000 freed=1000000 (976.6 KiB) shared=0\n"
        assert console.ask("PROPOSE 1", totals) == ["os 0 2020-01-01"]
        console.send_all(["MARK os 0", "PREVIEW", "CONFIRM 1"])
        time.sleep(1)
        console.ask("COLLECT 1", "OK files=1000 freed=1000000 (976.6 KiB)\n")
        console.ask("DONE 1")


def large_replies():
    with Console("replies", STET_MEMORY="512M") as console:
        console.send_all(["PROJECT os 0 0", publish_os("big", pool("big", 30_000)), publish_os("old", pool("old", 100_000))])
        console.send_all(["MARK os old", "PREVIEW", "CONFIRM 1"])
        time.sleep(1)
        totals = "OK files=100000 freed=100000000 (95.4 MiB)\n"
        paths = console.ask("COLLECT 1", totals)
        console.fill(os_releases())
        console.ask("FILES os big", "OK files=30000 bytes=30000000 (28.6 MiB)\n")
        console.send_all(["RELEASES os", "SPACE"])
        assert console.ask("COLLECT 1", totals) == paths
        console.ask("DONE 1")


def filled_in_the_grace_period():
    with Console("grace", STET_MEMORY="512M") as console:
        console.send_all(["PROJECT os 0 0", *itertools.islice(os_releases(), 100), "PROPOSE all"])
        _, shown = console.reply_to("PREVIEW")
        console.ask("CONFIRM 1")
        releases = 100 + console.fill(os_releases(100))
        time.sleep(1)
    shutil.copytree("grace", "grace-copy")
    with Console("grace", STET_MEMORY="512M") as console:
        console.ask("COLLECT 1", f"OK files={figure(shown, 'files')} freed={figure(shown, 'freed')} ")
    with Console("grace-copy", STET_MEMORY="512M") as console:
        console.ask("RESTORE 1")
        assert len(console.ask("RELEASES os")) == releases


def publish_too_many_snapshots(console):
    """The oldest releases free nothing until they all go, and they can't all be marked."""
    console.ask("PROJECT snap 0 0")
    paths = [f"old/{number}" for number in range(1_000)]
    console.send_all([publish("snap", n, "1999-01-01", paths, 1_000) for n in range(201)])
    console.ask(publish("snap", "iso", "2021-01-01", ["os.iso"], 1_000))


def second_choice_in_full_memory(users):
    """Ranking the whole catalog mustn't need room for a copy of its paths."""
    with Console(f"second-{users}", STET_MEMORY="110M") as console:
        publish_too_many_snapshots(console)
        console.ask("PROJECT os 0 0")
        console.fill(os_releases(files=100, length=60, size=1, users=users))
        assert console.ask("PROPOSE 1") == ["snap iso 2021-01-01"]
        console.ask("PROPOSE 1000000", "ERR limit")


def large_second_choice():
    """The second choice may be about as heavy as the memory lets a pruning be."""
    with Console("second-large", STET_MEMORY="1000M") as console:
        publish_too_many_snapshots(console)
        console.ask("PROJECT os 0 0")
        console.send_all(list(itertools.islice(os_releases(files=100, length=60, size=1), 700)))
        console.ask("PROPOSE 71000", "releases=701 files=70001 ")
        assert len(console.ask("MARKS")) == 701


for users in [1, 2, 9]:
    reads_in_full_memory(users)
pruning_in_full_memory()
attachments_in_full_memory()
pruning_after_a_restart()
large_replies()
filled_in_the_grace_period()
for users in [1, 2, 9]:
    second_choice_in_full_memory(users)
large_second_choice()
