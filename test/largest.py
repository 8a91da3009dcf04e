#!/usr/bin/env python3
# Fills the built server to each of its limits, runs every request there, and prints the times.
# Without the argument "full", which slow/full.sh gives, the catalog itself is kept smaller.
import sys
import time

from console import Console, attach, pool, publish


def large_releases(releases):
    """Each release has 100,000 files of 1 TiB, and shares half of them with the next."""
    size = 1 << 40

    def paths(version):
        return pool(version, 50_000, 255) + pool(version + 1, 50_000, 255)

    with Console("large") as console:
        console.ask("PROJECT os 1 0")
        console.ask(publish("os", "v", "2000-01-01", pool("v", 100_001, 255), size), "ERR limit")
        for n in range(releases):
            console.ask(publish("os", n, f"{2001 + n}-01-01", paths(n), size))
        if releases == 20:
            console.ask(publish("os", "v", "2000-01-01", ["one-more"], 1), "ERR limit")
        console.ask(attach("os", 1, paths(1), size), "OK added=0 files=100000\n")
        assert len(console.ask("RELEASES os")) == releases
        assert len(console.ask("FILES os 0")) == 100_000
        half = 50_000 * size
        assert console.ask_beside_writes("SPACE", f"total={(releases + 1) * half} ") == [
            f"os releases={releases} bytes={(releases + 1) * half} removable={releases - 1} freeable={(releases - 1) * half}"
        ]
        console.ask("PROPOSE 9999999T", "ERR bad")
        console.ask("PROPOSE 8000000T", f"at most {(releases - 1) * 50_000 * size} ")
        if releases == 20:  # This takes and tries to spare every release, and then chooses again.
            console.ask("PROPOSE 950000T", "ERR limit")
            console.ask("PROPOSE 950000T order=largest", "ERR limit")
            console.ask("PROPOSE all order=largest", "left=17")
            console.ask("CLEAR")
        console.ask("MARK os 0 1 2", "ERR limit")
        console.ask("PROPOSE 100000T", f"releases=2 files=100000 freed={100_000 * size} ")
        console.ask("PREVIEW", "preview=1 ")
        console.ask("CONFIRM 1")
        time.sleep(1)
        assert console.ask("COLLECT 1") == sorted(paths(0))
    with Console("large") as console:
        assert console.ask("COLLECT 1") == sorted(paths(0))
        console.ask("DONE 1")


def largest_pruning():
    """As many files as can be marked, with the longest paths, and none of them shared."""
    with Console("pruning") as console:
        console.ask("PROJECT os 0 0")
        for n in range(2):
            console.ask(publish("os", n, "2000-01-01", pool(n, 100_000, 255), 1))
        console.ask("MARK os 0 1")
        console.ask("PREVIEW")
        console.ask("CONFIRM 1")
        time.sleep(1)
        assert len(console.ask("COLLECT 1")) == 200_000
        console.ask("DONE 1")


def many_releases(releases):
    """Each release has 10 files of its own, and 10 that they all share."""
    common = [f"common/{n}" for n in range(10)]

    def release(n):
        date = time.strftime("%Y-%m-%d", time.gmtime(n * 10_000))
        return publish("nightly", f"{n:06}", date, common + [f"{n}/{k}" for k in range(10)], 1)

    with Console("many") as console:
        console.ask("PROJECT nightly 1 0")
        console.send_all([release(n) for n in range(releases)])
        if releases == 100_000:
            console.ask(release(releases), "ERR limit")
            console.ask(attach("nightly", "000000", ["one-more"], 1), "at most 2000000 files in all")

        # Finding a policy's newest releases once for each release would be far too slow here.
        console.ask(f"POLICY nightly {releases - 100} 0")
        assert console.ask("RELEASES nightly")[-1].split()[2] == "removable"
        console.ask("PROPOSE 1000000", "ERR unreachable")
        console.ask(f"MARK nightly {releases - 1:06}", "ERR protected")
        console.ask("POLICY nightly 1 0")

        console.ask("PROPOSE 100001", "ERR limit")
        console.ask("PROPOSE 100000", "releases=10000 files=100000 ")
        assert len(console.ask("MARKS")) == 10_000
        console.ask("UNMARK nightly 000000")
        console.ask("MARK nightly 000000")
        console.ask("PREVIEW", "preview=1 ")
        console.ask("CONFIRM 1", "retired=10000 ")

        # Each listed release now shares files with 10,000 retired ones.
        assert len(console.ask("RELEASES nightly")) == releases - 10_000
        console.ask("SPACE", " retired=100000 ")
        assert len(console.ask("PRUNING 1")) == 10_000
        console.ask("RESTORE 1")
        console.ask("PROPOSE 100000")
        console.ask("PREVIEW", "preview=2 ")
        console.ask("CONFIRM 2")
        time.sleep(1)
        assert console.ask("POLICY nightly 1000000 0") == ["blocked pruning=2"]
        console.ask("COLLECT 2", "ERR protected")
        assert console.ask(f"POLICY nightly {releases - 10_100} 0") == []
        console.ask("COLLECT 2", "files=100000 ")
        console.ask("DONE 2")


def many_projects():
    with Console("projects") as console:
        console.send_all([f"PROJECT {n:064} 0 0" for n in range(100_000)])
        console.ask("PROJECT one-more 0 0", "ERR limit")
        assert len(console.ask("PROJECTS")) == 100_000
        assert len(console.ask("SPACE")) == 100_000


def projects_that_share(projects):
    """Each project has one release, with a file of its own and 19 that they all share."""
    common = pool("common", 19, 255)
    names = [f"{n:05}".ljust(64, "x") for n in range(projects)]
    with Console("sharing") as console:
        console.send_all([f"PROJECT {name} 0 0" for name in names])
        console.send_all([publish(name, 1, "2020-01-01", common + [name], 1) for name in names])

        # Searching a shared file's users once for each project would be far too slow here.
        rows = console.ask_beside_writes("SPACE", f" kept=0 freeable={projects + 19} ")
        assert rows == [f"{name} releases=1 bytes=20 removable=1 freeable=1" for name in names]

        longest_list = ",".join(["00000*"] * 580)
        console.ask(f"PROPOSE {projects} except={longest_list}", f"allow at most {projects - 1} ")
        console.ask(f"PROPOSE {projects + 19} order=largest", "ERR limit")
        assert len(console.ask("PROPOSE all order=largest", f" left={projects - 10_000}\n")) == 10_000


if sys.argv[1:] == ["full"]:
    large_releases(20)
    largest_pruning()
    many_releases(100_000)
    many_projects()
    projects_that_share(100_000)
else:
    large_releases(4)
    many_releases(11_000)
    projects_that_share(20_000)
