#!/usr/bin/env python3
# Fills the built server to each of its limits, runs every request there, and prints the times.
# Without the argument "full", which slow/full.sh gives, the catalog itself is kept smaller.
# test/proposals.sh gives "proposals", for the tests of PROPOSE's second choice, and test/space.sh
# gives "space", for those of SPACE and PROPOSE's options. test/attach.sh gives "attach".
import math
import sys
import time

from console import Console, attach, publish


def large_releases(releases):
    """Each release has 100,000 files of 1 TiB, and shares half of them with the next."""
    size = 1 << 40

    def paths(first, count):
        return [f"pool/{number:07}/".ljust(255, "x") for number in range(first, first + count)]

    with Console("large") as console:
        console.ask("PROJECT os 1 0")
        console.ask(publish("os", "v", "2000-01-01", paths(0, 100_001), size), "ERR limit")
        for n in range(releases):
            console.ask(publish("os", n, f"{2001 + n}-01-01", paths(n * 50_000, 100_000), size))
        if releases == 20:
            console.ask(publish("os", "v", "2000-01-01", ["one-more"], 1), "ERR limit")
        console.ask(attach("os", 1, paths(50_000, 100_000), size), "OK added=0 files=100000\n")
        assert len(console.ask("RELEASES os")) == releases
        assert len(console.ask("FILES os 0")) == 100_000
        half = 50_000 * size
        assert console.ask_beside_writes("SPACE", f"total={(releases + 1) * half} ") == [
            f"os releases={releases} bytes={(releases + 1) * half} removable={releases - 1} freeable={(releases - 1) * half}"
        ]
        console.ask("PROPOSE 9999999T", "ERR bad")
        console.ask("PROPOSE 8000000T", f"at most {(releases - 1) * 50_000 * size} ")
        if releases == 20:  # This takes and tries to spare every release, and then chooses again.
            console.ask("PROPOSE 950000T", "ERR limit")
            console.ask("PROPOSE 950000T order=largest", "ERR limit")
            console.ask("PROPOSE all order=largest", "left=17")
            console.ask("CLEAR")
        console.ask("MARK os 0 1 2", "ERR limit")
        console.ask("PROPOSE 100000T", f"releases=2 files=100000 freed={100_000 * size} ")
        console.ask("PREVIEW", "preview=1 ")
        console.ask("CONFIRM 1")
        time.sleep(1)
        assert console.ask("COLLECT 1") == paths(0, 100_000)
    with Console("large") as console:
        assert console.ask("COLLECT 1") == paths(0, 100_000)
        console.ask("DONE 1")


def largest_pruning():
    """As many files as can be marked, with the longest paths, and none of them shared."""
    with Console("pruning") as console:
        console.ask("PROJECT os 0 0")
        for n in range(2):
            paths = [f"{n}/{number}/".ljust(255, "x") for number in range(100_000)]
            console.ask(publish("os", n, "2000-01-01", paths, 1))
        console.ask("MARK os 0 1")
        console.ask("PREVIEW")
        console.ask("CONFIRM 1")
        time.sleep(1)
        assert len(console.ask("COLLECT 1")) == 200_000
        console.ask("DONE 1")


def proposal_over_the_limit():
    """The oldest releases that reach a small target have too many files, so a newer one is taken."""
    with Console("proposal") as console:
        console.ask("PROJECT os 0 0")
        paths = [f"old/{number}" for number in range(30_000)]
        console.send_all([publish("os", n, "2020-01-01", paths, 100) for n in range(7)])
        console.ask(publish("os", "iso", "2021-01-01", ["os.iso"], 4 << 30))
        console.ask("PROPOSE 4097M", "ERR limit")
        assert console.ask("MARKS") == []
        for target in ["1M", "1G"]:
            assert console.ask(f"PROPOSE {target}") == ["os iso 2021-01-01"]
            console.ask("CLEAR")


def second_choices():
    """PROPOSE's second choice under the real limits, which src/commands.tests scales down."""
    with Console("second") as console:
        console.send_all(["PROJECT snap 0 0", "PROJECT iso 0 0"])
        paths = [f"old/{number}" for number in range(30_000)]
        console.send_all([publish("snap", n, f"2020-01-0{n}", paths, 100) for n in range(1, 8)])
        for n, size in [(1, 307_200), (2, 512_000), (3, 512_000)]:
            console.ask(publish("iso", n, f"202{n}-01-01", [f"{n}.iso"], size))
        console.ask("PROPOSE 2M", "ERR limit there can be at most 200000 files in the marked releases")
        assert console.ask("PROPOSE 700K", "freed=1024000 ") == ["iso 2 2022-01-01", "iso 3 2023-01-01"]
        console.ask("CLEAR")
        console.ask("MARK snap 1 2 3 4 5 6")
        assert console.ask("PROPOSE 200K", "releases=7 files=1 freed=512000 ") == ["iso 2 2022-01-01"]


def snapshots_in_rounds():
    """PROPOSE all under the real limits, which src/commands.tests scales down."""
    with Console("rounds") as console:
        console.send_all(["PROJECT snap 0 0", "PROJECT iso 0 0"])
        paths = [f"old/{number}" for number in range(30_000)]
        console.send_all([publish("snap", n, f"201{n}-01-01", paths, 100) for n in range(1, 8)])
        console.ask(publish("iso", 1, "2021-01-01", ["os.iso"], 900))
        six = [f"snap {n} 201{n}-01-01" for n in range(1, 7)]
        iso = ["iso 1 2021-01-01"]
        shared = "shared=3000000 (2.9 MiB)"

        assert console.ask("PROPOSE all order=largest only=snap", f"OK releases=6 files=0 freed=0 {shared} left=1\n") == six
        console.ask("PROPOSE 1 only=snap", "ERR limit")
        assert console.ask("PROPOSE 1 only=iso", " freed=900 ") == iso
        console.ask("CLEAR")

        console.ask("SPACE", "OK total=3000900 (2.9 MiB) kept=0 freeable=3000900 (2.9 MiB) retired=0 deleting=0\n")
        console.ask("PROPOSE 1M order=largest", "ERR limit")
        assert console.ask("PROPOSE all", f"OK releases=7 files=1 freed=900 {shared} left=1\n") == iso + six
        console.send_all(["PREVIEW", "CONFIRM 1"])
        totals = "OK releases=1 files=30000 freed=3000000 (2.9 MiB) shared=0 left=0\n"
        assert console.ask("PROPOSE all", totals) == ["snap 7 2017-01-01"]


def projects_that_share(projects):
    """Each project has one release, with a file of its own and 19 that they all share."""
    common = [f"common/{n}/".ljust(255, "x") for n in range(19)]
    names = [f"{n:05}".ljust(64, "x") for n in range(projects)]
    with Console("sharing") as console:
        console.send_all([f"PROJECT {name} 0 0" for name in names])
        console.send_all([publish(name, 1, "2020-01-01", common + [name], 1) for name in names])

        # Searching a shared file's users once for each project would be far too slow here.
        rows = console.ask_beside_writes("SPACE", f" kept=0 freeable={projects + 19} ")
        assert rows == [f"{name} releases=1 bytes=20 removable=1 freeable=1" for name in names]

        longest_list = ",".join(["00000*"] * 580)
        console.ask(f"PROPOSE {projects} except={longest_list}", f"allow at most {projects - 1} ")
        console.ask(f"PROPOSE {projects + 19} order=largest", "ERR limit")
        assert len(console.ask("PROPOSE all order=largest", f" left={projects - 10_000}\n")) == 10_000


def many_releases(releases):
    """Each release has 10 files of its own, and 10 that they all share."""
    common = [f"common/{n}" for n in range(10)]

    def release(n):
        date = time.strftime("%Y-%m-%d", time.gmtime(n * 10_000))
        return publish("nightly", f"{n:06}", date, common + [f"{n}/{k}" for k in range(10)], 1)

    with Console("many") as console:
        console.ask("PROJECT nightly 1 0")
        console.send_all([release(n) for n in range(releases)])
        if releases == 100_000:
            console.ask(release(releases), "ERR limit")
            console.ask(attach("nightly", "000000", ["one-more"], 1), "at most 2000000 files in all")

        # Finding a policy's newest releases once for each release would be far too slow here.
        console.ask(f"POLICY nightly {releases - 100} 0")
        assert console.ask("RELEASES nightly")[-1].split()[2] == "removable"
        console.ask("PROPOSE 1000000", "ERR unreachable")
        console.ask(f"MARK nightly {releases - 1:06}", "ERR protected")
        console.ask("POLICY nightly 1 0")

        console.ask("PROPOSE 100001", "ERR limit")
        console.ask("PROPOSE 100000", "releases=10000 files=100000 ")
        assert len(console.ask("MARKS")) == 10_000
        console.ask("UNMARK nightly 000000")
        console.ask("MARK nightly 000000")
        console.ask("PREVIEW", "preview=1 ")
        console.ask("CONFIRM 1", "retired=10000 ")

        # Each listed release now shares files with 10,000 retired ones.
        assert len(console.ask("RELEASES nightly")) == releases - 10_000
        console.ask("SPACE", " retired=100000 ")
        assert len(console.ask("PRUNING 1")) == 10_000
        console.ask("RESTORE 1")
        console.ask("PROPOSE 100000")
        console.ask("PREVIEW", "preview=2 ")
        console.ask("CONFIRM 2")
        time.sleep(1)
        assert console.ask("POLICY nightly 1000000 0") == ["blocked pruning=2"]
        console.ask("COLLECT 2", "ERR protected")
        assert console.ask(f"POLICY nightly {releases - 10_100} 0") == []
        console.ask("COLLECT 2", "files=100000 ")
        console.ask("DONE 2")


def many_projects():
    with Console("projects") as console:
        console.send_all([f"PROJECT {n:064} 0 0" for n in range(100_000)])
        console.ask("PROJECT one-more 0 0", "ERR limit")
        assert len(console.ask("PROJECTS")) == 100_000
        assert len(console.ask("SPACE")) == 100_000


def fill_memory(console, users, path_size):
    """Publishes releases of 100 files, each in `users` of them, and returns how many fitted."""
    console.ask("PROJECT os 0 0")
    for n in range(10_000):
        paths = [f"{n // users}/{number}/".ljust(path_size, "x") for number in range(100)]
        console.socket.sendall(f"{publish('os', n, '2000-01-01', paths, 1)}\n".encode())
        _, last = console.read_reply()
        if not last.startswith("OK"):
            break
    assert last.startswith("ERR unsaved"), last
    return n


def reads_in_full_memory(users):
    """A read that covers the whole catalog mustn't need room for a second copy of its paths."""
    with Console(f"reads-{users}", STET_MEMORY="40M") as console:
        releases = fill_memory(console, users, 60)
        console.ask("PROJECTS")
        assert len(console.ask("RELEASES os")) == releases
        assert len(console.ask("FILES os 0")) == 100
        most = 100 * math.ceil(releases / users)
        console.ask("SPACE", f" freeable={most} ")
        console.ask("PROPOSE 1T", f"at most {most} ")
        console.ask("PROPOSE 1T order=largest", f"at most {most} ")


def full_memory():
    """Once there's no room for another release, pruning still works."""
    with Console("memory", STET_MEMORY="40M") as console:
        fill_memory(console, 1, 255)
        assert console.ask("PROPOSE 1") == ["os 0 2000-01-01"]
        console.ask("MARK os 0 1 2")
        console.ask("PREVIEW")
        console.ask("CONFIRM 1")
        time.sleep(1)
        assert console.ask("POLICY os 1000000 0") == ["blocked pruning=1"]
        console.ask("COLLECT 1", "ERR protected")
        assert console.ask("POLICY os 0 0") == []
        console.ask("COLLECT 1", "files=300 ")
        console.ask("DONE 1")


def publish_too_many_snapshots(console):
    """The oldest releases free nothing until they all go, and they can't all be marked."""
    console.ask("PROJECT snap 0 0")
    paths = [f"old/{number}" for number in range(1_000)]
    console.send_all([publish("snap", n, "1999-01-01", paths, 1_000) for n in range(201)])
    console.ask(publish("snap", "iso", "2021-01-01", ["os.iso"], 1_000))


def second_choice_in_full_memory(users):
    """Ranking the whole catalog mustn't need room for a copy of its paths."""
    with Console(f"second-{users}", STET_MEMORY="110M") as console:
        publish_too_many_snapshots(console)
        fill_memory(console, users, 60)
        assert console.ask("PROPOSE 1") == ["snap iso 2021-01-01"]
        console.ask("PROPOSE 1000000", "ERR limit")


def large_second_choice():
    """The second choice may be about as heavy as the memory lets a pruning be."""
    with Console("second-large", STET_MEMORY="1000M") as console:
        publish_too_many_snapshots(console)
        console.ask("PROJECT os 0 0")
        for n in range(700):
            paths = [f"{n}/{number}/".ljust(60, "x") for number in range(100)]
            console.send_all([publish("os", n, "2000-01-01", paths, 1)])
        console.ask("PROPOSE 71000", "releases=701 files=70001 ")
        assert len(console.ask("MARKS")) == 701


def largest_attachment():
    """A release grows to 100,000 files, with the longest paths, and no further."""
    paths = [f"{number}/".ljust(255, "x") for number in range(100_000)]
    too_many = "ERR limit there can be at most 100000 files in a release"
    with Console("attach") as console:
        console.ask("PROJECT zlib 1 0")
        console.ask(publish("zlib", "1.3", "2023-08-18", ["z13.tgz"], 700))
        console.ask(attach("zlib", "1.3", paths, 1), too_many)
        console.ask(attach("zlib", "1.3", paths[1:], 1), "OK added=99999 files=100000\n")
        console.ask(attach("zlib", "1.3", paths[:1], 1), too_many)
        console.ask(attach("zlib", "1.3", ["z13.tgz"], 700), "OK added=0 files=100000\n")

        # A whole folder is sent again, with one new file.
        console.ask(publish("zlib", "1.4", "2024-01-01", paths[2:], 1))
        console.ask(attach("zlib", "1.4", paths[1:2], 1), "OK added=1 files=99999\n")
        console.ask(attach("zlib", "1.4", paths, 1), "OK added=1 files=100000\n")
    with Console("attach") as console:
        assert len(console.ask("FILES zlib 1.3", "OK files=100000 bytes=100699 ")) == 100_000


def marks_that_outgrow_a_pruning():
    """ATTACH takes marks past the real limit, which src/commands.tests scales down."""
    with Console("outgrown") as console:
        console.ask("PROJECT os 0 0")
        paths = [f"old/{number}" for number in range(50_000)]
        console.send_all([publish("os", n, "2020-01-01", paths, 1) for n in range(5)])
        console.send_all(["MARK os 0 1 2 3", "PREVIEW"])
        console.ask(attach("os", 0, ["os.sig"], 1), "OK added=1 files=50001\n")
        console.ask("CONFIRM 1", "ERR stale")
        console.ask("PREVIEW", "ERR limit there can be at most 200000 files in the marked releases")
        assert console.ask("PROPOSE all", " left=1\n") == []
        console.send_all(["UNMARK os 3", "PREVIEW", "CONFIRM 2"])
        time.sleep(1)
        assert console.ask("COLLECT 2") == ["os.sig"]


def attachments_in_full_memory():
    """ATTACH stops where PUBLISH does, so that it can't use up the room that pruning needs."""
    with Console("attach-memory", STET_MEMORY="40M") as console:
        fill_memory(console, 1, 255)
        console.ask(attach("os", 0, [f"new/{n}/".ljust(255, "x") for n in range(100)], 1), "ERR unsaved")
        console.ask(attach("os", 0, ["0/0/".ljust(255, "x")], 1), "OK added=0 files=100\n")
        console.send_all(["MARK os 0", "PREVIEW", "CONFIRM 1"])


if sys.argv[1:] == ["full"]:
    large_releases(20)
    largest_pruning()
    many_releases(100_000)
    many_projects()
    projects_that_share(100_000)
elif sys.argv[1:] == ["attach"]:
    largest_attachment()
    marks_that_outgrow_a_pruning()
    attachments_in_full_memory()
elif sys.argv[1:] == ["space"]:
    snapshots_in_rounds()
    projects_that_share(20_000)
elif sys.argv[1:] == ["proposals"]:
    proposal_over_the_limit()
    second_choices()
    for users in [1, 2, 9]:
        second_choice_in_full_memory(users)
    large_second_choice()
else:
    large_releases(4)
    many_releases(11_000)
    full_memory()
    for users in [1, 2, 9]:
        reads_in_full_memory(users)
