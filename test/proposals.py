#!/usr/bin/env python3
# Runs PROPOSE on the built server, at the real limits on marks, which the Stet tests scale down.
from console import Console, publish


def publish_snapshots(console):
    """Seven old snapshots share their files, and only six can be marked."""
    console.send_all(["PROJECT snap 0 0", "PROJECT iso 0 0"])
    paths = [f"old/{number}" for number in range(30_000)]
    console.send_all([publish("snap", n, f"201{n}-01-01", paths, 100) for n in range(1, 8)])


def second_choices():
    """The oldest releases that reach the target have too many files, so newer ones are taken."""
    with Console("second") as console:
        publish_snapshots(console)
        console.ask(publish("iso", "huge", "2021-01-01", ["os.iso"], 4 << 30))
        console.ask("PROPOSE 4097M", "ERR limit")
        assert console.ask("MARKS") == []
        for target in ["1M", "1G"]:
            assert console.ask(f"PROPOSE {target}") == ["iso huge 2021-01-01"]
            console.ask("CLEAR")

        # With that one kept, the choice is among three small ones.
        console.ask("PIN iso huge")
        for n, size in [(1, 307_200), (2, 512_000), (3, 512_000)]:
            console.ask(publish("iso", n, f"202{n}-01-01", [f"{n}.iso"], size))
        console.ask("PROPOSE 2M", "ERR limit there can be at most 200000 files in the marked releases")
        assert console.ask("PROPOSE 700K", "freed=1024000 ") == ["iso 2 2022-01-01", "iso 3 2023-01-01"]
        console.ask("CLEAR")
        console.ask("MARK snap 1 2 3 4 5 6")
        assert console.ask("PROPOSE 200K", "releases=7 files=1 freed=512000 ") == ["iso 2 2022-01-01"]


def snapshots_in_rounds():
    """PROPOSE all frees in rounds what no one pruning could."""
    with Console("rounds") as console:
        publish_snapshots(console)
        console.ask(publish("iso", 1, "2021-01-01", ["os.iso"], 900))
        six = [f"snap {n} 201{n}-01-01" for n in range(1, 7)]
        iso = ["iso 1 2021-01-01"]
        shared = "shared=3000000 (2.9 MiB)"

        assert console.ask("PROPOSE all order=largest only=snap", f"OK releases=6 files=0 freed=0 {shared} left=1\n") == six
        console.ask("PROPOSE 1 only=snap", "ERR limit")
        assert console.ask("PROPOSE 1 only=iso", " freed=900 ") == iso
        console.ask("CLEAR")

        console.ask("SPACE", "OK total=3000900 (2.9 MiB) kept=0 freeable=3000900 (2.9 MiB) retired=0 deleting=0\n")
        console.ask("PROPOSE 1M order=largest", "ERR limit")
        assert console.ask("PROPOSE all", f"OK releases=7 files=1 freed=900 {shared} left=1\n") == iso + six
        console.send_all(["PREVIEW", "CONFIRM 1"])
        totals = "OK releases=1 files=30000 freed=3000000 (2.9 MiB) shared=0 left=0\n"
        assert console.ask("PROPOSE all", totals) == ["snap 7 2017-01-01"]


second_choices()
snapshots_in_rounds()
