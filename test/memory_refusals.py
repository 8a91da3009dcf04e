#!/usr/bin/env python3
# Sends the built server requests that it has no memory for.
import contextlib
import itertools
import re
import time

from console import Connection, Console, os_releases, pool, publish_os


def too_full_to_prune():
    """The folder was filled with more memory than it has now. The log says how much it needs."""
    with Console("too-full") as console:
        console.send_all(["PROJECT os 0 0", *itertools.islice(os_releases(), 140), "PROPOSE all", "PREVIEW"])
    with open("log", "w") as log, Console("too-full", log, STET_MEMORY="64M") as console:
        [needed] = re.findall(r"too full for this memory.* STET_MEMORY=(\d+M)", open("log").read())
        assert len(console.ask("RELEASES os")) == 140
        console.ask("CONFIRM 1", "ERR unsaved ")
    with Console("too-full", STET_MEMORY=needed) as console:
        console.send_all(["CLEAR", "PROPOSE all", "PREVIEW", "CONFIRM 2"])
        time.sleep(1)
        console.send_all(["COLLECT 2", "DONE 2"])


def requests_with_no_room():
    """Each gets one ERR and changes nothing, and the connection is still good."""
    with Console("no-room") as console:
        console.send_all(["PROJECT os 0 0", publish_os(0, pool(0, 100_000)), "MARK os 0", "PREVIEW", "CONFIRM 1"])
        time.sleep(1)
    with Console("no-room", STET_MEMORY="72M") as console:
        console.ask("FILES os 0", "ERR busy ")
        console.ask("COLLECT 1", "ERR unsaved ")
        console.ask("PRUNING 1", " stage=pending ")
        console.ask("RESTORE 1")


def collect_at_every_shortage():
    """Wherever in a change the memory runs out, the reply says for certain whether it was saved."""
    with Console("shortage") as console:
        console.send_all(["PROJECT os 0 0", publish_os(0, pool(0, 10_000, 255)), "MARK os 0", "PREVIEW", "CONFIRM 1"])
        time.sleep(1)
    for megabytes in itertools.count(36, 12):
        with Console("shortage", STET_MEMORY=f"{megabytes}M") as console:
            _, last = console.reply_to("COLLECT 1")
            if last.startswith("OK"):
                assert megabytes > 36
                return
            assert last.startswith("ERR unsaved "), last
            console.ask("PRUNING 1", " stage=pending ")


def uploads_that_stall():
    """They can't take the room that a COLLECT needs, and they give back what they do take."""
    with Console("stalled", STET_MEMORY="64M") as console:
        console.ask("PROJECT os 0 0")
        console.fill(os_releases())
        console.send_all(["PROPOSE all", "PREVIEW", "CONFIRM 1"])
        with contextlib.ExitStack() as stack:
            others = [stack.enter_context(Connection()) for _ in range(40)]
            for number, other in enumerate(others):
                other.socket.sendall(publish_os(f"s{number}", pool("s", 11_000)).removesuffix("END").encode())
            time.sleep(1)
            console.send_all(["COLLECT 1", "DONE 1"])
            for other in others[::2]:
                other.ask("END", "ERR unsaved ")
                other.ask("PROJECTS")
        time.sleep(1)
        for version in range(10):
            console.ask(publish_os(f"new{version}", pool("s", 11_000)).replace(" os ", " gone "), "ERR missing ")


too_full_to_prune()
requests_with_no_room()
collect_at_every_shortage()
uploads_that_stall()
