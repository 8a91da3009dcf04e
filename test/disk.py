#!/usr/bin/env python3
# Checks how much of the disk the built server takes.
from console import Console, attach, pool, publish_os


def signatures_one_at_a_time():
    with Console("signatures", STET_MEMORY="8G") as console:
        console.send_all(["PROJECT os 0 0", publish_os(1, pool(1, 99_000))])
        for n in range(350):
            console.ask(attach("os", 1, [f"sig/{n}"], 5), f"OK added=1 files={99_001 + n}\n")
            assert console.disk_used() <= 100_000_000, console.disk_used()
        console.kill()
    with Console("signatures", STET_MEMORY="8G") as console:
        console.ask("FILES os 1", "OK files=99350 bytes=99001750 (94.4 MiB)\n")


signatures_one_at_a_time()
