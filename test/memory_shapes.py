#!/usr/bin/env python3
# Fills small servers with catalogs of many shapes. Whatever the shape, a full server has to show
# what it holds and prune any of it, before and after a restart, and give every request a reply.
# `memory_shapes.py MEMORY SEED...` tries others, and slow/full.sh gives "full", for larger servers.
import hashlib
import itertools
import random
import sys
import time
from concurrent.futures import ThreadPoolExecutor

from console import Connection, Console, attach, publish


class Shape:
    def __init__(self, seed):
        draw = random.Random(seed)
        self.path_size = draw.choice([16, 80, 130, 255])
        self.is_hashed = draw.random() < 0.6
        self.name_size = draw.choice([1, 64])
        self.files = draw.choice([1, 10, 300, 500])
        self.users = draw.choice([1, 1, 2, 9])
        self.is_attached = draw.random() < 0.3
        self.has_giant = draw.random() < 0.4
        self.project = "p" * self.name_size

    def version(self, number):
        return str(number).rjust(self.name_size, "0")

    def paths(self, group, count):
        names = [f"{group}/{number}/" for number in range(count)]
        if self.is_hashed:
            names = [hashlib.sha256(name.encode()).hexdigest()[: self.path_size] for name in names]
        return [name.ljust(self.path_size, "x") for name in names]

    def requests(self, number, paths):
        first = 1 if self.is_attached else len(paths)
        yield publish(self.project, self.version(number), "2020-01-01", paths[:first], 1)
        if paths[first:]:
            yield attach(self.project, self.version(number), paths[first:], 1)

    def releases(self, numbers):
        for number in numbers:
            yield from self.requests(number, self.paths(number // self.users, self.files))


def publish_giant(console, shape):
    """Publishes about the largest release that's accepted."""
    count = 100_000
    while True:
        _, last = console.reply_to(publish(shape.project, "giant", "2021-01-01", shape.paths("giant", count), 1))
        if last.startswith("OK"):
            return
        assert last.startswith("ERR limit "), last
        count = count * 4 // 5


def confirm(console, marking):
    """Returns the pruning's number."""
    console.send_all(["CLEAR", marking])
    _, shown = console.reply_to("PREVIEW")
    number = shown.split()[1].removeprefix("preview=")
    console.ask(f"CONFIRM {number}")
    return number


def browse(console, shape):
    console.send_all(["PROJECTS", "SPACE", "MARKS", "PRUNINGS"])
    newest = console.ask(f"RELEASES {shape.project}")[0].split()[0]
    console.ask(f"FILES {shape.project} {newest}")
    console.ask("PROPOSE 1T order=largest", "ERR unreachable ")


def crowd(shape):
    """Many large requests at once may be refused, but each gets its reply."""

    def send(number):
        upload = publish("nowhere", number, "2020-01-01", shape.paths("crowd", 1_000 * 2**number), 1)
        with Connection() as other:
            for request in [upload, f"RELEASES {shape.project}", f"FILES {shape.project} giant"]:
                _, last = other.reply_to(request)
                assert last.startswith(("OK", "ERR ")) and not last.startswith("ERR unsure"), last
            other.send_all(["PRUNINGS"])

    with ThreadPoolExecutor(12) as threads:
        list(threads.map(send, [2, 3, 4, 5] * 3))


def prune_when_full(memory, seed):
    shape, numbers, data = Shape(seed), itertools.count(), f"shape-{memory}-{seed}"
    at_a_time = 1 + 200 // shape.files
    print(memory, seed, vars(shape))
    with Console(data, STET_MEMORY=memory) as console:
        console.ask(f"PROJECT {shape.project} 0 0")
        if shape.has_giant:
            publish_giant(console, shape)
        console.fill(shape.releases(numbers), at_a_time)
        browse(console, shape)
        crowd(shape)
        first, second, third = [confirm(console, "PROPOSE all before=2021-01-01") for _ in range(3)]
        time.sleep(1)
        console.ask(f"COLLECT {first}")
        console.fill(shape.releases(numbers), at_a_time)
        console.ask(f"COLLECT {second}")
        console.kill()
    with Console(data, STET_MEMORY=memory) as console:
        console.fill(shape.releases(numbers), at_a_time)
        browse(console, shape)
        console.ask(f"RESTORE {third}")
        last = confirm(console, f"MARK {shape.project} giant" if shape.has_giant else "PROPOSE all order=largest")
        time.sleep(1)
        for number in [last, first, second]:
            console.ask(f"COLLECT {number}")
            console.fill(shape.releases(numbers), at_a_time)
            console.ask(f"DONE {number}")


if sys.argv[1:] == ["full"]:
    for seed in range(8):
        prune_when_full("256M", seed)
elif sys.argv[1:]:
    for seed in sys.argv[2:]:
        prune_when_full(sys.argv[1], int(seed))
else:
    for seed in range(8):
        prune_when_full("40M", seed)
