#!/usr/bin/env python3
"""Points two checkpoints' names at pipes in every possible way, while their merger is running.

Each pipe that has a name must then be read whole, by one checkpoint of that name.
"""
import concurrent.futures
import itertools
import os
import time

from helpers import expect_clean_stop, finish, stamp, start_merger

NAMES = ["start", "finish"]
PIPES = ["old_start", "old_finish", "new"]
LINES = 20_000  # This takes several reads, so a second reader would get some.


def point(folder, name, pipe):
    if not os.path.exists(f"{folder}/{name}") or pipe != f"old_{name}":
        os.link(f"{folder}/{pipe}", f"{folder}/next")
        os.rename(f"{folder}/next", f"{folder}/{name}")


def check(targets):
    folder = "-".join(targets)
    os.mkdir(folder)
    for pipe in PIPES:
        os.mkfifo(f"{folder}/{pipe}")
    for name in NAMES:
        point(folder, name, f"old_{name}")

    now = stamp()
    with start_merger("race", *NAMES, folder=folder) as merger:
        for name, pipe in zip(NAMES, targets):
            point(folder, name, pipe)
        time.sleep(4)  # The names are checked once a second.
        for pipe in set(targets):
            writer = os.open(f"{folder}/{pipe}", os.O_WRONLY | os.O_NONBLOCK)
            os.set_blocking(writer, True)
            with open(writer, "w") as file:
                file.write(f"{now} {PIPES.index(pipe)}\n" * LINES)
        merger.terminate()
        expect_clean_stop(merger)

    finish(folder=folder)
    with open(f"{folder}/race/feed") as feed:
        readings = [tuple(line.split()[1:3]) for line in feed]
    sources = {(name, PIPES[int(bib)]) for name, bib in readings}
    assert len(sources) == len(set(targets)), f"{folder} was read as {sources}"
    assert sources <= set(zip(NAMES, targets)), f"{folder} was read as {sources}"
    assert len(readings) == LINES * len(sources), f"{folder} lost readings"


arrangements = list(itertools.product(PIPES, repeat=len(NAMES)))
with concurrent.futures.ThreadPoolExecutor(len(arrangements)) as pool:
    list(pool.map(check, arrangements))
