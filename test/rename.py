#!/usr/bin/env python3
"""Points two checkpoints' names at pipes in every possible way, while their merger is running.

Each pipe that has a name must then be read whole, by one checkpoint of that name.
"""
import concurrent.futures
import datetime
import itertools
import os
import subprocess
import time

PROGRAM = os.environ["PROGRAM"]
NAMES = ["start", "finish"]
PIPES = ["old_start", "old_finish", "new"]
LINES = 20_000  # This takes several reads, so a second reader would get some.


def point(folder, name, pipe):
    if not os.path.exists(f"{folder}/{name}") or pipe != f"old_{name}":
        os.link(f"{folder}/{pipe}", f"{folder}/next")
        os.rename(f"{folder}/next", f"{folder}/{name}")


def check(targets):
    folder = "-".join(targets)
    os.mkdir(folder)
    for pipe in PIPES:
        os.mkfifo(f"{folder}/{pipe}")
    for name in NAMES:
        point(folder, name, f"old_{name}")

    stamp = datetime.datetime.now(datetime.timezone.utc).isoformat(timespec="milliseconds")
    command = [PROGRAM, "run", "race", *NAMES]
    with subprocess.Popen(command, cwd=folder, stderr=subprocess.PIPE, text=True) as merger:
        try:
            assert "started" in merger.stderr.readline()
            for name, pipe in zip(NAMES, targets):
                point(folder, name, pipe)
            time.sleep(4)  # The names are checked once a second.
            for pipe in set(targets):
                writer = os.open(f"{folder}/{pipe}", os.O_WRONLY | os.O_NONBLOCK)
                os.set_blocking(writer, True)
                with open(writer, "w") as file:
                    file.write(f"{stamp} {PIPES.index(pipe)}\n" * LINES)
            merger.terminate()
            assert merger.wait(timeout=60) == 0, merger.stderr.read()
        finally:
            merger.kill()

    subprocess.run([PROGRAM, "finish", "race"], cwd=folder, check=True, stdout=subprocess.DEVNULL)
    with open(f"{folder}/race/feed") as feed:
        readings = [tuple(line.split()[1:3]) for line in feed]
    sources = {(name, PIPES[int(bib)]) for name, bib in readings}
    assert len(sources) == len(set(targets)), f"{folder} was read as {sources}"
    assert sources <= set(zip(NAMES, targets)), f"{folder} was read as {sources}"
    assert len(readings) == LINES * len(sources), f"{folder} lost readings"


arrangements = list(itertools.product(PIPES, repeat=len(NAMES)))
with concurrent.futures.ThreadPoolExecutor(len(arrangements)) as pool:
    list(pool.map(check, arrangements))
