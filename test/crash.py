#!/usr/bin/env python3
"""Kills the merger again and again while several writers send, vanish mid-line and reconnect."""
import contextlib
import os
import random
import threading
import time

from helpers import finish, launch_merger, stamp, start_merger

CLOCK_ERRORS = {"start": 0, "10k": 0, "half": 3600, "finish": 0}
KILLS = 12


def write_readings(name, sent, done):
    """Records each whole line in `sent`. A kill may lose those that were still in the pipe."""
    rng = random.Random(name)
    bib = 100_000
    while not done.is_set():
        lines = []
        age = rng.choice([0, 0, 0, 5])
        for _ in range(rng.choice([1, 3, 40])):
            bib += 1
            when = stamp(CLOCK_ERRORS[name] - age)
            sent.add((when, name, str(bib)))
            lines.append(f"{when} {bib}\n")
        torn_line = f"{stamp(0)} 999999"[: rng.randrange(32)]
        try:
            pipe = os.open(name, os.O_WRONLY | os.O_NONBLOCK)
            try:
                os.write(pipe, ("".join(lines) + torn_line).encode())
            finally:
                os.close(pipe)
        except OSError:
            pass  # The merger is down, or the pipe is full.
        time.sleep(rng.random() / 200)


def read(name):
    with open(f"race/{name}") as file:
        return file.read()


def run_and_kill(after):
    """Returns how many readings the merger found in its journal."""
    with start_merger("race", *CLOCK_ERRORS, "--wait", "50ms", "--max-lag", "50ms") as merger:
        time.sleep(after)
        assert merger.poll() is None, merger.stderr.read()
    return int(merger.greeting.split()[-1])


def check_one_merger_wins():
    """Each start replaces the journal, which mustn't let a second merger past its lock."""
    with contextlib.ExitStack() as running:
        mergers = [running.enter_context(launch_merger("race", *CLOCK_ERRORS)) for _ in range(6)]
        greetings = [merger.stderr.readline() for merger in mergers]
    assert sum("started" in line for line in greetings) == 1, greetings
    assert sum("another merger" in line for line in greetings) == 5, greetings


def main():
    sent, done = set(), threading.Event()
    writers = [
        threading.Thread(target=write_readings, args=(name, sent, done), daemon=True)
        for name in CLOCK_ERRORS
    ]
    for writer in writers:
        writer.start()

    shown = ""
    for kill in range(KILLS):
        run_and_kill(after=0.05 * kill)
        check_one_merger_wins()
        assert read("feed").startswith(shown), "a line was taken back"
        shown = read("feed")

    done.set()
    for writer in writers:
        writer.join()

    journaled = run_and_kill(after=0)
    finish()
    assert read("feed").startswith(shown), "a line was taken back"
    feed = [line.split() for line in read("feed").splitlines()]
    late = [line.split() for line in read("late").splitlines()]
    assert feed and late

    numbers = sorted(int(line[3].lstrip("#")) for line in feed + late)
    assert numbers == list(range(1, journaled + 1)), "a reading was lost or repeated"
    readings = [tuple(line[:3]) for line in feed + late]
    assert len(set(readings)) == len(readings), "a line was journaled twice"
    assert set(readings) <= sent, "a reading was made up"
    times = [line[0] for line in feed]
    assert times == sorted(times), "time ran backward"
    assert all(line[1] != "half" for line in feed), "the bad clock reached the feed"


main()
