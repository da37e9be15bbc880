#!/usr/bin/env python3
"""Has a start fail while writers are waiting for it, and then gives the right command."""
import concurrent.futures
import os
import subprocess
import tempfile
import threading
import time

from helpers import finish, launch_merger, stamp

MATS = "start 5k 10k 15k 20k half 25k 30k 35k 40k".split()
LINES = 100


class Writer(threading.Thread):
    """Waits for its pipe to have a reader, and then sends its readings in one write."""

    def __init__(self, path):
        super().__init__(daemon=True)
        self.path, self.sent = path, 0
        self.start()

    def run(self):
        now = stamp()
        backlog = "".join(f"{now} {bib}\n" for bib in range(LINES)).encode()
        with open(self.path, "wb", buffering=0) as pipe:
            try:
                pipe.write(backlog)
                self.sent = LINES
            except BrokenPipeError:
                pass  # The writer knows that it has to send them again.


class Race:
    def __init__(self, waiting):
        self.folder = tempfile.mkdtemp(dir=".")
        for mat in MATS:
            os.mkfifo(f"{self.folder}/{mat}")
        self.writers = [Writer(f"{self.folder}/{mat}") for mat in waiting]
        time.sleep(0.1)

    def run(self, arguments, max_files=None):
        """Returns the exit code and messages. If it starts, it's stopped once the writers end."""
        with launch_merger(*arguments, folder=self.folder, max_files=max_files) as merger:
            messages = merger.stderr.readline()
            if "started" in messages:
                for writer in self.writers:
                    writer.join(timeout=30)
                merger.terminate()
            return merger.wait(timeout=60), messages + merger.stderr.read()

    def check_has_all_that_was_sent(self):
        assert self.run(["race", *MATS])[0] == 0
        sent = sum(writer.sent for writer in self.writers)
        summary = finish(folder=self.folder)
        assert summary == f"in the feed: {sent}, late: 0, scraps: 0\n", f"sent {sent}, {summary}"

    def check_refused(self, arguments, exit_code, message):
        code, messages = self.run(arguments)
        assert code == exit_code and message in messages, f"{arguments}: {code}, {messages}"
        time.sleep(0.1)
        assert all(writer.is_alive() for writer in self.writers), f"{arguments} let a writer in"
        self.check_has_all_that_was_sent()
        assert all(writer.sent == LINES for writer in self.writers)


# Each name comes with the command that spoils it, and the exit code and message that it gets.
BAD_NAMES = [
    ("typo/finish", "true", 1, '"typo/finish": no such file'),
    ("backlog", "touch backlog", 1, "isn't a named pipe"),
    ("backlog/finish", "touch backlog", 1, "isn't a folder"),
    ("finish", "mkdir finish", 1, "isn't a named pipe"),
    ("finish", "ln -s nowhere finish", 1, "no such file"),
    ("finish", "ln -s finish finish", 1, "invalid"),
    ("finish", "ln -s half finish", 1, "the same pipe"),
    ("finish", "ln half finish", 1, "the same pipe"),
    ("half", "true", 2, "two checkpoints"),
    ("42,2k", "true", 2, "may only have"),
]


def check_bad_name(position, name, spoil, exit_code, message):
    race = Race(waiting=MATS)
    subprocess.run(spoil, shell=True, cwd=race.folder, check=True)
    race.check_refused(["race", *MATS[:position], name, *MATS[position:]], exit_code, message)


def check_file_limit(max_files):
    """Returns the exit code of a start that may only open that many files."""
    race = Race(waiting=MATS)
    code, messages = race.run(["race", *MATS, "stray"], max_files)
    race.check_has_all_that_was_sent()
    if "started" not in messages:
        assert code == 1 and messages.count("marathon:") == 1, f"{max_files}: {code}, {messages}"
        assert "too many files" in messages, f"{max_files}: {messages}"
        with open(f"{race.folder}/race/results.csv") as results:
            assert "stray" not in results.readline(), "a failed start changed the course"
    return code


Race(waiting=["start"]).check_refused(["race", *MATS, "typo/finish"], 1, "typo/finish")
Race(waiting=MATS).check_refused(MATS, 1, "isn't a folder")  # The race's folder was left out.

with concurrent.futures.ThreadPoolExecutor(4) as pool:
    cases = [(position, *bad) for bad in BAD_NAMES for position in [0, 1, 2, len(MATS)]]
    list(pool.map(lambda case: check_bad_name(*case), cases))

    # These make a start fail at each step in turn: before, among and after its pipes.
    codes = list(pool.map(check_file_limit, range(12, 48)))
    assert codes[0] == 1 and codes[-1] == 0, codes
