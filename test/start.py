#!/usr/bin/env python3
"""Has a start fail while writers are waiting for it, and then gives the right command."""
import datetime
import os
import subprocess
import tempfile
import threading
import time

PROGRAM = os.environ["PROGRAM"]
MATS = "start 5k 10k 15k 20k half 25k 30k 35k 40k".split()
LINES = 100


class Writer(threading.Thread):
    """Waits for its pipe to have a reader, and then sends its readings in one write."""

    def __init__(self, path):
        super().__init__(daemon=True)
        self.path, self.sent = path, 0
        self.start()

    def run(self):
        stamp = datetime.datetime.now(datetime.timezone.utc).isoformat(timespec="milliseconds")
        backlog = "".join(f"{stamp} {bib}\n" for bib in range(LINES)).encode()
        with open(self.path, "wb", buffering=0) as pipe:
            try:
                pipe.write(backlog)
                self.sent = LINES
            except BrokenPipeError:
                pass  # The writer knows that it has to send them again.


class Race:
    def __init__(self, waiting):
        self.folder = tempfile.mkdtemp(dir=".")
        for mat in MATS:
            os.mkfifo(f"{self.folder}/{mat}")
        self.writers = [Writer(f"{self.folder}/{mat}") for mat in waiting]
        time.sleep(0.1)

    def run(self, arguments):
        """Returns the exit code and messages. If it starts, it's stopped once the writers end."""
        command = [PROGRAM, "run", *arguments]
        with subprocess.Popen(command, cwd=self.folder, stderr=subprocess.PIPE, text=True) as merger:
            try:
                messages = merger.stderr.readline()
                if "started" in messages:
                    for writer in self.writers:
                        writer.join(timeout=30)
                    merger.terminate()
                return merger.wait(timeout=60), messages + merger.stderr.read()
            finally:
                merger.kill()

    def check_has_all_that_was_sent(self):
        assert self.run(["race", *MATS])[0] == 0
        sent = sum(writer.sent for writer in self.writers)
        summary = subprocess.check_output([PROGRAM, "finish", "race"], cwd=self.folder, text=True)
        assert summary == f"in the feed: {sent}, late: 0, scraps: 0\n", f"sent {sent}, {summary}"

    def check_refused(self, arguments, exit_code, message):
        code, messages = self.run(arguments)
        assert code == exit_code and message in messages, f"{arguments}: {code}, {messages}"
        time.sleep(0.1)
        assert all(writer.is_alive() for writer in self.writers), f"{arguments} let a writer in"
        self.check_has_all_that_was_sent()
        assert all(writer.sent == LINES for writer in self.writers)


Race(waiting=["start"]).check_refused(["race", *MATS, "typo/finish"], 1, "typo/finish")
