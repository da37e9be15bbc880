"""Shared by the Python scripts here. They run in an empty folder, with the program in $PROGRAM."""
import contextlib
import datetime
import os
import subprocess
import time

PROGRAM = os.environ["PROGRAM"]


def stamp(ahead=0):
    """Returns the time that many seconds from now, as the feed shows it."""
    moment = datetime.datetime.fromtimestamp(time.time() + ahead, datetime.timezone.utc)
    return moment.isoformat(timespec="milliseconds").replace("+00:00", "Z")


@contextlib.contextmanager
def launch_merger(*arguments, folder=None, stderr=subprocess.PIPE, max_files=None):
    """Gives `run` these arguments, and kills it at the end of the block if it's still running."""
    command = [PROGRAM, "run", *arguments]
    if max_files:
        command = ["sh", "-c", f'ulimit -n {max_files} && exec "$@"', "sh", *command]
    with subprocess.Popen(command, cwd=folder, stderr=stderr, text=True) as merger:
        try:
            yield merger
        finally:
            merger.kill()


@contextlib.contextmanager
def start_merger(*arguments, folder=None):
    """Like `launch_merger`, but waits for its first line, which has to say that it has started."""
    with launch_merger(*arguments, folder=folder) as merger:
        merger.greeting = merger.stderr.readline()
        assert "started" in merger.greeting, merger.greeting
        yield merger


def expect_clean_stop(merger):
    assert merger.wait(timeout=60) == 0, merger.stderr.read()


def finish(race="race", folder=None):
    """Finishes the race, and returns the line that's printed."""
    return subprocess.check_output([PROGRAM, "finish", race], cwd=folder, text=True)
