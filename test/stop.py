#!/usr/bin/env python3
"""Stops the merger by each signal while the largest possible pipe is full, and while a writer
is still sending."""
import fcntl
import os
import signal
import termios
import time

from helpers import expect_clean_stop, finish, stamp, start_merger

PIPE_BYTES = 1 << 20
BURST_LINES = 500_000


def send_and_see_read(text):
    with open("start", "w") as pipe:
        pipe.write(text)
        pipe.flush()
        while any(fcntl.ioctl(pipe, termios.FIONREAD, bytes(4))):
            time.sleep(0.01)


def check_stop(stop_signal, earlier_lines):
    race = stop_signal.name
    now = stamp()
    bibs = [str(100_000 + i) for i in range(PIPE_BYTES // len(f"{now} 100000\n"))]
    backlog = "".join(f"{now} {bib}\n" for bib in bibs).encode()

    with start_merger(race, "start", "finish", "--wait", "1h") as merger:
        send_and_see_read(f"{now} 1\n" * earlier_lines)

        # The merger is paused, so that it has read none of this when the signal comes.
        merger.send_signal(signal.SIGSTOP)
        os.waitpid(merger.pid, os.WUNTRACED)
        pipe = os.open("start", os.O_WRONLY | os.O_NONBLOCK)
        fcntl.fcntl(pipe, fcntl.F_SETPIPE_SZ, PIPE_BYTES)
        assert os.write(pipe, backlog) == len(backlog)
        os.close(pipe)

        merger.send_signal(stop_signal)
        merger.send_signal(signal.SIGCONT)
        expect_clean_stop(merger)

    finish(race)
    with open(f"{race}/feed") as feed:
        published = [line.split()[2] for line in feed]
    assert published == ["1"] * earlier_lines + bibs, f"{race} lost readings"


def check_write_during_sync():
    """A stop's last sync is slow. Whatever a pipe still takes then has to be journaled too."""
    now = stamp()
    sent = 200_000
    with start_merger("slow", "start", "--wait", "0s") as merger:
        send_and_see_read(f"{now} 1\n" * sent)
        merger.terminate()
        while merger.poll() is None and not os.path.exists("slow/syncing"):
            pass
        try:
            pipe = os.open("start", os.O_WRONLY | os.O_NONBLOCK)
            os.write(pipe, f"{now} 2\n".encode())
            os.close(pipe)
            sent += 1
        except OSError:
            pass  # The writer knows that it has to send this again.
        expect_clean_stop(merger)

    summary = finish("slow")
    assert summary == f"in the feed: {sent}, late: 0, scraps: 0\n", f"sent {sent}, {summary}"


# A signal that this script was started ignoring would be ignored by the merger too.
signal.signal(signal.SIGINT, signal.SIG_DFL)
signal.signal(signal.SIGHUP, signal.SIG_DFL)

check_stop(signal.SIGINT, earlier_lines=0)
check_stop(signal.SIGHUP, earlier_lines=0)
check_stop(signal.SIGTERM, earlier_lines=BURST_LINES)  # The checkpoint has spent its allowance.
check_write_during_sync()
