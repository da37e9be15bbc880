#!/usr/bin/env python3
"""Stops the merger by each signal while the largest possible pipe is full, and while a writer
is still sending."""
import datetime
import fcntl
import os
import signal
import subprocess
import termios
import time

PROGRAM = os.environ["PROGRAM"]
PIPE_BYTES = 1 << 20
BURST_LINES = 500_000


def send_and_see_read(text):
    with open("start", "w") as pipe:
        pipe.write(text)
        pipe.flush()
        while any(fcntl.ioctl(pipe, termios.FIONREAD, bytes(4))):
            time.sleep(0.01)


def check_stop(stop_signal, earlier_lines):
    race = stop_signal.name
    stamp = datetime.datetime.now(datetime.timezone.utc).isoformat(timespec="milliseconds")
    bibs = [str(100_000 + i) for i in range(PIPE_BYTES // len(f"{stamp} 100000\n"))]
    backlog = "".join(f"{stamp} {bib}\n" for bib in bibs).encode()

    command = [PROGRAM, "run", race, "start", "finish", "--wait", "1h"]
    with subprocess.Popen(command, stderr=subprocess.PIPE, text=True) as merger:
        try:
            assert "started" in merger.stderr.readline()
            send_and_see_read(f"{stamp} 1\n" * earlier_lines)

            # The merger is paused, so that it has read none of this when the signal comes.
            merger.send_signal(signal.SIGSTOP)
            os.waitpid(merger.pid, os.WUNTRACED)
            pipe = os.open("start", os.O_WRONLY | os.O_NONBLOCK)
            fcntl.fcntl(pipe, fcntl.F_SETPIPE_SZ, PIPE_BYTES)
            assert os.write(pipe, backlog) == len(backlog)
            os.close(pipe)

            merger.send_signal(stop_signal)
            merger.send_signal(signal.SIGCONT)
            assert merger.wait(timeout=60) == 0, merger.stderr.read()
        finally:
            merger.kill()

    subprocess.run([PROGRAM, "finish", race], check=True)
    with open(f"{race}/feed") as feed:
        published = [line.split()[2] for line in feed]
    assert published == ["1"] * earlier_lines + bibs, f"{race} lost readings"


def check_write_during_sync():
    """A stop's last sync is slow. Whatever a pipe still takes then has to be journaled too."""
    stamp = datetime.datetime.now(datetime.timezone.utc).isoformat(timespec="milliseconds")
    sent = 200_000
    command = [PROGRAM, "run", "slow", "start", "--wait", "0s"]
    with subprocess.Popen(command, stderr=subprocess.PIPE, text=True) as merger:
        try:
            assert "started" in merger.stderr.readline()
            send_and_see_read(f"{stamp} 1\n" * sent)
            merger.terminate()
            while merger.poll() is None and not os.path.exists("slow/syncing"):
                pass
            try:
                pipe = os.open("start", os.O_WRONLY | os.O_NONBLOCK)
                os.write(pipe, f"{stamp} 2\n".encode())
                os.close(pipe)
                sent += 1
            except OSError:
                pass  # The writer knows that it has to send this again.
            assert merger.wait(timeout=60) == 0, merger.stderr.read()
        finally:
            merger.kill()

    summary = subprocess.check_output([PROGRAM, "finish", "slow"], text=True)
    assert summary == f"in the feed: {sent}, late: 0, scraps: 0\n", f"sent {sent}, {summary}"


# A signal that this script was started ignoring would be ignored by the merger too.
signal.signal(signal.SIGINT, signal.SIG_DFL)
signal.signal(signal.SIGHUP, signal.SIG_DFL)

check_stop(signal.SIGINT, earlier_lines=0)
check_stop(signal.SIGHUP, earlier_lines=0)
check_stop(signal.SIGTERM, earlier_lines=BURST_LINES)  # The checkpoint has spent its allowance.
check_write_during_sync()
