#!/usr/bin/env python3
"""Stops the merger by each signal while the largest possible pipe is full."""
import datetime
import fcntl
import os
import signal
import subprocess

PROGRAM = os.environ["PROGRAM"]
PIPE_BYTES = 1 << 20


def check_stop(stop_signal):
    race = stop_signal.name
    stamp = datetime.datetime.now(datetime.timezone.utc).isoformat(timespec="milliseconds")
    bibs = [str(100_000 + i) for i in range(PIPE_BYTES // len(f"{stamp} 100000\n"))]
    backlog = "".join(f"{stamp} {bib}\n" for bib in bibs).encode()

    command = [PROGRAM, "run", race, "start", "finish", "--wait", "1h"]
    with subprocess.Popen(command, stderr=subprocess.PIPE, text=True) as merger:
        try:
            assert "started" in merger.stderr.readline()

            # The merger is paused, so that it has read none of this when the signal comes.
            merger.send_signal(signal.SIGSTOP)
            os.waitpid(merger.pid, os.WUNTRACED)
            pipe = os.open("start", os.O_WRONLY | os.O_NONBLOCK)
            fcntl.fcntl(pipe, fcntl.F_SETPIPE_SZ, PIPE_BYTES)
            assert os.write(pipe, backlog) == len(backlog)
            os.close(pipe)

            merger.send_signal(stop_signal)
            merger.send_signal(signal.SIGCONT)
            assert merger.wait(timeout=60) == 0, merger.stderr.read()
        finally:
            merger.kill()

    subprocess.run([PROGRAM, "finish", race], check=True)
    with open(f"{race}/feed") as feed:
        assert [line.split()[2] for line in feed] == bibs, f"{race} lost readings"


for each in [signal.SIGTERM, signal.SIGINT, signal.SIGHUP]:
    # A signal that this script was started ignoring would be ignored by the merger too.
    signal.signal(each, signal.SIG_DFL)
    check_stop(each)
