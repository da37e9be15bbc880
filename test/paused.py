#!/usr/bin/env python3
"""Runs the merger while nobody reads its standard error."""
import concurrent.futures
import contextlib
import itertools
import os
import pty
import signal
import socket
import termios
import time

from helpers import launch_merger, stamp


def wait_for(is_true, what):
    deadline = time.monotonic() + 20
    while not is_true():
        assert time.monotonic() < deadline, f"still waiting for {what}"
        time.sleep(0.02)


def has(path, text):
    try:
        with open(path) as file:
            return text in file.read()
    except FileNotFoundError:
        return False


def send(pipe, bib, ahead=0):
    writer = os.open(pipe, os.O_WRONLY | os.O_NONBLOCK)
    os.write(writer, f"{stamp(ahead)} {bib}\n".encode())
    os.close(writer)


def check_ctrl_s():
    keyboard, terminal = pty.openpty()
    with launch_merger("race", "start", "finish", "--wait", "200ms", stderr=terminal):
        assert b"started" in os.read(keyboard, 1000)
        os.write(keyboard, b"\x13")
        time.sleep(0.2)
        send("start", 1, ahead=3600)
        send("finish", 2)
        wait_for(lambda: has("race/late", " start 1 #"), "the late file")
        wait_for(lambda: has("race/feed", " finish 2 #"), "the feed")


# Each of these returns a standard error that takes nothing, its other end, and a way to resume it.
def paused_terminal():
    reader, writer = pty.openpty()
    termios.tcflow(writer, termios.TCOOFF)
    return writer, reader, lambda: termios.tcflow(writer, termios.TCOON)


def filled(reader, writer):
    os.set_blocking(writer, False)
    with contextlib.suppress(BlockingIOError):
        while True:
            os.write(writer, b"\n" * 4096)
    os.set_blocking(writer, True)
    return writer, reader, lambda: None


def full_pipe():
    return filled(*os.pipe())


def full_socket():
    return filled(*(end.detach() for end in socket.socketpair()))


def abandoned_pipe():
    reader, writer = os.pipe()
    os.close(reader)
    return writer, None, None


# In the order that `cause_every_warning` gives them.
WARNINGS = [
    "bytes can't be read",
    "started",
    "start: its clock says",
    "came too late",
    "went to the scraps file",
    "isn't a named pipe",
    "late can't be put back",
    "race/feed",
    "race/late",
]


def cause_every_warning(merger, folder):
    """A reading has to reach the feed after each one."""
    race, start, finish = f"{folder}/race", f"{folder}/start", f"{folder}/finish"
    bibs = itertools.count(100)

    def publish():
        bib = next(bibs)
        send(finish, bib)
        wait_for(lambda: has(f"{race}/feed", f" finish {bib} #"), f"{bib} in {race}/feed")

    def is_read():
        with contextlib.suppress(OSError):
            os.close(os.open(finish, os.O_WRONLY | os.O_NONBLOCK))
            return True

    wait_for(is_read, f"the start in {folder}")
    publish()
    for bib, ahead, file, reason in [
        (1, 3600, "late", "clock_ahead"),
        (2, -60, "late", "too_late"),
        ("x", 0, "scraps", "unreadable"),
    ]:
        send(start, bib, ahead)
        wait_for(lambda: has(f"{race}/{file}", reason), f"{reason} in {race}/{file}")
        publish()

    open(f"{folder}/plain", "w").close()
    os.rename(f"{folder}/plain", start)
    time.sleep(2)  # The names are checked once a second.
    publish()

    os.makedirs(f"{folder}/in_the_way/photos")
    merger.send_signal(signal.SIGSTOP)  # Or it might put the file back between these two steps.
    os.waitpid(merger.pid, os.WUNTRACED)
    os.remove(f"{race}/late")
    os.rename(f"{folder}/in_the_way", f"{race}/late")
    merger.send_signal(signal.SIGCONT)
    time.sleep(1)
    publish()

    os.symlink("../start", f"{race}/link")  # The merger isn't allowed to follow this.
    os.rename(f"{race}/link", f"{race}/feed")
    publish()

    os.rename(f"{race}/late", f"{folder}/in_the_way")
    wait_for(lambda: has(f"{race}/late", " start 2 #"), f"{race}/late")
    publish()


def check_stall(stall, is_resumed):
    folder = f"{stall.__name__}-{is_resumed}"
    os.makedirs(f"{folder}/race")
    with open(f"{folder}/race/journal", "w") as journal:
        journal.write("torn")

    writer, reader, resume = stall()
    arguments = ["race", "start", "finish", "--wait", "50ms"]
    with launch_merger(*arguments, folder=folder, stderr=writer) as merger:
        cause_every_warning(merger, folder)
        if is_resumed:
            resume()
            expect_lines(reader, WARNINGS)
        merger.terminate()
        assert merger.wait(timeout=20) == 0, f"{folder} exited with {merger.returncode}"
        if is_resumed:
            expect_lines(reader, ["stopped"])


def expect_lines(reader, expected):
    os.set_blocking(reader, False)
    shown = bytearray()

    def lines():
        with contextlib.suppress(BlockingIOError):
            shown.extend(os.read(reader, 1 << 20))
        return [line for line in shown.decode().split("\n")[:-1] if line]

    wait_for(lambda: len(lines()) >= len(expected), expected)
    assert len(lines()) == len(expected), lines()
    for line, words in zip(lines(), expected):
        assert line.startswith("marathon: ") and words in line, lines()


check_ctrl_s()
cases = list(itertools.product([paused_terminal, full_pipe, full_socket], [False, True]))
cases.append((abandoned_pipe, False))
with concurrent.futures.ThreadPoolExecutor(len(cases)) as pool:
    list(pool.map(lambda case: check_stall(*case), cases))
