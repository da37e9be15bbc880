#!/usr/bin/env python3
"""Runs the merger while nobody reads its standard error."""
import datetime
import os
import pty
import subprocess
import time

PROGRAM = os.environ["PROGRAM"]


def wait_for(is_true, what):
    deadline = time.monotonic() + 20
    while not is_true():
        assert time.monotonic() < deadline, f"still waiting for {what}"
        time.sleep(0.02)


def has(path, text):
    try:
        with open(path) as file:
            return text in file.read()
    except FileNotFoundError:
        return False


def send(pipe, bib, ahead=0):
    moment = datetime.datetime.fromtimestamp(time.time() + ahead, datetime.timezone.utc)
    writer = os.open(pipe, os.O_WRONLY | os.O_NONBLOCK)
    os.write(writer, f"{moment.isoformat(timespec='milliseconds')} {bib}\n".encode())
    os.close(writer)


def check_ctrl_s():
    keyboard, terminal = pty.openpty()
    command = [PROGRAM, "run", "race", "start", "finish", "--wait", "200ms"]
    with subprocess.Popen(command, stderr=terminal) as merger:
        try:
            assert b"started" in os.read(keyboard, 1000)
            os.write(keyboard, b"\x13")
            time.sleep(0.2)
            send("start", 1, ahead=3600)
            send("finish", 2)
            wait_for(lambda: has("race/late", " start 1 #"), "the late file")
            wait_for(lambda: has("race/feed", " finish 2 #"), "the feed")
        finally:
            merger.kill()


check_ctrl_s()
