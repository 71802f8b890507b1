#!/usr/bin/env python3
"""Runs the built program, $PROGRAM, on a lifetime's history, and on a terminal with no size."""
import fcntl
import json
import os
import pty
import select
import struct
import subprocess
import termios
import time


def start(columns, rows):
    keyboard, terminal = pty.openpty()
    fcntl.ioctl(terminal, termios.TIOCSWINSZ, struct.pack("4H", rows, columns, 0, 0))
    command = [os.environ["PROGRAM"], "--history", "history.json"]
    program = subprocess.Popen(command, stdin=terminal, stdout=terminal, stderr=terminal)
    os.close(terminal)
    return program, keyboard


def press(keyboard, keys, expected):
    began = time.monotonic()
    os.write(keyboard, keys)
    output = b""
    while expected not in output:
        assert select.select([keyboard], [], [], 30)[0], output
        output += os.read(keyboard, 65536)
    print(f"{expected.decode()}: {time.monotonic() - began:.2f} s")


# This is 100 rounds a day for over five years, and every one is a miss.
miss = {"level": "ninety", "range": {"low": 40, "high": 70}, "truth": 71}
sessions = {f"day {day}": [miss] * 100 for day in range(2000)}
with open("history.json", "w") as file:
    json.dump({"sessions": sessions}, file)

program, keyboard = start(80, 24)
press(keyboard, b"", b"overconfident")
press(keyboard, b"r", b"Last")
press(keyboard, b"m", b"199950")  # the earlier rounds
press(keyboard, b" ", b"200001")
press(keyboard, b"\r", b"Points:")
press(keyboard, b"q", b"\x1b[?1049l")  # It leaves the alternate screen.
assert program.wait(30) == 0

with open("history.json") as file:
    *earlier, latest = json.load(file)["stretches"]
assert earlier == [{"session": name, "rounds": rounds} for name, rounds in sessions.items()]
assert len(latest["rounds"]) == 1

# The save has rewritten the history in its present form.
program, keyboard = start(80, 24)
press(keyboard, b"", b"overconfident")
press(keyboard, b"m", b"199951")
press(keyboard, b"q", b"\x1b[?1049l")
assert program.wait(30) == 0

program, keyboard = start(0, 0)
press(keyboard, b"", b"doesn't report its size")
assert program.wait(30) == 1
