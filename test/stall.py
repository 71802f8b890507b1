#!/usr/bin/env python3
"""Plays the built program, $PROGRAM, on a terminal that stalls before the flash."""
import fcntl
import json
import os
import pty
import select
import struct
import subprocess
import termios
import time

DOT = "◉".encode()

# This is longer than "Get ready" and the flash together.
STALL_SECONDS = 2


class Terminal:
    def __init__(self, history, answers):
        self.answers = answers
        self.keyboard, self.device = pty.openpty()
        fcntl.ioctl(self.device, termios.TIOCSWINSZ, struct.pack("4H", 24, 80, 0, 0))
        command = [os.environ["PROGRAM"], "--history", history]
        self.program = subprocess.Popen(
            command, stdin=self.device, stdout=self.device, stderr=self.device
        )

    def press(self, keys, expected):
        """Returns what's drawn until `expected` is."""
        os.write(self.keyboard, keys)
        output = b""
        while expected not in output:
            assert select.select([self.keyboard], [], [], 30)[0], (expected, output)
            output += self.read()
        return output

    def read(self):
        """Reads all that's waiting, and answers any request for the terminal's status."""
        output = b""
        while select.select([self.keyboard], [], [], 0.02)[0]:
            output += os.read(self.keyboard, 65536)
        if self.answers:
            os.write(self.keyboard, b"\x1b[0n" * output.count(b"\x1b[5n"))
        return output


def output_is_stopped(terminal):
    """The program's writes have to wait, as they do under Scroll Lock."""
    termios.tcflow(terminal.device, termios.TCOOFF)
    os.write(terminal.keyboard, b" ")
    time.sleep(STALL_SECONDS)
    termios.tcflow(terminal.device, termios.TCOON)


def connection_is_frozen(terminal):
    """The program's writes succeed, and then wait in a buffer."""
    os.write(terminal.keyboard, b" ")
    time.sleep(STALL_SECONDS)


def check(stall, answers):
    history = f"{stall.__name__}-{answers}.json"
    terminal = Terminal(history, answers)
    try:
        terminal.press(b"", b"quit")
        resumed = time.monotonic() + STALL_SECONDS
        stall(terminal)
        seen = terminal.press(b"", b"% sure").count(DOT)
        seconds = time.monotonic() - resumed
        terminal.press(b"\rq", b"\x1b[?1049l")  # It leaves the alternate screen.
        assert terminal.program.wait(30) == 0
    finally:
        terminal.program.kill()
        terminal.program.wait()

    with open(history) as file:
        [stretch] = json.load(file)["stretches"]
    [played] = stretch["rounds"]
    report = f"{history}: {seen} dots for {seconds:.2f} s, scored against {played['truth']}"
    print(report)
    return seen == played["truth"] and seconds >= 0.8


def stall_from_the_start_costs_no_flash():
    history = "from-the-start.json"
    terminal = Terminal(history, answers=True)
    try:
        # This waits for it to start, and leaves the welcome unread.
        assert select.select([terminal.keyboard], [], [], 30)[0]
        connection_is_frozen(terminal)
        resumed = time.monotonic()
        output = terminal.press(b"", b"lock in")

        # On a busy machine, the flash may still be on when the stall ends.
        if time.monotonic() - resumed >= 0.8:
            return True
        if b"doesn't count" not in output:
            terminal.press(b"", b"doesn't count")
        terminal.press(b"\rq", b"\x1b[?1049l")
        assert terminal.program.wait(30) == 0
    finally:
        terminal.program.kill()
        terminal.program.wait()

    return not os.path.exists(history)


assert all([
    stall_from_the_start_costs_no_flash(),
    check(output_is_stopped, answers=False),
    check(output_is_stopped, answers=True),
    check(connection_is_frozen, answers=True),
])
