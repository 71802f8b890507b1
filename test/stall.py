#!/usr/bin/env python3
"""Plays the built program, $PROGRAM, on a terminal that stalls before the flash."""
import os
import termios
import time

from terminal import DOT, ENTER, MAX_SECONDS, QUESTION, Terminal

# This is longer than "Get ready" and the flash together.
STALL_SECONDS = 2


def output_is_stopped(terminal):
    """The program's writes have to wait, as they do under Scroll Lock."""
    termios.tcflow(terminal.device, termios.TCOOFF)
    terminal.type(b" ")
    time.sleep(STALL_SECONDS)
    termios.tcflow(terminal.device, termios.TCOON)


def connection_is_frozen(terminal):
    """The program's writes succeed, and then wait in a buffer."""
    terminal.type(b" ")
    time.sleep(STALL_SECONDS)


def check(stall, answers):
    with Terminal(f"{stall.__name__}-{answers}.json", answers=answers) as terminal:
        terminal.press(b"", b"quit")
        resumed = time.monotonic() + STALL_SECONDS
        stall(terminal)
        seen = terminal.press(b"", QUESTION).count(DOT)
        seconds = time.monotonic() - resumed
        [truth] = terminal.answer_and_quit()

    print(f"{terminal.history}: {seen} dots for {seconds:.2f} s, scored against {truth}")
    return seen == truth and seconds >= 0.8


def stall_from_the_start_costs_no_flash():
    with Terminal("from-the-start.json", answers=True) as terminal:
        # This waits for it to start, and leaves the welcome unread.
        assert terminal.has_output(MAX_SECONDS)
        connection_is_frozen(terminal)
        resumed = time.monotonic()
        output = terminal.press(b"", b"lock in")

        # On a busy machine, the flash may still be on when the stall ends.
        if time.monotonic() - resumed >= 0.8:
            return True
        if b"doesn't count" not in output:
            terminal.press(b"", b"doesn't count")
        terminal.quit(keys_before=ENTER)

    return not os.path.exists(terminal.history)


assert all([
    stall_from_the_start_costs_no_flash(),
    check(output_is_stopped, answers=False),
    check(output_is_stopped, answers=True),
    check(connection_is_frozen, answers=True),
])
