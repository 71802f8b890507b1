#!/usr/bin/env python3
"""Suspends the built program, $PROGRAM, by Ctrl-Z, and resizes its window meanwhile.

A simulated machine has no job control, so this plays the part of both the shell and the terminal.
"""
import fcntl
import json
import multiprocessing
import os
import pty
import re
import select
import signal
import struct
import subprocess
import termios
import time

DOT = "◉".encode()
CTRL_Z = b"\x1a"
LEAVES_SCREEN = b"\x1b[?1049l"
QUESTION = b"% sure"
STATUS_REQUEST = b"\x1b[5n"
STATUS_REPLY = b"\x1b[0n"

# This is longer than "Get ready" and the flash together.
AWAY_SECONDS = 1.6


class TooLate(Exception):
    """The machine was so busy that Ctrl-Z came after the moment that it was meant for."""


class Job:
    def __init__(self, history):
        os.setsid()
        signal.signal(signal.SIGTTOU, signal.SIG_IGN)
        self.history = history
        self.answers = False
        self.keyboard, self.terminal = pty.openpty()
        fcntl.ioctl(self.terminal, termios.TIOCSCTTY, 0)
        self.resize(80, 24)
        self.program = subprocess.Popen(
            [os.environ["PROGRAM"], "--history", history],
            stdin=self.terminal,
            stdout=self.terminal,
            stderr=self.terminal,
            preexec_fn=self.become_foreground_job,
        )

    def become_foreground_job(self):
        os.setpgid(0, 0)
        os.tcsetpgrp(self.terminal, os.getpid())
        for stop in [signal.SIGTSTP, signal.SIGTTIN, signal.SIGTTOU]:
            signal.signal(stop, signal.SIG_DFL)

    def resize(self, columns, rows):
        fcntl.ioctl(self.terminal, termios.TIOCSWINSZ, struct.pack("4H", rows, columns, 0, 0))

    def press(self, keys, expected):
        """Returns what's drawn until `expected` is."""
        os.write(self.keyboard, keys)
        output = b""
        while expected not in output:
            assert select.select([self.keyboard], [], [], 30)[0], (expected, output)
            requests_before = output.count(STATUS_REQUEST)
            output += os.read(self.keyboard, 65536)
            if self.answers:
                os.write(self.keyboard, STATUS_REPLY * (output.count(STATUS_REQUEST) - requests_before))
        return output

    def suspend_at(self, moment, next_moment):
        """Starts a round, and returns what was drawn before the program stopped."""
        self.press(b"", STATUS_REQUEST)  # This ends the welcome.
        output = self.press(b" ", moment) + self.press(CTRL_Z, LEAVES_SCREEN)
        if next_moment in output:
            raise TooLate
        assert os.WIFSTOPPED(os.waitpid(self.program.pid, os.WUNTRACED)[1])
        os.tcsetpgrp(self.terminal, os.getpgrp())
        return output

    def resume(self, expected):
        time.sleep(AWAY_SECONDS)
        assert not select.select([self.keyboard], [], [], 0)[0], "it drew on the shell's screen"
        os.tcsetpgrp(self.terminal, self.program.pid)
        self.program.send_signal(signal.SIGCONT)
        return self.press(b"", expected)

    def answer_and_quit(self):
        """Returns the counts that were saved."""
        self.press(b"\rq", LEAVES_SCREEN)
        assert self.program.wait(30) == 0
        if not os.path.exists(self.history):
            return []
        with open(self.history) as file:
            stretches = json.load(file)["stretches"]
        return [played["truth"] for stretch in stretches for played in stretch["rounds"]]


def suspended_flash_keeps_its_count(job):
    seen = job.suspend_at(DOT, QUESTION).count(DOT)
    assert job.resume(QUESTION).count(DOT) in (0, seen)  # It may show the rest of the flash.
    assert job.answer_and_quit() == [seen]


def stall_on_return_keeps_the_rest_of_the_flash(job):
    job.answers = True
    seen = job.suspend_at(STATUS_REQUEST, QUESTION).count(DOT)
    job.resume(b"")
    time.sleep(AWAY_SECONDS)
    redrawn = job.press(b"", STATUS_REQUEST)
    assert redrawn.count(DOT) == seen and QUESTION not in redrawn
    job.press(b"", QUESTION)
    assert job.answer_and_quit() == [seen]


def resize_in_suspended_flash_calls_it_off(job):
    job.suspend_at(DOT, QUESTION)
    job.resize(79, 24)
    output = job.resume(b"doesn't count")
    assert DOT not in output and QUESTION not in output
    assert job.answer_and_quit() == []


def resize_before_flash_gets_a_cloud_that_fits(job):
    job.suspend_at(b"Get ready", DOT)
    job.resize(30, 10)
    output = job.resume(QUESTION)
    assert max(int(row) for row in re.findall(rb"\x1b\[(\d+);\d+H", output)) <= 10
    assert job.answer_and_quit() == [output.count(DOT)]


def flash_waits_for_the_foreground(job):
    job.suspend_at(b"Get ready", DOT)
    job.program.send_signal(signal.SIGCONT)  # This is the shell's `bg`.
    seen = job.resume(QUESTION).count(DOT)
    assert job.answer_and_quit() == [seen]


def run_in_own_session(check):
    job = Job(f"{check.__name__}.json")
    try:
        check(job)
    except TooLate:
        raise SystemExit(os.EX_TEMPFAIL)
    finally:
        job.program.kill()
        job.program.wait()


def run(check):
    for _ in range(5):
        session = multiprocessing.get_context("fork").Process(target=run_in_own_session, args=[check])
        session.start()
        session.join()
        if session.exitcode != os.EX_TEMPFAIL:
            break
    assert session.exitcode == 0, check.__name__


run(suspended_flash_keeps_its_count)
run(stall_on_return_keeps_the_rest_of_the_flash)
run(resize_in_suspended_flash_calls_it_off)
run(resize_before_flash_gets_a_cloud_that_fits)
run(flash_waits_for_the_foreground)
