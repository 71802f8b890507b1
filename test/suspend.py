#!/usr/bin/env python3
"""Suspends the built program, $PROGRAM, by Ctrl-Z, and resizes its window meanwhile.

A simulated machine has no job control, so this plays the part of both the shell and the terminal.
"""
import fcntl
import multiprocessing
import os
import re
import signal
import termios
import time

from terminal import CTRL_Z, DOT, LEAVES_SCREEN, QUESTION, STATUS_REQUEST, Terminal

# This is longer than "Get ready" and the flash together.
AWAY_SECONDS = 1.6


class TooLate(Exception):
    """The machine was so busy that Ctrl-Z came after the moment that it was meant for."""


class Job(Terminal):
    """A terminal with job control. It has to be made in a process of its own, which is its shell."""

    def __init__(self, history):
        os.setsid()
        signal.signal(signal.SIGTTOU, signal.SIG_IGN)
        super().__init__(history)
        fcntl.ioctl(self.device, termios.TIOCSCTTY, 0)

    def prepare_program(self):
        """Makes it the foreground job."""
        os.setpgid(0, 0)
        os.tcsetpgrp(self.device, os.getpid())
        for stop in [signal.SIGTSTP, signal.SIGTTIN, signal.SIGTTOU]:
            signal.signal(stop, signal.SIG_DFL)

    def suspend_at(self, moment, next_moment):
        """Starts a round, and returns what was drawn before the program stopped."""
        self.press(b"", STATUS_REQUEST)  # This ends the welcome.
        output = self.press(b" ", moment) + self.press(CTRL_Z, LEAVES_SCREEN)
        if next_moment in output:
            raise TooLate
        assert os.WIFSTOPPED(os.waitpid(self.program.pid, os.WUNTRACED)[1])
        os.tcsetpgrp(self.device, os.getpgrp())
        return output

    def resume(self, expected):
        time.sleep(AWAY_SECONDS)
        assert not self.has_output(0), "it drew on the shell's screen"
        os.tcsetpgrp(self.device, self.program.pid)
        self.program.send_signal(signal.SIGCONT)
        return self.press(b"", expected)


def suspended_flash_keeps_its_count(job):
    seen = job.suspend_at(DOT, QUESTION).count(DOT)
    assert job.resume(QUESTION).count(DOT) in (0, seen)  # It may show the rest of the flash.
    assert job.answer_and_quit() == [seen]


def stall_on_return_keeps_the_rest_of_the_flash(job):
    job.answers = True
    seen = job.suspend_at(STATUS_REQUEST, QUESTION).count(DOT)
    job.resume(b"")
    time.sleep(AWAY_SECONDS)
    redrawn = job.press(b"", STATUS_REQUEST)
    assert redrawn.count(DOT) == seen and QUESTION not in redrawn
    job.press(b"", QUESTION)
    assert job.answer_and_quit() == [seen]


def resize_in_suspended_flash_calls_it_off(job):
    job.suspend_at(DOT, QUESTION)
    job.resize(79, 24)
    output = job.resume(b"doesn't count")
    assert DOT not in output and QUESTION not in output
    assert job.answer_and_quit() == []


def resize_before_flash_gets_a_cloud_that_fits(job):
    job.suspend_at(b"Get ready", DOT)
    job.resize(30, 10)
    output = job.resume(QUESTION)
    assert max(int(row) for row in re.findall(rb"\x1b\[(\d+);\d+H", output)) <= 10
    assert job.answer_and_quit() == [output.count(DOT)]


def flash_waits_for_the_foreground(job):
    job.suspend_at(b"Get ready", DOT)
    job.program.send_signal(signal.SIGCONT)  # This is the shell's `bg`.
    seen = job.resume(QUESTION).count(DOT)
    assert job.answer_and_quit() == [seen]


def run_in_own_session(check):
    with Job(f"{check.__name__}.json") as job:
        try:
            check(job)
        except TooLate:
            raise SystemExit(os.EX_TEMPFAIL)


def run(check):
    for _ in range(5):
        session = multiprocessing.get_context("fork").Process(target=run_in_own_session, args=[check])
        session.start()
        session.join()
        if session.exitcode != os.EX_TEMPFAIL:
            break
    assert session.exitcode == 0, check.__name__


run(suspended_flash_keeps_its_count)
run(stall_on_return_keeps_the_rest_of_the_flash)
run(resize_in_suspended_flash_calls_it_off)
run(resize_before_flash_gets_a_cloud_that_fits)
run(flash_waits_for_the_foreground)
