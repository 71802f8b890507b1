"""A terminal with the built program, $PROGRAM, running on it, for the scripts in this folder."""
import fcntl
import json
import os
import pty
import select
import struct
import subprocess
import termios

DOT = "◉".encode()
QUESTION = b"% sure"
ENTER = b"\r"
CTRL_Z = b"\x1a"
LEAVES_SCREEN = b"\x1b[?1049l"
STATUS_REQUEST = b"\x1b[5n"
STATUS_REPLY = b"\x1b[0n"

# Only a program that has hung takes this long.
MAX_SECONDS = 30


class Terminal:
    """Starts the program as a `with` block begins, and kills it if it outlasts the block.

    If `answers` is true, the terminal replies to each request for its status as it reads it.
    """

    def __init__(self, history, columns=80, rows=24, answers=False):
        self.history = history
        self.answers = answers
        self.keyboard, self.device = pty.openpty()
        self.resize(columns, rows)

    def __enter__(self):
        self.program = subprocess.Popen(
            [os.environ["PROGRAM"], "--history", self.history],
            stdin=self.device,
            stdout=self.device,
            stderr=self.device,
            preexec_fn=self.prepare_program,
        )
        return self

    def __exit__(self, *_):
        self.program.kill()
        self.program.wait()

    def prepare_program(self):
        """This runs in the program's process, just before it starts."""

    def resize(self, columns, rows):
        fcntl.ioctl(self.device, termios.TIOCSWINSZ, struct.pack("4H", rows, columns, 0, 0))

    def has_output(self, seconds):
        """Waits that long for some, and leaves it unread."""
        return bool(select.select([self.keyboard], [], [], seconds)[0])

    def type(self, keys):
        os.write(self.keyboard, keys)

    def press(self, keys, expected):
        """Types the keys, and returns what's drawn until `expected` is."""
        self.type(keys)
        output = b""
        while expected not in output:
            assert self.has_output(MAX_SECONDS), (expected, output)
            output += self.read()
        return output

    def read(self):
        """Reads until the output pauses, so that no frame or request is cut in two."""
        output = b""
        while self.has_output(0.02):
            output += os.read(self.keyboard, 65536)
        if self.answers:
            self.type(STATUS_REPLY * output.count(STATUS_REQUEST))
        return output

    def quit(self, keys_before=b""):
        self.press(keys_before + b"q", LEAVES_SCREEN)
        assert self.program.wait(MAX_SECONDS) == 0

    def answer_and_quit(self):
        """Locks in any question's range, and returns the counts that were saved."""
        self.quit(ENTER)
        if not os.path.exists(self.history):
            return []
        with open(self.history) as file:
            stretches = json.load(file)["stretches"]
        return [played["truth"] for stretch in stretches for played in stretch["rounds"]]
