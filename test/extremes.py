#!/usr/bin/env python3
"""Runs the built program, $PROGRAM, on a lifetime's history, and on a terminal with no size."""
import json
import time

from terminal import ENTER, MAX_SECONDS, Terminal


def play_timed(terminal, steps):
    for keys, expected in steps:
        began = time.monotonic()
        terminal.press(keys, expected)
        print(f"{expected.decode()}: {time.monotonic() - began:.2f} s")


# This is 100 rounds a day for over five years, and every one is a miss.
miss = {"level": "ninety", "range": {"low": 40, "high": 70}, "truth": 71}
sessions = {f"day {day}": [miss] * 100 for day in range(2000)}
with open("history.json", "w") as file:
    json.dump({"sessions": sessions}, file)

with Terminal("history.json") as terminal:
    play_timed(terminal, [
        (b"", b"overconfident"),
        (b"r", b"Last"),
        (b"m", b"199950"),  # the earlier rounds
        (b" ", b"200001"),
        (ENTER, b"Points:"),
    ])
    terminal.quit()

with open("history.json") as file:
    *earlier, latest = json.load(file)["stretches"]
assert earlier == [{"session": name, "rounds": rounds} for name, rounds in sessions.items()]
assert len(latest["rounds"]) == 1

# The save has rewritten the history in its present form.
with Terminal("history.json") as terminal:
    play_timed(terminal, [(b"", b"overconfident"), (b"m", b"199951")])
    terminal.quit()

with Terminal("history.json", columns=0, rows=0) as terminal:
    terminal.press(b"", b"doesn't report its size")
    assert terminal.program.wait(MAX_SECONDS) == 1
