#!/usr/bin/env python3
"""Confirms a record with the built program, on a terminal that has stopped taking output."""
import fcntl
import os
import signal
import tempfile
import time
from concurrent.futures import ProcessPoolExecutor
from multiprocessing import get_context

from keyboard import Program, outside_screen, write_classification

RECORD = """\
Code:    9333 Dock porters
Status:  complete
Words:   porter
Region:  Lakes
Route:
  1. Searched for "porter" in Lakes
  2. Chose 9333 Dock porters, found by "porter"

"""

write_classification(
    "book",
    codes=[("9333", "", "Dock porters")],
    index=[("porter", "9333")],
    synonyms=[("Lakes", "arpoador", "harpooner")],
)

# She tries to scroll the record before she confirms it.
KEYS = ["porter", "\r", "\r", "\x1b[B", "p"]
SCREEN_BEFORE = ["What work do they do?", "porter", "1 candidate", "Print this record?"]
AT_RECORD = 3

# Whether each place can take a record while the terminal is frozen.
CAN_SAVE = {"records": True, "output": True, "locked records": False, "full output": False, "terminal": False}


class Run:
    """A run whose terminal froze before KEYS[frozen_at], and in which she pressed the rest anyway."""

    def __init__(self, destination, frozen_at):
        folder = tempfile.mkdtemp(dir=".")
        self.saved, self.errors = open(f"{folder}/day.txt", "w+"), open(f"{folder}/errors.txt", "w+")
        arguments = ["--records", self.saved.name] if destination.endswith("records") else []
        output = {"output": self.saved.name, "full output": "/dev/full"}.get(destination)
        self.program = Program("book", "--region", "Lakes", *arguments, output=output, errors=self.errors.name)
        self.program.wait_for(SCREEN_BEFORE[0])
        if destination == "locked records":
            fcntl.flock(self.saved, fcntl.LOCK_EX)
        for at in range(frozen_at):
            self.program.press(KEYS[at], then=SCREEN_BEFORE[at + 1])
        self.program.settle()
        self.program.freeze()
        os.write(self.program.keyboard, "".join(KEYS[frozen_at:]).encode())
        time.sleep(2)

    def outcome(self):
        return self.saved.read(), self.errors.read().count(RECORD)


def saves_or_shows(destination, frozen_at, ending_signal):
    run = Run(destination, frozen_at)
    run.program.process.send_signal(ending_signal)
    assert run.program.process.wait(60) == -ending_signal
    outcome = run.outcome()
    assert outcome == ((RECORD, 0) if CAN_SAVE[destination] else ("", 1)), outcome


def goes_on_after_thaw(destination, frozen_at):
    run = Run(destination, frozen_at)
    run.program.freeze(False)
    drawn = run.program.wait_for("Printed 9333")
    assert run.program.quit() == 0
    if destination == "terminal":
        assert outside_screen(drawn) == RECORD.replace("\n", "\r\n"), drawn
    else:
        assert run.outcome() == (RECORD, 0)


def saves_with_full_buffer(padding):
    """The terminal isn't read, so it fills up in the middle of a frame that `padding` shifts."""
    saved = f"full-{padding}.txt"
    program = Program("book", "--region", "Lakes", output=saved, errors=os.devnull, rows=50, columns=160)
    program.wait_for(SCREEN_BEFORE[0])
    os.write(program.keyboard, b"x\x7f" * padding + b"porter\r\r" + b"\x1b\r" * 40 + b"p")
    time.sleep(2)
    program.process.terminate()
    assert program.process.wait(60) == -signal.SIGTERM
    assert open(saved).read() == RECORD


cases = [(saves_or_shows, place, at, signal.SIGTERM) for place in CAN_SAVE for at in range(AT_RECORD + 1)]
cases += [(saves_or_shows, place, AT_RECORD, signal.SIGHUP) for place in CAN_SAVE]
cases += [(goes_on_after_thaw, place, at) for place in ("records", "output", "terminal") for at in (0, AT_RECORD)]
cases += [(saves_with_full_buffer, padding) for padding in range(12)]

# The cases mostly wait, so they run side by side.
with ProcessPoolExecutor(16, get_context("fork")) as pool:
    checks = [pool.submit(*case) for case in cases]

failures = [(case[1:], check.exception()) for case, check in zip(cases, checks) if check.exception()]
assert not failures, f"{len(failures)} of {len(cases)} cases failed: {failures}"
