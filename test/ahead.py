#!/usr/bin/env python3
"""Types into the built program while a confirmed record is waiting to be saved."""
import fcntl
import os
import random
import re
import tempfile
import time
from concurrent.futures import ProcessPoolExecutor
from multiprocessing import get_context

from keyboard import Program

SAMPLE = os.path.join(os.path.dirname(os.path.abspath(__file__)), "..", "sample")
ESC, UP, LEFT, BACKSPACE = "\x1b", "\x1b[A", "\x1b[D", "\x7f"
CTRL_C, CTRL_E, CTRL_Q, CTRL_R, CTRL_Z = "\x03", "\x05", "\x11", "\x12", "\x1a"


class Run:
    """A run in Estuary whose first record is waiting, since another has its turn at the file."""

    def __init__(self):
        self.file = tempfile.NamedTemporaryFile("r", dir=".")
        self.program = Program(SAMPLE, "--region", "Estuary", "--records", self.file.name)
        self.program.wait_for("What work do they do?")
        self.program.press("porter\r\r", then="Print this record?")
        fcntl.flock(self.file, fcntl.LOCK_EX)
        self.type("p")
        self.program.settle()

    def type(self, keys):
        os.write(self.program.keyboard, keys.encode())

    def end_turn(self):
        time.sleep(0.3)
        assert self.saved() == ""
        fcntl.flock(self.file, fcntl.LOCK_UN)

    def saved(self):
        return open(self.file.name).read()

    def fields(self, name):
        return re.findall(f"^{name}: +(.*)", self.saved(), re.MULTILINE)

    def exit_code(self):
        self.program.read_to_end()
        return self.program.process.wait()


run = Run()
run.type(f"{CTRL_R}{UP}\rmariscador\r")
run.end_turn()
run.program.wait_for("candidate")
assert run.fields("Code") == ["9333 Dock porters"]
run.program.press("u\rp", then="Printed")
assert run.fields("Region") == ["Estuary", "Upper River"], run.saved()
assert "Couldn't tell 6222, 6223, 6340 apart" in run.saved() and run.program.quit() == 0

run = Run()
run.type(f"portre{LEFT}{BACKSPACE}{CTRL_E}r\r")
run.end_turn()
run.program.wait_for("candidate")
run.program.press("\rp", then="Printed 9333")
assert run.fields("Words") == ["porter", "porter"] and run.program.quit() == 0

run = Run()
run.type(CTRL_Q)
run.end_turn()
assert run.exit_code() == 0 and run.fields("Code") == ["9333 Dock porters"]

PASTE = f"deck\r{CTRL_C}hand"
CONTROLS = [chr(byte) for byte in range(32) if chr(byte) not in (CTRL_C, CTRL_Q, CTRL_Z)]
KEYS = [*CONTROLS, UP, LEFT, BACKSPACE, PASTE, "ç", "O", "[", "P", "mariscador"]


def records_after(keys, is_waiting):
    run = Run()
    if not is_waiting:
        run.end_turn()
        run.program.wait_for("Printed")
    for key in ["fishing boat", LEFT, *keys, "\r\r\rup"]:
        run.type(run.program.pasted(key) if key == PASTE else key)
        if key == ESC:
            time.sleep(1)  # Only this pause tells Esc from the start of a key such as an arrow.
    if is_waiting:
        run.end_turn()
        run.program.wait_for("Printed")
    assert run.program.quit() == 0
    return run.saved()


def compare(keys):
    assert records_after(keys, is_waiting=True) == records_after(keys, is_waiting=False)


# Any keys give the same records during the wait as they do after "Printed".
draw = random.Random(1)
cases = [[key] for key in KEYS] + [[ESC, key, "A"] for key in "O[P"] + [draw.choices(KEYS, k=8) for _ in range(20)]
with ProcessPoolExecutor(16, get_context("fork")) as pool:
    checks = [pool.submit(compare, keys) for keys in cases]

failures = [keys for keys, check in zip(cases, checks) if check.exception()]
assert not failures, f"{len(failures)} of {len(cases)} cases failed: {failures}"
