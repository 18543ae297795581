#!/usr/bin/env python3
"""Types into the built program while a confirmed record is waiting to be saved."""
import fcntl
import os
import re
import tempfile
import time

from keyboard import Program

SAMPLE = os.path.join(os.path.dirname(os.path.abspath(__file__)), "..", "sample")
UP, LEFT, BACKSPACE = "\x1b[A", "\x1b[D", "\x7f"
CTRL_E, CTRL_Q, CTRL_R = "\x05", "\x11", "\x12"


class Run:
    """A run in Estuary whose first record is waiting, since another has its turn at the file."""

    def __init__(self):
        self.file = tempfile.NamedTemporaryFile("r", dir=".")
        self.program = Program(SAMPLE, "--region", "Estuary", "--records", self.file.name)
        self.program.wait_for("What work do they do?")
        self.program.press("porter\r\r", then="Print this record?")
        fcntl.flock(self.file, fcntl.LOCK_EX)
        self.type("p")
        self.program.settle()

    def type(self, keys):
        os.write(self.program.keyboard, keys.encode())

    def end_turn(self):
        time.sleep(0.3)
        assert self.saved() == ""
        fcntl.flock(self.file, fcntl.LOCK_UN)

    def saved(self):
        return open(self.file.name).read()

    def fields(self, name):
        return re.findall(f"^{name}: +(.*)", self.saved(), re.MULTILINE)

    def exit_code(self):
        self.program.read_to_end()
        return self.program.process.wait()


run = Run()
run.type(f"{CTRL_R}{UP}\rmariscador\r")
run.end_turn()
run.program.wait_for("candidate")
assert run.fields("Code") == ["9333 Dock porters"]
run.program.press("u\rp", then="Printed")
assert run.fields("Region") == ["Estuary", "Upper River"], run.saved()
assert "Couldn't tell 6222, 6223, 6340 apart" in run.saved() and run.program.quit() == 0

run = Run()
run.type(f"portre{LEFT}{BACKSPACE}{CTRL_E}r\r")
run.end_turn()
run.program.wait_for("candidate")
run.program.press("\rp", then="Printed 9333")
assert run.fields("Words") == ["porter", "porter"] and run.program.quit() == 0

run = Run()
run.type(CTRL_Q)
run.end_turn()
assert run.exit_code() == 0 and run.fields("Code") == ["9333 Dock porters"]
