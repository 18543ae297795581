#!/usr/bin/env python3
"""Stops the built program while a confirmed record is waiting for a reader that has stalled."""
import os
import signal
import time

from kit import CHOOSE_FIRST, CTRL_C, start, write_classification

write_classification("book", codes=[("1", "", "Pilots")])

# This pipe is full, and nobody reads it.
os.mkfifo("printer")
printer = os.open("printer", os.O_RDWR | os.O_NONBLOCK)
try:
    while True:
        os.write(printer, b"x")
except BlockingIOError:
    pass


def stalled_program():
    program = start("book", output="printer")
    program.press(f"pilots{CHOOSE_FIRST}", then="Print this record?")
    program.press("p")
    program.wait_for_screen_to_close()
    time.sleep(0.5)
    return program


def expect_shown(program, ending_signal):
    assert b"Words:   pilots" in program.read_to_end(), f"{ending_signal!r} lost the record"
    assert program.process.wait() == -ending_signal


# She may well press Ctrl-C again when the first seems to do nothing.
for presses in (1, 2):
    program = stalled_program()
    for _ in range(presses):
        program.press(CTRL_C)
        time.sleep(0.3)
    expect_shown(program, signal.SIGINT)

for ending_signal in (signal.SIGTERM, signal.SIGHUP, signal.SIGQUIT):
    program = stalled_program()
    program.process.send_signal(ending_signal)
    expect_shown(program, ending_signal)
