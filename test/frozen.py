#!/usr/bin/env python3
"""Confirms a record with the built program, on a terminal that has stopped taking output."""
import os
import signal
import tempfile
import time
from concurrent.futures import ProcessPoolExecutor
from multiprocessing import get_context

from keyboard import Program, write_classification

RECORD = """\
Code:    9333 Dock porters
Status:  complete
Words:   porter
Region:  Lakes
Route:
  1. Searched for "porter" in Lakes
  2. Chose 9333 Dock porters, found by "porter"

"""

write_classification(
    "book",
    codes=[("9333", "", "Dock porters")],
    index=[("porter", "9333")],
    synonyms=[("Lakes", "arpoador", "harpooner")],
)


def confirm_while_frozen(destination):
    """Returns the program, and the files that have its records and its standard error."""
    folder = tempfile.mkdtemp(dir=".")
    saved, errors = f"{folder}/day.txt", f"{folder}/errors.txt"
    arguments, output = (["--records", saved], None) if destination == "records" else ([], saved)
    program = Program("book", "--region", "Lakes", *arguments, output=output, errors=errors)
    program.wait_for("What work do they do?")
    program.press("porter\r\r", then="Print this record?")
    program.freeze()
    os.write(program.keyboard, b"p")
    time.sleep(2)
    return program, saved, errors


def saves_despite_signal(destination, ending_signal):
    program, saved, errors = confirm_while_frozen(destination)
    program.process.send_signal(ending_signal)
    assert program.process.wait(60) == -ending_signal
    outcome = (open(saved).read(), open(errors).read())
    assert outcome == (RECORD, ""), (destination, ending_signal, outcome)


def goes_on_after_thaw(destination):
    program, saved, errors = confirm_while_frozen(destination)
    program.freeze(False)
    program.wait_for("Printed 9333")
    assert program.quit() == 0
    assert (open(saved).read(), open(errors).read()) == (RECORD, "")


with ProcessPoolExecutor(8, get_context("fork")) as pool:
    checks = []
    for destination in ("records", "output"):
        checks.append(pool.submit(goes_on_after_thaw, destination))
        for ending_signal in (signal.SIGTERM, signal.SIGHUP):
            checks.append(pool.submit(saves_despite_signal, destination, ending_signal))

for check in checks:
    check.result()
