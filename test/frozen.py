#!/usr/bin/env python3
"""Confirms a record with the built program, on a terminal that has stopped taking output."""
import os
import signal
import time

from kit import BACKSPACE, CHOOSE_FIRST, CTRL_C, DOWN, ENTER, ESC
from kit import OutputFile, outside_screen, run_side_by_side, start, write_classification

RECORD = """\
Code:    9333 Dock porters
Status:  complete
Words:   porter
Region:  Lakes
Route:
  1. Searched for "porter" in Lakes
  2. Chose 9333 Dock porters, found by "porter"

"""

write_classification(
    "book",
    codes=[("9333", "", "Dock porters")],
    index=[("porter", "9333")],
    synonyms=[("Lakes", "arpoador", "harpooner")],
)

# She tries to scroll the record before she confirms it.
KEYS = ["porter", ENTER, ENTER, DOWN, "p"]
SCREEN_AFTER = ["porter", "1 candidate", "Print this record?"]
AT_RECORD = 3

# Whether each place can take a record while the terminal is frozen.
CAN_SAVE = {"records": True, "output": True, "locked records": False, "full output": False, "terminal": False}


def confirm_while_frozen(destination, frozen_at):
    """Starts a run whose terminal freezes before KEYS[frozen_at], and presses the rest anyway."""
    saved, errors = OutputFile(), OutputFile()
    arguments = ["--records", saved.name] if destination.endswith("records") else []
    output = {"output": saved.name, "full output": "/dev/full"}.get(destination)
    program = start("book", "--region", "Lakes", *arguments, output=output, errors=errors.name)
    if destination == "locked records":
        saved.take_turn()
    for at in range(frozen_at):
        program.press(KEYS[at], then=SCREEN_AFTER[at])
    program.settle()
    program.freeze()
    program.press("".join(KEYS[frozen_at:]))
    time.sleep(2)
    return program, saved, errors


def saves_or_shows(destination, frozen_at, ending_signal):
    program, saved, errors = confirm_while_frozen(destination, frozen_at)
    program.process.send_signal(ending_signal)
    assert program.process.wait(60) == -ending_signal
    outcome = saved.text(), errors.text().count(RECORD)
    assert outcome == ((RECORD, 0) if CAN_SAVE[destination] else ("", 1)), outcome


def ends_after_ctrl_c(destination):
    """Ctrl-C is only a key here, but the program mustn't then wait for the terminal forever."""
    program, saved, errors = confirm_while_frozen(destination, AT_RECORD)
    program.press(CTRL_C)
    assert program.process.wait(60) == -signal.SIGINT
    assert saved.text() == "" and errors.text().count(RECORD) == 1


def goes_on_after_thaw(destination, frozen_at):
    program, saved, errors = confirm_while_frozen(destination, frozen_at)
    program.freeze(False)
    drawn = program.wait_for("Printed 9333")
    assert program.quit() == 0
    if destination == "terminal":
        assert outside_screen(drawn) == RECORD.replace("\n", "\r\n"), drawn
    else:
        assert saved.text() == RECORD and RECORD not in errors.text()


def saves_with_full_buffer(padding):
    """The terminal isn't read, so it fills up in the middle of a frame that `padding` shifts."""
    saved = OutputFile()
    program = start("book", "--region", "Lakes", output=saved.name, errors=os.devnull, rows=50, columns=160)
    program.press(f"x{BACKSPACE}" * padding + f"porter{CHOOSE_FIRST}" + (ESC + ENTER) * 40 + "p")
    time.sleep(2)
    program.process.terminate()
    assert program.process.wait(60) == -signal.SIGTERM
    assert saved.text() == RECORD


cases = [(saves_or_shows, place, at, signal.SIGTERM) for place in CAN_SAVE for at in range(AT_RECORD + 1)]
cases += [(saves_or_shows, place, AT_RECORD, signal.SIGHUP) for place in CAN_SAVE]
cases += [(ends_after_ctrl_c, place) for place in ("locked records", "terminal")]
cases += [(goes_on_after_thaw, place, at) for place in ("records", "output", "terminal") for at in (0, AT_RECORD)]
cases += [(saves_with_full_buffer, padding) for padding in range(12)]
run_side_by_side(cases)
