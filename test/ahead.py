#!/usr/bin/env python3
"""Types into the built program while a confirmed record is waiting to be saved."""
import random
import time

from kit import BACKSPACE, CHOOSE_FIRST, CTRL_C, CTRL_E, CTRL_Q, CTRL_R, CTRL_Z, ENTER, ESC, LEFT, UP
from kit import SAMPLE, OutputFile, run_side_by_side, start


def start_waiting():
    """Starts a run in Estuary whose first record has to wait, since another has its turn at the file."""
    saved = OutputFile()
    program = start(SAMPLE, "--region", "Estuary", "--records", saved.name)
    program.press(f"porter{CHOOSE_FIRST}", then="Print this record?")
    saved.take_turn()
    program.press("p")
    program.settle()
    return program, saved


def end_wait(saved):
    time.sleep(0.3)
    assert saved.text() == ""
    saved.end_turn()


program, saved = start_waiting()
program.press(f"{CTRL_R}{UP}{ENTER}mariscador{ENTER}")
end_wait(saved)
program.wait_for("candidate")
assert saved.fields("Code") == ["9333 Dock porters"]
program.press(f"u{ENTER}p", then="Printed")
assert saved.fields("Region") == ["Estuary", "Upper River"], saved.text()
assert "Couldn't tell 6222, 6223, 6340 apart" in saved.text() and program.quit() == 0

program, saved = start_waiting()
program.press(f"portre{LEFT}{BACKSPACE}{CTRL_E}r{ENTER}")
end_wait(saved)
program.wait_for("candidate")
program.press(f"{ENTER}p", then="Printed 9333")
assert saved.fields("Words") == ["porter", "porter"] and program.quit() == 0

program, saved = start_waiting()
program.press(CTRL_Q)
end_wait(saved)
assert program.exit_code() == 0 and saved.fields("Code") == ["9333 Dock porters"]

PASTE = f"deck{ENTER}{CTRL_C}hand"
CONTROLS = [chr(byte) for byte in range(32) if chr(byte) not in (CTRL_C, CTRL_Q, CTRL_Z)]
KEYS = [*CONTROLS, UP, LEFT, BACKSPACE, PASTE, "ç", "O", "[", "P", "mariscador"]


def records_after(keys, is_waiting):
    program, saved = start_waiting()
    if not is_waiting:
        end_wait(saved)
        program.wait_for("Printed")
    for key in ["fishing boat", LEFT, *keys, f"{ENTER * 3}up"]:
        if key == PASTE:
            program.paste(key)
        else:
            program.press(key)
        if key == ESC:
            time.sleep(1)  # Only this pause tells Esc from the start of a key such as an arrow.
    if is_waiting:
        end_wait(saved)
        program.wait_for("Printed")
    assert program.quit() == 0
    return saved.text()


def compare(keys):
    assert records_after(keys, is_waiting=True) == records_after(keys, is_waiting=False)


# Any keys give the same records during the wait as they do after "Printed".
draw = random.Random(1)
cases = [[key] for key in KEYS] + [[ESC, key, "A"] for key in "O[P"] + [draw.choices(KEYS, k=8) for _ in range(20)]
run_side_by_side([(compare, keys) for keys in cases])
