#!/usr/bin/env python3
"""Checks how the built program hands the terminal back to a shell, when it quits or is suspended."""
import shlex

from kit import CHOOSE_FIRST, CTRL_Q, CTRL_Z, ENTER, PRINT_FIRST
from kit import PROGRAM, SAMPLE, OutputFile, Program, outside_screen, start

PORTER = """\
Code:    9333 Dock porters
Status:  complete
Words:   porter
Region:  Lakes
Route:
  1. Searched for "porter" in Lakes
  2. Chose 9333 Dock porters, found by "porter"

"""

COOK = """\
Code:    5111 Boat stewards
Status:  complete
Words:   cook
Region:  Lakes
Route:
  1. Searched for "cook" in Lakes
  2. Chose 5111 Boat stewards, found by part of "cook* on a boat"

"""

# The terminal is left as it was, and shows just the records.
program = start(SAMPLE, "--region", "Lakes")
assert program.settings() != program.first_settings
program.press(f"porter{PRINT_FIRST}", then="Printed 9333")
program.press(f"cook{PRINT_FIRST}", then="Printed 5111")
assert program.quit() == 0 and program.settings() == program.first_settings
assert outside_screen(program.drawn) == (PORTER + COOK).replace("\n", "\r\n"), program.drawn

# Ctrl-Z during a record's wait suspends the program once the record is saved.
saved = OutputFile()
shell = Program("PS1=ready>", "sh", "-i", command="env")
shell.wait_for("ready>")
shell.press(shlex.join([PROGRAM, SAMPLE, "--region", "Lakes", "--records", saved.name]) + ENTER, then="What work")
shell.press(f"porter{CHOOSE_FIRST}", then="Print this record?")
saved.take_turn()
shell.press(f"p{CTRL_Z}")
shell.settle()
assert saved.text() == "" and shell.drawn.count(b"ready>") == 1

saved.end_turn()
shell.wait_for("ready>")
assert saved.text() == PORTER and b"Stopped" in shell.drawn

shell.press(f"fg{ENTER}", then="What work")
shell.press(f"cook{PRINT_FIRST}", then="Printed 5111")
shell.press(CTRL_Q, then="ready>")
shell.press(f"exit $?{ENTER}")
assert shell.exit_code() == 0 and saved.text() == PORTER + COOK
