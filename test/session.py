#!/usr/bin/env python3
"""Codes two people with the built program, whose records go to a file as each is confirmed."""
from kit import CHOOSE_FIRST, ESC, PRINT_FIRST, start, write_classification

write_classification("book", codes=[("1", "", "Crews"), ("11", "1", "Pilots"), ("12", "1", "Cooks")])

program = start("book", output="coded.txt")
program.press(f"one of the pilots{CHOOSE_FIRST}", then="Print this record?")
program.press("p", then="Printed")
assert "Code:    11 Pilots\n" in open("coded.txt").read()

program.press(f"cooks{PRINT_FIRST}", then="Printed 12")
assert program.quit() == 0

records = open("coded.txt").read()
assert records.count("Route:") == 2 and "Words:   one of the pilots\n" in records, records
assert ESC not in records, records

# A record that can't be written is shown instead, and the program stops.
program = start("book", output="/dev/full")
program.press(f"cooks{PRINT_FIRST}", then="can't print the record")
assert program.process.wait() == 1
