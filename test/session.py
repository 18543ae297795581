#!/usr/bin/env python3
"""Codes two people with the built program, whose records go to a file as each is confirmed."""
from keyboard import Program, write_classification

write_classification("book", codes=[("1", "", "Crews"), ("11", "1", "Pilots"), ("12", "1", "Cooks")])

program = Program("book", output="coded.txt")
program.wait_for("What work do they do?")
program.press("one of the pilots\r\r", then="Print this record?")
program.press("p", then="Printed")
assert "Code:    11 Pilots\n" in open("coded.txt").read()

program.press("cooks\r\rp", then="Printed 12")
assert program.quit() == 0

records = open("coded.txt").read()
assert records.count("Route:") == 2 and "Words:   one of the pilots\n" in records, records
assert "\x1b" not in records, records

# A record that can't be written is shown instead, and the program stops.
program = Program("book", output="/dev/full")
program.wait_for("What work do they do?")
program.press("cooks\r\rp", then="can't print the record")
assert program.process.wait() == 1
