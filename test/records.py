#!/usr/bin/env python3
"""Adds records to a file with the built program, which is killed and then runs out of room."""
from kit import PRINT_FIRST, Program, start, write_classification

write_classification("book", codes=[("1", "", "Pilots"), ("2", "", "Porters"), ("3", "", "Deckhands")])

program = start("book", output="expected.txt")
program.press(f"pilots{PRINT_FIRST}porters{PRINT_FIRST}", then="Printed 2")
assert program.quit() == 0
expected = open("expected.txt").read()

program = start("book", "--records", "day.txt", output="stdout.txt")
program.press(f"pilots{PRINT_FIRST}", then="Printed")
program.process.kill()
program.process.wait()

program = start("book", "--records", "day.txt", output="stdout.txt")
program.press(f"porters{PRINT_FIRST}", then="Printed")
assert program.quit() == 0
assert open("day.txt").read() == expected

program = start("book", "--records", "day.txt", output="stdout.txt", max_file_size=len(expected) + 40)
program.press(f"deckhands{PRINT_FIRST}")
drawn = program.read_to_end()
assert program.process.wait() == 1
assert b"Code:    3 Deckhands\r\n" in drawn and b"Printed" not in drawn, drawn
assert open("day.txt").read() == expected

program = Program("book", "--records", "missing/day.txt", output="stdout.txt")
drawn = program.read_to_end()
assert program.process.wait() == 1
assert b"missing/day.txt" in drawn and b"What work" not in drawn, drawn

assert open("stdout.txt").read() == ""
