#!/usr/bin/env python3
"""Adds records to a file with the built program, which is killed and then runs out of room."""
import os

from keyboard import Program, write_classification

write_classification("book", codes=[("1", "", "Pilots"), ("2", "", "Porters"), ("3", "", "Deckhands")])


def start(*arguments, output="stdout.txt", **limits):
    program = Program("book", *arguments, output=output, **limits)
    program.wait_for("What work do they do?")
    return program


program = start(output="expected.txt")
program.press("pilots\r\rpporters\r\rp", then="Printed 2")
assert program.quit() == 0
expected = open("expected.txt").read()

program = start("--records", "day.txt")
program.press("pilots\r\rp", then="Printed")
program.process.kill()
program.process.wait()

program = start("--records", "day.txt")
program.press("porters\r\rp", then="Printed")
assert program.quit() == 0
assert open("day.txt").read() == expected

program = start("--records", "day.txt", max_file_size=len(expected) + 40)
os.write(program.keyboard, b"deckhands\r\rp")
drawn = program.read_to_end()
assert program.process.wait() == 1
assert b"Code:    3 Deckhands\r\n" in drawn and b"Printed" not in drawn, drawn
assert open("day.txt").read() == expected

program = Program("book", "--records", "missing/day.txt", output="stdout.txt")
drawn = program.read_to_end()
assert program.process.wait() == 1
assert b"missing/day.txt" in drawn and b"What work" not in drawn, drawn

assert open("stdout.txt").read() == ""
