#!/usr/bin/env python3
"""Stops the built program while a stalled pipe has taken only a part of a confirmed record."""
import fcntl
import os
import select
import signal
import time

from kit import CHOOSE_FIRST, start, write_classification

write_classification("book", codes=[("1", "", "Pilots")])
story = "pilots " + " ".join(f"word{n}" for n in range(400))


def confirm_story(output):
    program = start("book", output=output)
    program.paste(story)
    program.press(CHOOSE_FIRST, then="Print this record?")
    program.press("p")
    return program


program = confirm_story("whole.txt")
program.wait_for("Printed")
assert program.quit() == 0
whole = open("whole.txt", "rb").read()
assert len(whole) > 4096


def expect_once_or_shown(name, signals, pause):
    """Sends each signal and pauses after it, and only then reads what the program writes."""
    os.mkfifo(name)
    reader = os.open(name, os.O_RDONLY | os.O_NONBLOCK)
    fcntl.fcntl(reader, fcntl.F_SETPIPE_SZ, 4096)
    os.set_blocking(reader, True)
    program = confirm_story(name)
    assert select.select([reader], [], [], 60)[0], "nothing was written"
    for each in signals:
        program.process.send_signal(each)
        time.sleep(pause)

    received = b""
    while select.select([reader], [], [], 0)[0] and (more := os.read(reader, 65536)):
        received += more
    drawn = program.read_to_end().replace(b"\r\n", b"\n")
    while more := os.read(reader, 65536):
        received += more

    assert whole.startswith(received), f"{name}: got {len(received)} bytes of {len(whole)}"
    assert (received == whole) != (whole in drawn), f"{name}: it should be written or else shown"
    assert program.process.wait() == -signals[0]


for pause in (0.3, 2.4, 5):
    expect_once_or_shown(f"term-{pause}", [signal.SIGTERM], pause)

# She may well press Ctrl-C again when the first seems to do nothing.
expect_once_or_shown("twice", [signal.SIGINT, signal.SIGINT], 0.4)
