#!/usr/bin/env python3
"""Codes with a classification that's several times the size of a national one."""
import time

from kit import DOWN, ENTER, PRINT_FIRST, start, write_classification

codes = [(f"{n:0{size}}", f"{n:0{size}}"[:-1], f"Title {size}x{n}") for size in range(1, 5) for n in range(10**size)]
leaves = [code for code, _, _ in codes if len(code) == 4]

# "common" finds every code, and "chain" matches 800 notes, each of which excludes the last one's
# destination.
write_classification(
    "book",
    codes=codes,
    index=[(f"common job{n} kind{n % 97}*", leaves[n % len(leaves)]) for n in range(100_000)],
    synonyms=[(f"Region {n % 50}", f"local{n}", f"job{n} kind{n % 97}") for n in range(20_000)],
    notes=[(leaves[n], "chain" if n < 800 else f"case{n}", leaves[n + 1], "Why.") for n in range(5_000)],
    features=[(code, f"Feature {n}", f"value {code[-1]}") for code in leaves for n in range(5)],
)

started = time.monotonic()


def lap(name):
    global started
    seconds = time.monotonic() - started
    print(f"{name}: {seconds:.2f} s")
    started = time.monotonic()
    return seconds


program = start("book", "--region", "region 7", output="coded.txt")
lap("loading")
program.press(f"local4007{PRINT_FIRST}", then="Printed 4007")
lap("a synonym")
program.press(f"common{ENTER}", then="10,000 candidates")
lap("every code")
program.press(DOWN * 20 + "up", then="Printed no code")
lap("20 moves and the fallback")
program.press(f"common chain{PRINT_FIRST}", then="Printed 0800")
lap("a chain of notes")
story = " ".join(f"word{n}" for n in range(500))
program.paste(f"{story} job9 kind9")
program.press(PRINT_FIRST, then="Printed 0009")
lap("a long story")

# Most of these are close to hundreds of words, which may be local names or call on a note.
by_ear = "comon jobb12345 jbo54321 job7777x job1111x cas1234 caes2345 case345x case123x locl4007 local107x chian"
program.press(f"{by_ear}{ENTER}", then="leads to")
assert lap("twelve words by ear") < 0.5
program.press(f"s{ENTER}{ENTER}p", then="Printed")
lap("a correction")
program.paste(f"chian {'ab' * 20_000}")
program.press(f"{ENTER}s{ENTER}{ENTER}p", then="Printed 0800")
lap("a correction beside a huge word")

# A note keeps 0000 below 0001, which is the last of the chain's 800 destinations.
program.press(f"common chain{ENTER}c9999{ENTER}c99{ENTER}c0000{ENTER}{ENTER}p", then="Printed 0000")
lap("the chain of notes and three added codes")
assert program.quit() == 0
assert f"Words:   {story} job9 kind9\n" in open("coded.txt").read()
assert open("coded.txt").read().count("Corrected") == 2
assert open("coded.txt").read().count("Looked up") == 3
