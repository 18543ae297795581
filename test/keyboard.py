"""Runs the built program, $PROGRAM, on a pseudo-terminal, for the scripts in this folder."""
import csv
import fcntl
import os
import pty
import re
import resource
import select
import struct
import subprocess
import termios

HEADERS = {
    "codes": ("code", "parent", "title"),
    "index": ("phrase", "code"),
    "synonyms": ("region", "local", "standard"),
    "notes": ("code", "words", "destination", "note"),
    "features": ("code", "feature", "value"),
    "fillers": ("word",),
}


def write_classification(folder, **rows):
    os.mkdir(folder)
    for name, header in HEADERS.items():
        with open(f"{folder}/{name}.csv", "w", newline="") as file:
            csv.writer(file).writerows([header, *rows.get(name, [])])


def outside_screen(drawn):
    """Returns the text that stays on the terminal, of output that begins while the screen is open."""
    kept = b"".join(part.split(b"\x1b[?1049h")[0] for part in drawn.split(b"\x1b[?1049l")[1:])
    return re.sub(rb"\x1b\[[0-?]*[ -/]*[@-~]", b"", kept).decode()


class Program:
    def __init__(self, *arguments, output=None, errors=None, max_file_size=None, rows=24, columns=80):
        """Standard output and standard error go to the files named, or else to the terminal."""

        def set_up():
            fcntl.ioctl(0, termios.TIOCSCTTY, 0)
            if max_file_size is not None:
                resource.setrlimit(resource.RLIMIT_FSIZE, (max_file_size, max_file_size))

        self.drawn = bytearray()
        self.keyboard, terminal = pty.openpty()
        fcntl.ioctl(terminal, termios.TIOCSWINSZ, struct.pack("4H", rows, columns, 0, 0))
        self.terminal_name = os.ttyname(terminal)
        with open(output or os.dup(terminal), "ab") as records, open(errors or os.dup(terminal), "ab") as messages:
            self.process = subprocess.Popen(
                [os.environ["PROGRAM"], *arguments],
                stdin=terminal,
                stdout=records,
                stderr=messages,
                start_new_session=True,
                preexec_fn=set_up,
            )
        os.close(terminal)

    def freeze(self, is_frozen=True):
        """Stops the terminal from taking output, or lets it go on. Keys still arrive."""
        terminal = os.open(self.terminal_name, os.O_RDWR | os.O_NOCTTY)
        termios.tcflow(terminal, termios.TCOOFF if is_frozen else termios.TCOON)
        os.close(terminal)

    def settle(self):
        """Reads until the program has stopped drawing."""
        while select.select([self.keyboard], [], [], 0.3)[0] and self.read():
            pass

    def read(self):
        assert select.select([self.keyboard], [], [], 60)[0], "the program has gone quiet"
        try:
            more = os.read(self.keyboard, 65536)
        except OSError:
            return b""  # On Linux, this is how a read says that the program has closed the terminal.
        self.drawn += more
        return more

    def pasted(self, text):
        """Returns what a terminal would send for a paste, which it marks only while it's asked to."""
        is_marked = self.drawn.rfind(b"\x1b[?2004h") > self.drawn.rfind(b"\x1b[?2004l")
        return f"\x1b[200~{text}\x1b[201~" if is_marked else text

    def wait_for(self, text):
        # The program may move the cursor over a space, so spaces aren't compared.
        drawn = b""
        while text.replace(" ", "").encode() not in re.sub(rb"\x1b\[[0-?]*[@-~]| ", b"", drawn):
            more = self.read()
            assert more, f"it ended without showing {text!r}: {drawn!r}"
            drawn += more
        return drawn

    def press(self, keys, then):
        os.write(self.keyboard, keys.encode())
        self.wait_for(then)

    def read_to_end(self):
        drawn = b""
        while more := self.read():
            drawn += more
        return drawn

    def quit(self):
        os.write(self.keyboard, b"\x11")
        self.read_to_end()
        return self.process.wait()
