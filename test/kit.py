"""What the scripts in this folder share. They run the built program, $PROGRAM, on a pseudo-terminal."""
import csv
import fcntl
import os
import pty
import re
import resource
import select
import struct
import subprocess
import tempfile
import termios
from concurrent.futures import ProcessPoolExecutor
from multiprocessing import get_context

ENTER, ESC, BACKSPACE = "\r", "\x1b", "\x7f"
UP, DOWN, LEFT = "\x1b[A", "\x1b[B", "\x1b[D"
CTRL_C, CTRL_E, CTRL_Q, CTRL_R, CTRL_Z = "\x03", "\x05", "\x11", "\x12", "\x1a"

# After some words, these search for them and choose the first candidate, or print it as well.
CHOOSE_FIRST = ENTER + ENTER
PRINT_FIRST = CHOOSE_FIRST + "p"

# What the program sends to the terminal.
OPEN_SCREEN, CLOSE_SCREEN = b"\x1b[?1049h", b"\x1b[?1049l"
MARK_PASTES, STOP_MARKING_PASTES = b"\x1b[?2004h", b"\x1b[?2004l"

PROGRAM = os.environ["PROGRAM"]
SAMPLE = os.path.join(os.path.dirname(os.path.abspath(__file__)), "..", "sample")

HEADERS = {
    "codes": ("code", "parent", "title"),
    "index": ("phrase", "code"),
    "synonyms": ("region", "local", "standard"),
    "notes": ("code", "words", "destination", "note"),
    "features": ("code", "feature", "value"),
    "fillers": ("word",),
}


def write_classification(folder, **rows):
    os.mkdir(folder)
    for name, header in HEADERS.items():
        with open(f"{folder}/{name}.csv", "w", newline="") as file:
            csv.writer(file).writerows([header, *rows.get(name, [])])


def outside_screen(drawn):
    """Returns the text that stays on the terminal, of output that begins while the screen is open."""
    kept = b"".join(part.split(OPEN_SCREEN)[0] for part in drawn.split(CLOSE_SCREEN)[1:])
    return re.sub(rb"\x1b\[[0-?]*[ -/]*[@-~]", b"", kept).decode()


def run_side_by_side(cases):
    """Each case is a function and its arguments. They mostly wait, so many can run at once."""
    with ProcessPoolExecutor(16, get_context("fork")) as pool:
        checks = [pool.submit(*case) for case in cases]

    failures = [(case[0].__name__, case[1:], check.exception()) for case, check in zip(cases, checks) if check.exception()]
    assert not failures, f"{len(failures)} of {len(cases)} cases failed: {failures}"


def start(*arguments, **options):
    """Starts a Program, and waits for its first screen."""
    program = Program(*arguments, **options)
    program.wait_for("What work do they do?")
    return program


class OutputFile:
    """A new, empty file for the program to write to."""

    def __init__(self):
        self._file = tempfile.NamedTemporaryFile("r", dir=".")
        self.name = self._file.name

    def take_turn(self):
        """Locks the file, as another run does while it adds a record."""
        fcntl.flock(self._file, fcntl.LOCK_EX)

    def end_turn(self):
        fcntl.flock(self._file, fcntl.LOCK_UN)

    def text(self):
        return open(self.name).read()

    def fields(self, name):
        return re.findall(f"^{name}: +(.*)", self.text(), re.MULTILINE)


class Program:
    def __init__(self, *arguments, command=PROGRAM, output=None, errors=None, max_file_size=None, rows=24, columns=80):
        """Standard output and standard error go to the files named, or else to the terminal."""

        def set_up():
            fcntl.ioctl(0, termios.TIOCSCTTY, 0)
            if max_file_size is not None:
                resource.setrlimit(resource.RLIMIT_FSIZE, (max_file_size, max_file_size))

        self.drawn = bytearray()
        self._master, terminal = pty.openpty()
        fcntl.ioctl(terminal, termios.TIOCSWINSZ, struct.pack("4H", rows, columns, 0, 0))
        self.terminal_name = os.ttyname(terminal)
        self.first_settings = self.settings()
        with open(output or os.dup(terminal), "ab") as records, open(errors or os.dup(terminal), "ab") as messages:
            self.process = subprocess.Popen(
                [command, *arguments],
                stdin=terminal,
                stdout=records,
                stderr=messages,
                start_new_session=True,
                preexec_fn=set_up,
            )
        os.close(terminal)

    def settings(self):
        return termios.tcgetattr(self._master)

    def freeze(self, is_frozen=True):
        """Stops the terminal from taking output, or lets it go on. Keys still arrive."""
        terminal = os.open(self.terminal_name, os.O_RDWR | os.O_NOCTTY)
        termios.tcflow(terminal, termios.TCOOFF if is_frozen else termios.TCOON)
        os.close(terminal)

    def settle(self):
        """Reads until the program has stopped drawing."""
        while select.select([self._master], [], [], 0.3)[0] and self.read():
            pass

    def read(self):
        assert select.select([self._master], [], [], 60)[0], "the program has gone quiet"
        try:
            more = os.read(self._master, 65536)
        except OSError:
            return b""  # On Linux, this is how a read says that the program has closed the terminal.
        self.drawn += more
        return more

    def wait_for(self, text):
        # The program may move the cursor over a space, so spaces aren't compared.
        drawn = b""
        while text.replace(" ", "").encode() not in re.sub(rb"\x1b\[[0-?]*[@-~]| ", b"", drawn):
            more = self.read()
            assert more, f"it ended without showing {text!r}: {drawn!r}"
            drawn += more
        return drawn

    def wait_for_screen_to_close(self):
        earlier = len(self.drawn)
        while CLOSE_SCREEN not in self.drawn[earlier:]:
            assert self.read(), "it ended without closing the screen"

    def press(self, keys, then=None):
        """Sends the keys, and waits for the text `then` if there is one."""
        os.write(self._master, keys.encode())
        if then is not None:
            self.wait_for(then)

    def paste(self, text):
        """Pastes as a terminal does, which marks the text only while it's asked to."""
        is_marked = self.drawn.rfind(MARK_PASTES) > self.drawn.rfind(STOP_MARKING_PASTES)
        self.press(f"\x1b[200~{text}\x1b[201~" if is_marked else text)

    def read_to_end(self):
        drawn = b""
        while more := self.read():
            drawn += more
        return drawn

    def exit_code(self):
        self.read_to_end()
        return self.process.wait()

    def quit(self):
        self.press(CTRL_Q)
        return self.exit_code()
