"""Runs the built program, $PROGRAM, on a pseudo-terminal, for the scripts here and in slow/."""
import codecs
import fcntl
import os
import pty
import re
import select
import struct
import subprocess
import termios
import time

# A control sequence, with its arguments and its last letter, or else a character to show.
TOKEN = re.compile(r"\x1b\[([0-?]*)[ -/]*([@-~])|([^\x1b])")
HINT_KEYS = {"↑": "f", "↓": "s", "←": "r", "→": "r"}


class Game:
    """The program on a terminal of its own. Times are seconds since the first keys."""

    def __init__(self, first_keys):
        self.keyboard, self.terminal = pty.openpty()
        fcntl.ioctl(self.terminal, termios.TIOCSWINSZ, struct.pack("4H", 24, 80, 0, 0))
        self.program = subprocess.Popen(
            [os.environ["PROGRAM"], "--seed", "0"],
            stdin=self.terminal,
            stdout=self.terminal,
            env={"TERM": "xterm-256color"},
        )
        self.decoder = codecs.getincrementaldecoder("utf-8")()
        self.unread = ""
        self.cells = [[" "] * 80 for _ in range(24)]
        self.reversed = set()
        self.row, self.column, self.is_reversing = 0, 0, False
        self.start = time.monotonic()
        while "Barn practice" not in self.screen():
            assert self.now() < 10, "it didn't start"
            self.read()
        self.press(first_keys)
        self.start = time.monotonic()

    def __enter__(self):
        return self

    def __exit__(self, *_):
        self.program.kill()
        self.program.wait()

    def now(self):
        return time.monotonic() - self.start

    def screen(self):
        return "\n".join("".join(row) for row in self.cells)

    def press(self, keys):
        os.write(self.keyboard, keys.encode())

    def hold(self):
        termios.tcflow(self.terminal, termios.TCOOFF)

    def release(self):
        termios.tcflow(self.terminal, termios.TCOON)

    def read(self, max_bytes=65536):
        if select.select([self.keyboard], [], [], 0.005)[0]:
            self.unread += self.decoder.decode(os.read(self.keyboard, max_bytes))
        at = 0
        while token := TOKEN.match(self.unread, at):
            self.show(*token.groups())
            at = token.end()
        self.unread = self.unread[at:]

    def show(self, arguments, command, character):
        if character:
            self.cells[self.row][self.column] = character
            mark = self.reversed.add if self.is_reversing else self.reversed.discard
            mark((self.row, self.column))
            self.column += 1
        elif command == "H":
            row, _, column = arguments.partition(";")
            self.row, self.column = int(row or 1) - 1, int(column or 1) - 1
        elif (arguments, command) == ("2", "K"):
            self.cells[self.row] = [" "] * 80
        elif command == "m":
            self.is_reversing = "7" in arguments.split(";")

    def wait_until(self, seconds):
        while self.now() < seconds:
            self.read()

    def lit_hint(self):
        return HINT_KEYS.get(self.cells[9][20]) if (9, 20) in self.reversed else None

    def expect(self, *patterns):
        for pattern in patterns:
            assert re.search(pattern, self.screen()), f"no {pattern!r} in\n{self.screen()}"
