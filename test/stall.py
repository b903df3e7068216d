#!/usr/bin/env python3
"""Plays Barn practice #0 in the built program, $PROGRAM, on terminals that stop taking output.

The cases run side by side, in real time, and the longest takes 46 seconds. slow/ has one more.
"""
import codecs
import fcntl
import os
import pty
import re
import select
import struct
import subprocess
import termios
import time
from concurrent.futures import ThreadPoolExecutor

# A control sequence, with its arguments and its last letter, or else a character to show.
TOKEN = re.compile(r"\x1b\[([0-?]*)[ -/]*([@-~])|([^\x1b])")
HINT_KEYS = {"↑": "f", "↓": "s", "←": "r", "→": "r"}


class Game:
    """The program on a terminal of its own. Times are seconds since the first keys."""

    def __init__(self, first_keys):
        self.keyboard, self.terminal = pty.openpty()
        fcntl.ioctl(self.terminal, termios.TIOCSWINSZ, struct.pack("4H", 24, 80, 0, 0))
        self.program = subprocess.Popen(
            [os.environ["PROGRAM"], "--seed", "0"],
            stdin=self.terminal,
            stdout=self.terminal,
            env={"TERM": "xterm-256color"},
        )
        self.decoder = codecs.getincrementaldecoder("utf-8")()
        self.unread = ""
        self.cells = [[" "] * 80 for _ in range(24)]
        self.reversed = set()
        self.row, self.column, self.is_reversing = 0, 0, False
        self.start = time.monotonic()
        while "Barn practice" not in self.screen():
            assert self.now() < 10, "it didn't start"
            self.read()
        self.press(first_keys)
        self.start = time.monotonic()

    def __enter__(self):
        return self

    def __exit__(self, *_):
        self.program.kill()
        self.program.wait()

    def now(self):
        return time.monotonic() - self.start

    def screen(self):
        return "\n".join("".join(row) for row in self.cells)

    def press(self, keys):
        os.write(self.keyboard, keys.encode())

    def hold(self):
        termios.tcflow(self.terminal, termios.TCOOFF)

    def release(self):
        termios.tcflow(self.terminal, termios.TCOON)

    def read(self, max_bytes=65536):
        if select.select([self.keyboard], [], [], 0.005)[0]:
            self.unread += self.decoder.decode(os.read(self.keyboard, max_bytes))
        at = 0
        while token := TOKEN.match(self.unread, at):
            self.show(*token.groups())
            at = token.end()
        self.unread = self.unread[at:]

    def show(self, arguments, command, character):
        if character:
            self.cells[self.row][self.column] = character
            mark = self.reversed.add if self.is_reversing else self.reversed.discard
            mark((self.row, self.column))
            self.column += 1
        elif command == "H":
            row, _, column = arguments.partition(";")
            self.row, self.column = int(row or 1) - 1, int(column or 1) - 1
        elif (arguments, command) == ("2", "K"):
            self.cells[self.row] = [" "] * 80
        elif command == "m":
            self.is_reversing = "7" in arguments.split(";")

    def wait_until(self, seconds):
        while self.now() < seconds:
            self.read()

    def lit_hint(self):
        return HINT_KEYS.get(self.cells[9][20]) if (9, 20) in self.reversed else None

    def expect(self, *patterns):
        for pattern in patterns:
            assert re.search(pattern, self.screen()), f"no {pattern!r} in\n{self.screen()}"


def a_practice_can_still_be_played_perfectly():
    with Game("1") as game:
        for seconds in [2, 2.75]:
            game.wait_until(seconds)
            game.press("f")
        game.wait_until(6)
        game.hold()
        game.wait_until(9)
        game.release()
        game.wait_until(9.2)
        game.expect(" 2[23] m →", "0/3  score", "p pause")

        was_lit = None
        while "a again" not in game.screen() and game.now() < 40:
            game.read()
            if game.lit_hint() and not was_lit:
                game.press(game.lit_hint())
            was_lit = game.lit_hint()
        game.expect("3/3  score 100", "nobody fell")


def p_stops_the_tune_where_it_was_held():
    with Game("\rf") as game:
        game.wait_until(1)
        game.hold()
        game.wait_until(9)
        game.press("p")
        game.wait_until(17)
        game.release()
        game.wait_until(18)
        game.expect("Paused", " 29 m →", "0/6  score")


def a_whole_tune_does_not_go_by():
    with Game("\rf") as game:
        game.wait_until(1)
        game.hold()
        game.wait_until(45)
        game.release()
        game.wait_until(45.05)
        game.expect("p pause", " 29 m →", "0/6  score")
        game.wait_until(46)
        game.expect(" 28 m →")


if __name__ == "__main__":
    cases = [
        a_practice_can_still_be_played_perfectly,
        p_stops_the_tune_where_it_was_held,
        a_whole_tune_does_not_go_by,
    ]
    with ThreadPoolExecutor(len(cases)) as pool:
        for run in [pool.submit(case) for case in cases]:
            run.result()
