#!/usr/bin/env python3
"""Plays Barn practice #0 on a terminal that reads only 3,000 bytes a second, for about a minute.

The gate doesn't run this. After `stet build`, run `PROGRAM=tmp/main slow/slow_line.py`.
"""
import pathlib
import re
import sys
import time

sys.path.insert(0, str(pathlib.Path(__file__).parent.parent / "test"))
from driver import Game

shown = []
with Game("\rf") as game:
    while 0 not in shown and game.now() < 180:
        game.read(max_bytes=30)
        time.sleep(0.01)
        gauge = re.search(r" (\d+) m →", game.screen())
        if gauge and int(gauge[1]) not in shown:
            shown.append(int(gauge[1]))

assert shown == list(range(30, -1, -1)), shown
