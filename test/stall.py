#!/usr/bin/env python3
"""Plays Barn practice #0 in the built program, $PROGRAM, on terminals that stop taking output.

The cases run side by side, in real time, and the longest takes 46 seconds. slow/ has one more.
"""
from concurrent.futures import ThreadPoolExecutor

from driver import Game


def a_practice_can_still_be_played_perfectly():
    with Game("1") as game:
        for seconds in [2, 2.75]:
            game.wait_until(seconds)
            game.press("f")
        game.wait_until(6)
        game.hold()
        game.wait_until(9)
        game.release()
        game.wait_until(9.2)
        game.expect(" 2[23] m →", "0/3  score", "p pause")

        was_lit = None
        while "a again" not in game.screen() and game.now() < 40:
            game.read()
            if game.lit_hint() and not was_lit:
                game.press(game.lit_hint())
            was_lit = game.lit_hint()
        game.expect("3/3  score 100", "nobody fell")


def p_stops_the_tune_where_it_was_held():
    with Game("\rf") as game:
        game.wait_until(1)
        game.hold()
        game.wait_until(9)
        game.press("p")
        game.wait_until(17)
        game.release()
        game.wait_until(18)
        game.expect("Paused", " 29 m →", "0/6  score")


def a_whole_tune_does_not_go_by():
    with Game("\rf") as game:
        game.wait_until(1)
        game.hold()
        game.wait_until(45)
        game.release()
        game.wait_until(45.05)
        game.expect("p pause", " 29 m →", "0/6  score")
        game.wait_until(46)
        game.expect(" 28 m →")


if __name__ == "__main__":
    cases = [
        a_practice_can_still_be_played_perfectly,
        p_stops_the_tune_where_it_was_held,
        a_whole_tune_does_not_go_by,
    ]
    with ThreadPoolExecutor(len(cases)) as pool:
        for run in [pool.submit(case) for case in cases]:
            run.result()
