#!/usr/bin/env python3
"""Stops the built program on palettes that take many seconds even to open.

Run it in an empty folder, with the built program's whole path in PROGRAM.
"""
import json
import signal
import sys
import time
from pathlib import Path

sys.path.insert(0, str(Path(__file__).resolve().parent.parent / "test"))
from session import CLOSED_WINDOW, RESCUE, Session
from session import enter_new_folder, keys_to_open, over_every_gray, pair_titled, symbols_in


def check_stop_while_reopening(how):
    enter_new_folder()
    game = over_every_gray(copies=10)
    original = json.dumps(game)
    Path("game.json").write_text(original)
    with Session(patience_seconds=180) as session:
        session.request_star()
        assert b"symbol for Map: Zones" in session.output
        session.type(keys_to_open(game, "Map: Zones"))
        time.sleep(0.5)
        expected = session.stop(how)
        assert session.wait_for_exit() == expected, how
    assert Path("game.json").read_text() == original and symbols_in(RESCUE) == ["star"], how


def check_stop_while_deciding(how, then=None):
    """Here it's the decision itself that's slow, since every pair is scored again for the queue."""
    enter_new_folder()
    game = over_every_gray(copies=10)
    passing = {**pair_titled(game, "Map: Zones"), "front": "text", "back": "night", "distance": 1}
    game["pairs"] = [pair_titled(game, "Map: Tracks")] * 2 + [passing] * 3000
    Path("game.json").write_text(json.dumps(game))
    with Session(patience_seconds=180) as session:
        session.request_star()
        session.type(b"rdot\r")
        session.wait_for_work(seconds=0.5)
        expected = session.stop(how)
        if then:
            session.wait_for_work(seconds=0.5)
            session.stop(then)
        assert session.wait_for_exit() == expected, how
    assert symbols_in(RESCUE) == ["star", "dot"], how


for how in signal.SIGTERM, CLOSED_WINDOW:
    check_stop_while_reopening(how)
    check_stop_while_deciding(how)

check_stop_while_deciding(signal.SIGTERM, then=signal.SIGINT)
