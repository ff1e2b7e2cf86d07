#!/usr/bin/env python3
"""Stops the built program at bad moments, which a simulation can't, as its work takes no time."""
import itertools
import json
import os
import shutil
import signal
import time
from pathlib import Path

from session import CLOSED_WINDOW, CTRL_C, RESCUE, SKIRMISH, Session
from session import enter_new_folder, keys_to_open, over_every_gray, symbols_in

SIGNALS = [signal.SIGTERM, signal.SIGINT, signal.SIGHUP]
LEAVE_FULL_SCREEN = b"\x1b[?1049l"

# Each of these starts a search for repairs, and leaves the first decision in place.
SLOW_KEYS = [b"n", b"p", b"a\r", b"r\ru"]

# Each of these brings up a pair whose search takes minutes, and leaves these symbols and so many
# repairs. The step that a decision ends with is no reason to lose it.
ENDLESS_KEYS = [
    (b"n", ["star"], 0),
    (keys_to_open(over_every_gray(copies=1), "Map: Zones"), ["star"], 0),
    (b"rdot\r", ["star", "dot"], 0),
    (b"fsnow\r\r", ["star"], 1),
]


def check_rescue_is_reported():
    enter_new_folder()
    with Session() as session:
        session.request_star()
        session.stop(CTRL_C)
        session.wait_for(b"tooclose: your unsaved work is in tooclose-unsaved-1.json\r\n")
        assert session.wait_for_exit() == 130
    assert symbols_in(RESCUE) == ["star"]
    assert Path("game.json").read_bytes() == SKIRMISH.read_bytes()


def check_loss_is_reported():
    """With the working folder gone, nothing is written anywhere else."""
    game = enter_new_folder() / "game.json"
    working_folder = enter_new_folder()
    with Session(game) as session:
        session.request_star()
        shutil.rmtree(working_folder)
        session.stop(CTRL_C)
        session.wait_for(b"tooclose: your unsaved work was lost:")
        assert session.wait_for_exit() == 130
    assert os.listdir(game.parent) == ["game.json"] and game.read_bytes() == SKIRMISH.read_bytes()


def check_stop_while_busy(how, keys):
    """A key that's held down leaves many searches waiting, and a signal drops them."""
    enter_new_folder()
    with Session() as session:
        session.request_star()
        session.type(keys * (3000 // len(keys)))
        time.sleep(0.2)
        expected = session.stop(how)
        assert session.wait_for_exit() == expected, (how, keys)
        assert "star" in symbols_in(RESCUE), (how, keys)


def check_stop_during_search(how, keys, symbols, repairs):
    enter_new_folder()

    # These two are the worst pairs, and are quick to open.
    game = over_every_gray(copies=60)
    for name in "First", "Second":
        game["colors"].append({"name": name, "value": "#000000"})
        game["pairs"].append({"screen": name, "name": "Ink", "front": name, "back": name, "contrast": 3})
    original = json.dumps(game)
    Path("game.json").write_text(original)
    with Session() as session:
        session.request_star()
        session.type(keys)
        session.wait_for_work(seconds=0.7)
        expected = session.stop(how)
        assert session.wait_for_exit() == expected, (how, keys)
    assert Path("game.json").read_text() == original, (how, keys)
    assert symbols_in(RESCUE) == symbols, (how, keys)
    assert len(json.loads(Path(RESCUE).read_text())["repairs"]) == repairs, (how, keys)


def check_stop_during_rescue(first, second):
    enter_new_folder()

    # A long record makes the rescue last long enough to aim at.
    game = Path("game.json")
    game.write_text(json.dumps(json.loads(game.read_text()) | {"repairs": ["Changed."] * 100_000}))
    with Session() as session:
        session.request_star()
        expected = session.stop(first)
        session.wait_for(LEAVE_FULL_SCREEN)
        if_after_rescue = session.stop(second)
        assert session.wait_for_exit() in (expected, if_after_rescue), (first, second)
        assert symbols_in(RESCUE) == ["star"], (first, second)


check_rescue_is_reported()
check_loss_is_reported()

for how, keys in itertools.product(SIGNALS + [CLOSED_WINDOW], SLOW_KEYS):
    check_stop_while_busy(how, keys)

for how, case in itertools.product(SIGNALS + [CLOSED_WINDOW], ENDLESS_KEYS):
    check_stop_during_search(how, *case)

for first, second in itertools.product([CTRL_C] + SIGNALS, [CTRL_C] + SIGNALS + [CLOSED_WINDOW]):
    check_stop_during_rescue(first, second)
