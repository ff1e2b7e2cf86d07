#!/usr/bin/env python3
"""Stops the built program at bad moments, which a simulation can't, as its work takes no time."""
import itertools
import signal
import time

from session import Session, enter_new_folder, symbols_in

RESCUE = "tooclose-unsaved-1.json"
SIGNALS = [signal.SIGTERM, signal.SIGINT, signal.SIGHUP]
CLOSED_WINDOW = "a closed window"

# Each of these starts a search for repairs, and leaves the first decision in place.
SLOW_KEYS = [b"n", b"p", b"a\r", b"r\ru"]


def stop(session, how):
    """Returns the exit code that should follow."""
    if how == CLOSED_WINDOW:
        session.keyboard.close()
        return 128 + signal.SIGHUP
    session.program.send_signal(how)
    return 128 + how


def check_stop_while_busy(how, keys):
    """A key that's held down leaves far more work than there's time for after a signal."""
    enter_new_folder()
    with Session() as session:
        session.type(keys * (3000 // len(keys)))
        time.sleep(0.2)
        expected = stop(session, how)
        assert session.wait_for_exit() == expected, (how, keys)
        assert "star" in symbols_in(RESCUE), (how, keys)


for how, keys in itertools.product(SIGNALS + [CLOSED_WINDOW], SLOW_KEYS):
    check_stop_while_busy(how, keys)
