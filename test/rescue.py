#!/usr/bin/env python3
"""Stops the built program at bad moments, which a simulation can't, as its work takes no time."""
import signal
import time

from session import Session, enter_new_folder, symbols_in

RESCUE = "tooclose-unsaved-1.json"

# A key that's held down leaves far more work than there's time for after a signal.
enter_new_folder()
with Session() as session:
    session.type(b"n" * 3000)
    time.sleep(0.2)
    session.program.terminate()
    assert session.wait_for_exit() == 128 + signal.SIGTERM
    assert "star" in symbols_in(RESCUE)
