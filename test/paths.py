#!/usr/bin/env python3
"""Names the palette in ways that only the built program's limits, and a real disk, can judge."""
import os

from session import Session, enter_new_folder, symbols_in

elsewhere = enter_new_folder()
enter_new_folder()
os.symlink(elsewhere, "assets")
with Session("assets/game.json") as session:
    session.type(b"sq")
    assert session.wait_for_exit() == 0
assert symbols_in(elsewhere / "game.json") == ["star"]
