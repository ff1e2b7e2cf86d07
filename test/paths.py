#!/usr/bin/env python3
"""Names the palette in ways that only the built program's limits, and a real disk, can judge."""
import itertools
import os
import threading
from pathlib import Path

from session import RESCUE, SKIRMISH, Session, enter_new_folder, symbols_in


def check_save_through(name, is_elsewhere, spell):
    """However the palette is reached, it's the file that's saved, and links to it stay."""
    folder = enter_new_folder()
    if is_elsewhere:
        enter_new_folder()
    links = {"link.json": folder / "game.json", "chain.json": "link.json", "assets": folder}
    for link, target in links.items():
        os.symlink(target, link)

    path = spell(name.format(folder=folder))
    with Session(path) as session:
        session.request_star()
        session.type(b"sq")
        assert session.wait_for_exit() == 0, path
    assert symbols_in(folder / "game.json") == ["star"], path
    assert all(os.path.islink(link) for link in links), path


def check_save_to_named_pipe():
    enter_new_folder()
    os.mkfifo("pipe")
    threading.Thread(target=Path("pipe").write_bytes, args=[SKIRMISH.read_bytes()], daemon=True).start()
    with Session("pipe") as session:
        session.request_star()
        session.type(b"s\x03")
        assert session.wait_for_exit() == 130
    assert symbols_in(RESCUE) == ["star"]


names = ["{folder}/game.json", "link.json", "chain.json", "assets/game.json"]
for case in itertools.product(names, [False, True], [os.path.relpath, os.path.abspath]):
    check_save_through(*case)

check_save_to_named_pipe()
