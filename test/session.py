"""Runs the built program on a terminal of its own, for the scripts in test/ and slow/."""
import fcntl
import json
import os
import pty
import select
import shutil
import signal
import struct
import subprocess
import tempfile
import termios
import time
from pathlib import Path

EXAMPLES = Path(__file__).resolve().parent.parent / "examples"
SKIRMISH = EXAMPLES / "skirmish.json"
OVERLAY = EXAMPLES / "overlay.json"
TOP = Path.cwd()
RESCUE = "tooclose-unsaved-1.json"
CLOSED_WINDOW = "a closed window"
CTRL_C = b"\x03"
HOME, DOWN = b"\x1b[H", b"\x1b[B"


def enter_new_folder():
    """Moves to a folder that has only the skirmish example, as game.json."""
    os.chdir(tempfile.mkdtemp(dir=TOP))
    shutil.copyfile(SKIRMISH, "game.json")
    return Path.cwd()


def title_of(pair):
    return f"{pair['screen']}: {pair['name']}"


def pair_titled(game, title):
    return next(pair for pair in game["pairs"] if title_of(pair) == title)


def keys_to_open(game, title):
    """They go by way of the list of all pairs."""
    return b"a" + HOME + DOWN * game["pairs"].index(pair_titled(game, title)) + b"\r"


def over_every_gray(copies):
    """The translucent example, where a search for the repairs of Map: Zones is slow.

    It has so many copies of each vision.
    """
    game = json.loads(OVERLAY.read_text())
    game["visions"] = [
        {**vision, "name": f"{vision['name']} {copy}"}
        for vision in game["visions"]
        for copy in range(copies)
    ]
    grays = [{"name": f"g{level}", "value": "#" + f"{level:02x}" * 3} for level in range(256)]
    game["colors"] += grays
    zones = pair_titled(game, "Map: Zones")
    zones["over"] = [gray["name"] for gray in grays]
    at_night = {**zones, "over": ["night"]}
    game["pairs"] += [{**at_night, "name": "Edges"}, {**at_night, "screen": "Lobby"}]
    return game


def symbols_in(path):
    pairs = json.loads(Path(path).read_text())["pairs"]
    return [pair["symbol"]["note"] for pair in pairs if "symbol" in pair]


def start_as_a_shell_would():
    fcntl.ioctl(0, termios.TIOCSCTTY, 0)
    for number in signal.SIGINT, signal.SIGHUP, signal.SIGTERM:
        signal.signal(number, signal.SIG_DFL)


class Session:
    """The program, at 80 by 24. Entering it waits for the first screen, and leaving it ends it."""

    def __init__(self, path="game.json", patience_seconds=20):
        self.patience_seconds = patience_seconds
        keyboard, terminal = pty.openpty()
        fcntl.ioctl(terminal, termios.TIOCSWINSZ, struct.pack("4H", 24, 80, 0, 0))
        self.keyboard = os.fdopen(keyboard, "r+b", buffering=0)
        self.output = b""
        self.program = subprocess.Popen(
            [os.environ["PROGRAM"], path],
            stdin=terminal,
            stdout=terminal,
            stderr=terminal,
            start_new_session=True,
            preexec_fn=start_as_a_shell_would,
        )
        os.close(terminal)

    def __enter__(self):
        self.wait_for(b"review")
        return self

    def __exit__(self, *_):
        self.program.kill()
        self.program.wait()
        self.keyboard.close()

    def type(self, keys):
        self.keyboard.write(keys)

    def request_star(self):
        """Leaves one unsaved decision: a symbol, "star", for the open pair."""
        self.type(b"rstar\r")
        self.wait_for(b"Requested")

    def stop(self, how):
        """Returns the exit code that should follow."""
        if how == CTRL_C:
            self.type(CTRL_C)
            return 128 + signal.SIGINT
        if how == CLOSED_WINDOW:
            self.keyboard.close()
            return 128 + signal.SIGHUP
        self.program.send_signal(how)
        return 128 + how

    def read(self):
        if self.keyboard.closed:
            return time.sleep(0.01)
        try:
            if select.select([self.keyboard], [], [], 0.01)[0]:
                self.output += self.keyboard.read(65536)
        except OSError:
            pass  # The program has closed the terminal.

    def wait_until(self, is_done):
        deadline = time.monotonic() + self.patience_seconds
        while not is_done():
            assert time.monotonic() < deadline, f"still waiting, after {self.output[-200:]}"
            self.read()

    def wait_for(self, text):
        self.wait_until(lambda: text in self.output)

    def wait_for_work(self, seconds):
        """Waits until the program has computed for this much longer, however busy the machine is."""
        start = self.processor_seconds()
        self.wait_until(lambda: self.processor_seconds() >= start + seconds)

    def processor_seconds(self):
        fields = Path(f"/proc/{self.program.pid}/stat").read_text().rpartition(")")[2].split()
        return (int(fields[11]) + int(fields[12])) / os.sysconf("SC_CLK_TCK")

    def wait_for_exit(self):
        """Returns the exit code as a shell reports it."""
        self.wait_until(lambda: self.program.poll() is not None)
        code = self.program.returncode
        return code if code >= 0 else 128 - code
