#!/usr/bin/env python3
"""Reviews a large palette in the built program, and checks what it saves by its own arithmetic."""
import fcntl
import json
import os
import pty
import random
import signal
import struct
import subprocess
import termios

PAIR_COUNT = 5000
MATRICES = {
    "Typical": [[1, 0, 0], [0, 1, 0], [0, 0, 1]],
    "Protanopia": [[0.152, 1.053, -0.205], [0.115, 0.786, 0.099], [-0.004, -0.048, 1.052]],
    "Deuteranopia": [[0.367, 0.861, -0.228], [0.280, 0.673, 0.047], [-0.012, 0.043, 0.969]],
    "Tritanopia": [[1.256, -0.077, -0.179], [-0.078, 0.931, 0.148], [0.005, 0.691, 0.304]],
}


def large_palette():
    """A few colors each have a thousand uses, which is the hardest case for the search."""
    rng = random.Random(1)
    return {
        "colors": [
            {"name": f"c{at}", "value": f"#{rng.randrange(1 << 24):06x}", "locked": at % 3 == 0}
            for at in range(500)
        ],
        "visions": [{"name": name, "matrix": MATRICES[name]} for name in list(MATRICES)[1:]],
        "pairs": [
            {
                "screen": f"Screen {at % 101}",
                "name": f"Pair {at}",
                "front": f"c{rng.randrange(5, 500)}",
                "back": f"c{rng.randrange(5)}",
                "contrast": rng.choice([1.5, 3]),
            }
            for at in range(PAIR_COUNT)
        ],
    }


def luminance(value, matrix):
    channels = [byte / 255 for byte in bytes.fromhex(value[1:])]
    light = [c / 12.92 if c <= 0.04045 else ((c + 0.055) / 1.055) ** 2.4 for c in channels]
    red, green, blue = (min(1, max(0, sum(w * c for w, c in zip(row, light)))) for row in matrix)
    return 0.2126 * red + 0.7152 * green + 0.0722 * blue


def failing_checks(palette):
    values = {color["name"]: color["value"] for color in palette["colors"]}
    failing = set()
    for pair in palette["pairs"]:
        for vision, matrix in MATRICES.items():
            low, high = sorted(luminance(values[pair[side]], matrix) for side in ("front", "back"))
            if (high + 0.05) / (low + 0.05) < pair["contrast"]:
                failing.add((f"{pair['screen']}: {pair['name']}", vision))
    return failing


def review(palette, keys):
    with open("game.json", "w") as file:
        json.dump(palette, file)

    keyboard, terminal = pty.openpty()
    fcntl.ioctl(terminal, termios.TIOCSWINSZ, struct.pack("4H", 24, 80, 0, 0))
    command = [os.environ["PROGRAM"], "game.json"]
    program = subprocess.Popen(command, stdin=terminal, stdout=terminal)
    os.close(terminal)

    screen = b""
    while b"review" not in screen:
        screen += os.read(keyboard, 4096)

    os.write(keyboard, keys)
    try:
        while os.read(keyboard, 4096):
            pass
    except OSError:
        pass  # The program has closed the terminal.

    assert program.wait() == 0
    with open("game.json") as file:
        return json.load(file)


signal.alarm(120)
before = large_palette()

# Enter takes the first suggestion and its name, and never confirms an unsafe repair.
# Esc closes any dialog that the last one opened.
after = review(before, b"\r" * 20 + b"\x1bsq")

assert len(after["repairs"]) >= 10, after["repairs"]
assert failing_checks(after) < failing_checks(before)
assert all(color in after["colors"] for color in before["colors"] if color["locked"])
found = {(each["pair"], vision) for each in after["findings"] for vision in each["scores"]}
assert found == failing_checks(after)
