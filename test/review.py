#!/usr/bin/env python3
"""Reviews a large palette in the built program, and checks what it saves by its own arithmetic."""
import json
import math
import random
import signal
from fractions import Fraction
from functools import cache
from pathlib import Path

from session import Session, pair_titled, title_of

PAIR_COUNT = 5000
SECONDS_PER_CHECK = 120
VISIONS = {
    "Typical": ("linear", [[1, 0, 0], [0, 1, 0], [0, 0, 1]]),
    "Protanopia": ("linear", [[0.152, 1.053, -0.205], [0.115, 0.786, 0.099], [-0.004, -0.048, 1.052]]),
    "Deuteranopia": ("linear", [[0.367, 0.861, -0.228], [0.28, 0.673, 0.047], [-0.012, 0.043, 0.969]]),
    "Tritanopia": ("linear", [[1.256, -0.077, -0.179], [-0.078, 0.931, 0.148], [0.005, 0.691, 0.304]]),
    "Washed out": ("srgb", [[0.817, 0.183, 0], [0.333, 0.667, 0], [0, 0.125, 0.875]]),
    "Oversaturated": ("srgb", [[1.3, -0.2, -0.1], [-0.1, 1.2, -0.1], [-0.1, -0.2, 1.3]]),
}

# These two are from Björn Ottosson's definition of Oklab.
LIGHT_TO_CONES = [
    [0.4122214708, 0.5363325363, 0.0514459929],
    [0.2119034982, 0.6806995451, 0.1073969566],
    [0.0883024619, 0.2817188376, 0.6299787005],
]
CONES_TO_OKLAB = [
    [0.2104542553, 0.7936177850, -0.0040720468],
    [1.9779984951, -2.4285922050, 0.4505937099],
    [0.0259040371, 0.7827717662, -0.8086757660],
]


def large_palette():
    """A few colors each have a thousand uses, which is the hardest case for the search."""
    rng = random.Random(1)
    targets = [{"contrast": 1.5}, {"contrast": 3}, {"distance": 12}, {"distance": 20.25}]
    return {
        "colors": [
            {"name": f"c{at}", "value": f"#{rng.randrange(1 << 24):06x}", "locked": at % 3 == 0}
            for at in range(500)
        ],
        "visions": [
            {"name": name, "matrix": matrix, "space": space}
            for name, (space, matrix) in VISIONS.items()
            if name != "Typical"
        ],
        "pairs": [
            {
                "screen": f"Screen {at % 101}",
                "name": f"Pair {at}",
                "front": f"c{rng.randrange(5, 500)}",
                "back": f"c{rng.randrange(5)}",
                **rng.choice(targets),
            }
            for at in range(PAIR_COUNT)
        ],
    }


def with_scenes(palette, scenes=("c0", "c1", "c2", "c5")):
    """Most of its colors become translucent. The scenes are among the backs that stay opaque."""
    rng = random.Random(2)
    return {
        **palette,
        "colors": [
            color if color["name"] in scenes
            else {**color, "value": f"{color['value']}{rng.randrange(96, 255):02x}"}
            for color in palette["colors"]
        ],
        "pairs": [{**pair, "over": rng.sample(scenes, 3)} for pair in palette["pairs"]],
    }


@cache
def laid_on(top, under):
    *channels, opacity = bytes.fromhex(top[1:].ljust(8, "f"))
    mixes = zip(channels, bytes.fromhex(under[1:]))
    return "#" + bytes(round((opacity * a + (255 - opacity) * b) / 255) for a, b in mixes).hex()


def looks(pair, values, scene):
    front, back = values[pair["front"]], values[pair["back"]]
    if scene is None:
        return front, back
    back = laid_on(back, values[scene])
    return laid_on(front, back if "contrast" in pair else values[scene]), back


def times(matrix, channels):
    return [sum(weight * channel for weight, channel in zip(row, channels)) for row in matrix]


def clipped(channels):
    return [min(1, max(0, channel)) for channel in channels]


def to_light(channels):
    return [c / 12.92 if c <= 0.04045 else ((c + 0.055) / 1.055) ** 2.4 for c in channels]


@cache
def seen(value, vision):
    space, matrix = VISIONS[vision]
    stored = [byte / 255 for byte in bytes.fromhex(value[1:])]
    if space == "srgb":
        return to_light(clipped(times(matrix, stored)))
    return clipped(times(matrix, to_light(stored)))


def contrast(*lights):
    low, high = sorted(0.2126 * red + 0.7152 * green + 0.0722 * blue for red, green, blue in lights)
    return (high + 0.05) / (low + 0.05)


def oklab(light):
    return times(CONES_TO_OKLAB, [cone ** (1 / 3) for cone in times(LIGHT_TO_CONES, light)])


def distance(one, other):
    return 100 * math.dist(oklab(one), oklab(other))


def failures(finding):
    """Each score, by its vision and its scene."""
    if "scores" in finding:
        return {(vision, None): score for vision, score in finding["scores"].items()}
    by_vision = finding["scene_scores"].items()
    return {(vision, scene): score for vision, each in by_vision for scene, score in each.items()}


def share_of_target(finding):
    lowest = 1 if finding["metric"] == "contrast" else 0
    worst, target = Fraction(str(min(failures(finding).values()))), Fraction(str(finding["target"]))
    return (worst - lowest) / (target - lowest)


def findings(palette):
    """What a save should list for a palette that has no symbols, the worst first."""
    values = {color["name"]: color["value"] for color in palette["colors"]}
    found = []
    for pair in palette["pairs"]:
        metric, measure = ("contrast", contrast) if "contrast" in pair else ("distance", distance)
        scores = {}
        for vision in VISIONS:
            for scene in pair.get("over", [None]):
                score = measure(*(seen(look, vision) for look in looks(pair, values, scene)))
                if score < pair[metric]:
                    scores.setdefault(vision, {})[scene] = math.floor(100 * score) / 100
        if "over" not in pair:
            scores = {vision: each[None] for vision, each in scores.items()}
        if scores:
            found.append({
                "pair": title_of(pair),
                "status": "needs_review",
                "metric": metric,
                "target": pair[metric],
                "scene_scores" if "over" in pair else "scores": scores,
            })
    return sorted(found, key=share_of_target)


def failing_checks(palette):
    return {(each["pair"], where) for each in findings(palette) for where in failures(each)}


def locked_uses(palette):
    locked = {color["name"] for color in palette["colors"] if color["locked"]}
    return {
        (pair["name"], use)
        for pair in palette["pairs"]
        for use, name in enumerate([pair["front"], pair["back"], *pair.get("over", [])])
        if name in locked
    }


def review(palette, keys):
    """Returns what's in the file after these keys, which end by quitting."""
    game = Path("game.json")
    game.write_text(json.dumps(palette))
    with Session(patience_seconds=SECONDS_PER_CHECK) as session:
        session.type(keys)
        assert session.wait_for_exit() == 0
    return json.loads(game.read_text())


def check_review(before):
    # Enter takes the first suggestion and its name, but stops at a split off a locked color.
    # Esc closes any dialog that the last one opened.
    unconfirmed = review(before, b"\r" * 20 + b"\x1bsq")
    assert unconfirmed["repairs"] and locked_uses(unconfirmed) == locked_uses(before)

    # A y confirms that split. Elsewhere it does nothing, or ends a new color's name.
    after = review(before, b"\ry" * 20 + b"\x1bsq")
    assert locked_uses(after) < locked_uses(before)

    assert len(after["repairs"]) >= 10, after["repairs"]
    assert failing_checks(after) < failing_checks(before)
    assert all(color in after["colors"] for color in before["colors"] if color["locked"])
    assert after["visions"] == before["visions"]
    check_saved(after)


def check_saved(after):
    for saved, expected in zip(after["findings"], findings(after), strict=True):
        assert saved == expected, (saved, expected)

    # The saved file opens again, and a second save changes nothing.
    assert review(after, b"sq") == after


def check_review_over_scenes(before):
    after = review(before, b"\ry" * 6 + b"\x1bsq")
    assert len(after["repairs"]) >= 3, after["repairs"]
    assert all(color in after["colors"] for color in before["colors"] if color["locked"])
    assert len(failing_checks(after)) < len(failing_checks(before))
    check_saved(after)


def check_names(palette):
    """Retires the worst pair's back for c5, and some pairs have both as scenes."""
    before = {**palette, "colors": [{**color, "locked": False} for color in palette["colors"]]}
    worst = findings(before)[0]["pair"]
    back = pair_titled(before, worst)["back"]

    def used(name):
        return "c5" if name == back else name

    # One of the three scopes is the shared one, wherever the pair opens.
    tries = (review(before, b"\x1b[C" * shifts + b"bc5\r\rysq") for shifts in range(3))
    after = next(each for each in tries if " everywhere." in each["repairs"][0])
    assert after["colors"] == before["colors"]
    for was, now in zip(before["pairs"], after["pairs"], strict=True):
        assert (now["front"], now["back"]) == (used(was["front"]), used(was["back"]))
        assert now["over"] == list(dict.fromkeys(map(used, was["over"])))
    assert any(len(pair["over"]) < 3 for pair in after["pairs"])
    check_saved(after)


signal.alarm(SECONDS_PER_CHECK)
check_review(large_palette())
signal.alarm(SECONDS_PER_CHECK)
check_review_over_scenes(with_scenes(large_palette()))
signal.alarm(SECONDS_PER_CHECK)
check_names(with_scenes(large_palette(), [f"c{at}" for at in range(6)]))
