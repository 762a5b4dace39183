#!/usr/bin/env python3
"""Runs the built program on the harbor example with 15 for each kind, for seeds 1 to 20."""
import hashlib
import json
import math
import os
import pathlib
import re
import statistics
import subprocess

KINDS = ["protanopia", "deuteranopia", "tritanopia"]

harbor = json.loads((pathlib.Path(__file__).parent.parent / "examples/harbor.json").read_text())
with open("color_blind.json", "w") as file:
    json.dump({**harbor, "color_blind_minimums": dict.fromkeys(KINDS, 15)}, file)


def run(seed):
    """Returns the exit code and the new colors."""
    command = [os.environ["PROGRAM"], "color_blind.json", "--seed", str(seed)]
    done = subprocess.run(command, stdout=subprocess.PIPE, text=True)
    assert done.returncode == ("NOT met" in done.stdout), done.stdout
    assert re.findall(r"With (\w+), the minimum of 15.00", done.stdout) == KINDS
    return done.returncode, re.findall(r"#(\w+)  new", done.stdout)


def lab(color):
    red, green, blue = (((byte / 255 + 0.055) / 1.055) ** 2.4 for byte in bytes.fromhex(color))
    x = math.cbrt((0.4124 * red + 0.3576 * green + 0.1805 * blue) / 0.9505)
    y = math.cbrt(0.2126 * red + 0.7152 * green + 0.0722 * blue)
    z = math.cbrt((0.0193 * red + 0.1192 * green + 0.9505 * blue) / 1.089)
    return 116 * y - 16, 500 * (x - y), 200 * (y - z)


def is_extreme(color):
    """Whether it's near black, very pale or neon."""
    lightness, a, b = lab(color)
    return not 20 <= lightness <= 87 or math.hypot(a, b) > 90


codes, palettes = zip(*map(run, range(1, 21)))
assert codes.count(0) >= 18, codes
assert statistics.mean(is_extreme(color) for colors in palettes for color in colors) < 0.1, palettes

# Each new route is offered at least four plainly different colors.
for offers in zip(*palettes):
    choices = []
    for color in map(lab, offers):
        if all(math.dist(color, other) > 30 for other in choices):
            choices.append(color)
    assert len(choices) >= 4, offers

digest = hashlib.sha256(json.dumps(palettes).encode()).hexdigest()[:16]
assert digest == "a60f72e471133a7a", f"a saved seed has stopped working: {digest}\n{palettes}"
