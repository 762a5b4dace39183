#!/usr/bin/env python3
"""Runs the built program on a city of 40 routes, and checks what it prints and draws."""
import colorsys
import hashlib
import itertools
import json
import os
import random
import subprocess
import xml.etree.ElementTree as xml

SVG = "{http://www.w3.org/2000/svg}"
LOCKS = ["#da291c", "#0057b8", "#00843d", "#ffc72c"]

generator = random.Random(1)
routes = [
    {"name": f"R{number}", "stops": [f"S{generator.randrange(1200)}" for _ in range(20)]}
    for number in range(40)
]
for route, color in zip(routes, LOCKS):
    route["locked"] = color
meeting = {
    (one["name"], other["name"])
    for one, other in itertools.combinations(routes, 2)
    if set(one["stops"]) & set(other["stops"])
}


def run(minimum):
    """Returns the exit code, the report and the sheet."""
    with open("city.json", "w") as file:
        json.dump({"minimum_difference": minimum, "routes": routes}, file)
    command = [os.environ["PROGRAM"], "city.json", "--seed", "7", "--sheet", "city.svg"]
    done = subprocess.run(command, stdout=subprocess.PIPE, text=True)
    with open("city.svg") as file:
        return done.returncode, done.stdout, file.read()


def check(minimum, expected_code, saved_digest):
    outcome = code, report, sheet = run(minimum)
    assert code == expected_code, report
    colors = dict(line.split()[:2] for line in report.splitlines()[1:1 + len(routes)])
    assert list(colors.values())[:len(LOCKS)] == LOCKS
    for color in list(colors.values())[len(LOCKS):]:
        _, lightness, _ = colorsys.rgb_to_hls(*(byte / 255 for byte in bytes.fromhex(color[1:])))
        assert 14.9 <= round(100 * lightness, 2) <= 80, color
    digest = hashlib.sha256(" ".join(colors.values()).encode()).hexdigest()[:16]
    assert digest == saved_digest, f"a saved seed has stopped working:\n{report}"

    assert report.startswith("Palette for seed 7:\n")
    assert xml.fromstring(sheet).find(SVG + "text").text == "Palette for seed 7"

    differences = {}
    for card in xml.fromstring(sheet).findall(SVG + "g")[len(routes):]:
        first, _, second, _, difference, _ = [text.text for text in card.findall(SVG + "text")]
        fills = [rect.get("fill") for rect in card.findall(SVG + "rect")[1:]]
        assert fills == [colors[first], colors[second]]
        differences[first, second] = float(difference)
    assert set(differences) == meeting

    listed = report.partition("Falling short:\n")[2].partition("\n\n")[0].splitlines()
    short = {pair for pair, difference in differences.items() if difference < minimum}
    assert {tuple(line.split()[1:3]) for line in listed} == short
    assert bool(short) == (code == 1)
    return outcome


first_run = check(30, expected_code=0, saved_digest="357ec9679379089f")
assert first_run == run(30), "a second run gave something else"
check(70, expected_code=1, saved_digest="45bd36da9d09b910")
