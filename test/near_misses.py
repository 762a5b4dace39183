#!/usr/bin/env python3
"""Runs the built program on 500 routes with nearly alike stops, and checks that no row is lost."""
import itertools
import json
import os
import subprocess

HEADING = "\nStops spelled nearly alike, on routes taken never to meet:\n"

# Each route spells the hub in its own way, and has 40 stops that no other has. Routes whose numbers
# end in the same two digits also share a depot, so they meet.
hubs = ["Hub" + "".join(marks) for marks in itertools.product(".,-!?", repeat=4)][:500]
routes = [
    {
        "name": f"R{number}",
        "locked": "#da291c",
        "stops": [f"Rue {number} Allée {stop}" for stop in range(40)] + [hub, f"Depot{number % 100}"],
    }
    for number, hub in enumerate(hubs)
]
with open("hubs.json", "w") as file:
    json.dump({"minimum_difference": 0, "routes": routes}, file)

done = subprocess.run([os.environ["PROGRAM"], "hubs.json"], stdout=subprocess.PIPE, text=True)
assert done.returncode == 0
rows = [line.split() for line in done.stdout.partition(HEADING)[2].splitlines()]
assert rows == [
    [f"R{first}", hubs[first], f"R{second}", hubs[second]]
    for first, second in itertools.combinations(range(len(hubs)), 2)
    if first % 100 != second % 100
]
