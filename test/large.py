#!/usr/bin/env python3
"""Plans a long net on a large chart with the built program, $PROGRAM, at every hour of two days.

Then follows one drift in all the variants of the largest allowance. The crew takes as long
to pay out as it may.
"""
import datetime
import json
import math
import os
import re
import subprocess

MIDNIGHT = datetime.datetime(2027, 1, 9)


def after(minutes):
    return (MIDNIGHT + datetime.timedelta(minutes=minutes)).strftime("%Y-%m-%d %H:%M")


def west_bank(north):
    return 1500 * math.sin(north / 6000)


def section(north):
    readings = [
        {"from_left_m": 100 * i, "depth_m": 8 + i % 5, "ebb_mps": 1 + i / 200, "flood_mps": 0.8}
        for i in range(1, 50)
    ]
    west = west_bank(north)
    return {"left": [west, north], "right": [west + 5000, north], "readings": readings}


norths = range(0, 100_001, 200)
lane = [[west_bank(n) + 4000, n] for n in norths] + [[west_bank(n) + 4300, n] for n in norths[::-1]]
panel = {"length_m": 50, "depth_m": 6, "floats": 15, "float_lift_g": 300, "weights": 25, "weight_g": 100}
survey = {
    "river": [section(north) for north in norths],
    "snags": [
        {"name": f"Snag {n}", "at": [west_bank(n) + 100 + n % 700, n], "radius_m": 10}
        for n in range(0, 100_000, 101)
    ],
    "lanes": [{"name": "Cargo route", "outline": lane}],
    "sanctuaries": [],
    "closed": [],
    "tides": {
        "measured_range_m": 2,
        "turns": [{"time": after(372 * i), "height_m": 2 * (i % 2)} for i in range(1400)],
    },
    "net": {"mesh_mm": 90, "twine_mm": 0.4, "panels": [panel] * 40},
    "crew": {"haul_minutes": 90, "longest_drift_minutes": 240, "pay_out_minutes": 120},
    "places": [{"name": "Midstream", "from": [west_bank(50_000) + 1500, 50_000], "toward": 90}],
    "times": [{"first": after(0), "last": after(47 * 60)}],
}

with open("large.json", "w") as file:
    json.dump(survey, file)

command = [os.environ["PROGRAM"], "plan", "large.json"]
lines = subprocess.run(command, capture_output=True, text=True, check=True).stdout.splitlines()
rows = [line for line in lines if line.startswith("2027-")]
assert len(rows) == 48 and not any("DON'T SET" in row for row in rows), lines
assert lines[-3].startswith("Best: Set at Midstream"), lines
assert lines[-1].startswith("Begin paying out at "), lines
for hour, row in enumerate(rows):
    start, pay_out = re.split("  +", row)[:2]
    assert pay_out == after(hour * 60 - 120).removeprefix(start[:11]), row

survey["allowance"] = {"current_percent": 50, "tide_minutes": 120, "place_m": 500}
survey["places"][0]["from"][0] = west_bank(50_000) + 1400  # so that net forward clears the lane
with open("large.json", "w") as file:
    json.dump(survey, file)

command = [os.environ["PROGRAM"], "follow", "large.json", "Midstream", after(5 * 60)]
report = subprocess.run(command, capture_output=True, text=True, check=True).stdout
postures, variants, advice = report.split("\n\n")
hauls = [re.split("  +", row)[1] for row in variants.splitlines()[1:]]
assert len(hauls) == 27 and f"begin hauling by {min(hauls)} " in advice, report
assert advice.splitlines()[-2] == "Begin paying out at 03:00.", report
assert advice.endswith("Allowance: current 50%, tide 120 min, place 500 m.\n"), report
