#!/usr/bin/env python3
"""Casts the most transects across the longest traces, of shores that wind back and forth."""
import json, pathlib
from server import Server, call, put_baseline, step, trace_file, upload

TRANSECTS, POINTS = 10_000, 100_000
SETTINGS = {"spacing_cm": 100, "length_cm": 1_000_000, "side": "left"}

# The ways that the baseline can run, each as a step of 5 cm.
EAST, WEST, NORTH, SLANTING = (5, 0), (-5, 0), (0, 5), (3, -4)


def winding(runs):
    """A shore that runs the length of the baseline this many times, further out each time."""
    size = POINTS // runs
    xs = [1_000_000 * i // (size - 1) for i in range(size)]
    return [(x, 20_000 + 800_000 * run // runs) for run in range(runs) for x in xs[:: (-1) ** run]]


def turned(points, heading):
    dx, dy = heading
    return [((x * dx - y * dy) // 5, (x * dy + y * dx) // 5) for x, y in points]


def cpu_ticks(process):
    fields = pathlib.Path(f"/proc/{process.pid}/stat").read_text().rpartition(")")[2].split()
    return int(fields[11]) + int(fields[12])


def cast_across(shore, surveys, heading=EAST):
    """Returns the cast's CPU time, which other scripts disturb less than they do its real time."""
    with Server() as server:
        put_baseline(turned([(0, 0), (999_900, 0)], heading))
        file = trace_file(turned(shore, heading))
        for year in range(1970, 1970 + surveys):
            upload(f"s{year}", f"{year}-01-01", file)

        before = cpu_ticks(server.process)
        assert json.load(call("PUT", "/casts/n", SETTINGS, 201))["transect_count"] == TRANSECTS
        ticks = cpu_ticks(server.process) - before

        # Turning to a slant rounds each point, by up to 1 cm in x and in y.
        slack = 1.5 if heading == SLANTING else 0
        crossings = json.load(call("GET", "/transects/n-05000/crossings"))["crossings"]
        assert len(crossings) == surveys, crossings
        assert all(abs(crossing["distance_cm"] - 20_000) <= slack for crossing in crossings), crossings
        rates = json.load(call("GET", "/transects/n-05000/rates"))["rates"]
        assert rates["end_point_cm_per_year"] == rates["weighted_cm_per_year"] == 0, rates
        return ticks


for shore in winding(80), winding(80)[::-1]:
    with step("50 surveys of a winding shore, and a cast"):
        cast_across(shore, 50)

# What lies beyond a transect's first crossing should cost little, wherever it is in the file and
# whichever way the coast faces.
straight = cast_across(winding(1), 6)
for runs in 40, 200:
    outward = winding(runs)
    orders = {"outward": outward, "inward": outward[::-1], "in and out": outward[::-2] + outward[::2]}
    for order, shore in orders.items():
        for heading in (EAST, SLANTING) if runs == 40 else (WEST, NORTH):
            times = cast_across(shore, 6, heading) / straight
            print(f"{runs} runs, {order}, heading {heading}: {times:.1f} times a straight shore's cost", flush=True)
            assert times < 5
