#!/usr/bin/env python3
"""Casts the most transects across the longest traces, of shores that wind back and forth."""
import json, shutil
from server import call, start, step

TRANSECTS, POINTS = 10_000, 100_000
SETTINGS = {"spacing_cm": 100, "length_cm": 1_000_000, "side": "left"}


def winding(runs):
    """A shore that runs the length of the baseline this many times, further out each time."""
    size = POINTS // runs
    xs = [1_000_000 * i // (size - 1) for i in range(size)]
    return [(x, 20_000 + 800_000 * run // runs) for run in range(runs) for x in xs[:: (-1) ** run]]


def upload(points, surveys):
    file = "x,y\n" + "".join(f"{x},{y}\n" for x, y in points)
    for year in range(1970, 1970 + surveys):
        call("PUT", f"/shorelines/s{year}?date={year}-01-01&uncertainty_cm=100", file, 201)


def cast_across_fifty(points):
    server = start()
    try:
        call("PUT", "/baseline", {"points": [{"x": 0, "y": 0}, {"x": 999_900, "y": 0}]}, 204)
        upload(points, 50)
        step("50 surveys")

        assert json.load(call("PUT", "/casts/n", SETTINGS, 201))["transect_count"] == TRANSECTS
        step("a cast across them")

        crossings = json.load(call("GET", "/transects/n-05000/crossings"))["crossings"]
        assert [crossing["distance_cm"] for crossing in crossings] == [20_000] * 50, crossings
        rates = json.load(call("GET", "/transects/n-05000/rates"))["rates"]
        assert rates["end_point_cm_per_year"] == rates["weighted_cm_per_year"] == 0, rates
    finally:
        server.kill()
        server.wait()
        shutil.rmtree("data")


cast_across_fifty(winding(80))
cast_across_fifty(winding(80)[::-1])
