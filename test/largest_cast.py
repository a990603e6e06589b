#!/usr/bin/env python3
"""Casts the most transects along the longest baseline, with the longest names, and removes them.

Each transect is compared with a walk along the baseline, worked out to 60 digits. SHORELINES says
how many shorelines to upload first, POINTS how many points each has, and LATER how many more to
upload after.
"""
import bisect, concurrent.futures, csv, decimal, io, itertools, json, math, os
from server import Server, call, eastward, put_baseline, step, survey_date, trace_file, upload

decimal.getcontext().prec = 60

TRANSECTS, BASELINE_POINTS = 10_000, 10_000
SHORELINES = int(os.environ.get("SHORELINES", 50))
POINTS = int(os.environ.get("POINTS", 100_000))
LATER = int(os.environ.get("LATER", 0))
WEST, SOUTH, WIDTH = 9_000_000_000, -9_000_000_000, 5_057_200
SPACING, LENGTH, SMOOTHING = 510, 10_000_000, 333
NAME = "c" * 94
CAST = f"/casts/{NAME}"

# It's so rough that most transects are aimed across a corner.
BASELINE = [
    (WEST + i * WIDTH // (BASELINE_POINTS - 1), SOUTH + round(3_000 * math.sin(i / 40)) + i * i % 97)
    for i in range(BASELINE_POINTS)
]


def apart(a, b):
    return decimal.Decimal((b[0] - a[0]) ** 2 + (b[1] - a[1]) ** 2).sqrt()


REACHED = list(itertools.accumulate(map(apart, BASELINE, BASELINE[1:]), initial=0))
assert int(REACHED[-1] / SPACING) + 1 == TRANSECTS


def place(along):
    along = min(max(along, 0), REACHED[-1])
    i = min(bisect.bisect(REACHED, along), BASELINE_POINTS - 1)
    share = (along - REACHED[i - 1]) / (REACHED[i] - REACHED[i - 1])
    return [a + (b - a) * share for a, b in zip(BASELINE[i - 1], BASELINE[i])]


def exact_ends(along):
    half = decimal.Decimal(SMOOTHING) / 2
    (x, y), a, b = place(along), place(along - half), place(along + half)
    scale = LENGTH / apart(a, b)
    return [x, y, x - (b[1] - a[1]) * scale, y + (b[0] - a[0]) * scale]


def survey(n):
    """Shoreline n is 8 cm further north than the one before."""
    points = eastward(WEST - 50_000, WIDTH + 100_000, SOUTH + 20_000 + 8 * n, POINTS)
    upload(f"{n:s>100}", survey_date(n), trace_file(points))


def survey_inland(expect):
    """This one crosses no transect."""
    upload("inland", survey_date(0), trace_file([(0, 0), (1, 1)]), expect)


def check_sheet(shorelines, query=""):
    rows = list(csv.reader(io.StringIO(call("GET", f"{CAST}/rates.csv{query}").read().decode())))[1:]
    assert len(rows) == TRANSECTS, len(rows)
    for i, row in enumerate(rows):
        assert row[:2] == [f"{NAME}-{i + 1:05}", str(i * SPACING)], row
        ends = [int(cell) for cell in row[2:6]]
        assert all(abs(a - b) <= 0.5 for a, b in zip(ends, exact_ends(i * SPACING))), row
        assert row[6] == str(shorelines), row
        rate = 730.5 * math.dist(ends[:2], ends[2:]) / (ends[3] - ends[1])
        assert all(abs(float(cell) - rate) < 0.0051 for cell in row[9:]), (row, rate)


def write_cast(method, body, expect):
    """With BUSY, another client goes on writing meanwhile. The store gives up on a change that keeps
    a writer waiting for 10 s, and that depends on the machine's load, so it's only tried on request.
    """
    with concurrent.futures.ThreadPoolExecutor() as pool:
        done = pool.submit(call, method, CAST, body, expect, key=method)
        while os.environ.get("BUSY") and concurrent.futures.wait([done], 0.2).not_done:
            survey_inland(200)
        return done.result().read()


with Server() as server:
    with step(f"{SHORELINES} shorelines"):
        put_baseline(BASELINE)
        for n in range(SHORELINES):
            survey(n)
        survey_inland(201)

    with step(f"a cast of {TRANSECTS} transects"):
        settings = {"spacing_cm": SPACING, "length_cm": LENGTH, "side": "left", "smoothing_cm": SMOOTHING}
        first = write_cast("PUT", settings, 201)
        assert json.loads(first)["transect_count"] == TRANSECTS, first

    with step(f"{LATER} more shorelines, and a restart"):
        for n in range(SHORELINES, SHORELINES + LATER):
            survey(n)
        server.kill_and_restart()
        assert call("PUT", CAST, settings, 201, key="PUT").read() == first

    with step("its sheet"):
        check_sheet(SHORELINES + LATER)

    with step("its sheets for a long span and a short one"):
        check_sheet(SHORELINES + LATER - 1, "?since=2000-01-02")
        check_sheet(2, "?until=2000-01-05")

    # With many more crossings, whether the removal runs out of time depends on the machine.
    if not LATER:
        with step("its removal"):
            write_cast("DELETE", None, 204)

        with step("a restart"):
            server.kill_and_restart()
            call("GET", CAST, expect=404)
            assert len(call("GET", "/rates.csv").readlines()) == 1
