#!/usr/bin/env python3
"""Runs the built server with the most transects, the longest traces and the longest baseline.

SHORELINES says how many shorelines to upload, and LONG how many of those have the most points.
"""
import json, os
from server import Server, call, connect, eastward, put_baseline, step, survey_date, trace_file, upload

TRANSECTS, POINTS, BASELINE_POINTS = 10_000, 100_000, 10_000
MAX_SHORELINES, MAX_FILE_BYTES = 1_000, 8 << 20
SHORELINES = int(os.environ.get("SHORELINES", 20))
LONG = int(os.environ.get("LONG", 5))
WEST, SOUTH, WIDTH = 9_000_000_000, -9_000_000_000, 10_000_000


def transect(i):
    """Each runs 100 km out to sea, and leans 1 m east."""
    x = WEST + i * (WIDTH // TRANSECTS)
    return {"start": {"x": x, "y": SOUTH}, "end": {"x": x + 100, "y": SOUTH + 10_000_000}}


def shore(n, points):
    """Shoreline n is 8 cm further out than the one before."""
    return trace_file(eastward(WEST, WIDTH, SOUTH + 5_000 + 8 * n, points))


def survey(n, file, expect=201, **options):
    return upload(f"s{n}", survey_date(n), file, expect, uncertainty_cm=n + 1, **options)


def check_sheet(query="", shorelines=SHORELINES):
    rows = 0
    sheet = call("GET", f"/rates.csv{query}")
    next(sheet)
    for row in sheet:
        rows += 1
        assert b",730.50,730.50," in row, row
    assert rows == TRANSECTS * shorelines, rows


def served_about_s0():
    """Its file, and how far out it crosses the first transect and the last."""
    replies = [json.load(call("GET", f"/transects/t{i}/crossings")) for i in (0, TRANSECTS - 1)]
    return call("GET", "/shorelines/s0/trace").read(), *(it["crossings"][0]["distance_cm"] for it in replies)


with Server() as server:
    with step("the baseline"):
        points = eastward(WEST, WIDTH, SOUTH, BASELINE_POINTS)
        put_baseline(points + points[:1], 400)
        put_baseline(points)

    with step(f"{TRANSECTS} transects"):
        connection = connect()
        for i in range(TRANSECTS):
            call("PUT", f"/transects/t{i}", transect(i), 201, connection).read()
        call("PUT", "/transects/one-too-many", transect(0), 409)

    with step("their list, in the largest pages"):
        names, cursor = [], ""
        for _ in range(TRANSECTS // 1000):
            page = json.load(call("GET", f"/transects?limit=1000&from={cursor}"))
            names, cursor = names + [it["name"] for it in page["transects"]], page["next"]
        assert cursor is None and names == sorted(f"t{i}" for i in range(TRANSECTS))

    with step(f"{SHORELINES} shorelines"):
        for n in range(SHORELINES):
            survey(n, shore(n, POINTS if n < LONG else 1_000))
        survey(0, shore(0, POINTS + 1), 413)
        if SHORELINES == MAX_SHORELINES:
            survey(SHORELINES, shore(0, 2), 409)

    with step("the largest file, up and down"):
        padding = "," + "n" * (MAX_FILE_BYTES // POINTS - 24) + "\n"
        largest_file = shore(0, POINTS).replace("\n", padding).ljust(MAX_FILE_BYTES, "\n")
        survey(0, largest_file, 200, key="largest")
        survey(0, largest_file[:-2] + "\r\n", 409, key="largest")
        survey(0, largest_file, 412, if_free=True)
        survey(0, largest_file[:-2] + '"\n', 400)
        call("PUT", "/shorelines/s0?date=2000-01-01&uncertainty_cm=1&units=m", largest_file, 400)
        assert call("GET", "/shorelines/s0/trace").read() == largest_file.encode()

    # Every segment of these crosses every transect. The zigzag creeps outward, so most of it is
    # skipped, but the scribble has a billion crossings to compare. Whether that runs out of time
    # depends on the machine, so it may be saved whole or not at all. src/scenes/time_limit.tests
    # has an upload that always runs out.
    if os.environ.get("SCRIBBLE"):
        with step("a zigzag"):
            survey(0, trace_file((WEST + i % 2 * WIDTH, SOUTH + 1 + i) for i in range(POINTS)), 200)
            survey(0, largest_file, 200)

        with step("a scribble"):
            before = served_about_s0()
            scribble = trace_file([(WEST, SOUTH + 1), (WEST + WIDTH, SOUTH + 100_000)] * (POINTS // 2))
            reply = survey(0, scribble, expect=None)
            print(f"the scribble got {reply.status}", flush=True)
            if reply.status == 200:
                assert served_about_s0() == (scribble.encode(), 1.0, 99_990.01)
                survey(0, largest_file, 200)
            else:
                assert (reply.status, json.load(reply)["error"]) == (422, "over_cpu")
            assert served_about_s0() == before and before[0] == largest_file.encode()

    with step("a correction, and a retry of the upload before it"):
        call("PATCH", "/shorelines/s0", {"uncertainty_cm": 77})
        survey(0, largest_file, 200, key="largest")
        assert json.load(call("GET", "/shorelines/s0"))["uncertainty_cm"] == 77

    with step("a transect across every shoreline"):
        call("DELETE", "/transects/t9999", expect=204)
        call("PUT", "/transects/t9999", transect(9999), 201)
        assert len(json.load(call("GET", "/transects/t9999/crossings"))["crossings"]) == SHORELINES

    with step("the sheet"):
        kept = call("GET", "/transects/t0/rates").read()
        check_sheet()

    with step("a long span"):
        span = f"?since={survey_date(1)}&until={survey_date(SHORELINES - 2)}"
        assert json.load(call("GET", f"/transects/t0/rates{span}"))["crossing_count"] == SHORELINES - 2
        assert len(json.load(call("GET", f"/transects/t0/crossings{span}"))["crossings"]) == SHORELINES - 2
        check_sheet(span, SHORELINES - 2)

    # This has the most crossings to pass over for each byte that's sent.
    with step("a span with no shoreline"):
        rows = call("GET", f"/rates.csv?since={survey_date(SHORELINES)}").read().splitlines()[1:]
        assert rows == [f"{name},0,,,,,,,,,,".encode() for name in sorted(f"t{i}" for i in range(TRANSECTS))]

    # New connections reach different cores, which all have to have the same kept rates.
    with step("the kept rates"):
        assert all(call("GET", "/transects/t0/rates").read() == kept for _ in range(50))

    with step("a restart"):
        server.kill_and_restart()
        assert json.load(call("GET", "/transects/t0/rates"))["rates"] == json.loads(kept)["rates"]

    with step("a removal"):
        call("DELETE", "/shorelines/s0", expect=204)
        assert json.load(call("GET", "/transects/t0/rates"))["crossing_count"] == SHORELINES - 1
