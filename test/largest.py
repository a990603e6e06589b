#!/usr/bin/env python3
"""Runs the built server with the most transects, the longest traces and the longest baseline.

SHORELINES says how many shorelines to upload, and LONG how many of those have the most points.
"""
import datetime, json, os
from server import call, connect, start, step

TRANSECTS, POINTS, BASELINE_POINTS = 10_000, 100_000, 10_000
MAX_SHORELINES, MAX_FILE_BYTES = 1_000, 8 << 20
SHORELINES = int(os.environ.get("SHORELINES", 20))
LONG = int(os.environ.get("LONG", 5))
WEST, SOUTH, WIDTH = 9_000_000_000, -9_000_000_000, 10_000_000


def transect(i):
    """Each runs 100 km out to sea, and leans 1 m east."""
    x = WEST + i * (WIDTH // TRANSECTS)
    return {"start": {"x": x, "y": SOUTH}, "end": {"x": x + 100, "y": SOUTH + 10_000_000}}


def trace(n, points):
    """Shoreline n is surveyed 4 days after the one before, and is 8 cm further out."""
    y = SOUTH + 5_000 + 8 * n
    return "x,y\n" + "".join(f"{WEST + i * WIDTH // (points - 1)},{y}\n" for i in range(points))


def date_of(n):
    return datetime.date(2000, 1, 1) + datetime.timedelta(4 * n)


def upload(n, file, expect=201, **options):
    call("PUT", f"/shorelines/s{n}?date={date_of(n)}&uncertainty_cm={n + 1}", file, expect, **options)


def check_sheet(query="", shorelines=SHORELINES):
    rows = 0
    sheet = call("GET", f"/rates.csv{query}")
    next(sheet)
    for row in sheet:
        rows += 1
        assert b",730.50,730.50," in row, row
    assert rows == TRANSECTS * shorelines, rows


server = start()
try:
    points = [{"x": WEST + i * WIDTH // (BASELINE_POINTS - 1), "y": SOUTH} for i in range(BASELINE_POINTS)]
    call("PUT", "/baseline", {"points": points + points[:1]}, 400)
    call("PUT", "/baseline", {"points": points}, 204)
    step("the baseline")

    connection = connect()
    for i in range(TRANSECTS):
        call("PUT", f"/transects/t{i}", transect(i), 201, connection).read()
    call("PUT", "/transects/one-too-many", transect(0), 409)
    step(f"{TRANSECTS} transects")

    names, cursor = [], ""
    for _ in range(TRANSECTS // 1000):
        page = json.load(call("GET", f"/transects?limit=1000&from={cursor}"))
        names, cursor = names + [it["name"] for it in page["transects"]], page["next"]
    assert cursor is None and names == sorted(f"t{i}" for i in range(TRANSECTS))
    step("their list, in the largest pages")

    for n in range(SHORELINES):
        upload(n, trace(n, POINTS if n < LONG else 1_000))
    upload(0, trace(0, POINTS + 1), 413)
    if SHORELINES == MAX_SHORELINES:
        upload(SHORELINES, trace(0, 2), 409)
    step(f"{SHORELINES} shorelines")

    padding = "," + "n" * (MAX_FILE_BYTES // POINTS - 24) + "\n"
    largest_file = trace(0, POINTS).replace("\n", padding).ljust(MAX_FILE_BYTES, "\n")
    upload(0, largest_file, 200, key="largest")
    upload(0, largest_file[:-2] + "\r\n", 409, key="largest")
    upload(0, largest_file, 412, if_free=True)
    upload(0, largest_file[:-2] + '"\n', 400)
    call("PUT", "/shorelines/s0?date=2000-01-01&uncertainty_cm=1&units=m", largest_file, 400)
    assert call("GET", "/shorelines/s0/trace").read() == largest_file.encode()
    step("the largest file, up and down")

    # Every segment of these crosses every transect. The zigzag creeps outward, so most of it is
    # skipped, but the scribble has a billion crossings to compare. Whether that runs out of time
    # depends on the machine, so it's only tried on request.
    if os.environ.get("SCRIBBLE"):
        zigzag = "x,y\n" + "".join(f"{WEST + i % 2 * WIDTH},{SOUTH + 1 + i}\n" for i in range(POINTS))
        upload(0, zigzag, 200)
        upload(0, largest_file, 200)
        scribble = "x,y\n" + f"{WEST},{SOUTH + 1}\n{WEST + WIDTH},{SOUTH + 100_000}\n" * (POINTS // 2)
        upload(0, scribble, 422)
        assert call("GET", "/shorelines/s0/trace").read() == largest_file.encode()
        step("a scribble, which is refused")

    call("PATCH", "/shorelines/s0", {"uncertainty_cm": 77})
    upload(0, largest_file, 200, key="largest")
    assert json.load(call("GET", "/shorelines/s0"))["uncertainty_cm"] == 77
    step("a correction, and a retry of the upload before it")

    call("DELETE", "/transects/t9999", expect=204)
    call("PUT", "/transects/t9999", transect(9999), 201)
    assert len(json.load(call("GET", "/transects/t9999/crossings"))["crossings"]) == SHORELINES
    step("a transect across every shoreline")

    kept = call("GET", "/transects/t0/rates").read()
    check_sheet()
    step("the sheet")

    span = f"?since={date_of(1)}&until={date_of(SHORELINES - 2)}"
    assert json.load(call("GET", f"/transects/t0/rates{span}"))["crossing_count"] == SHORELINES - 2
    assert len(json.load(call("GET", f"/transects/t0/crossings{span}"))["crossings"]) == SHORELINES - 2
    check_sheet(span, SHORELINES - 2)
    step("a long span")

    # This has the most crossings to pass over for each byte that's sent.
    rows = call("GET", f"/rates.csv?since={date_of(SHORELINES)}").read().splitlines()[1:]
    assert rows == [f"{name},0,,,,,,,,,,".encode() for name in sorted(f"t{i}" for i in range(TRANSECTS))]
    step("a span with no shoreline")

    # New connections reach different cores, which all have to have the same kept rates.
    assert all(call("GET", "/transects/t0/rates").read() == kept for _ in range(50))

    server.kill()
    server.wait()
    server = start()
    assert json.load(call("GET", "/transects/t0/rates"))["rates"] == json.loads(kept)["rates"]
    step("a restart")

    call("DELETE", "/shorelines/s0", expect=204)
    assert json.load(call("GET", "/transects/t0/rates"))["crossing_count"] == SHORELINES - 1
    step("a removal")
finally:
    server.kill()
    server.wait()
