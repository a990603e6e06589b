#!/usr/bin/env python3
"""Backs the data up as README.md says, and starts a server on the copy."""
import shutil
from server import Server, call, eastward, put_baseline, trace_file, upload


def served():
    paths = ["/rates.csv", "/casts/n/rates.csv", "/shorelines/a/trace", "/shorelines/b/trace"]
    return [call("GET", path).read() for path in paths]


with Server() as server:
    put_baseline([(0, 0), (10_000, 0)])
    call("PUT", "/transects/t", {"start": {"x": 5000, "y": 0}, "end": {"x": 5000, "y": 9000}}, 201)
    upload("a", "2000-06-01", trace_file(eastward(0, 10_000, 4000, 2)))
    upload("b", "2020-06-01", trace_file(eastward(0, 10_000, 3600, 2)))
    call("PUT", "/casts/n", {"spacing_cm": 5000, "length_cm": 9000, "side": "left"}, 201)
    before = served()
    server.stop_cleanly()
    shutil.copytree(server.data, "backup")

with Server("backup"):
    assert served() == before
