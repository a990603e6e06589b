#!/bin/sh
# Runs test/largest.py with the most shorelines, for ten million crossings. It takes about five
# minutes and 5 GB of disk. Start it in an empty folder, with PROGRAM and PORT set.
set -e
SHORELINES=1000 LONG=400 SCRIBBLE=1 exec "$(dirname "$0")/../test/largest.py"
