#!/bin/sh
# Runs test/largest_cast.py while another client writes, and then with the most shorelines, for a
# sheet that's worked out from ten million crossings. It takes about seven minutes and 5 GB of
# disk. Start it in an empty folder, with PROGRAM and PORT set.
set -e
script="$(dirname "$0")/../test/largest_cast.py"
BUSY=1 "$script"
SHORELINES=9 LATER=990 POINTS=2 "$script"
