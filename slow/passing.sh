#!/bin/sh
# Passes 9,800 pallets in the largest aisle and then turns them all away, which takes about a
# minute. Run it in an empty folder, with the built server in PROGRAM and a free port in PORT.
set -e
"$(dirname "$0")/../test/passing.py" drain
