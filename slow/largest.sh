#!/bin/sh
# Fills and empties the largest aisle, of 11,880 slots, which takes about two minutes. Run it in an
# empty folder, with the built server in PROGRAM and a free port in PORT.
set -e
"$(dirname "$0")/../test/fill.py" 99 30
