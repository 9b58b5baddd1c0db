#!/bin/sh
# Fills the largest aisle with one article and picks from it, which takes about a minute. Run it in
# an empty folder, with the built server in PROGRAM and a free port in PORT.
set -e
"$(dirname "$0")/../test/picks.py" 99 30
