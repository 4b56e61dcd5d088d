#!/bin/sh
# Fills the built server with a year of runs, and checks that it still finds the right gaps.
exec python3 "$(dirname "$0")/helpers/season.py" "$PROGRAM"
