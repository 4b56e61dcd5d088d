#!/bin/sh
# Takes the largest steps on the built server.
exec python3 "$(dirname "$0")/helpers/shifts.py" "$PROGRAM"
