#!/bin/sh
# Crowds the built server with lines, systems and changes, and checks that it still answers.
exec python3 "$(dirname "$0")/helpers/crowd.py" "$PROGRAM"
