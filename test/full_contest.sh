#!/bin/sh
# Runs the largest contest through the built server.
exec python3 "$(dirname "$0")/support/full_contest.py" "$PROGRAM"
