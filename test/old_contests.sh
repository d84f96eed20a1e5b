#!/bin/sh
# Opens contests that the first release saved.
exec python3 "$(dirname "$0")/support/old_contests.py" "$PROGRAM"
