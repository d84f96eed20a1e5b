#!/bin/sh
# Prints the largest start lists from the built server, in Chromium.
exec python3 "$(dirname "$0")/support/printed_start_list.py" "$PROGRAM"
