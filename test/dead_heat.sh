#!/bin/sh
# Stops four shearers in one instant, in Chromium with a touch screen.
exec python3 "$(dirname "$0")/support/dead_heat.py" "$PROGRAM"
