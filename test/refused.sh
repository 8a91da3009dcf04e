#!/bin/bash
# Runs the part of memory.py whose requests find no room, side by side with the rest.
exec "$(dirname "$0")/memory.py" refused
