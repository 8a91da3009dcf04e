#!/bin/bash
# Runs the part of largest.py that's about SPACE and PROPOSE's options, side by side with the rest.
exec "$(dirname "$0")/largest.py" space
