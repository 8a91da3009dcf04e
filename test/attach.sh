#!/bin/bash
# Runs the part of largest.py that's about ATTACH, side by side with the rest.
exec "$(dirname "$0")/largest.py" attach
