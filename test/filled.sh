#!/bin/bash
# Runs the part of memory.py that fills the server, side by side with the rest.
exec "$(dirname "$0")/memory.py" filled
