#!/bin/bash
# Runs shapes.py on further shapes, side by side with the first.
exec "$(dirname "$0")/shapes.py" 40M 4 5 6 7
