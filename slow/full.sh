#!/bin/bash
# slow/full.sh PROGRAM PORT
# Runs the scripts in test/ at their full size. It takes minutes, 2 GB of memory and 1 GB of disk.
set -e
program=$(realpath "$1")
scripts=$(realpath "$(dirname "$0")/../test")
folder=$(mktemp -d)
trap 'rm -rf "$folder"' EXIT
cd "$folder"
for script in largest.py hashes.py memory_shapes.py; do
  PROGRAM=$program PORT=$2 "$scripts/$script" full
done
