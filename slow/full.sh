#!/bin/bash
# slow/full.sh PROGRAM PORT
# Runs test/largest.py on a full catalog. It takes over a minute, 2 GB of memory and 1 GB of disk.
set -e
program=$(realpath "$1")
script=$(realpath "$(dirname "$0")/../test/largest.py")
folder=$(mktemp -d)
trap 'rm -rf "$folder"' EXIT
cd "$folder"
PROGRAM=$program PORT=$2 "$script" full
