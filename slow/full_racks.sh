#!/bin/sh
# Runs test/largest.py with six full racks given to the yard. Run it from the project's top.
set -e
stet build
top=$PWD
folder=$(mktemp -d)
trap 'rm -r "$folder"' EXIT
cd "$folder"
export PORT="${PORT:-8091}"
RACK=40 PROGRAM="$top/tmp/main" "$top/test/largest.py"
