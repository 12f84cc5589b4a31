#!/bin/sh
# Runs test/run.sh on towns 1 to 200 of each size and kind of wind, which can take over a minute.
# After `stet build`:
#   PROGRAM=$PWD/tmp/main slow/many_towns.sh
set -eu

script=$(cd "$(dirname "$0")/../test" && pwd)/run.sh
folder=$(mktemp -d)
trap 'rm -r "$folder"' EXIT
cd "$folder"
LAST_TOWN=200 sh "$script"
