#!/bin/sh
# Runs test/limits.sh with its limits on time, and its slowest hints. After `stet build`:
#   PROGRAM=$PWD/tmp/main slow/limits.sh
set -eu

script=$(cd "$(dirname "$0")/../test" && pwd)/limits.sh
folder=$(mktemp -d)
trap 'rm -r "$folder"' EXIT
cd "$folder"
TIMED=yes SKIP_FILE=/dev/stderr sh "$script"
