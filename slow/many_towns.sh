#!/bin/sh
# Runs test/run.sh on towns 1 to 200, which can take over a minute. After `stet build`:
#   PROGRAM=tmp/main slow/many_towns.sh
LAST_TOWN=200 sh "$(dirname "$0")/../test/run.sh"
