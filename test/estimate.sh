#!/bin/sh
# Runs the built program on the examples. It starts in an empty folder.
set -eu
project=$(dirname "$0")/..

"$PROGRAM" "$project/examples/ocean.json" "$project/examples/aurora.json" \
  "$project/examples/boreas.json" > estimate
diff "$project/fixtures/expected/ocean.txt" estimate

"$PROGRAM" "$project/examples/tides.json" "$project/examples/aurora.json" > estimate
diff "$project/fixtures/expected/tides.txt" estimate
