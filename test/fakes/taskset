#!/bin/sh
# Stands in for taskset, and records the pinned command in place of running it.
set -eu
[ "$1" = -c ]
shift
(IFS='|'; printf '%s\n' "$FAKE_HOST|$OMP_NUM_THREADS|$*") >> "$FAKE_STATE/processes"
exit "${FAKE_EXIT-0}"
