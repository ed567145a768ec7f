#!/bin/sh
# Stands in for sbatch and qsub. It records a job's arguments, and run_kits.py runs the job later.
set -eu
id=$(($(wc -l < "$FAKE_STATE/submitted") + 101))
[ "$id" != "${FAKE_REFUSES-}" ] || exit 1
(IFS='|'; echo "$id|$JOBKIT_DIR|$*") >> "$FAKE_STATE/submitted"
case $0 in *sbatch) echo "$id;cluster" ;; *) echo "$id" ;; esac
