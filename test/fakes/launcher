#!/bin/sh
# Stands in for srun and mpiexec. It runs the ranks in turn, each on its line of the host file.
set -eu
case $0 in
  *srun) hosts=$SLURM_HOSTFILE count=${1#--ntasks=} rank_variable=SLURM_PROCID ;;
  *) hosts=$2 count=$4 rank_variable=PMI_RANK ;;
esac
while [ "$1" != sh ]; do shift; done
[ "$(wc -l < "$hosts")" -eq "$count" ]

rank=0
while read -r host; do
  env "$rank_variable=$rank" FAKE_HOST="$host" "$@" < /dev/null
  rank=$((rank + 1))
done < "$hosts"
