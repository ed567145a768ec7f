#!/bin/bash -l
#PBS -N ocean-3
#PBS -q normal
#PBS -l select=5:ncpus=48:mpiprocs=10:ompthreads=4:mem=61440mb
#PBS -l place=scatter:excl
#PBS -l walltime=05:10:00
#PBS -r n
#PBS -j oe

# Job 3 of 3 runs steps 9501 to 10000.
set -e
: "${JOBKIT_DIR:?start this job with submit.sh}"
cd "$PBS_O_WORKDIR"
module load mpich

machines=5
list_machines() { cat "$PBS_NODEFILE"; }

# List each rank's host, so that the launcher follows the core map.
hosts=$(mktemp)
trap 'rm -f "$hosts"' EXIT
list_machines | awk -v machines="$machines" '
  NR == FNR { if (!seen[$1]++) host[count++] = $1; next }
  FNR > 1 { print host[$2] }
  END { exit count != machines }
' - "$JOBKIT_DIR/core-map.tsv" > "$hosts" || {
  echo "the job wasn't given the $machines machines that its core map needs" >&2
  exit 1
}

mpiexec -machinefile "$hosts" -n 50 \
  sh "$JOBKIT_DIR/process.sh" 9501 10000
