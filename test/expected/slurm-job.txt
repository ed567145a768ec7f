#!/bin/bash -l
#SBATCH --job-name=ocean-2
#SBATCH --partition=day
#SBATCH --nodes=4
#SBATCH --ntasks=50
#SBATCH --exclusive
#SBATCH --mem=79872M
#SBATCH --time=22:40:00
#SBATCH --no-requeue
#SBATCH --output=ocean-2.%j.log
#SBATCH -A geo-42

# Job 2 of 5 runs steps 2251 to 4500.
set -e
: "${JOBKIT_DIR:?start this job with submit.sh}"
cd "$SLURM_SUBMIT_DIR"
module load openmpi
module load netcdf

machines=4
list_machines() { scontrol show hostnames "$SLURM_JOB_NODELIST"; }

# List each rank's host, so that the launcher follows the core map.
hosts=$(mktemp)
trap 'rm -f "$hosts"' EXIT
list_machines | awk -v machines="$machines" '
  NR == FNR { if (!seen[$1]++) host[count++] = $1; next }
  FNR > 1 { print host[$2] }
  END { exit count != machines }
' - "$JOBKIT_DIR/core-map.tsv" > "$hosts" || {
  echo "the job wasn't given the $machines machines that its core map needs" >&2
  exit 1
}

SLURM_HOSTFILE="$hosts" srun --ntasks=50 --distribution=arbitrary --cpu-bind=none --kill-on-bad-exit=1 \
  sh "$JOBKIT_DIR/process.sh" 2251 4500
