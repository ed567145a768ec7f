first_step=$1
last_step=$2
restart_step=$((first_step - 1))
step_count=$((last_step - restart_step))

cores=$(awk -v rank="$rank" '$1 == rank { print $4; exit }' "$(dirname -- "$0")/core-map.tsv")
if [ -z "$cores" ]; then
  echo "rank $rank isn't in the core map" >&2
  exit 1
fi

# If OpenMP did any pinning, it would hold the first thread to one core, and every thread that the
# program started by other means would inherit that core.
unset OMP_PLACES GOMP_CPU_AFFINITY KMP_AFFINITY
export OMP_NUM_THREADS="$threads" OMP_PROC_BIND=false
