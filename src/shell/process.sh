jobkit_first_step=$1
jobkit_last_step=$2
jobkit_restart_step=$((jobkit_first_step - 1))
jobkit_step_count=$((jobkit_last_step - jobkit_restart_step))

jobkit_cores=$(awk -v rank="$jobkit_rank" '$1 == rank { print $4; exit }' "$(dirname -- "$0")/core-map.tsv")
if [ -z "$jobkit_cores" ]; then
  echo "rank $jobkit_rank isn't in the core map" >&2
  exit 1
fi
