first_step=$1
last_step=$2
restart_step=$((first_step - 1))
step_count=$((last_step - restart_step))

cores=$(awk -v rank="$rank" '$1 == rank { print $4; exit }' "$(dirname -- "$0")/core-map.tsv")
if [ -z "$cores" ]; then
  echo "rank $rank isn't in the core map" >&2
  exit 1
fi

export OMP_NUM_THREADS="$threads" OMP_PLACES=threads OMP_PROC_BIND=close
