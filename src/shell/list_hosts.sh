# List each rank's host, so that the launcher follows the core map.
jobkit_hosts=$(mktemp)
trap 'rm -f "$jobkit_hosts"' EXIT
list_machines | awk -v machines="$jobkit_machines" '
  NR == FNR { if (!seen[$1]++) host[count++] = $1; next }
  FNR > 1 { print host[$2] }
  END { exit count != machines }
' - "$jobkit_map" >| "$jobkit_hosts" || {
  echo "the job wasn't given the $jobkit_machines machines that its core map needs" >&2
  exit 1
}
