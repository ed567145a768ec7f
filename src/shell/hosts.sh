# List each rank's host, so that the launcher follows the core map.
hosts=$(mktemp)
trap 'rm -f "$hosts"' EXIT
list_machines | awk -v machines="$machines" '
  NR == FNR { if (!seen[$1]++) host[count++] = $1; next }
  FNR > 1 { print host[$2] }
  END { exit count != machines }
' - "$JOBKIT_DIR/core-map.tsv" >| "$hosts" || {
  echo "the job wasn't given the $machines machines that its core map needs" >&2
  exit 1
}
