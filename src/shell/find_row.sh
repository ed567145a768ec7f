# The map is checked after it's read, in case it was replaced in between.
jobkit_map=$(dirname -- "$0")/core-map.tsv
jobkit_cores=$(awk -v rank="$jobkit_rank" '$1 == rank { print $4; exit }' < "$jobkit_map") || jobkit_cores=
