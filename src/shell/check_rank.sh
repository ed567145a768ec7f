if [ -z "$jobkit_cores" ]; then
  echo "rank $jobkit_rank isn't in the core map" >&2
  exit 1
fi
