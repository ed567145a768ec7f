if [ "$(sha256sum < "$jobkit_map")" != "$jobkit_map_sum  -" ]; then
  echo "the job's kit has changed: $jobkit_map is missing, cut short or not its own" >&2
  exit 1
fi
