# Each process starts with this. It reads process.sh just once, and so runs the text that it checked.
jobkit_start='
  jobkit_script=$(cat "$0")
  case $jobkit_script in *"@END_MARK@ '$jobkit_kit'"*) eval "$jobkit_script"; exit ;; esac
  echo "the job'\''s kit has changed: $0 is missing, cut short or not its own" >&2
  exit 1'
