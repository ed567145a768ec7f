# The kit is where this file really is, after every link. If bash found it on the PATH, $0 has no folder.
jobkit_self=$(readlink -f -- "${BASH_SOURCE-$0}")
export JOBKIT_DIR="${jobkit_self%/*}"

quoted() { printf "'%s'" "$(printf '%s\n' "$1" | sed "s/'/'\\\\''/g")"; }
stop() {
  printf '%s\n' "$1" "To go on, run: $(quoted "$0") $jobkit_number $jobkit_previous" >&2
  exit 1
}

jobkit_number=${1-1}
jobkit_previous=${2-}
case $jobkit_number in '' | 0* | *[!0-9]*) jobkit_number=0 ;; esac
if ! { [ $# -le 2 ] && [ "$jobkit_number" -ge 1 ] && [ "$jobkit_number" -le "$jobkit_jobs" ]; }; then
  echo "usage: $0 [FIRST_JOB [AFTER_ID]], where FIRST_JOB is from 1 to $jobkit_jobs" >&2
  exit 2
fi

while [ "$jobkit_number" -le "$jobkit_jobs" ]; do
  jobkit_job=$JOBKIT_DIR/job-$jobkit_number.sh
  if ! grep -qx "@END_MARK@ $jobkit_kit" "$jobkit_job"; then
    stop "the kit has changed: $jobkit_job is missing, cut short or not its own. Put it back first."
  fi

  # Without an id, the next job would have nothing to wait for.
  if ! jobkit_id=$(submit "$jobkit_job" "$jobkit_previous") || [ -z "$jobkit_id" ]; then
    stop "job $jobkit_number may not have been submitted. If it's in the queue, cancel it."
  fi

  jobkit_previous=${jobkit_id%%;*}  # Slurm may add ";cluster".
  echo "job $jobkit_number of $jobkit_jobs is $jobkit_previous"
  jobkit_number=$((jobkit_number + 1))
done
