# The kit is where this file really is, after every link. If bash found it on the PATH, $0 has no folder.
jobkit_self=$(readlink -f -- "${BASH_SOURCE-$0}")
export JOBKIT_DIR="${jobkit_self%/*}"

quoted() { printf "'%s'" "$(printf '%s\n' "$1" | sed "s/'/'\\\\''/g")"; }

jobkit_number=${1-1}
jobkit_previous=${2-}
case $jobkit_number in '' | 0* | *[!0-9]*) jobkit_number=0 ;; esac
if ! { [ $# -le 2 ] && [ "$jobkit_number" -ge 1 ] && [ "$jobkit_number" -le "$jobkit_jobs" ]; }; then
  echo "usage: $0 [FIRST_JOB [AFTER_ID]], where FIRST_JOB is from 1 to $jobkit_jobs" >&2
  exit 2
fi

while [ "$jobkit_number" -le "$jobkit_jobs" ]; do
  # Without an id, the next job would have nothing to wait for.
  if ! jobkit_id=$(submit "$JOBKIT_DIR/job-$jobkit_number.sh" "$jobkit_previous") || [ -z "$jobkit_id" ]; then
    printf '%s\n' "job $jobkit_number may not have been submitted. If it's in the queue, cancel it." \
      "To go on, run: $(quoted "$0") $jobkit_number $jobkit_previous" >&2
    exit 1
  fi

  jobkit_previous=${jobkit_id%%;*}  # Slurm may add ";cluster".
  echo "job $jobkit_number of $jobkit_jobs is $jobkit_previous"
  jobkit_number=$((jobkit_number + 1))
done
