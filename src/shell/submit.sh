JOBKIT_DIR=$(CDPATH='' cd -- "$(dirname -- "$0")" && pwd)
export JOBKIT_DIR

number=${1-1}
previous=${2-}
case $number in '' | 0* | *[!0-9]*) number=0 ;; esac
if ! { [ $# -le 2 ] && [ "$number" -ge 1 ] && [ "$number" -le "$jobs" ]; }; then
  echo "usage: $0 [FIRST_JOB [AFTER_ID]], where FIRST_JOB is from 1 to $jobs" >&2
  exit 2
fi

while [ "$number" -le "$jobs" ]; do
  # Without an id, the next job would have nothing to wait for.
  if ! id=$(submit "$JOBKIT_DIR/job-$number.sh" "$previous") || [ -z "$id" ]; then
    echo "job $number wasn't submitted. To go on, run: $0 $number $previous" >&2
    exit 1
  fi

  previous=${id%%;*}  # Slurm may add ";cluster".
  echo "job $number of $jobs is $previous"
  number=$((number + 1))
done
