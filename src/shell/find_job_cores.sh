# List the described machine's cores that this job may run on, by memory group and then by number.
# A group's cores are $jobkit_stride apart. This comes first, as a setup line could move the script.
jobkit_found=$(LC_ALL=C taskset -cp $$ | awk -v cores="$jobkit_machine_cores" -v stride="$jobkit_stride" '
  {
    for (at = split($NF, spans, ","); at > 0; at--) {
      last = split(spans[at], ends, "-")
      for (core = ends[1] + 0; core <= ends[last] + 0 && core < cores + 0; core++) {
        allowed[core] = 1
        if (core > highest) highest = core
      }
    }
  }
  END {
    for (first = 0; first < stride + 0; first++)
      for (core = first; core <= highest; core += stride)
        if (core in allowed) list = list (count++ ? "," : "") core
    print count + 0, list
  }
')
jobkit_core_count=${jobkit_found% *}
jobkit_job_cores=${jobkit_found#* }

if [ "$jobkit_core_count" -lt "$jobkit_job_threads" ]; then
  echo "the job needs a core for each thread, which is $jobkit_job_threads, but was given $jobkit_core_count" >&2
  exit 1
fi
if [ "$jobkit_core_count" -eq "$jobkit_machine_cores" ] && [ "$jobkit_charged_cores" -lt "$jobkit_machine_cores" ]; then
  echo "the job may run on all $jobkit_machine_cores of the machine's cores, though it's charged for $jobkit_charged_cores." \
    "None were set aside for it, so it would collide with other jobs" >&2
  exit 1
fi
