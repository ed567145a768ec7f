# taskset silently drops cores that are missing or reserved, so count those that it really gives.
# nproc would answer from OpenMP's variables if they were set.
jobkit_given=$(unset OMP_NUM_THREADS OMP_THREAD_LIMIT; taskset -c "$jobkit_cores" nproc) || jobkit_given=0
if [ "$jobkit_given" != "$jobkit_threads" ]; then
  echo "rank $jobkit_rank can't have all of its cores, $jobkit_cores" >&2
  exit 1
fi

# If OpenMP did any pinning, it would hold the first thread to one core, and every thread that the
# program started by other means would inherit that core.
unset OMP_PLACES GOMP_CPU_AFFINITY KMP_AFFINITY
export OMP_NUM_THREADS="$jobkit_threads" OMP_PROC_BIND=false
