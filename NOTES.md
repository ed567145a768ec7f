# Notes

## Rules that must always hold
1. No core is given to two threads. A command only starts if each of its threads has a core that
   exists, and in part of a machine, one that the scheduler gave the job.
2. No machine is asked for more memory than it has, and what's asked for is never a whole MiB short
   of what its processes need.
3. The cheapest queue that fits is chosen, and a queue that fits is never turned down. None is
   turned down, or given an extra machine, because memory was rounded.
4. Chained jobs break only at checkpoints, and together cover every step after `steps_done` once, in
   order, and no other. A researcher pays only for those steps, and each job's overhead and rounding.
5. Every job asks the scheduler for what was planned and estimated. That's enough time for its steps,
   and no more time or machines than its queue allows.
6. A kit is written whole or not at all, and never over files that are already there.
7. Only a shared queue gives a run part of a machine, and never a run that asks for `whole_machines`.
   Where it's allowed, marking a queue `shared`, and nothing else, never raises a run's charge or
   stops it fitting.
8. On Slurm, a login profile never replaces a variable that the job was submitted with.
9. Kits are never mixed. submit.sh submits only its own kit's jobs, and a job uses the command and
   core map that it was written with, whole, or fails before the command starts. An edit to
   process.sh by hand is the only exception.

## Other rules
### Descriptions
- An unknown field is refused.
- `core_multiple` is refused outside a shared queue even if it's 1. A `null` there or in `max_cores`
  counts as left out.
- Names hold only ASCII letters, digits, `.`, `_` and `-`, and start with a letter or a digit. Two
  clusters' names have to differ in more than case.
- To keep the arithmetic exact, counts, GiB and prices go up to a billion, hours and overhead minutes
  to a million, and groups and their cores to 65,535. Hours have up to two decimal places, GiB three
  and prices six. A queue doesn't fit if the run would take 2^63 core-minutes or more.
- A placeholder is refused when `steps` isn't given. So is a near miss: a plain name that mentions a
  step, as in `{steps}`, or a placeholder with anything added, as in `{last_step:06d}` or
  `${last_step}`. Braces that hold a quotation mark, as JSON's do, are the program's own.
- A word is also a near miss if its numbers of `{` and `}` differ, and it has a placeholder's name, in
  capitals or not, with either brace directly on just one side, as in `--from={first_step`. With a
  brace on each side, `{first_step{` and `}first_step}` are passed on as they are.
- A directive that would override the plan is refused even if its queue wouldn't be chosen, or its
  value is the planned one. Each word is checked as if it were an option, even in quotes, so
  `--comment="see -t"` is refused. A directive may change a job's name or its log.

### Plans
- No margin is added to the stated hours or memory. A queue's time limit is rounded down to whole
  minutes.
- What fits, and how many groups a process spans, is decided from the GiB as they're written. A
  machine's memory is added up and then rounded down to whole MiB. Every machine of a job is asked
  for the same memory.
- On whole machines, processes are spread evenly over machines, and then over memory groups. The first
  get any extras.
- Memory groups don't limit a part. It only asks for a core for each thread, even if it's charged for
  more, and any spare cores that it's given go unused.
- Each job of a chain runs to the last checkpoint that it has time for, or to the end of the run.
- Charges are compared exactly. A tie goes to the queue with fewer jobs, and then to the one that's
  listed first.

### Estimates
- A charge is printed rounded up to two places.
- The cheapest cluster is named only if several fit and they all charge in the same unit. A tie
  goes to the first on the command line.
- `max_cores` also limits a job of whole machines. That reason for not fitting comes after those about
  machines, and before those about time.
- A queue needs the time for the longest stretch of the steps left that has no checkpoint inside it.
  That's the time that "to reach a checkpoint" gives, even if the stretch ends at the run's end.
- Only a part's Cores line says `that is` for one core, or ends `because of memory`, which it does if
  its threads alone would be charged for fewer.
- There's a Steps line only if `steps_done` is above 0, and it comes just before the Time line. It
  gives both numbers even if they're equal, with no commas.

### Kits and submitting
- An empty folder that's given to `--out` is replaced, so it loses its group and any access list. It
  can't be `.` or a link. A run that's killed leaves .partial-tree-of-NAME beside it, until the next.
- Two kits are the same if their scripts and core maps were written the same, comments included. So a
  waiting job also fails if its kit is replaced by one for other steps, another account or other
  setup lines.
- submit.sh leaves `SBATCH_ACCOUNT` alone if the computation names no account. Of the variables for
  options that a queue may set, it clears only `SBATCH_QOS` and the others that src/directives.stet
  lists, and only if the queue's directives set that option.
- submit.sh checks each job's script just before it submits it. If that fails, or the scheduler gives
  no id, it stops and prints the command that goes on, and the earlier jobs stay in the queue. A job
  with no id may have been queued anyway, so it says to cancel that first.
- The scheduler is told never to restart a job by itself, since that would repeat steps.

### Running jobs
- A job has another shell read the login profiles, once, and takes over its variables, functions,
  aliases, options, traps, limits and umask. It doesn't take its open files, priority or cores.
- On Slurm, `module`, what it calls, `srun` and `scontrol` are looked for on the profiles' `PATH` if
  they aren't on the job's. Nothing else is.
- The program gets the variables that README.md describes unchanged, except those whose names begin
  with `jobkit_` in either case, those that would change the plan, such as `OMP_NUM_THREADS`, and
  those that a shell keeps for itself, such as `PWD`.
- A job checks its kit after its setup lines, and each process does again as it starts.
- A process that can't have every core in its row of the core map gives its rank and that row's cores,
  as the machine numbers them, on standard error. Being started on other cores is no reason to fail.
  A machine that numbers a core's hardware threads next to each other can't be described.
- Processes are pinned to cores, and the operating system is left to take memory from the nearest
  group. OpenMP's own pinning of threads is turned off, as it would put all other threads on one core.
  A pure OpenMP program can begin its command with `env OMP_PROC_BIND=close` to turn it on.
