# Notes

## Open questions
- Should `{first_step{` and `}first_step}` be refused? A name counts as lacking a brace if it has one
  "on just one side". These have one on each, so they're accepted, and passed on as they are.

## Rules that must always hold
1. No core is given to two threads, and every thread gets a core that exists. A command never starts
   on fewer cores than it has threads.
2. No machine is asked for more memory than it has, and what's asked for is never a whole MiB short
   of what its processes need.
3. The cheapest queue that fits is chosen, and a queue that fits is never turned down. None is
   turned down, or given an extra machine, because memory was rounded.
4. Chained jobs break only at checkpoints, and together cover every step after `steps_done` once, in
   order, and no other.
5. Every job asks for enough time for its steps, and for no more time or machines than its queue
   allows.
6. A kit is written whole or not at all, and never over files that are already there.
7. What the scheduler is asked for is what was planned and estimated.
8. A job that shares a machine runs only on cores that the scheduler gave it, with one for each
   thread.
9. Where it's allowed, marking a queue `shared`, and nothing else, never raises a run's charge or
   stops it fitting.
10. Only a shared queue gives a run part of a machine, and never one that asks for `whole_machines`.
11. A researcher pays only for the steps that are left, and for each job's overhead and rounding.
12. A `steps_done` of 0 gives the same estimates and kits as leaving it out.
13. On Slurm, a login profile never replaces a variable that the job was submitted with.
14. submit.sh submits only its own kit's jobs, and a job never runs another kit's command.
15. A job uses the command and core map that it was written with, whole, or fails before the command
    starts. An edit to process.sh by hand is the only exception.

## Other rules
- Each cluster gets a kit for its own cheapest queue.
- `core_multiple` is refused outside a shared queue even if it's 1. A `null` there or in `max_cores`
  counts as left out.
- A run takes part of a machine if that has the cores for all its threads and the GiB for all its
  processes, whatever its memory groups. But if the part is charged for every core, and one whole
  machine holds the run, it takes that.
- A part is charged for its threads, or its memory's share of the cores if that's more, rounded up to
  a multiple of `core_multiple` but never past the machine's cores. It only asks for a core for each
  thread.
- `max_cores` limits the cores that are charged for, in a part or in whole machines. That reason comes
  after those about machines, and before those about time.
- Only a part's Cores line says `that is` for one core, or ends `because of memory`, which it does if
  its threads alone would be charged for fewer.
- Each job of a part finds its cores before its setup lines run. They're the described machine's cores
  that it may run on, by memory group and then by number, and spare ones go unused. It fails there if
  they're fewer than its threads, or are all of the machine's though it's charged for fewer.
- One figure of hours serves all machines, and every step is taken to last equally long.
- With no part, a job takes the fewest whole machines that hold its processes, or the queue's minimum
  if that's more. A queue doesn't fit if its minimum would leave a machine with no process.
- On whole machines, processes are spread evenly over machines, and then over memory groups. The first
  get any extras. A process spans several groups only if it's too large for one, and then has them to
  itself.
- Only cores are pinned, and the operating system is left to take memory from the nearest group.
- A process that can't have every core in its row of the core map fails before the command starts,
  and gives its rank and that row's cores, as the machine numbers them, on standard error. Being
  started on other cores is no reason to fail. A machine that numbers a core's hardware threads next
  to each other can't be described.
- Processes are pinned, and threads aren't. OpenMP's own pinning is turned off, as it would put all
  other threads on one core. A pure OpenMP program can begin its command with
  `env OMP_PROC_BIND=close` to turn it on.
- No margin is added to the stated hours or memory. The time that's needed is rounded up to whole
  minutes, and a queue's limit is rounded down.
- What fits, and how many groups a process spans, is decided from the GiB as they're written. A job
  asks every machine for the total that its fullest one needs, rounded up once to whole MiB, or for
  the machine's whole memory, rounded down once, if that's less. The estimate's Memory line shows
  what's asked for and the whole.
- Each job of a chain runs to the last checkpoint that it has time for, or to the end of the run.
  Checkpoints are counted from the start of the whole run, and not from `steps_done`.
- A queue needs the time for the longest stretch of the steps left that has no checkpoint inside it.
  That's the time that "to reach a checkpoint" gives, even if the stretch ends at the run's end.
- If `steps_done` is above 0, an estimate has a line such as `Steps     751 to 1000` just before its
  Time line. It gives both numbers even if they're equal, with no commas.
- The charge is for all the time that the jobs ask for. It's compared exactly, and printed rounded up
  to two places. A tie goes to the queue with fewer jobs, and then to the one that's listed first.
- The cheapest cluster is named only if several fit and they all charge in the same unit. A tie
  goes to the first on the command line.
- The scheduler is told never to restart a job by itself, since that would repeat steps.
- Directives never override the plan. The cluster is refused even if that queue wouldn't be chosen,
  or the value is the planned one. That includes a queue's own account.
- Other directives, such as `--clusters`, and other setup lines are passed on. So `--gres=gpu:4` can
  add a charge that isn't estimated, and `cd x && y` doesn't stop the job if its first half fails.
- Each word of a directive is checked as if it were an option, even in quotes, so
  `--comment="see -t"` is refused. A directive may change a job's name or its log.
- submit.sh ignores the shell's variables that would override the plan, such as `SBATCH_PARTITION`.
  `SBATCH_ACCOUNT` still counts if the computation names no account, and `SBATCH_QOS` and the like
  if the queue's directives don't set that option.
- The program gets the variables that README.md describes unchanged, except those whose names begin
  with `jobkit_` in either case, those that would change the plan, such as `OMP_NUM_THREADS`, and
  those that a shell keeps for itself, such as `PWD`.
- A job has another shell read the login profiles, once, and takes over its variables, functions,
  aliases, options, traps, limits and umask. It doesn't take its open files, priority or cores.
- On Slurm, `module`, what it calls, `srun` and `scontrol` are looked for on the profiles' `PATH` if
  they aren't on the job's. Nothing else is.
- If the scheduler gives no id for a job, submit.sh stops, and prints the command that goes on from
  there. The job may have been queued anyway, so it says to cancel that first.
- Two kits are the same if their scripts and core maps were written the same. So a waiting job also
  fails if its kit is replaced by one for other steps, another account or other setup lines.
- A job checks its kit after its setup lines, and each process does again as it starts.
- submit.sh checks each job's script just before it submits it. If it stops there, the earlier jobs
  stay in the queue, and it prints the command that goes on.
- An empty folder that's given to `--out` is replaced, so it loses its group and any access list. It
  can't be `.` or a link. A run that's killed leaves .partial-tree-of-NAME beside it, until the next.
- An unknown field is refused.
- A placeholder is refused when `steps` isn't given. So is a near miss: a plain name that mentions a
  step, as in `{steps}`, or a placeholder with anything added, as in `{last_step:06d}` or
  `${last_step}`. Braces that hold a quotation mark, as JSON's do, are the program's own.
- A word is also a near miss if its numbers of `{` and `}` differ, and it has a placeholder's name, in
  capitals or not, with either brace directly on just one side, as in `--from={first_step`.
- Names hold only ASCII letters, digits, `.`, `_` and `-`, and start with a letter or a digit. Two
  clusters' names have to differ in more than case.
- To keep the arithmetic exact, counts, GiB and prices go up to a billion, hours and overhead minutes
  to a million, and groups and their cores to 65,535. Hours have up to two decimal places, GiB three
  and prices six. A queue doesn't fit if the run would take 2^63 core-minutes or more.
