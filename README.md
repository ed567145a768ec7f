# jobkit

jobkit writes job scripts for researchers who run computations on Slurm or PBS clusters. The staff
describe each cluster once, and a researcher says what a computation needs. On each cluster, jobkit
then chooses the cheapest queue that fits, spreads the processes over machines and cores, divides a
long run into a chain of jobs at its checkpoints, and estimates the charge.

Its scripts **haven't been tried on a real cluster**, only with fake schedulers.

## Planning a run
Build the program from this folder, with the Stet toolchain:

    stet release -o out/jobkit

Then give it a computation and one or more clusters. This plans a 100-hour ocean model on two:

    $ out/jobkit examples/ocean.json examples/aurora.json examples/boreas.json --out kits
    aurora: queue day, for up to 258.14 EUR
      Machines  4 of kind standard, each with 12 or 13 processes of 4 threads
      Cores     200 in use, of the 256 that are charged for
      Memory    79872 MiB of each machine's 245760
      Time      100h50m in 5 jobs
      Charge    25813.34 core-hours at 0.01 EUR
      Account   geo-42

      debug        no fit  needs 4 machines, and the limit is 2
      day      258.14 EUR  4 machines, 5 jobs
      week     384.64 EUR  4 machines, 1 job
      bigmem  1029.12 EUR  4 machines, 3 jobs
      small        no fit  needs 256 cores, and the limit is 32

    boreas: queue normal, for up to 289.44 EUR
      Machines  5 of kind compute, each with 10 processes of 4 threads
      Cores     200 in use, of the 240 that are charged for
      Memory    61440 MiB of each machine's 189440
      Time      100h30m in 3 jobs
      Charge    24120.00 core-hours at 0.012 EUR
      Account   your default

      short        no fit  needs 2h40m to reach a checkpoint, and the limit is 2h00m
      normal   289.44 EUR  5 machines, 3 jobs
      wide    1405.44 EUR  32 machines, 10 jobs

    The cheapest cluster is aurora.

Each estimate describes the chosen plan, and then gives every queue's charge, or why it doesn't fit.
jobkit exits with 1 if no queue on any cluster fits, 2 for bad input, and 3 if it can't write.

Without `--out`, nothing is written. With it, the folder has to be new, or an empty one that jobkit
can replace. Each cluster where a queue fits gets a folder of files there, which is called a *kit*:

| In kits/aurora | What it is |
|-|-|
| submit.sh | Submits the jobs, so that each waits for the one before it to succeed |
| job-1.sh, job-2.sh, … | The job scripts |
| process.sh | Pins one process to its cores with `taskset`, counts them with `nproc`, and runs the command |
| core-map.tsv | Each process's rank, machine, memory groups and cores, all numbered from 0. It differs for a run that [shares a machine](#sharing-a-machine) |
| estimate.txt | The estimate |

## Running a kit
Copy a kit to a place that all of its cluster's machines can read, and run its submit.sh from the
folder where the command should run. You can also run it through a symbolic link. If job 3 fails,
`submit.sh 3` submits it and the rest again. To keep the work that it saved, see
[Going on after a job is killed](#going-on-after-a-job-is-killed).

**Running submit.sh twice queues two chains,** which run the same steps in the same folder and don't
wait for each other.

Leave the kit where it is until its jobs have run. If a job's process.sh or core map is missing,
cut short or another kit's, the job fails before the command starts, and says that its kit has changed.
submit.sh refuses a job script in the same way. You may write the same kit again, and edit the command
in process.sh if you keep its `# End of kit` line, but the core map can't be edited.

### What a cluster must have installed
A cluster doesn't need jobkit or Stet. A kit's scripts need these:
- Every cluster needs Linux with `/bin/bash`, `/bin/sh`, `awk`, `grep`, `sed` and `taskset`, and the
  GNU core utilities, including `mktemp`, `nproc`, `readlink -f` and `sha256sum`.
- A Slurm cluster needs `sbatch`, `scontrol` and `srun`.
- A PBS cluster needs a `qsub` that takes `-l select`, and an `mpiexec` that takes `-machinefile`. That
  has to give each process its rank as Open MPI, MPICH or PMIx does.
- A shared queue needs a scheduler that confines jobs to their cores, as Slurm's `task/cgroup` plugin
  and PBS's cgroups hook can.

## Describing a computation
See [examples/ocean.json](examples/ocean.json), or the smaller [examples/tides.json](examples/tides.json).
A field with a default can be left out.

| Field | Meaning | Default |
|-|-|-|
| name | The jobs' name | |
| command | The program and its arguments, as a list. No shell expands them | |
| processes | How many processes run | |
| threads_per_process | Each thread gets a core of its own | 1 |
| gib_per_process | The most memory that a process uses | |
| hours | How long the whole run takes, without overhead | |
| steps | How many steps the run has, numbered from 1 | none |
| steps_done | How many of those an earlier run has finished. It has to be below `steps`, and needs `checkpoint_every` if it's above 0 | 0 |
| checkpoint_every | Work is saved after each multiple of this many steps | none, so one job |
| overhead_minutes | What each job spends on starting, restoring and saving | 0 |
| whole_machines | Never take part of a machine, as for a timing run | false |
| clusters | By cluster name, an `account` to charge and `setup` lines of shell | none |

In the command, `{first_step}`, `{last_step}` and `{step_count}` stand for one job's part of the run.
`{restart_step}` is the checkpoint to restore, which is `steps_done` in the first job. With
checkpoints, the command needs either `{last_step}`, or `{step_count}` with `{first_step}` or
`{restart_step}`, so that the program knows where to stop. With neither `{first_step}` nor
`{restart_step}`, the program has to find its own checkpoint.

A `clusters` entry is refused if its name differs only in case from a given cluster's. Any other that
matches no given cluster is ignored, and named in a line on standard error.

## Setup lines and variables
A job reads bash's login profiles, runs the setup lines, and then starts the command. So `module`
works in setup lines, and those can change any variable that isn't read-only. If a profile ends or
replaces its shell, as `exit` or `exec dash` does, the job fails and says so.

- **On Slurm,** the variables that you submit with, `PATH` included, keep their values whatever a
  profile sets, and so do the scheduler's own for the job. Those that only a profile sets arrive too.
- **On PBS, none of the submitting shell's variables are passed on,** as is usual there. Put such
  settings, and the activation of a virtual environment, in setup lines.
- **On either, exported functions and names such as `my.var` may not reach the program.**
- **`OMP_THREAD_LIMIT` is passed on,** so it can hold a process to fewer threads than were planned.
- **Some of the submitting shell's options for Slurm are passed on.** submit.sh clears those that would
  override the plan, but `SBATCH_WCKEY` gets through, even against a directive. So do `SBATCH_GRES` and
  `SBATCH_CLUSTERS` if no directive sets those, and they can add a charge or send the jobs elsewhere.
- **A setup line such as `exit 0` skips the command in a job that succeeds,** so the next job starts.
  A line such as `cd x && y` doesn't stop the job if its first half fails.

## Going on after a job is killed
Say that ocean's job 3, which runs steps 4501 to 6750, is killed at step 6612.

1. Find the last step that the program saved in full. Here that's 6500, in state-6500.nc.
2. Cancel any of the old kit's jobs that are still waiting, so that no step is run twice.
3. Add `"steps_done": 6500` to the computation. `steps` and `hours` still describe the whole run, so
   leave them alone, unless `hours` was too low.
4. Write a kit to a new folder, and run its submit.sh from the same folder as before.

[examples/ocean-rest.json](examples/ocean-rest.json) is the computation after step 3:

    $ out/jobkit examples/ocean-rest.json examples/aurora.json --out rest
    aurora: queue day, for up to 90.46 EUR
      Machines  4 of kind standard, each with 12 or 13 processes of 4 threads
      Cores     200 in use, of the 256 that are charged for
      Memory    79872 MiB of each machine's 245760
      Steps     6501 to 10000
      Time      35h20m in 2 jobs
      Charge    9045.34 core-hours at 0.01 EUR
      Account   geo-42

      debug       no fit  needs 4 machines, and the limit is 2
      day      90.46 EUR  4 machines, 2 jobs
      week    135.04 EUR  4 machines, 1 job
      bigmem  360.11 EUR  4 machines, 1 job
      small       no fit  needs 256 cores, and the limit is 32

The queue is chosen and charged for just the steps that are left, and rest/aurora/submit.sh submits them.
The new kit's jobs are numbered from 1, and its job 1 restores step 6500.

You can move to another cluster in the same way, once you've copied the saved work there. To take a
finished run further, set `steps_done` to its last saved step, and raise both `steps` and `hours`.

**`steps_done` has to be a step that the program saved,** which jobkit can't check. It needn't be a
multiple of `checkpoint_every`, since a program may also save at the end of a run. Jobs still break
only at those multiples.

## Describing a cluster
See [examples/aurora.json](examples/aurora.json). A cluster has a `name`, a `scheduler` (`slurm` or
`pbs`), a `charge_unit`, any `setup` lines of shell for its jobs, its kinds of `machines` by name, and
a list of `queues`.

| A machine's field | Meaning | Default |
|-|-|-|
| count | How many there are of this kind | |
| memory_groups | How many memory groups (NUMA nodes) each has | |
| cores_per_group | The cores in each group | |
| gib_per_group | The memory in each group that jobs may use | |
| core_numbering | `blocks` if the first group has cores 0, 1, 2, …, or `interleaved` if the numbers go round the groups | `blocks` |

| A queue's field | Meaning | Default |
|-|-|-|
| name | The queue or partition | |
| machine | The kind of machine that it runs on | |
| time_limit_hours | The longest job | |
| price_per_core_hour | Charged for every core of a job's machines, or of its part of one | |
| min_machines, max_machines | How many machines a job may have | 1, and all |
| max_jobs | The longest chain | 10,000 |
| directives | More options for the scheduler, such as `--qos=long` | none |
| shared | A run may take part of a machine. `min_machines` can't then be above 1 | false |
| core_multiple | Only in a shared queue: a part's charged cores are rounded up to a multiple of this | 1 |
| max_cores | Only in a shared queue: the most cores that a job may be charged for | none |

A cluster is refused if a directive would override the plan, by setting a job's queue, account,
machines, processes, memory or time, or how it's started, restarted or chained.
[src/directives.stet](src/directives.stet) lists those options. Any other is passed on as it is, so
one such as `--gres=gpu:4` can add a charge that isn't estimated.

In either kind of description, a `setup` line is refused if it begins with `#SBATCH` or `#PBS` after
any blanks. The scheduler wouldn't read it there, so such options belong in a queue's `directives`.
Leave the prefix out there, since jobkit adds it. A directive that begins with either is refused too.

## Sharing a machine
In a shared queue, a run that fits in one machine takes just *part* of it. It's charged for a core for
each thread, or for the same fraction of the cores as it takes of the memory, if that's more. A larger
run takes whole machines, as in any queue.

    $ out/jobkit examples/tides.json examples/aurora.json
    aurora: queue small, for up to 1.44 EUR
      Machines  part of 1 of kind standard, with 2 processes of 4 threads
      Cores     8 in use, of the 12 that are charged for, because of memory
      Memory    40960 MiB of each machine's 245760
      Time      10h00m in 1 job
      Charge    120.00 core-hours at 0.012 EUR
      Account   your default

      debug      no fit  needs 10h00m with no checkpoints, and the limit is 0h30m
      day      6.40 EUR  1 machine, 1 job
      week     9.60 EUR  1 machine, 1 job
      bigmem  25.60 EUR  1 machine, 1 job
      small    1.44 EUR  part of 1 machine, 1 job

The scheduler picks a part's cores, so each job finds them as it starts, and orders them by memory
group and then by number. The core map's last column, `job_cores`, gives each process's places in that
order, from 0. Its machine is `0`, and its memory groups are `-`.

A job fails before its setup lines or its command if it has fewer cores than threads. It also fails if
it may run on every described core but is charged for fewer, since then none were set aside for it.
**That's the only case in which an unconfined part is caught.** In any other it runs, and may collide
with other jobs.

Only the described cores count. So if Slurm counts each hardware thread as a CPU, give the queue a
directive such as `--threads-per-core=1`.

## What's proved, and what's tested
### Proved
These rules are proved of every plan. The proofs take the descriptions' numbers to be right, and every
step to last equally long on any machine. After each rule are the proofs or claims behind it. Those
with no module's name are in [src/plans/guarantees.stet](src/plans/guarantees.stet).

- On whole machines, no core is given to two threads. Every thread gets a core that its machine has,
  in its process's memory groups, which are the fewest that hold that process. Processes only share a
  memory group if it has the cores and the memory for them all. (`the_machines_are_as_described`, and
  in `placements`, `no_core_is_given_twice`, `a_process_keeps_to_its_groups`, `Placement.groups_of`
  and `no_memory_group_is_overfull`)
- In a part, each thread has a place of its own among the job's cores, and the machine has a core for
  each. Turning places into real cores is only tested. (`parts.no_place_is_given_twice`,
  `the_part_is_as_described`)
- A run takes a part whenever the queue is shared, one machine has its cores and memory, and it doesn't
  ask for whole machines, and never otherwise. But if one whole machine holds it for the same charge,
  it takes that. (`plans.consider`)
- A part is charged for the fewest cores that cover its threads and its fraction of the memory, and
  that are a multiple of `core_multiple` or else all of the machine's. (`parts.Part.charged_cores`)
- Marking a queue `shared`, and nothing else, never raises a run's charge there or stops it fitting.
  (`sharing_a_queue_never_costs_more`)
- The processes on a machine need no more memory than it has, and it's asked for no more than it has.
  What's asked for is the fullest machine's need, rounded up to whole MiB. It only falls short if
  that would be more than the machine has, and then by under 1 MiB. (`the_machines_are_as_described`,
  `the_part_is_as_described`, and in `allocations`, `Allocation.mib_per_machine` and
  `no_machine_runs_out_of_memory`)
- The jobs cover every step after `steps_done` once, in order, and no other. Each but the last ends
  at a checkpoint. (`the_jobs_are_as_described`, `chains.each_job_starts_where_the_last_one_stopped`,
  `chains.no_step_is_done_twice`)
- Each job asks for the fewest whole minutes that cover its steps and overhead, and keeps to the
  queue's limits on time, machines and cores. The chain keeps to its limit on jobs.
  (`chains.Chain.job`, `plans.Plan`)
- If there's an allowed way to run the computation in a queue, that queue is found to fit, with the
  fewest machines and the fewest jobs. An exact fit in memory counts.
  (`no_queue_that_fits_is_turned_down`, `no_part_is_cheaper`)
- The chosen plan costs no more than any allowed way to run in any of the cluster's queues, apart from
  a minute a job for rounding. (`no_way_to_run_is_cheaper`, `no_part_is_cheaper`)
- A plan's cost is the queue's price, times its cores, times its jobs' time. The cores are all those of
  its whole machines, or those that its part is charged for. The time is the fraction of `hours` for
  the steps that are left, plus each job's overhead, plus under a minute a job of rounding.
  (`plans.Plan.cost`, `only_the_steps_left_are_paid_for`)
- Of a cluster's queues that fit, none has a plan that costs less than the chosen one, and one is
  chosen if there are any. Choosing always ends, and never crashes. (`plans.cheapest`)

An "allowed way" keeps to the queue's limits, leaves no machine idle, and asks for whole minutes. On
whole machines, each process also stays inside one memory group, or has several to itself. So **a
script written by hand may cost less**: 3 processes of 20 threads take two machines that each have two
groups of 32 cores, though one has cores enough. Runs of about 2^63 core-minutes or more are left out.

### Only tested
The proofs start once the descriptions have been read, and stop at the plan. The tests in
src/end_to_end run the command on a simulated machine, with a file for each subject.

- Descriptions are read and refused as this page says. The directives that are refused come from a
  list, so **one that isn't listed, such as a site's own, is passed on unchecked**. What a `setup`
  line does isn't checked either.
- Ties are broken, the cheapest cluster is named, and the reasons that queues don't fit are given, as
  [NOTES.md](NOTES.md) says. A `steps_done` of 0 gives the same estimate and kit as leaving it out.
- The scripts, the core map and the estimate match the plan. Kits are written for generated
  descriptions, and each job's directives and steps, each row of the core map and the printed charge
  are checked against the description.
- Kits are written whole or not at all, even after a kill or a power cut, and replace nothing.

The scripts in test/ run real kits with fake schedulers, which pass a job only the variables that
they're told to. On a real cluster, a kit relies on `srun` or `mpiexec` to follow a host file.

| Script | What it tests |
|-|-|
| chains.py | A chain's jobs wait for each other and run each step once, and each process gets its cores and its command. |
| launching.py | A process finds its rank under Open MPI, MPICH and PMIx, and a job fails if a process does. |
| submitting.py | submit.sh can go on after a refused job, and clears the variables that would override the plan. |
| own_kit.py | submit.sh submits only its own kit's jobs, when it's reached through links, or job scripts are swapped or cut short. |
| changed_kits.py | A job runs only its own command and core map, if its kit is replaced, cut short or deleted before a process starts. |
| setup_lines.py | A job runs the same after setup lines that set traps and shell options. |
| variables.py | The scripts' own variables never replace the researcher's. |
| profiles.py | A job's variables are as described above under generated login profiles, and no profile makes it succeed without running the command. |
| threads.py | A process keeps to its cores, with one for each thread, and doesn't start if any is missing. The system decides which thread runs on which. |
| parts.py | A part's job runs only on cores that it was given, in the order above, or fails. This uses a fake `taskset`, for large machines. |
| shared_cores.py | The same holds with the real `taskset` standing in for the scheduler, on every choice from four cores. |
| estimate.sh, readme.py | The examples print what's expected, and what this page shows. |
| large.sh | A kit can be written for a million processes and 10,000 jobs. |

threads.py and shared_cores.py are skipped without `taskset` and four cores, and threads.py also needs
GNU OpenMP. Neither tries cores that a real scheduler has reserved.

### Checked when a job runs
A job checks that its core map is unchanged, that process.sh has its kit's last line, that it was
given as many machines as its core map needs, that each process has a rank that's in the map, and that
it can have every core in that rank's row. A part's job also checks its cores, as described above. If
a check fails, so does the job. Nothing checks that a process was started on the right machine, that a
part's cores are its alone, or what was edited in a script by hand.

## Changing jobkit
`stet prove --thorough` checks the proofs, and `stet test --thorough --scripts` runs all of the tests.
[NOTES.md](NOTES.md) has the rules that must always hold, and the smaller ones that this page leaves out.

In src/, main.stet is the command. It has inputs.stet read the descriptions, plans.stet choose a queue,
estimates.stet explain the choice, and kits.stet save the kits. A plan's machines come from
allocator.stet, and its jobs from chains.stet. scripts.stet puts the scripts together from the pieces
in shell.stet. Any change to their text, even a comment, gives kits new ids, which fails the waiting
jobs of a kit that's written again.
