# jobkit

Turns a researcher's description of a computation into job scripts for Slurm and PBS clusters. On
each cluster it chooses the cheapest queue that fits, spreads the processes over machines and cores,
divides a long run into chained jobs at its checkpoints, and estimates the charge.

    stet release -o out/jobkit    # builds it
    out/jobkit examples/ocean.json examples/aurora.json examples/boreas.json --out kits

That prints an estimate for each cluster, with each queue's charge or why it doesn't fit. Without
`--out`, nothing is written. With it, the folder has to be new, or an empty one that it can replace,
and gets a kit for each cluster where a queue fits:

| In kits/aurora | What it is |
|-|-|
| submit.sh | Submits the jobs, so that each waits for the one before it to succeed |
| job-1.sh, job-2.sh, … | The job scripts |
| process.sh | Pins one process to its cores with `taskset`, counts them with `nproc`, and runs the command |
| core-map.tsv | Each process's rank, machine, memory groups and cores, all numbered from 0. A part's differs, as below |
| estimate.txt | The estimate |

Copy a kit to a place that all of its cluster's machines can read, and run its submit.sh from the
folder where the command should run. If job 3 fails, `submit.sh 3` submits it and the rest again.
To keep the work that it saved, see [Going on after a job is killed](#going-on-after-a-job-is-killed).

Leave the kit where it is until its jobs have run. If a job's process.sh or core map is missing,
cut short or another kit's, the job fails before the command starts, and says that its kit has changed.
submit.sh refuses a job script in the same way. You may write the same kit again, and edit the command
in process.sh if you keep its `# End of kit` line, but the core map can't be edited. These checks use
`sha256sum`, and submit.sh finds its kit with `readlink -f`, so it can be run through a link.

jobkit exits with 1 if no queue on any cluster fits, 2 for bad input, and 3 if it can't write.

## Describing a computation
See [examples/ocean.json](examples/ocean.json), or the smaller [examples/tides.json](examples/tides.json).
A field with a default can be left out.

| Field | Meaning | Default |
|-|-|-|
| name | The jobs' name | |
| command | The program and its arguments, as a list. No shell expands them | |
| processes | How many processes run | |
| threads_per_process | Each thread gets a core of its own | 1 |
| gib_per_process | The most memory that a process uses | |
| hours | How long the whole run takes, without overhead | |
| steps | How many steps the run has, numbered from 1 | none |
| steps_done | How many of those an earlier run has finished. It has to be below `steps`, and needs `checkpoint_every` if it's above 0 | 0 |
| checkpoint_every | Work is saved after each multiple of this many steps | none, so one job |
| overhead_minutes | What each job spends on starting, restoring and saving | 0 |
| whole_machines | Never take part of a machine, as for a timing run | false |
| clusters | By cluster name, an `account` to charge and `setup` lines of shell | none |

In the command, `{first_step}`, `{last_step}` and `{step_count}` stand for one job's part of the run.
`{restart_step}` is the checkpoint to restore, which is `steps_done` in the first job. With
checkpoints, the command needs either `{last_step}`, or `{step_count}` with `{first_step}` or
`{restart_step}`, so that the program knows where to stop. With neither `{first_step}` nor
`{restart_step}`, the program has to find its own checkpoint.

A `clusters` entry is refused if its name differs only in case from a given cluster's. Any other that
matches no given cluster is ignored, and named in a line on standard error.

## A job's variables
A job reads bash's login profiles, runs the setup lines, and then starts the command. So `module`
works in setup lines, and those can change any variable that isn't read-only. If a profile ends or
replaces its shell, as `exit` or `exec dash` does, the job fails and says so.

- **On Slurm,** the variables that you submit with, `PATH` included, keep their values whatever a
  profile sets, and so do the scheduler's own for the job. Those that only a profile sets arrive too.
- **On PBS, none of the submitting shell's variables are passed on,** as is usual there. Put such
  settings, and the activation of a virtual environment, in setup lines.
- **On either, exported functions and names such as `my.var` may not reach the program.**

## Going on after a job is killed
Say that ocean's job 3, which runs steps 4501 to 6750, is killed at step 6612.

1. Find the last step that the program saved in full. Here that's 6500, in state-6500.nc.
2. Cancel any of the old kit's jobs that are still waiting, so that no step is run twice.
3. Add `"steps_done": 6500` to the computation. `steps` and `hours` still describe the whole run, so
   leave them alone, unless `hours` was too low.
4. Write a kit to a new folder, and run its submit.sh from the same folder as before.

       out/jobkit ocean.json examples/aurora.json --out rest
       rest/aurora/submit.sh

The estimate now says `Steps     6501 to 10000`, and the queue is chosen and charged for just those.
The new kit's jobs are numbered from 1, and its job 1 restores step 6500.

You can move to another cluster in the same way, once you've copied the saved work there. To take a
finished run further, set `steps_done` to its last saved step, and raise both `steps` and `hours`.

**`steps_done` has to be a step that the program saved,** which jobkit can't check. It needn't be a
multiple of `checkpoint_every`, since a program may also save at the end of a run. Jobs still break
only at those multiples.

## Describing a cluster
See [examples/aurora.json](examples/aurora.json). A cluster has a `name`, a `scheduler` (`slurm` or
`pbs`), a `charge_unit`, any `setup` lines of shell for its jobs, its kinds of `machines` by name, and
a list of `queues`.

| A machine's field | Meaning | Default |
|-|-|-|
| count | How many there are of this kind | |
| memory_groups | How many memory groups (NUMA nodes) each has | |
| cores_per_group | The cores in each group | |
| gib_per_group | The memory in each group that jobs may use | |
| core_numbering | `blocks` if the first group has cores 0, 1, 2, …, or `interleaved` if the numbers go round the groups | `blocks` |

| A queue's field | Meaning | Default |
|-|-|-|
| name | The queue or partition | |
| machine | The kind of machine that it runs on | |
| time_limit_hours | The longest job | |
| price_per_core_hour | Charged for every core of a job's machines, or of its part of one | |
| min_machines, max_machines | How many machines a job may have | 1, and all |
| max_jobs | The longest chain | 10,000 |
| directives | More options for the scheduler, such as `--qos=long` | none |
| shared | A run may take part of a machine. `min_machines` can't then be above 1 | false |
| core_multiple | Only in a shared queue: a part's charged cores are rounded up to a multiple of this | 1 |
| max_cores | Only in a shared queue: the most cores that a job may be charged for | none |

A cluster is refused if a directive would override the plan, by setting a job's queue, account,
machines, processes, memory or time, or how it's started, restarted or chained.
[src/directives.stet](src/directives.stet) lists those options. Any other is passed on as it is.

In either kind of description, a `setup` line is refused if it begins with `#SBATCH` or `#PBS` after
any blanks. The scheduler wouldn't read it there, so such options belong in a queue's `directives`.
Leave the prefix out there, since jobkit adds it. A directive that begins with either is refused too.

## Sharing a machine
    out/jobkit examples/tides.json examples/aurora.json

In a shared queue, a run that fits in one machine takes just part of it. It's charged for its threads,
or for its memory's share of the cores if that's more. A larger run takes whole machines, as in any
queue. [NOTES.md](NOTES.md) has the exact rules.

**`shared` needs a scheduler that confines jobs to their cores,** as Slurm's `task/cgroup` plugin and
PBS's cgroups hook can. The scheduler picks a part's cores, so each job finds them as it starts, and
orders them by memory group and then by number. The core map's last column, `job_cores`, gives each
process's places in that order, from 0. Its machine is `0`, and its memory groups are `-`.

A job fails before its setup lines or its command if it has fewer cores than threads. It also fails if
it may run on all of the machine's cores but is charged for fewer, since then none were set aside.
Only the described cores count. So if Slurm counts each hardware thread as a CPU, give the queue a
directive such as `--threads-per-core=1`.

## What's proved, and what's tested
These are proved of every plan. They take the descriptions' numbers to be right, and every step to
last equally long on any machine:
- On whole machines, no core is given to two threads. Every thread gets a core that its machine has,
  in its process's memory groups, which are the fewest that hold that process. Processes only share a
  memory group if it has the cores and the memory for them all.
- In a part, each thread has a place of its own among the job's cores, and the machine has a core for
  each. Turning places into real cores is only tested.
- A run takes a part whenever the queue is shared, one machine has its cores and memory, and it doesn't
  ask for whole machines, and never otherwise. But if one whole machine holds it for the same charge,
  it takes that.
- A part is charged for the fewest cores that cover its threads and its memory's share, and that are a
  multiple of `core_multiple` or else all of the machine's.
- Marking a queue `shared`, and nothing else, never raises a run's charge there or stops it fitting.
- The processes on a machine need no more memory than it has, and it's asked for no more than it has.
  What's asked for is the fullest machine's need, rounded up to whole MiB. It only falls short if
  that would be more than the machine has, and then by under 1 MiB.
- The jobs cover every step after `steps_done` once, in order, and no other. Each but the last ends
  at a checkpoint.
- Each job asks for the fewest whole minutes that cover its steps and overhead, and keeps to the
  queue's limits on time, machines and cores. The chain keeps to its limit on jobs.
- If there's an allowed way to run the computation in a queue, that queue is found to fit, with the
  fewest machines and the fewest jobs. An exact fit in memory counts.
- The chosen plan costs no more than any allowed way to run in any of the cluster's queues, apart from
  a minute a job for rounding.
- A plan's cost is the queue's price, times its cores, times its jobs' time. The cores are all those of
  its whole machines, or those that its part is charged for. The time is the share of `hours` for the
  steps that are left, plus each job's overhead, plus under a minute a job of rounding.
- Of a cluster's queues that fit, none has a plan that costs less than the chosen one, and one is
  chosen if there are any. Choosing always ends, and never crashes.

An "allowed way" keeps to the queue's limits, leaves no machine idle, and asks for whole minutes. On
whole machines, each process also stays inside one memory group, or has several to itself. So **a
script written by hand may cost less**: 3 processes of 20 threads take two machines that each have two
groups of 32 cores, though one has cores enough. Runs of about 2^63 core-minutes or more are left out.

The proofs start once the descriptions have been read, and stop at the plan. These are only tested:
- Reading the descriptions, with the rules for commands, `clusters` entries and `setup` lines, and
  refusing directives that keep their prefix or would override the plan. The options that are refused
  come from a list, so **one that isn't listed, such as a site's own, is passed on unchecked**. What a
  `setup` line does isn't checked either.
- How ties are broken, which cluster is the cheapest, and the reasons that queues don't fit.
- That a `steps_done` of 0 gives the same estimate and kit as leaving it out.
- Turning a plan into scripts, a core map and an estimate. Kits are written for generated
  descriptions, and each job's directives and steps, each row of the core map and the printed charge
  are checked against the description.
- Running the scripts. Kits are submitted to fake schedulers, which pass a job only the variables
  that they're told to, and run with the rank variables of Slurm, Open MPI, MPICH and PMIx, and with
  setup lines that set traps, shell options and variables. The scripts **haven't been tried on a real
  cluster**, and rely on `srun` or `mpiexec` to follow a host file.
- That submit.sh submits only its own kit's jobs, by drawn routes through links, and with job scripts
  swapped or cut short.
- That a job runs only its own command and core map, with its kit replaced, cut short or deleted while
  it waits, during its setup lines, and between the starts of its processes.
- That a job's variables are as described above, with drawn login profiles, and that a profile can't
  make it succeed without running the command.
- That a running process keeps to its cores, with one for each thread, and doesn't start if any is
  missing. That's tried with the real `taskset` and GNU OpenMP, where those are installed, but not
  with cores that a scheduler has reserved. The system decides which thread runs on which of the
  process's cores.
- That a part's job runs only on cores that it was given, in the order above, or fails. That's tried
  with the real `taskset` standing in for the scheduler, on every choice from four cores, and with a
  fake one for larger machines. A job can't tell whether the scheduler gave its cores to another too.
- That kits are written whole or not at all, even after a kill or a power cut, and replace nothing.

These are checked when a job runs: that its core map is unchanged, that process.sh has its kit's last
line, that it was given as many machines as its core map needs, that each process has a rank that's in
the map, and that it can have every core in that rank's row. A part's job also checks that it has
enough cores, and that it doesn't have all of the machine's unless it's charged for them. If a check
fails, so does the job. Nothing checks that a process was started on the right machine, that a part's
cores are its alone, or what was edited in a script by hand.
