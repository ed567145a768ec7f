# Reviews

## 2027-01-08, at 3f35940
Scripts were run with the fake schedulers in fixtures/fakes and the real `taskset`, not on a cluster.

Tried, with nothing wrong found:
- 3,600 random computations and clusters against a separate model in exact fractions, with
  `steps_done`, shared queues and ties. Every queue's charge and every choice agreed. So did the jobs,
  memory and core maps of all 2,513 kits.
- The edges of `steps_done`, up to 2^63 - 1 steps. Repeated keys, and JSON that's cut short, doubled
  or piped in. Odd words in a command, odd setup lines, and 44 directives.
- `--out` on links and used folders, from two runs at once, and after a kill.
- 2 million processes in 8,404 jobs, 20,000 queues, and a command of 100,000 words: each under 1 s.

### Bugs
**1. From a linked folder, `../kits/aurora/submit.sh` submits another kit's jobs, or none.** A link
from home to a run folder on scratch is usual on a cluster. In an empty folder, with the examples'
files, and with rest.json as ocean.json plus `"steps_done": 6500`:

    mkdir -p home scratch/run && ln -s ../scratch/run home/run
    jobkit ocean.json aurora.json --out home/kits       # an earlier kit
    jobkit rest.json aurora.json --out scratch/kits
    cd home/run
    grep Steps ../kits/aurora/estimate.txt              # Steps     6501 to 10000
    ../kits/aurora/submit.sh

- Right: it submits the two jobs beside it, in scratch/kits, for steps 6501 to 10000. README.md says
  to run a kit's submit.sh from the command's folder, and NOTES.md's rules 4, 7 and 11 rule out any
  other jobs.
- Seen: it prints `job 1 of 2 is 101` and `job 2 of 2 is 102`, and exits with 0. But it submitted
  job-1.sh and job-2.sh of home/kits, for **steps 1 to 4500**. So the researcher pays for finished
  steps again, in the folder that has their checkpoints, and the rest is never run. A PBS kit does the
  same, and `sh` may be dash or bash.
- With no home/kits, which is likelier, it stops with `can't cd to ../kits/aurora` and submits nothing.

**2. Some of the researcher's variables don't reach the program.** NOTES.md says that it gets them
unchanged, except for `jobkit_` ones and those that would change the plan. Nothing is said of these:
- On PBS, none from the submitting shell arrives. Take the command `["sh", "-c", "echo
  ${DATA_DIR-unset}"]`, and run `DATA_DIR=/data submit.sh`. By NOTES.md it prints `/data`, as Slurm's
  kit does. PBS's prints `unset`, so the same computation can run with other settings on another
  cluster. A comment in test/run_kits.py expects this, so it may be NOTES.md that's wrong.
- Where `sh` is dash, exported functions and names such as `my.var` are lost. With the setup lines
  `f() { echo hi; }` and `export -f f`, the command `["bash", "-c", "f"]` should print `hi`. It fails
  with `f: command not found`.

### For the owner to decide
Each of these was seen. Most are gaps that README.md or NOTES.md names.
- **A kit that's deleted and written again at the same path changes the jobs that still wait.** An old
  job for steps 1 to 100 ran the new kit's command on those steps, and succeeded. Should a job check
  that the kit is its own?
- **A launcher that doesn't follow the host file puts two threads on a core.** With 8 processes dealt
  in turn to two machines of 4 cores, each machine used two cores twice, and the job succeeded. Should
  a process check which machine it's on?
- **A part that isn't confined is only caught if it has every described core.** A job that was charged
  for 1 core of 4 ran when it was allowed 3. So did an unconfined one on 4 cores described as 8.
- **Running submit.sh twice queues two chains** that don't wait for each other, for the same steps in
  the same folder.
- **A `steps_done` between checkpoints gets no warning.** With 35 and `checkpoint_every` 10, job 1
  restores step 35. Someone who copies the last step from a killed job's log will only find out after
  the wait in the queue. This is NOTES.md's open question.
- **A setup line can fail, or skip the command, in a job that succeeds.** After `cd /nope && true`, the
  command runs in the wrong folder. After `exit 0`, or a `cat <<EOF` with no end, it doesn't run at
  all, and the next job would start.
- **`OMP_THREAD_LIMIT=1` is passed on** to a process that's planned and timed for more threads.
- **`--gres=gpu:4` leaves the estimate unchanged,** though that says "for up to".
- **Keeping processes inside memory groups can double a charge.** On aurora, 3 processes of 20 threads
  take two machines of 64 cores. The owner has settled this rule, and README.md now gives the example.
- **`--out "$PWD"` replaces an empty current folder,** though `--out .` is refused. The shell is left
  in the deleted one, where `ls` shows no kit.

## 2027-01-08, a second look, at 694da9f
The code hasn't changed, so the two bugs above are still open. Scripts were again run with the fake
schedulers and the real `taskset`. But this time each job was started by its `#!` line, as Slurm does.
The tests start jobs with `bash job-1.sh`, which skips that line.

Tried, with nothing wrong found:
- 30 random chains, whole and shared, on both schedulers, with a program that really saves and restores.
  Each was then taken further with `steps_done`. Every process ran every step once, in order.
- `--out` with faults injected by `strace`: a quota error at each write, sync, close and new folder,
  and a system with no locks, `renameat2` or `openat2`. The kit was always whole or absent, and whole
  if jobkit exited with 0.
- `--out` in a group's setgid folder, in a private one and inside another kit, and odd cluster names.
- About 50 ways to write a value, such as `1e6`, `"1"` and `null`, and files with a BOM or in UTF-16.
- Line breaks, control characters and shell syntax beside placeholders, and 16 more kinds of setup.

### Bugs
**1. On Slurm, a job can replace the researcher's `PATH`, and run another program than theirs.** It's
usual to activate a Python environment and then submit. On Debian, with this as py.json:

    {"name": "py", "processes": 1, "gib_per_process": 1, "hours": 1,
     "command": ["python3", "-c", "import sys; print(sys.prefix)"]}

    jobkit py.json aurora.json --out kits
    python3 -m venv --without-pip venv && . venv/bin/activate
    kits/aurora/submit.sh

To stand in for Slurm, add the fake `srun` and `scontrol`, and a `module` that does nothing, to the end
of `PATH` in a scratch home's .bash_profile. Then, in the same shell and with that as `HOME`:

    export JOBKIT_DIR=$PWD/kits/aurora SLURM_SUBMIT_DIR=$PWD SLURM_JOB_NODELIST=n0
    kits/aurora/job-1.sh

- Right: it prints the path of venv. NOTES.md says that the program gets the researcher's variables
  unchanged, and `PATH` isn't among its exceptions. `bash kits/aurora/job-1.sh` does print that.
- Seen: it prints `/usr` and exits with 0, with no warning. The system's Python ran, so a real run would
  use other versions of its packages, or fail after its wait in the queue. `VIRTUAL_ENV` still names
  venv, so a log of it would mislead.
- Any variable that a login profile sets goes the same way. With `export DATA_DIR=/default` in
  .bash_profile, `DATA_DIR=/mine submit.sh` gives the program `/default`.
- With `exec dash` in .bash_profile, as someone might write to change shells, the job runs nothing,
  prints nothing and exits with 0. So the next job would start.

This isn't the first review's bug 2, which is about PBS and dash. Neither README.md nor NOTES.md says
that a job reads the login profiles.

### For the owner to decide
Each of these was seen in a kit or a run. What a real scheduler would then do wasn't tried.
- **A directive that keeps its prefix is accepted.** A setup line `#SBATCH --qos=long` is refused, with
  the advice that it belongs in `directives`. Moved there as it is, it gives `#SBATCH #SBATCH --qos=long`,
  which Slurm should take for a comment. `#PBS` is doubled too. Should the prefix be refused or dropped?
- **A placeholder with no closing brace is passed on.** `["p", "--from={first_step", "--to={last_step}"]`
  gets a kit with no warning, whose jobs all have the same literal `--from`. Other near misses are refused.
- **A misspelled `clusters` entry still gets a kit,** with one line on standard error and exit code 0.
  With `auora` for `aurora`, it has none of that entry's setup lines, and charges the default account.
- **Only some of a queue's directives outrank the shell's variables.** With `--wckey=a` or
  `--signal=USR1@60`, sbatch still gets `SBATCH_WCKEY` and `SBATCH_SIGNAL`. NOTES.md's "`SBATCH_QOS` and
  the like" reads as if they'd be cleared. And if no directive sets those options, `SBATCH_GRES` and
  `SBATCH_CLUSTERS` get through, though they could add a charge or send the job to another cluster.
- **A part that's charged for every core, but asks for fewer, may run unconfined.** 3 processes of
  2.5 GiB, on 4 cores in two groups of 4 GiB, ask for 3 cores and don't ask for the machine. With nothing
  confining them, they took cores 0 to 2, though the scheduler may have given one of those to another job.
- **A job succeeds if process.sh is empty,** as it could be after a copy to the cluster that ran out of
  quota. Nothing runs, and the next job would start.
