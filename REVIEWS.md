# Reviews

## 2027-01-08, at 3f35940
Scripts were run with the fake schedulers in fixtures/fakes and the real `taskset`, not on a cluster.

Tried, with nothing wrong found:
- 3,600 random computations and clusters against a separate model in exact fractions, with
  `steps_done`, shared queues and ties. Every queue's charge and every choice agreed. So did the jobs,
  memory and core maps of all 2,513 kits.
- The edges of `steps_done`, up to 2^63 - 1 steps. Repeated keys, and JSON that's cut short, doubled
  or piped in. Odd words in a command, odd setup lines, and 44 directives.
- `--out` on links and used folders, from two runs at once, and after a kill.
- 2 million processes in 8,404 jobs, 20,000 queues, and a command of 100,000 words: each under 1 s.

### Bugs
**1. From a linked folder, `../kits/aurora/submit.sh` submits another kit's jobs, or none.** A link
from home to a run folder on scratch is usual on a cluster. In an empty folder, with the examples'
files, and with rest.json as ocean.json plus `"steps_done": 6500`:

    mkdir -p home scratch/run && ln -s ../scratch/run home/run
    jobkit ocean.json aurora.json --out home/kits       # an earlier kit
    jobkit rest.json aurora.json --out scratch/kits
    cd home/run
    grep Steps ../kits/aurora/estimate.txt              # Steps     6501 to 10000
    ../kits/aurora/submit.sh

- Right: it submits the two jobs beside it, in scratch/kits, for steps 6501 to 10000. README.md says
  to run a kit's submit.sh from the command's folder, and NOTES.md's rules 4, 7 and 11 rule out any
  other jobs.
- Seen: it prints `job 1 of 2 is 101` and `job 2 of 2 is 102`, and exits with 0. But it submitted
  job-1.sh and job-2.sh of home/kits, for **steps 1 to 4500**. So the researcher pays for finished
  steps again, in the folder that has their checkpoints, and the rest is never run. A PBS kit does the
  same, and `sh` may be dash or bash.
- With no home/kits, which is likelier, it stops with `can't cd to ../kits/aurora` and submits nothing.

**2. Some of the researcher's variables don't reach the program.** NOTES.md says that it gets them
unchanged, except for `jobkit_` ones and those that would change the plan. Nothing is said of these:
- On PBS, none from the submitting shell arrives. Take the command `["sh", "-c", "echo
  ${DATA_DIR-unset}"]`, and run `DATA_DIR=/data submit.sh`. By NOTES.md it prints `/data`, as Slurm's
  kit does. PBS's prints `unset`, so the same computation can run with other settings on another
  cluster. A comment in test/run_kits.py expects this, so it may be NOTES.md that's wrong.
- Where `sh` is dash, exported functions and names such as `my.var` are lost. With the setup lines
  `f() { echo hi; }` and `export -f f`, the command `["bash", "-c", "f"]` should print `hi`. It fails
  with `f: command not found`.

### For the owner to decide
Each of these was seen. Most are gaps that README.md or NOTES.md names.
- **A kit that's deleted and written again at the same path changes the jobs that still wait.** An old
  job for steps 1 to 100 ran the new kit's command on those steps, and succeeded. Should a job check
  that the kit is its own?
- **A launcher that doesn't follow the host file puts two threads on a core.** With 8 processes dealt
  in turn to two machines of 4 cores, each machine used two cores twice, and the job succeeded. Should
  a process check which machine it's on?
- **A part that isn't confined is only caught if it has every described core.** A job that was charged
  for 1 core of 4 ran when it was allowed 3. So did an unconfined one on 4 cores described as 8.
- **Running submit.sh twice queues two chains** that don't wait for each other, for the same steps in
  the same folder.
- **A `steps_done` between checkpoints gets no warning.** With 35 and `checkpoint_every` 10, job 1
  restores step 35. Someone who copies the last step from a killed job's log will only find out after
  the wait in the queue. This is NOTES.md's open question.
- **A setup line can fail, or skip the command, in a job that succeeds.** After `cd /nope && true`, the
  command runs in the wrong folder. After `exit 0`, or a `cat <<EOF` with no end, it doesn't run at
  all, and the next job would start.
- **`OMP_THREAD_LIMIT=1` is passed on** to a process that's planned and timed for more threads.
- **`--gres=gpu:4` leaves the estimate unchanged,** though that says "for up to".
- **Keeping processes inside memory groups can double a charge.** On aurora, 3 processes of 20 threads
  take two machines of 64 cores. The owner has settled this rule, and README.md now gives the example.
- **`--out "$PWD"` replaces an empty current folder,** though `--out .` is refused. The shell is left
  in the deleted one, where `ls` shows no kit.
