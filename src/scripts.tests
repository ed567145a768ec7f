import ./clusters { Queue }
import ./plans
import ./samples { aurora, boreas, ocean }
import ./values { Line }

fn job_script(computation: Computation, cluster: Cluster, number: Int) -> Text {
  job(computation, cluster, plans.cheapest(computation, cluster) else panic("it fits"), number)
}

const slurm_job: Str = embed "../fixtures/expected/slurm-job.txt"
const pbs_job: Str = embed "../fixtures/expected/pbs-job.txt"

test "a Slurm job" { expect job_script(ocean(), aurora(), 2) == slurm_job }
test "a PBS job" { expect job_script(ocean(), boreas(), 3) == pbs_job }

test "PBS is told which machines have an extra process" {
  expect job_script(Computation { ..ocean(), processes: 23 }, boreas(), 1)
    .contains("select=1:ncpus=48:mpiprocs=12:ompthreads=4:mem=73728mb+1:ncpus=48:mpiprocs=11:")
}

test "a queue's own directives are added, and a long time is in hours" {
  script = job_script(Computation { ..ocean(), checkpoint_every: none }, aurora(), 1)
  expect script.contains("\n#SBATCH --qos=long\n")
  expect script.contains("\n#SBATCH --time=100:10:00\n")
}

test "the shell's default account is only overruled if the computation names one" {
  plan = plans.cheapest(ocean(), aurora()) else panic("it fits")
  expect submit(ocean(), aurora(), plan).contains("SBATCH_ACCOUNT")
  no_account = Computation { ..ocean(), clusters: Map() }
  expect not submit(no_account, aurora(), plan).contains("SBATCH_ACCOUNT")
}

test "a process ends by running the command on its cores" {
  expect process(ocean(), aurora()).lines().last()
    == `exec taskset -c "$jobkit_cores" ./ocean '--restore=state-'"$jobkit_restart_step".nc --stop-after "$jobkit_last_step"`
}

// The variables that submit.sh clears, for a queue with these directives.
fn cleared_for(directives: List<Line>) -> Set<Text> {
  cluster = Cluster { ..aurora(), queues: [Queue { ..aurora().queues[1], directives }] }
  script = submit(ocean(), cluster, plans.cheapest(ocean(), cluster) else panic("it fits"))
  lines = script.lines().filter(line => line.starts_with("unset "))
  Set.of(lines.flat_map(line => line.words().map(name => Text(name))))
}

test "a queue's directives outrank the shell's variables for them, and no others" {
  (option, variables) = each(
    ("--qos", "SBATCH_QOS"),
    ("-q", "SBATCH_QOS"),
    ("--constraint", "SBATCH_CONSTRAINT"),
    ("--constr", "SBATCH_CONSTRAINT"),
    ("-HC", "SBATCH_CONSTRAINT"),
    ("--reservation", "SBATCH_RESERVATION"),
    ("--clusters", "SBATCH_CLUSTERS SLURM_CLUSTERS"),
    ("-M", "SBATCH_CLUSTERS SLURM_CLUSTERS"),
    ("--gres", "SBATCH_GRES"),
    ("--gres-flags", "SBATCH_GRES_FLAGS"),
    ("--gpus", "SBATCH_GPUS"),
    ("-G", "SBATCH_GPUS"),
    ("--gpus-per-node", "SBATCH_GPUS_PER_NODE"),
    ("--gpus-per-task", "SBATCH_GPUS_PER_TASK"),
    ("--hint", "SBATCH_HINT SLURM_HINT"),
    ("--threads-per-core", "SBATCH_THREADS_PER_CORE"),
    ("--mem-bind", "SBATCH_MEM_BIND"),
    ("--mail-type", ""),
  )
  attached = if option.starts_with("--") { "{option}=x" } else { "{option}x" }
  directive = each("{option} x", attached, "--nice=1 '{attached}'")
  expect cleared_for(["--hold", directive])
    == cleared_for([]).union(Set.of(variables.words().map(name => Text(name))))
}
