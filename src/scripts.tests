import ./plans
import ./samples { aurora, boreas, ocean }

fn job_script(computation: Computation, cluster: Cluster, number: Int) -> Text {
  job(computation, cluster, plans.cheapest(computation, cluster) else panic("it fits"), number)
}

const slurm_job: Str = embed "../fixtures/expected/slurm-job.txt"
const pbs_job: Str = embed "../fixtures/expected/pbs-job.txt"

test "a Slurm job" { expect job_script(ocean(), aurora(), 2) == slurm_job }
test "a PBS job" { expect job_script(ocean(), boreas(), 3) == pbs_job }

test "PBS is told which machines have an extra process" {
  expect job_script(Computation { ..ocean(), processes: 23 }, boreas(), 1)
    .contains("select=1:ncpus=48:mpiprocs=12:ompthreads=4:mem=73728mb+1:ncpus=48:mpiprocs=11:")
}

test "a queue's own directives are added, and a long time is in hours" {
  script = job_script(Computation { ..ocean(), checkpoint_every: none }, aurora(), 1)
  expect script.contains("\n#SBATCH --qos=long\n")
  expect script.contains("\n#SBATCH --time=100:10:00\n")
}

test "the shell's default account is only overruled if the computation names one" {
  plan = plans.cheapest(ocean(), aurora()) else panic("it fits")
  expect submit(ocean(), aurora(), plan).contains("SBATCH_ACCOUNT")
  no_account = Computation { ..ocean(), clusters: Map() }
  expect not submit(no_account, aurora(), plan).contains("SBATCH_ACCOUNT")
}

test "a process ends by running the command on its cores" {
  expect process(ocean(), aurora()).lines().last()
    == `exec taskset -c "$jobkit_cores" ./ocean '--restore=state-'"$jobkit_restart_step".nc --stop-after "$jobkit_last_step"`
}
