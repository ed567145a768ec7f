import json
import ./clusters { Queue }
import ./directives
import ./plans
import ./samples { aurora, aurora_json, boreas, ocean, ocean_json }
import ./values { Line }

const some_seal = Seal { kit: "KIT", core_map: "SUM" }

fn job_script(computation: Computation, cluster: Cluster, number: Int) -> Text {
  plan = plans.cheapest(computation, cluster) else panic("it fits")
  job(computation, cluster, plan, some_seal, number)
}

const slurm_job: Str = embed "../fixtures/expected/slurm-job.txt"
const pbs_job: Str = embed "../fixtures/expected/pbs-job.txt"

test "a Slurm job" { expect job_script(ocean(), aurora(), 2) == slurm_job }
test "a PBS job" { expect job_script(ocean(), boreas(), 3) == pbs_job }

test "PBS is told which machines have an extra process" {
  expect job_script(Computation { ..ocean(), processes: 23 }, boreas(), 1)
    .contains("select=1:ncpus=48:mpiprocs=12:ompthreads=4:mem=73728mb+1:ncpus=48:mpiprocs=11:")
}

test "a queue's own directives are added, and a long time is in hours" {
  script = job_script(Computation { ..ocean(), checkpoint_every: none }, aurora(), 1)
  expect script.contains("\n#SBATCH --qos=long\n")
  expect script.contains("\n#SBATCH --time=100:10:00\n")
}

// Returns the example's first job with one more setup line, or none if that line is refused.
fn job_with_setup(line: Str, is_from_staff: Bool) -> Text? {
  setup = `"setup": [`
  added = "{setup}{json.encode(Text(line))}, "
  computation = if is_from_staff { Text(ocean_json) } else { ocean_json.replace(setup, added) }
  cluster = if is_from_staff { aurora_json.replace(setup, added) } else { Text(aurora_json) }
  job_script(
    try json.try_decode<Computation>(computation),
    try json.try_decode<Cluster>(cluster),
    1,
  )
}

test "a setup line reaches the job, unless it's a directive that the scheduler wouldn't read" (
  indent_is_tab: List<Bool>,
  rest: Line,
  is_from_staff: Bool,
) {
  (start, is_directive) = each(
    ("#SBATCH", true),
    ("#PBS", true),
    ("# SBATCH", false),
    ("##SBATCH", false),
    ("#sbatch", false),
    ("# was #PBS", false),
    ("echo #SBATCH", false),
  )

  line = indent_is_tab.map(is_tab => if is_tab { "\t" } else { " " }).join("") + start + rest
  match job_with_setup(line, is_from_staff) {
    some(script) => expect not is_directive and script.contains("\n{line}\n")
    none => expect is_directive
  }
}

test "the shell's default account is only overruled if the computation names one" {
  plan = plans.cheapest(ocean(), aurora()) else panic("it fits")
  expect submit(ocean(), aurora(), plan, some_seal).contains("SBATCH_ACCOUNT")
  no_account = Computation { ..ocean(), clusters: Map() }
  expect not submit(no_account, aurora(), plan, some_seal).contains("SBATCH_ACCOUNT")
}

// sbatch takes these variables for their options, so keeping out just one of a pair is no use.
test "what would override the plan is kept out both as a directive and as a variable" {
  (option, variable) = each(
    ("--partition", "SBATCH_PARTITION"),
    ("--account", "SBATCH_ACCOUNT"),
    ("--time", "SBATCH_TIMELIMIT"),
    ("--mem", "SBATCH_MEM_PER_NODE"),
    ("--mem-per-cpu", "SBATCH_MEM_PER_CPU"),
    ("--mem-per-gpu", "SBATCH_MEM_PER_GPU"),
    ("--cpus-per-gpu", "SBATCH_CPUS_PER_GPU"),
    ("--tres-per-task", "SBATCH_TRES_PER_TASK"),
    ("--core-spec", "SBATCH_CORE_SPEC"),
    ("--thread-spec", "SBATCH_THREAD_SPEC"),
    ("--overcommit", "SBATCH_OVERCOMMIT"),
    ("--distribution", "SBATCH_DISTRIBUTION"),
  )

  expect directives.first_override(:slurm, each("{option}=x", "--qos=long '{option}' x")) == option
  expect cleared_for([]).has(variable)
}

test "a process ends by running the command on its cores" {
  plan = plans.cheapest(ocean(), aurora()) else panic("it fits")
  expect process(ocean(), aurora(), plan, some_seal)
      .lines()
      .last_where(line => not line.starts_with("#"))
    == `exec taskset -c "$jobkit_cores" ./ocean '--restore=state-'"$jobkit_restart_step".nc --stop-after "$jobkit_last_step"`
}

// The variables that submit.sh clears, for a queue with these directives.
fn cleared_for(directives: List<Line>) -> Set<Text> {
  cluster = Cluster { ..aurora(), queues: [Queue { ..aurora().queues[1], directives }] }
  plan = plans.cheapest(ocean(), cluster) else panic("it fits")
  script = submit(ocean(), cluster, plan, some_seal)
  lines = script.lines().filter(line => line.starts_with("unset "))
  Set.of(lines.flat_map(line => line.words().map(name => Text(name))))
}

test "a queue's directives outrank the shell's variables for them, and no others" {
  (option, variables) = each(
    ("--qos", "SBATCH_QOS"),
    ("-q", "SBATCH_QOS"),
    ("--constraint", "SBATCH_CONSTRAINT"),
    ("--constr", "SBATCH_CONSTRAINT"),
    ("-HC", "SBATCH_CONSTRAINT"),
    ("--reservation", "SBATCH_RESERVATION"),
    ("--clusters", "SBATCH_CLUSTERS SLURM_CLUSTERS"),
    ("-M", "SBATCH_CLUSTERS SLURM_CLUSTERS"),
    ("--gres", "SBATCH_GRES"),
    ("--gres-flags", "SBATCH_GRES_FLAGS"),
    ("--gpus", "SBATCH_GPUS"),
    ("-G", "SBATCH_GPUS"),
    ("--gpus-per-node", "SBATCH_GPUS_PER_NODE"),
    ("--gpus-per-task", "SBATCH_GPUS_PER_TASK"),
    ("--hint", "SBATCH_HINT SLURM_HINT"),
    ("--threads-per-core", "SBATCH_THREADS_PER_CORE"),
    ("--mem-bind", "SBATCH_MEM_BIND"),
    ("--mail-type", ""),
  )
  attached = if option.starts_with("--") { "{option}=x" } else { "{option}x" }
  directive = each("{option} x", attached, "--nice=1 '{attached}'")
  expect cleared_for(["--hold", directive])
    == cleared_for([]).union(Set.of(variables.words().map(name => Text(name))))
}
