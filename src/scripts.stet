// Writes a kit's shell scripts. The parts that never change are in shell/.
//
// The scripts' variables begin with jobkit_, because setting one that the researcher has exported
// would change it for their program too.
import codec
import sha256 { Sha256 }
import ./clusters { Cluster, Scheduler }
import ./commands
import ./computations { Computation }
import ./parts { Part }
import ./plans { Plan }
import ./schedulers

const check_map: Str = embed "shell/check_map.sh"
const find_hosts: Str = embed "shell/hosts.sh"
const find_job_cores: Str = embed "shell/job_cores.sh"
const find_row: Str = embed "shell/process.sh"
const look_up_places: Str = embed "shell/places.sh"
const prepare_pinning: Str = embed "shell/pinning.sh"
const read_profiles: Str = embed "shell/login.sh"
const search_login_path: Str = embed "shell/login_path.sh"
const start_process: Str = embed "shell/start.sh"
const submit_jobs: Str = embed "shell/submit.sh"

// What a kit's scripts know their own files by. The core map has to match its SHA-256. A script may
// be edited by hand, so it only has to end with the kit's id, which shows that it's whole.
pub type Seal { kit: Text, core_map: Text }

// The id is a hash of the scripts, so the same kit always gets the same one.
pub fn Seal.new(computation: Computation, cluster: Cluster, plan: Plan, core_map: Sha256) -> Seal {
  blank = Seal { kit: "", core_map: codec.hex(core_map.digest()) }
  var hash = Sha256.new()
  hash.add(submit(computation, cluster, plan, blank))
  hash.add(process(computation, cluster, plan, blank))
  for number in 1..=plan.chain.jobs { hash.add(job(computation, cluster, plan, blank, number)) }
  Seal { ..blank, kit: codec.hex(hash.digest()[..16]) }
}

// With -p, bash doesn't begin by reading the file in BASH_ENV, which could replace any variable.
pub fn job(
  computation: Computation,
  cluster: Cluster,
  plan: Plan,
  seal: Seal,
  number: Int,
) -> Text {
  scheduler = cluster.scheduler
  site = computation.site(cluster.name)
  steps = plan.chain.job(number)
  name = "{computation.name}-{number}"
  setup = (cluster.setup + site.setup).map(line => "{line}\n").join("")
  (find_cores, pass_cores): (Text, Str) = match plan.allocation {
    :whole(_) => ("", "")
    :part(part) => (job_cores(part), ` "$jobkit_job_cores"`)
  }

  launch = """
    jobkit_kit={seal.kit}
    jobkit_map=$JOBKIT_DIR/core-map.tsv
    jobkit_map_sum={seal.core_map}
    jobkit_machines={plan.allocation.machines()}
    list_machines() \{ {schedulers.list_machines(scheduler)}; }

    {check_map}
    {find_hosts}
    {start_process}
    {schedulers.launcher(scheduler, plan.allocation.processes())} \\
      sh -c "$jobkit_start" "$JOBKIT_DIR/process.sh" {steps.first} {steps.last}{pass_cores}
    """
  """
    #!/bin/bash -p
    {schedulers.directives(scheduler, plan, steps, name, site.account)}
    # Job {number} of {plan.chain.jobs} runs steps {steps.first} to {steps.last}.
    set +p
    {log_in(scheduler)}
    set -e
    : "$\{JOBKIT_DIR:?start this job with submit.sh}"
    cd {schedulers.work_folder(scheduler)}
    {find_cores}{setup}
    # This is a subshell, so that its trap doesn't replace one that was set above.
    (
    {indented(launch)})
    # End of kit {seal.kit}

    """
}

// Slurm starts a job with the variables that it was submitted with, which outrank a profile's. PBS
// starts it with a few defaults, such as a bare PATH, and leaves the rest to the profiles.
fn log_in(scheduler: Scheduler) -> Text {
  match scheduler {
    :slurm => "jobkit_kept=$(compgen -e)\n\n{read_profiles}\n{search_login_path}"
    :pbs => "jobkit_kept=\n\n{read_profiles}"
  }
}

// The job finds its cores, and not each process, since a launcher may start those anywhere.
fn job_cores(part: Part) -> Text {
  stride = match part.machine.core_numbering {
    :blocks => 1
    :interleaved => Int(part.machine.memory_groups)
  }

  """

    jobkit_machine_cores={part.machine.cores()}
    jobkit_stride={stride}
    jobkit_job_threads={part.threads()}
    jobkit_charged_cores={part.charged_cores()}

    {find_job_cores}

    """
}

fn indented(script: Str) -> Text {
  script.lines().map(line => if line.is_empty() { "\n" } else { "  {line}\n" }).join("")
}

// The command is kept here, and not in each job, so that no launcher can take one of its words,
// such as `:`, for its own.
pub fn process(computation: Computation, cluster: Cluster, plan: Plan, seal: Seal) -> Text {
  (operand, look_up): (Str, Text) = match plan.allocation {
    :whole(_) => ("", "")
    :part(_) => (" JOB_CORES", "{look_up_places}\n")
  }

  """
    #!/bin/sh
    # usage: process.sh FIRST_STEP LAST_STEP{operand}
    # A job starts this once for each process, which it pins to that rank's cores in the core map.
    set -eu
    jobkit_rank={schedulers.rank(cluster.scheduler)}
    jobkit_threads={computation.threads_per_process}
    jobkit_map_sum={seal.core_map}
    {find_row}{check_map}if [ -z "$jobkit_cores" ]; then
      echo "rank $jobkit_rank isn't in the core map" >&2
      exit 1
    fi

    {look_up}{prepare_pinning}exec taskset -c "$jobkit_cores" {commands.shell_line(computation.command)}
    # You may edit the command above, but jobs need the next line.
    # End of kit {seal.kit}

    """
}

pub fn submit(computation: Computation, cluster: Cluster, plan: Plan, seal: Seal) -> Text {
  has_account = computation.site(cluster.name).account is not none
  variables = schedulers.overriding_variables(cluster.scheduler, plan.queue, has_account)
  """
    #!/bin/sh
    # usage: submit.sh [FIRST_JOB [AFTER_ID]]
    # Submits the jobs so that each waits for the one before it to succeed. Run it from the folder
    # where the command should run. To go on after a job has failed, give that job's number.
    set -eu
    jobkit_kit={seal.kit}
    jobkit_jobs={plan.chain.jobs}
    submit() \{
      {schedulers.submit(cluster.scheduler)}
    }

    # If these were set, they would override what the job scripts ask for.
    {variables.chunks(4).map(names => "unset {names.join(" ")}\n").join("")}
    {submit_jobs}
    """
}
