// Writes a kit's shell scripts. The parts that never change are in shell/.
//
// The scripts' variables begin with jobkit_, because setting one that the researcher has exported
// would change it for their program too.
import ./clusters { Cluster, Scheduler }
import ./commands
import ./computations { Computation }
import ./parts { Part }
import ./plans { Plan }
import ./schedulers

const find_hosts: Str = embed "shell/hosts.sh"
const find_job_cores: Str = embed "shell/job_cores.sh"
const find_row: Str = embed "shell/process.sh"
const look_up_places: Str = embed "shell/places.sh"
const prepare_pinning: Str = embed "shell/pinning.sh"
const read_profiles: Str = embed "shell/login.sh"
const search_login_path: Str = embed "shell/login_path.sh"
const submit_jobs: Str = embed "shell/submit.sh"

// With -p, bash doesn't begin by reading the file in BASH_ENV, which could replace any variable.
pub fn job(computation: Computation, cluster: Cluster, plan: Plan, number: Int) -> Text {
  scheduler = cluster.scheduler
  site = computation.site(cluster.name)
  steps = plan.chain.job(number)
  name = "{computation.name}-{number}"
  setup = (cluster.setup + site.setup).map(line => "{line}\n").join("")
  (find_cores, pass_cores): (Text, Str) = match plan.allocation {
    :whole(_) => ("", "")
    :part(part) => (job_cores(part), ` "$jobkit_job_cores"`)
  }

  launch = """
    jobkit_machines={plan.allocation.machines()}
    list_machines() \{ {schedulers.list_machines(scheduler)}; }

    {find_hosts}
    {schedulers.launcher(scheduler, plan.allocation.processes())} \\
      sh "$JOBKIT_DIR/process.sh" {steps.first} {steps.last}{pass_cores}
    """
  """
    #!/bin/bash -p
    {schedulers.directives(scheduler, plan, steps, name, site.account)}
    # Job {number} of {plan.chain.jobs} runs steps {steps.first} to {steps.last}.
    set +p
    {log_in(scheduler)}
    set -e
    : "$\{JOBKIT_DIR:?start this job with submit.sh}"
    cd {schedulers.work_folder(scheduler)}
    {find_cores}{setup}
    # This is a subshell, so that its trap doesn't replace one that was set above.
    (
    {indented(launch)})

    """
}

// Slurm starts a job with the variables that it was submitted with, which outrank a profile's. PBS
// starts it with a few defaults, such as a bare PATH, and leaves the rest to the profiles.
fn log_in(scheduler: Scheduler) -> Text {
  match scheduler {
    :slurm => "jobkit_kept=$(compgen -e)\n\n{read_profiles}\n{search_login_path}"
    :pbs => "jobkit_kept=\n\n{read_profiles}"
  }
}

// The job finds its cores, and not each process, since a launcher may start those anywhere.
fn job_cores(part: Part) -> Text {
  stride = match part.machine.core_numbering {
    :blocks => 1
    :interleaved => Int(part.machine.memory_groups)
  }

  """

    jobkit_machine_cores={part.machine.cores()}
    jobkit_stride={stride}
    jobkit_job_threads={part.threads()}
    jobkit_charged_cores={part.charged_cores()}

    {find_job_cores}

    """
}

fn indented(script: Str) -> Text {
  script.lines().map(line => if line.is_empty() { "\n" } else { "  {line}\n" }).join("")
}

// The command is kept here, and not in each job, so that no launcher can take one of its words,
// such as `:`, for its own.
pub fn process(computation: Computation, cluster: Cluster, plan: Plan) -> Text {
  (operand, look_up): (Str, Text) = match plan.allocation {
    :whole(_) => ("", "")
    :part(_) => (" JOB_CORES", "{look_up_places}\n")
  }

  """
    #!/bin/sh
    # usage: process.sh FIRST_STEP LAST_STEP{operand}
    # A job starts this once for each process, which it pins to that rank's cores in the core map.
    set -eu
    jobkit_rank={schedulers.rank(cluster.scheduler)}
    jobkit_threads={computation.threads_per_process}
    {find_row}
    {look_up}{prepare_pinning}exec taskset -c "$jobkit_cores" {commands.shell_line(computation.command)}

    """
}

pub fn submit(computation: Computation, cluster: Cluster, plan: Plan) -> Text {
  has_account = computation.site(cluster.name).account is not none
  variables = schedulers.overriding_variables(cluster.scheduler, plan.queue, has_account)
  """
    #!/bin/sh
    # usage: submit.sh [FIRST_JOB [AFTER_ID]]
    # Submits the jobs so that each waits for the one before it to succeed. Run it from the folder
    # where the command should run. To go on after a job has failed, give that job's number.
    set -eu
    jobkit_jobs={plan.chain.jobs}
    submit() \{
      {schedulers.submit(cluster.scheduler)}
    }

    # If these were set, they would override what the job scripts ask for.
    {variables.chunks(4).map(names => "unset {names.join(" ")}\n").join("")}
    {submit_jobs}
    """
}
