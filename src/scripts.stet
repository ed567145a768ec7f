// Writes a kit's shell scripts, each from top to bottom. The pieces that never change are in
// shell.stet.
//
// The scripts' variables begin with jobkit_, because setting one that the researcher has exported
// would change it for their program too.
import codec
import sha256 { Sha256 }
import ./allocations { Allocation }
import ./chains { Job }
import ./clusters { Cluster }
import ./commands
import ./computations { Computation }
import ./directives
import ./parts { Part }
import ./plans { Plan }
import ./schedulers
import ./shell
import ./values { Scheduler }

// What a kit's scripts know their own files by. The core map has to match its SHA-256. A script may
// be edited by hand, so it only has to end with the kit's id, which shows that it's whole.
pub type Seal { kit: Text, core_map: Text }

// The id is a hash of the scripts, so the same kit always gets the same one.
pub fn Seal.new(computation: Computation, cluster: Cluster, plan: Plan, core_map: Sha256) -> Seal {
  blank = Seal { kit: "", core_map: codec.hex(core_map.digest()) }
  var hash = Sha256.new()
  hash.add(submit(computation, cluster, plan, blank))
  hash.add(process(computation, cluster, plan, blank))
  for number in 1..=plan.chain.jobs { hash.add(job(computation, cluster, plan, blank, number)) }
  Seal { ..blank, kit: codec.hex(hash.digest()[..16]) }
}

type Script { text: Text = "" }

// Adds one or more whole lines, whether or not the last has its line break.
fn Script.add(edit self, lines: Str) {
  @text.add(lines)
  if not lines.ends_with("\n") { @text.push('\n') }
}

fn Script.add_blank_line(edit self) { @text.push('\n') }

fn Script.add_indented(edit self, inner: Script) {
  for line in inner.text.lines() {
    if not line.is_empty() { @text.add("  ") }
    @add(line)
  }
}

fn Script.add_end(edit self, seal: Seal) { @add("{shell.end_mark} {seal.kit}") }

pub fn job(
  computation: Computation,
  cluster: Cluster,
  plan: Plan,
  seal: Seal,
  number: Int,
) -> Text {
  scheduler = cluster.scheduler
  site = computation.site(cluster.name)
  steps = plan.chain.job(number)
  name = "{computation.name}-{number}"

  // With -p, bash doesn't begin by reading the file in BASH_ENV, which could replace any variable.
  var script = Script {}
  script.add("#!/bin/bash -p")
  script.add(schedulers.request(scheduler, plan, steps, name, site.account))
  script.add_blank_line()
  script.add("# Job {number} of {plan.chain.jobs} runs steps {steps.first} to {steps.last}.")
  script.add("set +p")
  script.add(schedulers.log_in(scheduler))
  script.add_blank_line()

  script.add("set -e")
  script.add(`: "${JOBKIT_DIR:?start this job with submit.sh}"`)
  script.add("cd {schedulers.work_folder(scheduler)}")
  if plan.allocation is :part(part) { script.add_job_cores(part) }
  for line in cluster.setup + site.setup { script.add(line) }
  script.add_blank_line()

  script.add("# This is a subshell, so that its trap doesn't replace one that was set above.")
  script.add("(")
  script.add_indented(launch(scheduler, plan.allocation, steps, seal))
  script.add(")")
  script.add_end(seal)
  script.text
}

// The job finds its cores, and not each process, since a launcher may start those anywhere.
fn Script.add_job_cores(edit self, part: Part) {
  stride = match part.machine.core_numbering {
    :blocks => 1
    :interleaved => Int(part.machine.memory_groups)
  }

  @add_blank_line()
  @add("jobkit_machine_cores={part.machine.cores()}")
  @add("jobkit_stride={stride}")
  @add("jobkit_job_threads={part.threads()}")
  @add("jobkit_charged_cores={part.charged_cores()}")
  @add_blank_line()
  @add(shell.find_job_cores)
  @add_blank_line()
}

// The end of a job, which checks the kit and starts process.sh for each rank.
fn launch(scheduler: Scheduler, allocation: Allocation, steps: Job, seal: Seal) -> Script {
  var script = Script {}
  script.add("jobkit_kit={seal.kit}")
  script.add("jobkit_map=$JOBKIT_DIR/core-map.tsv")
  script.add("jobkit_map_sum={seal.core_map}")
  script.add("jobkit_machines={allocation.machines()}")
  script.add("list_machines() \{ {schedulers.list_machines(scheduler)}; }")
  script.add_blank_line()

  script.add(shell.check_map)
  script.add_blank_line()
  script.add(shell.list_hosts)
  script.add_blank_line()
  script.add(shell.define_start)
  script.add_blank_line()

  var arguments = "{steps.first} {steps.last}"
  if allocation is :part(_) { arguments.add(` "$jobkit_job_cores"`) }
  script.add("{schedulers.launcher(scheduler, allocation.processes())} \\")
  script.add(`  sh -c "$jobkit_start" "$JOBKIT_DIR/process.sh" ` + arguments)
  script
}

// The command is kept here, and not in each job, so that no launcher can take one of its words,
// such as `:`, for its own.
pub fn process(computation: Computation, cluster: Cluster, plan: Plan, seal: Seal) -> Text {
  is_part = plan.allocation is :part(_)

  var script = Script {}
  script.add("""
    #!/bin/sh
    # usage: process.sh FIRST_STEP LAST_STEP{if is_part { " JOB_CORES" } else { "" }}
    # A job starts this once for each process, which it pins to that rank's cores in the core map.
    set -eu
    jobkit_rank={schedulers.rank(cluster.scheduler)}
    jobkit_threads={computation.threads_per_process}
    jobkit_map_sum={seal.core_map}
    """)
  script.add(shell.read_steps)
  script.add_blank_line()

  script.add(shell.find_row)
  script.add(shell.check_map)
  script.add(shell.check_rank)
  script.add_blank_line()

  if is_part {
    script.add(shell.look_up_places)
    script.add_blank_line()
  }

  script.add(shell.prepare_pinning)
  script.add(`exec taskset -c "$jobkit_cores" ` + commands.shell_line(computation.command))
  script.add("# You may edit the command above, but jobs need the next line.")
  script.add_end(seal)
  script.text
}

pub fn submit(computation: Computation, cluster: Cluster, plan: Plan, seal: Seal) -> Text {
  has_account = computation.site(cluster.name).account is not none
  variables = directives.overriding_variables(cluster.scheduler, plan.queue.directives, has_account)

  var script = Script {}
  script.add("""
    #!/bin/sh
    # usage: submit.sh [FIRST_JOB [AFTER_ID]]
    # Submits the jobs so that each waits for the one before it to succeed. Run it from the folder
    # where the command should run. To go on after a job has failed, give that job's number.
    set -eu
    jobkit_kit={seal.kit}
    jobkit_jobs={plan.chain.jobs}
    submit() \{
      {schedulers.submit(cluster.scheduler)}
    }
    """)
  script.add_blank_line()

  script.add("# If these were set, they would override what the job scripts ask for.")
  for names in variables.chunks(4) { script.add("unset {names.join(" ")}") }
  script.add_blank_line()

  script.add(shell.submit_jobs)
  script.text
}
