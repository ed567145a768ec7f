// All that a kit's scripts say differently for Slurm and for PBS. The rules for directives differ
// too, and are in directives.stet.
import ./allocations { Allocation }
import ./chains { Job }
import ./directives
import ./plans { Plan }
import ./shell
import ./values { Scheduler }

// Returns the lines that ask the scheduler for a job's machines, memory and time. A job is never
// restarted automatically, as that would repeat steps.
pub fn request(scheduler: Scheduler, plan: Plan, job: Job, name: Str, account: Str?) -> Text {
  allocation = plan.allocation
  time = "{(job.minutes / 60).zero_pad(2)}:{(job.minutes % 60).zero_pad(2)}:00"
  var options: List<Text> = match scheduler {
    :slurm => [
      "--job-name={name}",
      "--partition={plan.queue.name}",
      "--nodes={allocation.machines()}",
      "--ntasks={allocation.processes()}",
      slurm_cores(allocation),
      "--mem={allocation.mib_per_machine()}M",
      "--time={time}",
      "--no-requeue",
      "--output={name}.%j.log",
    ]
    :pbs => [
      "-N {name}",
      "-q {plan.queue.name}",
      "-l select={pbs_chunks(allocation)}",
      "-l place={pbs_place(allocation)}",
      "-l walltime={time}",
      "-r n",
      "-j oe",
    ]
  }

  // Both schedulers spell this option the same way.
  if account is some(charged) { options.push("-A {charged}") }
  for option in plan.queue.directives { options.push(option) }
  options.map(option => "{directives.prefix(scheduler)} {option}\n").join("")
}

fn slurm_cores(allocation: Allocation) -> Text {
  match allocation {
    :whole(_) => "--exclusive"
    :part(part) => "--cpus-per-task={part.need.threads}"
  }
}

table pbs_place(allocation: Allocation) -> Str {
  :whole(_) => "scatter:excl"
  :part(_)  => "pack:shared"
}

// PBS is told how many processes each machine runs, in a chunk for each run of equal machines.
fn pbs_chunks(allocation: Allocation) -> Text {
  fuller = allocation.processes() % allocation.machines()
  rest = pbs_chunk(allocation, fuller, allocation.machines() - fuller)
  if fuller == 0 { rest } else { "{pbs_chunk(allocation, 0, fuller)}+{rest}" }
}

fn pbs_chunk(allocation: Allocation, first_machine: Size, machines: Int) -> Text {
  cores = match allocation {
    :whole(placement) => placement.machine.cores()
    :part(part) => part.threads()
  }

  processes = allocation.processes_on(first_machine)
  layout = "mpiprocs={processes}:ompthreads={allocation.need().threads}"
  "{machines}:ncpus={cores}:{layout}:mem={allocation.mib_per_machine()}mb"
}

// The lines that read the login profiles. Slurm starts a job with the variables that it was
// submitted with, which outrank a profile's. PBS starts it with a few defaults, such as a bare
// PATH, and leaves the rest to the profiles.
pub fn log_in(scheduler: Scheduler) -> Text {
  match scheduler {
    :slurm => "jobkit_kept=$(compgen -e)\n\n{shell.read_profiles}\n{shell.search_login_path}"
    :pbs => "jobkit_kept=\n\n{shell.read_profiles}"
  }
}

// The folder that the job was submitted from.
pub table work_folder(scheduler: Scheduler) -> Str {
  :slurm => `"$SLURM_SUBMIT_DIR"`
  :pbs   => `"$PBS_O_WORKDIR"`
}

// A command that prints the job's machines, one on each line. It may repeat them.
pub table list_machines(scheduler: Scheduler) -> Str {
  :slurm => `scontrol show hostnames "$SLURM_JOB_NODELIST"`
  :pbs   => `cat "$PBS_NODEFILE"`
}

// The start of a command that runs each rank on its line of the file $jobkit_hosts. Each MPI only
// sets its own variable for the rank, so we first clear any that the job inherited.
pub fn launcher(scheduler: Scheduler, processes: Int) -> Text {
  match scheduler {
    :slurm => `SLURM_HOSTFILE="$jobkit_hosts" srun`
      + " --ntasks={processes} --distribution=arbitrary --cpu-bind=none --kill-on-bad-exit=1"
    :pbs => "unset OMPI_COMM_WORLD_RANK PMI_RANK PMIX_RANK\n"
      + `mpiexec -machinefile "$jobkit_hosts"`
      + " -n {processes}"
  }
}

// Where a process finds its rank. Under PBS, that depends on whose mpiexec started it.
pub table rank(scheduler: Scheduler) -> Str {
  :slurm => `$SLURM_PROCID`
  :pbs   => `${OMPI_COMM_WORLD_RANK:-${PMI_RANK:-$PMIX_RANK}}`
}

// A command that submits the script $1 and prints its id. If $2 is an id, the job only starts once
// that one has succeeded. The job has to inherit JOBKIT_DIR.
pub table submit(scheduler: Scheduler) -> Str {
  :slurm => `sbatch --parsable --export=ALL ${2:+"--dependency=afterok:$2" --kill-on-invalid-dep=yes} "$1"`
  :pbs   => `qsub -v JOBKIT_DIR ${2:+-W "depend=afterok:$2"} "$1"`
}
