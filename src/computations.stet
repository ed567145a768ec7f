// What a researcher says about a computation.
import json { Json }
import ./commands { Word }
import ./directives { SetupLine }
import ./values { Count, Gib, Hours, Name, Seconds }

pub type Steps = Int where it >= 1
pub type StepsDone = Int where it >= 0
pub type Overhead = Int where 0 <= it <= 1_000_000

// What differs from one cluster to the next.
pub data Site { account: Name? = none, setup: List<SetupLine> = [] }

// Steps are numbered from 1, and work can be saved after each multiple of `checkpoint_every`.
pub data Computation {
  name: Name,
  command: List<Word>,
  processes: Count,
  threads_per_process: Count = 1,
  gib_per_process: Gib,
  hours: Hours,
  steps: Steps? = none,
  steps_done: StepsDone = 0,  // An earlier run has finished these.
  checkpoint_every: Steps? = none,
  overhead_minutes: Overhead = 0,  // Each job spends this on starting, restoring and saving.
  whole_machines: Bool = false,    // Other jobs on the machine would upset a timing run.
  clusters: Map<Text, Site> = Map(),
}
  where steps_done == 0 or checkpoint_every is not none, "steps_done needs checkpoint_every",
    steps_done < (steps else 1), "steps_done has to be below steps, or no step is left to run",
    command.first() is some(program) and not program.is_empty(), "the command names no program",
    steps is not none or not commands.has_placeholder(command),
    "the command's placeholders need steps",
    (checkpoint_every else 1) <= (steps else 1), "checkpoint_every is above steps",
    checkpoint_every is none or commands.says_where_to_stop(command),
    "with checkpoints, the command needs either \{last_step}, or \{step_count} with \{first_step} or \{restart_step}"

pub Computation is Json

pub fn Computation.seconds(self) -> Seconds {
  claim result * 100 == @hours.units * 3600

  @hours.units * 36
}

pub fn Computation.site(self, cluster: Str) -> Site { @clusters.get(cluster) else Site {} }
