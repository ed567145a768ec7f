// The rules for directives, which are the lines at the top of a job that its scheduler reads: where
// they may be written, which ones a queue may add, and which variables would outrank them.
//
// A scheduler obeys the last of two options, so one that sets a job's queue, account, machines,
// memory or time, or how it's started and chained, would undo the plan unnoticed. Other options are
// passed on, since each site can add its own.
import ./values { Line, Scheduler }

pub table prefix(scheduler: Scheduler) -> Str {
  :slurm => "#SBATCH"
  :pbs   => "#PBS"
}

// Returns the prefix that a line begins with after any blanks, whichever scheduler's it is.
fn prefix_of(line: Str) -> Str? {
  prefix(try Scheduler.all.first_where(each => line.trim_start().starts_with(prefix(each))))
}

// Setup lines come after a job's first command, where a scheduler no longer reads directives.
pub type SetupLine = Line
  where prefix_of(it) is none,
    "can't begin with #SBATCH or #PBS. Such options belong in a queue's directives"

// Returns why a queue can't have this directive, if it can't.
pub fn refusal(scheduler: Scheduler, directive: Str) -> Text? {
  // Each is written after a prefix, and a second one would make it a comment.
  if prefix_of(directive) is some(found) { return "can't begin with {found}. Leave that out" }
  "can't have {try first_override(scheduler, directive)}, which would override the plan"
}

// Returns the variables that would outrank a job's directives, if they're set where it's submitted.
pub fn overriding_variables(
  scheduler: Scheduler,
  of_queue: [Line],
  has_account: Bool,
) -> List<Text> {
  match scheduler {
    :slurm => {
      // With no account in the job, SBATCH_ACCOUNT is the researcher's default, and is left alone.
      planned = PlannedOption.all.filter(option => has_account or option is not :account)
      planned.filter_map(option => option.variable.map(name => Text(name)))
        + of_queue.flat_map(directive => slurm_variables_against(directive))
    }
    :pbs => ["PBS_DPREFIX"]  // qsub would look for another prefix, and skip every directive.
  }
}

// Slurm options that only the plan may set, each with any variable that submit.sh clears for it. It
// clears them in this order, so moving a row that has one changes every Slurm kit's id.
table PlannedOption   | letter: u8? | variable: Str? {
  partition           | 'p'         | "SBATCH_PARTITION"
  time                | 't'         | "SBATCH_TIMELIMIT"
  time_min            | none        | none
  mem                 | none        | "SBATCH_MEM_PER_NODE"
  mem_per_cpu         | none        | "SBATCH_MEM_PER_CPU"
  mem_per_gpu         | none        | "SBATCH_MEM_PER_GPU"
  exclusive           | none        | "SBATCH_EXCLUSIVE"
  oversubscribe       | 's'         | none
  overcommit          | 'O'         | "SBATCH_OVERCOMMIT"
  distribution        | 'm'         | "SBATCH_DISTRIBUTION"
  ntasks              | 'n'         | none
  ntasks_per_node     | none        | none
  tasks_per_node      | none        | none
  ntasks_per_socket   | none        | none
  ntasks_per_core     | none        | none
  ntasks_per_gpu      | none        | none
  core_spec           | 'S'         | "SBATCH_CORE_SPEC"
  thread_spec         | none        | "SBATCH_THREAD_SPEC"
  cpus_per_task       | 'c'         | none
  cpus_per_gpu        | none        | "SBATCH_CPUS_PER_GPU"
  tres_per_task       | none        | "SBATCH_TRES_PER_TASK"
  mincpus             | none        | none
  nodes               | 'N'         | none
  nodelist            | 'w'         | none
  nodefile            | 'F'         | none
  spread_job          | none        | "SBATCH_SPREAD_JOB"
  use_min_nodes       | none        | "SBATCH_USE_MIN_NODES"
  requeue             | none        | "SBATCH_REQUEUE"
  array               | 'a'         | "SBATCH_ARRAY_INX"
  dependency          | 'd'         | none
  kill_on_invalid_dep | none        | none
  export              | none        | none
  export_file         | none        | none
  wrap                | none        | none
  test_only           | none        | none
  quiet               | 'Q'         | none
  wait                | 'W'         | "SBATCH_WAIT"
  account             | 'A'         | "SBATCH_ACCOUNT"
}

const planned_names: List<Text> = PlannedOption.all.map(option => option.name.replace("_", "-"))

// Slurm options that a queue may set, with the variables that would outrank it. A name has to come
// before any longer one that begins with it.
table QueueOption  | letter: u8? | variables: Str {
  qos              | 'q'         | "SBATCH_QOS"
  constraint       | 'C'         | "SBATCH_CONSTRAINT"
  reservation      | none        | "SBATCH_RESERVATION"
  clusters         | 'M'         | "SBATCH_CLUSTERS SLURM_CLUSTERS"
  gres             | none        | "SBATCH_GRES"
  gres_flags       | none        | "SBATCH_GRES_FLAGS"
  gpus             | 'G'         | "SBATCH_GPUS"
  gpus_per_node    | none        | "SBATCH_GPUS_PER_NODE"
  gpus_per_task    | none        | "SBATCH_GPUS_PER_TASK"
  hint             | none        | "SBATCH_HINT SLURM_HINT"
  threads_per_core | none        | "SBATCH_THREADS_PER_CORE"
  mem_bind         | none        | "SBATCH_MEM_BIND"
}

// Slurm's short options that a queue may set, and that take no value.
const slurm_flags = "Hv"

// PBS options that only the plan may set: the queue, account, reruns, arrays, variables, an
// interactive job, and not printing the job's id.
const pbs_letters = "qArJtvIz"

// The same, for what PBS's -l and -W can set.
const pbs_settings = """
  select place nodes nodect procs ncpus mpiprocs ompthreads
  mem pmem vmem pvmem
  walltime min_walltime max_walltime cput pcput
  depend block
  """

// Schedulers differ on quoting, so we drop the quotes, and take every word as a possible option.
fn words_of(directive: Str) -> List<Text> {
  unquoted = directive.replace(`"`, "").replace("'", "").replace("\\", "")
  unquoted.words().map(word => Text(word))
}

// Returns the variables that sbatch would obey in place of a directive.
fn slurm_variables_against(directive: Str) -> List<Text> {
  options = words_of(directive).filter_map(word => queue_option(word))
  options.flat_map(option => option.variables.words().map(name => Text(name)))
}

fn queue_option(word: Str) -> QueueOption? {
  if long_option(word) is some(name) {
    return QueueOption.all.first_where(each => each.name.replace("_", "-").starts_with(name))
  }

  (letter, _) = try short_option(word, slurm_flags)
  QueueOption.all.first_where(each => each.letter == letter)
}

// Returns the first option in a directive that's jobkit's to decide.
pub fn first_override(scheduler: Scheduler, directive: Str) -> Text? {
  for word in words_of(directive) {
    found = match scheduler {
      :slurm => slurm_override(word)
      :pbs => pbs_override(word)
    }

    if found is not none { return found }
  }

  none
}

fn slurm_override(word: Str) -> Text? {
  // Either word starts a second request, which has machines of its own.
  if word.lower_ascii() is "hetjob" | "packjob" { return word }

  if long_option(word) is some(name) {
    return if planned_names.any(each => each.starts_with(name)) { "--{name}" } else { none }
  }

  (letter, _) = try short_option(word, slurm_flags)
  if PlannedOption.all.any(each => each.letter == letter) { "-{Char(letter)}" } else { none }
}

fn pbs_override(word: Str) -> Text? {
  (letter, value) = short_option(word, flags: "fGhVX") else return pbs_setting(word.bytes)
  if pbs_letters.bytes.has(letter) { return "-{Char(letter)}" }
  if letter is 'l' | 'W' { pbs_setting(value) } else { none }
}

// Looks through a list such as "scratch=1gb,walltime=1:00:00".
fn pbs_setting(list: [u8]) -> Text? {
  for setting in list.split(',') {
    (name, _) = setting.cut('=')
    if pbs_settings.words().first_where(each => name.equals_no_case_ascii(each)) is some(found) {
      return found
    }
  }

  none
}

// Returns the name in a word such as --time=5. sbatch takes the start of a name for the whole.
fn long_option(word: Str) -> Str? {
  option = try word.strip_prefix("--")
  option.cut('=').0
}

// Returns the letter and the attached value of a word such as -t5. Flags, which take no value, can
// come first, as in -Ht5.
fn short_option(word: Str, flags: Str) -> (u8, [u8])? {
  letters = try word.bytes.strip_prefix("-")
  at = try letters.find_where(letter => not flags.bytes.has(letter))
  (letters[at], letters[at + 1..])
}
