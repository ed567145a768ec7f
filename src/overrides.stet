// Finds what a queue's own directives would override, and what would override them.
//
// A scheduler obeys the last of two options, so one that sets a job's queue, account, machines,
// memory or time, or how it's started and chained, would undo the plan unnoticed. Other options are
// passed on, since each site can add its own.
import ./clusters { Scheduler }

const slurm_options = """
  partition account
  nodes nodelist nodefile use-min-nodes spread-job exclusive oversubscribe overcommit distribution
  ntasks ntasks-per-node tasks-per-node ntasks-per-socket ntasks-per-core ntasks-per-gpu
  cpus-per-task cpus-per-gpu tres-per-task mincpus core-spec thread-spec
  mem mem-per-cpu mem-per-gpu
  time time-min
  array requeue dependency kill-on-invalid-dep export export-file wrap test-only quiet wait
  """

// The short forms of those.
const slurm_letters = "pANwFsOmncStadQW"

// The short options that a queue may set, and that take no value.
const slurm_flags = "Hv"

// The queue, account, reruns, arrays, variables, an interactive job, and not printing the job's id.
const pbs_letters = "qArJtvIz"

// What -l and -W can set.
const pbs_settings = """
  select place nodes nodect procs ncpus mpiprocs ompthreads
  mem pmem vmem pvmem
  walltime min_walltime max_walltime cput pcput
  depend block
  """

// Slurm options that a queue may set, with the variables that would outrank it. A name has to come
// before any longer one that begins with it.
table QueueOption  | letter: u8? | variables: Str {
  qos              | 'q'         | "SBATCH_QOS"
  constraint       | 'C'         | "SBATCH_CONSTRAINT"
  reservation      | none        | "SBATCH_RESERVATION"
  clusters         | 'M'         | "SBATCH_CLUSTERS SLURM_CLUSTERS"
  gres             | none        | "SBATCH_GRES"
  gres_flags       | none        | "SBATCH_GRES_FLAGS"
  gpus             | 'G'         | "SBATCH_GPUS"
  gpus_per_node    | none        | "SBATCH_GPUS_PER_NODE"
  gpus_per_task    | none        | "SBATCH_GPUS_PER_TASK"
  hint             | none        | "SBATCH_HINT SLURM_HINT"
  threads_per_core | none        | "SBATCH_THREADS_PER_CORE"
  mem_bind         | none        | "SBATCH_MEM_BIND"
}

// Schedulers differ on quoting, so we drop the quotes, and take every word as a possible option.
fn words_of(directive: Str) -> List<Text> {
  unquoted = directive.replace(`"`, "").replace("'", "").replace("\\", "")
  unquoted.words().map(word => Text(word))
}

// Returns the variables that sbatch would obey in place of a directive.
pub fn slurm_variables_against(directive: Str) -> List<Text> {
  options = words_of(directive).filter_map(word => queue_option(word))
  options.flat_map(option => option.variables.words().map(name => Text(name)))
}

fn queue_option(word: Str) -> QueueOption? {
  if long_option(word) is some(name) {
    return QueueOption.all.first_where(each => each.name.replace("_", "-").starts_with(name))
  }

  (letter, _) = try short_option(word, slurm_flags)
  QueueOption.all.first_where(each => each.letter == letter)
}

// Returns the first option in a directive that's jobkit's to decide.
pub fn first_in(scheduler: Scheduler, directive: Str) -> Text? {
  for word in words_of(directive) {
    found = match scheduler {
      :slurm => slurm_override(word)
      :pbs => pbs_override(word)
    }

    if found is not none { return found }
  }

  none
}

fn slurm_override(word: Str) -> Text? {
  // Either word starts a second request, which has machines of its own.
  if word.lower_ascii() is "hetjob" | "packjob" { return word }

  if long_option(word) is some(name) {
    return if slurm_options.words().any(each => each.starts_with(name)) { "--{name}" } else { none }
  }

  (letter, _) = try short_option(word, slurm_flags)
  if slurm_letters.bytes.has(letter) { "-{Char(letter)}" } else { none }
}

fn pbs_override(word: Str) -> Text? {
  (letter, value) = short_option(word, flags: "fGhVX") else return pbs_setting(word.bytes)
  if pbs_letters.bytes.has(letter) { return "-{Char(letter)}" }
  if letter is 'l' | 'W' { pbs_setting(value) } else { none }
}

// Looks through a list such as "scratch=1gb,walltime=1:00:00".
fn pbs_setting(list: [u8]) -> Text? {
  for setting in list.split(',') {
    (name, _) = setting.cut('=')
    if pbs_settings.words().first_where(each => name.equals_no_case_ascii(each)) is some(found) {
      return found
    }
  }

  none
}

// Returns the name in a word such as --time=5. sbatch takes the start of a name for the whole.
fn long_option(word: Str) -> Str? {
  option = try word.strip_prefix("--")
  option.cut('=').0
}

// Returns the letter and the attached value of a word such as -t5. Flags, which take no value, can
// come first, as in -Ht5.
fn short_option(word: Str, flags: Str) -> (u8, [u8])? {
  letters = try word.bytes.strip_prefix("-")
  at = try letters.find_where(letter => not flags.bytes.has(letter))
  (letters[at], letters[at + 1..])
}
