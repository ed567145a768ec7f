// Finds what a queue's own directives would override. A scheduler obeys the last of two options, so
// one that sets a job's queue, account, machines, memory or time, or how it's started and chained,
// would undo the plan unnoticed. Other options are passed on, since each site can add its own.
import ./clusters { Scheduler }

const slurm_options = """
  partition account
  nodes nodelist nodefile use-min-nodes spread-job exclusive oversubscribe overcommit distribution
  ntasks ntasks-per-node tasks-per-node ntasks-per-socket ntasks-per-core ntasks-per-gpu
  cpus-per-task cpus-per-gpu mincpus core-spec thread-spec
  mem mem-per-cpu mem-per-gpu
  time time-min
  array requeue dependency kill-on-invalid-dep export export-file wrap test-only quiet wait
  """

// The short forms of those.
const slurm_letters = "pANwFsOmncStadQW"

// The queue, account, reruns, arrays, variables, an interactive job, and not printing the job's id.
const pbs_letters = "qArJtvIz"

// What -l and -W can set.
const pbs_settings = """
  select place nodes nodect procs ncpus mpiprocs ompthreads
  mem pmem vmem pvmem
  walltime min_walltime max_walltime cput pcput
  depend block
  """

// Returns the first option in a directive that's jobkit's to decide. Schedulers differ on quoting,
// so we drop the quotes, and look at every word as if it might be an option.
pub fn first_in(scheduler: Scheduler, directive: Str) -> Text? {
  unquoted = directive.replace(`"`, "").replace("'", "").replace("\\", "")
  for word in unquoted.words() {
    found = match scheduler {
      :slurm => slurm_override(word)
      :pbs => pbs_override(word)
    }

    if found is not none { return found }
  }

  none
}

fn slurm_override(word: Str) -> Text? {
  // Either word starts a second request, which has machines of its own.
  if word.lower_ascii() is "hetjob" | "packjob" { return word }

  // sbatch takes the start of a long option for the whole.
  if word.strip_prefix("--") is some(option) {
    (name, _) = option.cut('=')
    return if slurm_options.words().any(each => each.starts_with(name)) { "--{name}" } else { none }
  }

  (letter, _) = try short_option(word, flags: "Hv")
  if slurm_letters.bytes.has(letter) { "-{Char(letter)}" } else { none }
}

fn pbs_override(word: Str) -> Text? {
  (letter, value) = short_option(word, flags: "fGhVX") else return pbs_setting(word.bytes)
  if pbs_letters.bytes.has(letter) { return "-{Char(letter)}" }
  if letter is 'l' | 'W' { pbs_setting(value) } else { none }
}

// Looks through a list such as "scratch=1gb,walltime=1:00:00".
fn pbs_setting(list: [u8]) -> Text? {
  for setting in list.split(',') {
    (name, _) = setting.cut('=')
    if pbs_settings.words().first_where(each => name.equals_no_case_ascii(each)) is some(found) {
      return found
    }
  }

  none
}

// Returns the letter and the attached value of a word such as -t5. Flags, which take no value, can
// come first, as in -Ht5.
fn short_option(word: Str, flags: Str) -> (u8, [u8])? {
  letters = try word.bytes.strip_prefix("-")
  at = try letters.find_where(letter => not flags.bytes.has(letter))
  (letters[at], letters[at + 1..])
}
