// Has the real main write kits for generated descriptions, and checks the rules on their text, as a
// scheduler would read it. Nothing here uses the planner's types or functions.
import server/scenarios { read_file }
import ./descriptions { Cluster, Computation, Machine, Queue, Site }
import ./harness { run_on, with_tool }

type Few = Int where 1 <= it <= 5
type Several = Int where 1 <= it <= 24
type Many = Int where 1 <= it <= 400

data Draw {
  is_pbs: Bool,
  is_interleaved: Bool,
  groups: Few,
  cores_per_group: Few,
  group_tenths: Several,  // Memory is in tenths of a GiB.
  min_machines: Few,
  extra_processes: Several,
  thread_pick: Several,
  memory_pick: Several,
  has_spare_memory: Bool,  // Without it, processes often fill their memory groups exactly.
  steps: Several,
  done_pick: Several?,  // Without it, steps_done is left out.
  interval_pick: Few,
  run_tenths: Many,  // Time is in tenths of an hour.
  spare_tenths: Several,
  overhead_minutes: Several,
  price: Several,
}

// These turn a draw into a computation that fits its queue, so that every draw makes a kit.
fn Draw.cores(self) -> Int { @groups * @cores_per_group }
fn Draw.processes(self) -> Int { @min_machines + @extra_processes - 1 }
fn Draw.threads(self) -> Int { 1 + (@thread_pick - 1) % @cores() }
fn Draw.steps_done(self) -> Int { (@done_pick else 0) % @steps }
fn Draw.interval(self) -> Int { min(@interval_pick, @steps) }

// In hundredths of a GiB.
fn Draw.process_hundredths(self) -> Int {
  10 * (1 + (@memory_pick - 1) % (@groups * @group_tenths)) - if @has_spare_memory { 1 } else { 0 }
}

fn Draw.limit_tenths(self) -> Int {
  (@run_tenths * @interval()).ceil_div(@steps) + @overhead_minutes.ceil_div(6) + @spare_tenths - 1
}

fn Draw.group_hundredths(self) -> Int { @group_tenths * 10 }
fn Draw.machine_mib(self) -> Int { @groups * @group_tenths * 1024 / 10 }

// What's asked of every machine, if the processes are spread over them like this.
fn Draw.asked_mib(self, loads: [Int]) -> Int {
  min(((loads.max() else 0) * @process_hundredths() * 1024).ceil_div(100), @machine_mib())
}

fn Draw.computation(self) -> Computation {
  Computation {
    name: "run",
    command: ["run", `{last_step}`],
    processes: @processes(),
    threads_per_process: @threads(),
    gib_per_process: F64(@process_hundredths()) / 100,
    hours: F64(@run_tenths) / 10,
    steps: @steps,
    steps_done: if @done_pick is none { none } else { @steps_done() },
    checkpoint_every: @interval(),
    overhead_minutes: @overhead_minutes,
    clusters: Map.of_pairs([(Text("here"), Site { account: "mine" })]),
  }
}

// The first queue fits too, but is always dearer.
fn Draw.cluster(self) -> Cluster {
  big = Machine { count: 1, memory_groups: 1, cores_per_group: 9999, gib_per_group: 9999 }
  drawn = Machine {
    count: 99,
    memory_groups: @groups,
    cores_per_group: @cores_per_group,
    gib_per_group: F64(@group_tenths) / 10,
    core_numbering: if @is_interleaved { "interleaved" } else { "blocks" },
  }

  Cluster {
    name: "here",
    scheduler: if @is_pbs { "pbs" } else { "slurm" },
    machines: Map.of_pairs([("big", big), ("drawn", drawn)]),
    queues: [
      Queue { name: "dear", machine: "big", time_limit_hours: 99, price_per_core_hour: 9999 },
      Queue {
        name: "cheap",
        machine: "drawn",
        time_limit_hours: F64(@limit_tenths()) / 10,
        price_per_core_hour: F64(@price) / 100,
        min_machines: @min_machines,
      },
    ],
  }
}

fn hundredths(count: Int) -> Text { "{count / 100}.{(count % 100).zero_pad(2)}" }

fn kit_file(name: Str) -> Text {
  read_file("kits/here/{name}") else panic("a file is missing")
}

fn number(digits: Str) -> Int { digits.to_int() else panic("not a number") }

// Reads a list such as 0-3,8.
fn numbers(list: Str) -> List<Int> {
  var all = List<Int>()
  for part in list.split(',') {
    (first, last) = part.cut('-')
    for each_number in number(first)..=number(last else first) { all.push(each_number) }
  }

  all
}

// Returns how many processes the core map puts on each machine.
fn check_core_map(draw: Draw) -> List<Int> {
  map = kit_file("core-map.tsv")
  rows = map.lines()
  expect rows.size == 1 + draw.processes()

  // A process takes the fewest memory groups that hold it.
  var span = 1
  while span * draw.cores_per_group < draw.threads()
      or span * draw.group_hundredths() < draw.process_hundredths() {
    span += 1
  }

  var loads = List<Int>(), taken = Set<(Int, Int)>(), sharers = Map<(Int, Int), Int>()
  for rank, row in rows[1..] {
    fields = row.split('\t').list()
    expect fields.size == 4 and number(fields[0]) == rank

    // PBS lists a job's machines in the order of its chunks, so the map has to be in order too.
    machine = number(fields[1])
    if machine == loads.size { loads.push(0) }
    expect machine == loads.size - 1
    loads[machine] += 1

    groups = numbers(fields[2])
    expect groups.size == span and groups.all(group => 0 <= group < draw.groups)
    for group in groups { sharers.increment((machine, group)) }

    cores = numbers(fields[3])
    expect cores.size == draw.threads()
    for core in cores {
      group = if draw.is_interleaved { core % draw.groups } else { core / draw.cores_per_group }
      expect 0 <= core < draw.cores() and groups.has(group)
      taken.add((machine, core))
    }
  }

  expect taken.size == draw.processes() * draw.threads()
  expect sharers.all(
    (_, count) => count * draw.process_hundredths() <= span * draw.group_hundredths()
  )
  expect span == 1 or sharers.all((_, count) => count == 1)
  loads
}

// A scheduler reads a script's directives as far as its first command.
fn directives_of(script: Str, prefix: Str) -> List<Text> {
  var options = List<Text>()
  for line in script.lines() {
    if not line.is_blank() and not line.starts_with("#") { break }
    if line.strip_prefix(prefix) is some(option) { options.push(option) }
  }

  options
}

// PBS takes a chunk for each run of machines that hold as many processes as each other.
fn select(draw: Draw, loads: [Int], mib: Int) -> Text {
  var chunks = List<Text>()
  for run in loads.chunks_by(load => load) {
    processes = "mpiprocs={run[0]}:ompthreads={draw.threads()}"
    chunks.push("{run.size}:ncpus={draw.cores()}:{processes}:mem={mib}mb")
  }

  chunks.join("+")
}

// Returns the command that starts a job's processes. It has to be the last, since the job's exit
// code is its own. Only comments, and the `)` that ends its subshell, may follow it.
fn launch_command(script: Str) -> Text {
  unwrapped = script.replace("\\\n", "")
  unwrapped.lines().last_where(line => line != ")" and not line.starts_with("#"))
    else panic("the script has no command")
}

// Checks all that a job asks for, and returns its last step and its minutes.
fn check_job(draw: Draw, loads: [Int], job: Int, steps_done: Int) -> (Int, Int) {
  script = kit_file("job-{job}.sh")
  command = launch_command(script)
  (launcher, some(arguments)) = command.cut_text(` sh -c "$jobkit_start" "$JOBKIT_DIR/process.sh" `)
    else panic("the job doesn't end by starting process.sh")
  [first, last] = arguments.words().map(word => number(word)) else panic("expected two steps")
  expect steps_done + 1 == first <= last <= draw.steps
  expect last == draw.steps or last % draw.interval() == 0

  minutes = draw.overhead_minutes + ((last - steps_done) * draw.run_tenths * 6).ceil_div(draw.steps)
  expect minutes <= draw.limit_tenths() * 6
  time = "{(minutes / 60).zero_pad(2)}:{(minutes % 60).zero_pad(2)}:00"

  mib = draw.asked_mib(loads)
  expect (mib + 1) * 100 > (loads.max() else 0) * draw.process_hundredths() * 1024
  expect mib * 10 <= draw.groups * draw.group_tenths * 1024

  expect script.lines().has("  jobkit_machines={loads.size}")
  if draw.is_pbs {
    expect launcher.contains(" -n {draw.processes()} ")
    expect directives_of(script, "#PBS ") == [
      "-N run-{job}",
      "-q cheap",
      "-l select={select(draw, loads, mib)}",
      "-l place=scatter:excl",
      "-l walltime={time}",
      "-r n",
      "-j oe",
      "-A mine",
    ]
  } else {
    expect launcher.contains(" --ntasks={draw.processes()} ")
    expect directives_of(script, "#SBATCH ") == [
      "--job-name=run-{job}",
      "--partition=cheap",
      "--nodes={loads.size}",
      "--ntasks={draw.processes()}",
      "--exclusive",
      "--mem={mib}M",
      "--time={time}",
      "--no-requeue",
      "--output=run-{job}.%j.log",
      "-A mine",
    ]
  }

  (last, minutes)
}

fn check_kit(draw: Draw) {
  with_tool(() => {
    result = run_on(draw.computation(), [draw.cluster()], out: "kits")
    expect (result.exit_code, result.stderr) == (0, "")

    loads = check_core_map(draw)
    expect loads.size >= draw.min_machines
    expect kit_file("process.sh").contains("\njobkit_threads={draw.threads()}\n")

    var jobs = 0, steps_done = draw.steps_done(), minutes = 0
    while read_file("kits/here/job-{jobs + 1}.sh") is not none {
      jobs += 1
      (last, asked) = check_job(draw, loads, jobs, steps_done)
      steps_done = last
      minutes += asked
    }

    expect steps_done == draw.steps
    expect kit_file("submit.sh").contains("\njobkit_jobs={jobs}\n")

    // The estimate is the price of what the scripts ask for.
    charge = hundredths((loads.size * draw.cores() * minutes * draw.price).ceil_div(60))
    expect result.stdout.starts_with("here: queue cheap, for up to {charge} SU\n")
    memory = "{draw.asked_mib(loads)} MiB of each machine's {draw.machine_mib()}"
    steps: Text = if draw.steps_done() == 0 {
      ""
    } else {
      "  Steps     {draw.steps_done() + 1} to {draw.steps}\n"
    }

    expect result.stdout.contains("\n  Memory    {memory}\n{steps}  Time ")
  })
}

test "a kit's files keep every rule" (draw: Draw) with scenarios { check_kit(draw) }

// Seven processes on three or four machines, which share memory groups, or span two for cores or
// memory.
test "so do those for unequal machines, and for processes that span groups" with scenarios {
  (thread_pick, memory_pick) = each((Several(1), Several(3)), (3, 3), (1, 15))
  check_kit(Draw {
    is_pbs: each(false, true),
    is_interleaved: each(false, true),
    groups: 5,
    cores_per_group: 2,
    group_tenths: 10,
    min_machines: 3,
    extra_processes: 5,
    thread_pick,
    memory_pick,
    has_spare_memory: true,
    steps: 11,
    done_pick: none,
    interval_pick: 3,
    run_tenths: 100,
    spare_tenths: 1,
    overhead_minutes: 7,
    price: 3,
  })
}
