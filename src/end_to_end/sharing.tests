// Clusters that have shared queues.
import server/scenarios { CommandResult, read_file }
import ./descriptions { Computation, Machine, Queue, cluster, day }
import ./harness { refused, run_on, with_tool }

// It has 128 cores and 240 GiB.
const large = Machine { memory_groups: 8, cores_per_group: 16, gib_per_group: 30 }

const one_process = Computation {
  processes: 1,
  threads_per_process: 1,
  gib_per_process: 1,
  hours: 10,
}

test "one process is charged for one core, or for its queue's multiple" with scenarios {
  rome = cluster("rome", "slurm", large, [
    day,
    Queue { name: "small", shared: true, price_per_core_hour: 1.5 },
    Queue { name: "eighths", shared: true, core_multiple: 16 },
  ])
  expected = CommandResult {
    stdout: """
      rome: queue small, for up to 15.00 SU
        Machines  part of 1 of kind n, with 1 process of 1 thread
        Cores     1 in use, of the 1 that is charged for
        Memory    1024 MiB of each machine's 245760
        Time      10h00m in 1 job
        Charge    10.00 core-hours at 1.5 SU
        Account   your default

        day      1280.00 SU  1 machine, 1 job
        small      15.00 SU  part of 1 machine, 1 job
        eighths   160.00 SU  part of 1 machine, 1 job

      """,
  }

  with_tool(() => { expect run_on(one_process, [rome], out: "kits") == expected })
}

test "memory's share of the cores is taken from the GiB as they're written" with scenarios {
  flow = Computation { ..one_process, processes: 2, gib_per_process: 7.8 }
  small = Queue { name: "small", shared: true }
  machine = Machine { memory_groups: 2, cores_per_group: 16, gib_per_group: 62.4 }
  rome = cluster("rome", "slurm", Machine { ..machine, gib_per_group: 62.399 }, [small])
  milan = cluster("milan", "pbs", machine, [small])
  expected = CommandResult {
    stdout: """
      rome: queue small, for up to 50.00 SU
        Machines  part of 1 of kind n, with 2 processes of 1 thread
        Cores     2 in use, of the 5 that are charged for, because of memory
        Memory    15975 MiB of each machine's 127793
        Time      10h00m in 1 job
        Charge    50.00 core-hours at 1 SU
        Account   your default

        small  50.00 SU  part of 1 machine, 1 job

      milan: queue small, for up to 40.00 SU
        Machines  part of 1 of kind n, with 2 processes of 1 thread
        Cores     2 in use, of the 4 that are charged for, because of memory
        Memory    15975 MiB of each machine's 127795
        Time      10h00m in 1 job
        Charge    40.00 core-hours at 1 SU
        Account   your default

        small  40.00 SU  part of 1 machine, 1 job

      The cheapest cluster is milan.

      """,
  }

  with_tool(() => { expect run_on(flow, [rome, milan], out: "kits") == expected })
}

test "memory groups don't limit a part" with scenarios {
  flow = Computation { processes: 12, threads_per_process: 10, gib_per_process: 2, hours: 10 }
  rome = cluster("rome", "slurm", large, [
    day,
    Queue { name: "any", shared: true },
    Queue { name: "half", shared: true, max_cores: 64 },
    Queue { name: "coarse", shared: true, core_multiple: 48 },
    Queue { name: "exact", shared: true, max_cores: 120, max_machines: 1 },
  ])
  expected = CommandResult {
    stdout: """
      rome: queue any, for up to 1200.00 SU
        Machines  part of 1 of kind n, with 12 processes of 10 threads
        Cores     120 in use, of the 120 that are charged for
        Memory    24576 MiB of each machine's 245760
        Time      10h00m in 1 job
        Charge    1200.00 core-hours at 1 SU
        Account   your default

        day     2560.00 SU  2 machines, 1 job
        any     1200.00 SU  part of 1 machine, 1 job
        half        no fit  needs 120 cores, and the limit is 64
        coarse  1280.00 SU  part of 1 machine, 1 job
        exact   1200.00 SU  part of 1 machine, 1 job

      """,
  }

  with_tool(() => { expect run_on(flow, [rome], out: "kits") == expected })
}

test "a run that fills a machine or more takes whole ones, within the limit on cores"
    with scenarios {
  flow = Computation { ..one_process, processes: 128 }
  rome = cluster("rome", "slurm", large, [Queue { name: "any", shared: true }])
  smaller = Machine { memory_groups: 2, cores_per_group: 16, gib_per_group: 64 }
  milan = cluster("milan", "slurm", smaller, [
    Queue { name: "any", shared: true },
    Queue { name: "single", shared: true, max_machines: 1, max_cores: 16 },
    Queue { name: "capped", shared: true, max_cores: 127 },
  ])
  expected = CommandResult {
    stdout: """
      rome: queue any, for up to 1280.00 SU
        Machines  1 of kind n, each with 128 processes of 1 thread
        Cores     128 in use, of the 128 that are charged for
        Memory    131072 MiB of each machine's 245760
        Time      10h00m in 1 job
        Charge    1280.00 core-hours at 1 SU
        Account   your default

        any  1280.00 SU  1 machine, 1 job

      milan: queue any, for up to 1280.00 SU
        Machines  4 of kind n, each with 32 processes of 1 thread
        Cores     128 in use, of the 128 that are charged for
        Memory    32768 MiB of each machine's 131072
        Time      10h00m in 1 job
        Charge    1280.00 core-hours at 1 SU
        Account   your default

        any     1280.00 SU  4 machines, 1 job
        single      no fit  needs 4 machines, and the limit is 1
        capped      no fit  needs 128 cores, and the limit is 127

      The cheapest cluster is rome.

      """,
  }

  with_tool(() => { expect run_on(flow, [rome, milan], out: "kits") == expected })
}

test "a timing run never takes a part" with scenarios {
  timed = Computation { ..one_process, processes: 2, threads_per_process: 4, whole_machines: true }
  rome = cluster("rome", "slurm", large, [
    Queue { name: "day", price_per_core_hour: 2 },
    Queue { name: "small", shared: true, price_per_core_hour: 1.5 },
    Queue { name: "half", shared: true, max_cores: 64 },
  ])
  expected = CommandResult {
    stdout: """
      rome: queue small, for up to 1920.00 SU
        Machines  1 of kind n, each with 2 processes of 4 threads
        Cores     8 in use, of the 128 that are charged for
        Memory    2048 MiB of each machine's 245760
        Time      10h00m in 1 job
        Charge    1280.00 core-hours at 1.5 SU
        Account   your default

        day    2560.00 SU  1 machine, 1 job
        small  1920.00 SU  1 machine, 1 job
        half       no fit  needs 128 cores, and the limit is 64

      """,
  }

  with_tool(() => { expect run_on(timed, [rome], out: "kits") == expected })
}

test "a part's jobs are chained, and its cores are counted before its time" with scenarios {
  long = Computation {
    command: ["./p", `{last_step}`],
    processes: 2,
    threads_per_process: 5,
    gib_per_process: 14,
    hours: 50,
    steps: 100,
    checkpoint_every: 10,
    overhead_minutes: 10,
  }

  rome = cluster("rome", "slurm", large, [
    Queue { name: "eighths", shared: true, core_multiple: 16 },
    Queue { name: "fine", shared: true, price_per_core_hour: 1.1, time_limit_hours: 72 },
    Queue { name: "debug", shared: true, max_cores: 8, time_limit_hours: 1 },
    Queue { name: "short", shared: true, time_limit_hours: 2 },
  ])
  expected = CommandResult {
    stdout: """
      rome: queue eighths, for up to 808.00 SU
        Machines  part of 1 of kind n, with 2 processes of 5 threads
        Cores     10 in use, of the 16 that are charged for
        Memory    28672 MiB of each machine's 245760
        Time      50h30m in 3 jobs
        Charge    808.00 core-hours at 1 SU
        Account   your default

        eighths  808.00 SU  part of 1 machine, 3 jobs
        fine     827.75 SU  part of 1 machine, 1 job
        debug       no fit  needs 15 cores, and the limit is 8
        short       no fit  needs 5h10m to reach a checkpoint, and the limit is 2h00m

      """,
  }

  with_tool(() => { expect run_on(long, [rome], out: "kits") == expected })
}

test "a field that doesn't suit its queue is refused by name" with scenarios {
  (bad, why) = each(
    (Queue { name: "day", max_cores: 64 }, "only a shared queue can have max_cores"),
    (
      Queue { name: "day", shared: true, min_machines: 2 },
      "min_machines can't be above 1 in a shared queue",
    ),
  )
  rome = cluster("rome", "slurm", large, [Queue { name: "small", shared: true }, bad])
  with_tool(() => {
    expect run_on(one_process, [rome], out: "kits") == refused("rome.json: \"queues[1]\": {why}")
  })
}

test "a part asks for a core for each thread, and maps the job's own cores" with scenarios {
  flow = Computation { ..one_process, processes: 2, threads_per_process: 4 }
  small = Queue { name: "small", shared: true, core_multiple: 16 }
  clusters = [cluster("rome", "slurm", large, [small]), cluster("milan", "pbs", large, [small])]
  with_tool(() => {
    expect run_on(flow, clusters, out: "kits").exit_code == 0
    expect read_file("kits/rome/job-1.sh") is some(slurm)
      and slurm.contains(
        "--nodes=1\n#SBATCH --ntasks=2\n#SBATCH --cpus-per-task=4\n#SBATCH --mem=2048M\n"
      )
    expect read_file("kits/milan/job-1.sh") is some(pbs)
      and pbs.contains(
        "select=1:ncpus=8:mpiprocs=2:ompthreads=4:mem=2048mb\n#PBS -l place=pack:shared\n"
      )
    expect read_file("kits/rome/core-map.tsv")
      == "rank\tmachine\tmemory_groups\tjob_cores\n0\t0\t-\t0-3\n1\t0\t-\t4-7\n"
  })
}

type Few = Int where 1 <= it <= 8
type Several = Int where 1 <= it <= 40

// Returns the text that comes between two others.
fn between(text: Str, before: Str, after: Str) -> Text {
  (text.cut_text(before).1 else panic("it's missing")).cut_text(after).0
}

fn hundredths_charged(result: CommandResult) -> Int {
  between(result.stdout, "for up to ", " SU").replace(".", "").to_int() else panic("not a number")
}

test "marking a queue shared never raises a charge or stops a fit" (
  processes: Several,
  threads: Few,
  gib: Several,
  groups: Few,
  most_machines: Few,
) with scenarios {
  flow = Computation {
    processes,
    threads_per_process: threads,
    gib_per_process: F64(gib),
    hours: 10,
  }

  machine = Machine { ..large, memory_groups: groups }
  queue = Queue { name: "day", max_machines: most_machines }
  with_tool(() => {
    before = run_on(flow, [cluster("rome", "slurm", machine, [queue])])
    after = run_on(flow, [cluster("rome", "slurm", machine, [Queue { ..queue, shared: true }])])
    if before.exit_code == 1 { return }
    expect (before.exit_code, after.exit_code) == (0, 0)
    expect hundredths_charged(after) <= hundredths_charged(before)
  })
}

// The machine has 128 cores and 60 GiB. No drawn run is charged for all of it, so each takes a
// part.
test "a part's kit asks for what was estimated, and gives each thread a place" (
  processes: Few,
  threads: Few,
  tenths: Several,
  multiple: Several,
) with scenarios {
  gib_per_process = F64(tenths) / 10
  flow = Computation { processes, threads_per_process: threads, gib_per_process, hours: 10 }
  machine = Machine { ..large, gib_per_group: 7.5 }
  small = Queue { name: "small", shared: true, core_multiple: multiple }
  clusters = [cluster("rome", "slurm", machine, [small]), cluster("milan", "pbs", machine, [small])]
  mib = (processes * tenths * 1024).ceil_div(10)
  var charged = Int(multiple)
  while charged < processes * threads or charged * 600 < 128 * processes * tenths {
    charged += multiple
  }

  with_tool(() => {
    result = run_on(flow, clusters, out: "kits")
    expect hundredths_charged(result) == charged * 1000
    expect between(result.stdout, "Memory    ", " MiB") == "{mib}"

    slurm = read_file("kits/rome/job-1.sh") else panic("a file is missing")
    expect between(slurm, "--partition=small\n", "#SBATCH --time").lines() == [
      "#SBATCH --nodes=1",
      "#SBATCH --ntasks={processes}",
      "#SBATCH --cpus-per-task={threads}",
      "#SBATCH --mem={mib}M",
    ]
    pbs = read_file("kits/milan/job-1.sh") else panic("a file is missing")
    expect between(pbs, "-q small\n", "#PBS -l walltime").lines() == [
      "#PBS -l select=1:ncpus={processes * threads}:mpiprocs={processes}:ompthreads={threads}:mem={mib}mb",
      "#PBS -l place=pack:shared",
    ]
    counts = "jobkit_job_threads={processes * threads}\njobkit_charged_cores={charged}\n"
    expect slurm.contains(counts) and pbs.contains(counts)

    var map = "rank\tmachine\tmemory_groups\tjob_cores\n", next = 0
    for rank in 0..processes {
      map.add("{rank}\t0\t-\t{next}{if threads > 1 { "-{next + threads - 1}" } else { "" }}\n")
      next += threads
    }

    expect read_file("kits/rome/core-map.tsv") == map
      and read_file("kits/milan/core-map.tsv") == map
  })
}
