// Computations that an earlier run has begun.
import server/scenarios { CommandResult, read_file }
import ./descriptions { Computation, Queue, cluster, day, sixteen_cores }
import ./harness { refused, run_on, with_tool }

const long_run = Computation {
  command: ["./p", `{restart_step}`, `{last_step}`],
  processes: 16,
  gib_per_process: 1,
  hours: 100,
  steps: 1000,
  checkpoint_every: 50,
  overhead_minutes: 10,
}

// Its last checkpoint is 100 steps before its end.
const uneven_run = Computation { ..long_run, hours: 110, steps: 1100, checkpoint_every: 250 }

const rome = cluster("rome", "slurm", sixteen_cores, [day])

test "a quarter of the steps take a quarter of the hours, in jobs numbered from 1" with scenarios {
  expected = CommandResult {
    stdout: """
      rome: queue day, for up to 405.34 SU
        Machines  1 of kind n, each with 16 processes of 1 thread
        Cores     16 in use, of the 16 that are charged for
        Memory    16384 MiB of each machine's 65536
        Steps     751 to 1000
        Time      25h20m in 2 jobs
        Charge    405.34 core-hours at 1 SU
        Account   your default

        day  405.34 SU  1 machine, 2 jobs

      """,
  }

  with_tool(() => {
    expect run_on(Computation { ..long_run, steps_done: 750 }, [rome], out: "kits") == expected
    expect read_file("kits/rome/estimate.txt") == expected.stdout
    expect read_file("kits/rome/job-1.sh") is some(first) and first.contains(`process.sh" 751 950`)
    expect read_file("kits/rome/job-2.sh") is some(last) and last.contains(`process.sh" 951 1000`)
    expect read_file("kits/rome/job-3.sh") is none
  })
}

test "a queue that can't take the whole run may take the rest" with scenarios {
  expected = CommandResult {
    stdout: """
      rome: queue once, for up to 81.34 SU
        Machines  1 of kind n, each with 16 processes of 1 thread
        Cores     16 in use, of the 16 that are charged for
        Memory    16384 MiB of each machine's 65536
        Steps     901 to 1000
        Time      10h10m in 1 job
        Charge    162.67 core-hours at 0.5 SU
        Account   your default

        day    162.67 SU  1 machine, 1 job
        once    81.34 SU  1 machine, 1 job
        short     no fit  needs 2 jobs, and the limit is 1

      oslo: queue short, for up to 99.20 SU
        Machines  1 of kind n, each with 16 processes of 1 thread
        Cores     16 in use, of the 16 that are charged for
        Memory    16384 MiB of each machine's 65536
        Steps     901 to 1000
        Time      10h20m in 2 jobs
        Charge    165.34 core-hours at 0.6 SU
        Account   your default

        short  99.20 SU  1 machine, 2 jobs

      The cheapest cluster is rome.

      """,
  }

  once = Queue { name: "once", time_limit_hours: 12, price_per_core_hour: 0.5, max_jobs: 1 }
  short = Queue { name: "short", time_limit_hours: 6, price_per_core_hour: 0.25, max_jobs: 1 }
  chained = Queue { name: "short", time_limit_hours: 6, price_per_core_hour: 0.6 }
  clusters = [
    cluster("rome", "slurm", sixteen_cores, [day, once, short]),
    cluster("oslo", "pbs", sixteen_cores, [chained]),
  ]
  with_tool(() => {
    expect run_on(Computation { ..long_run, steps_done: 900 }, clusters, out: "kits") == expected
  })
}

test "with less than an interval left, a queue only needs the time for that" with scenarios {
  rest = Computation { ..uneven_run, steps_done: 1000 }
  queues = [
    Queue { name: "short", time_limit_hours: 6, price_per_core_hour: 0.25 },
    Queue { name: "half", time_limit_hours: 12, price_per_core_hour: 0.5 },
    day,
  ]
  expected = CommandResult {
    stdout: """
      rome: queue half, for up to 81.34 SU
        Machines  1 of kind n, each with 16 processes of 1 thread
        Cores     16 in use, of the 16 that are charged for
        Memory    16384 MiB of each machine's 65536
        Steps     1001 to 1100
        Time      10h10m in 1 job
        Charge    162.67 core-hours at 0.5 SU
        Account   your default

        short     no fit  needs 10h10m to reach a checkpoint, and the limit is 6h00m
        half    81.34 SU  1 machine, 1 job
        day    162.67 SU  1 machine, 1 job

      """,
  }

  with_tool(() => {
    expect run_on(rest, [cluster("rome", "slurm", sixteen_cores, queues)]) == expected
  })
}

test "between checkpoints, a queue is told the time for the longest stretch left" with scenarios {
  (steps_done, needed) = each((740, "25h00m"), (800, "20h00m"), (990, "10h00m"), (1030, "7h00m"))
  rest = Computation { ..uneven_run, steps_done, overhead_minutes: none }
  short = Queue { name: "short", time_limit_hours: 6 }
  with_tool(() => {
    why = "needs {needed} to reach a checkpoint, and the limit is 6h00m"
    expect run_on(rest, [cluster("rome", "slurm", sixteen_cores, [short])]) == CommandResult {
      exit_code: 1,
      stdout: "rome: no queue fits\n  short  no fit  {why}\n",
      stderr: "jobkit: no queue on any cluster fits the computation\n",
    }
  })
}

test "one step that's left is given twice, with no commas" with scenarios {
  rest = Computation {
    ..long_run,
    processes: 2,
    hours: 1000,
    steps: 20_001,
    steps_done: 20_000,
    checkpoint_every: 1000,
    overhead_minutes: none,
  }

  small = Queue { name: "small", price_per_core_hour: 1.5, shared: true }
  expected = CommandResult {
    stdout: """
      oslo: queue small, for up to 0.15 SU
        Machines  part of 1 of kind n, with 2 processes of 1 thread
        Cores     2 in use, of the 2 that are charged for
        Memory    2048 MiB of each machine's 65536
        Steps     20001 to 20001
        Time      0h03m in 1 job
        Charge    0.10 core-hours at 1.5 SU
        Account   your default

        day    0.80 SU  1 machine, 1 job
        small  0.15 SU  part of 1 machine, 1 job

      """,
  }

  with_tool(() => {
    expect run_on(rest, [cluster("oslo", "pbs", sixteen_cores, [day, small])]) == expected
  })
}

test "with no steps done, a run needs no steps and has no line for them" with scenarios {
  plain = Computation { processes: 16, gib_per_process: 1, hours: 10, steps_done: 0 }
  expected = CommandResult {
    stdout: """
      rome: queue day, for up to 160.00 SU
        Machines  1 of kind n, each with 16 processes of 1 thread
        Cores     16 in use, of the 16 that are charged for
        Memory    16384 MiB of each machine's 65536
        Time      10h00m in 1 job
        Charge    160.00 core-hours at 1 SU
        Account   your default

        day  160.00 SU  1 machine, 1 job

      """,
  }

  with_tool(() => { expect run_on(plain, [rome]) == expected })
}

test "a steps_done of 0 gives the same kit as none" with scenarios {
  either = cluster("rome", each("slurm", "pbs"), sixteen_cores, [day])
  with_tool(() => {
    expect run_on(Computation { ..long_run, steps_done: 0 }, [either], out: "zero")
      == run_on(long_run, [either], out: "none")
    jobs = List.filled_by(5, index => "job-{index + 1}.sh")
    for name in jobs + ["submit.sh", "process.sh", "core-map.tsv", "estimate.txt"] {
      expect read_file("zero/rome/{name}") is some(text) and read_file("none/rome/{name}") == text
    }
  })
}

test "a bad steps_done is refused by name" with scenarios {
  (bad, why) = each(
    (
      Computation { ..long_run, steps_done: 1000 },
      "steps_done has to be below steps, or no step is left to run",
    ),
    (
      Computation { ..long_run, hours: 10, steps_done: 500, checkpoint_every: none },
      "steps_done needs checkpoint_every",
    ),
    (Computation { ..long_run, steps_done: -50 }, `"steps_done": must be at least 0`),
  )
  with_tool(() => { expect run_on(bad, [rome]) == refused("flow.json: {why}") })
}
