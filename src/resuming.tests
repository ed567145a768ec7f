// Runs the real main on computations that an earlier run has begun.
import server/scenarios { CommandResult, read_file, run_command, write_file }
import ./main

const long_run = `"hours": 100, "steps": 1000, "checkpoint_every": 50, "overhead_minutes": 10`

fn flow(run: Str, steps_done: Int, processes: Int = 16) -> Text {
  """
    \{"name": "flow", "command": ["./p", "\{restart_step}", "\{last_step}"],
    "processes": {processes}, "gib_per_process": 1, {run}, "steps_done": {steps_done}}
    """
}

fn queue(name: Str, hours: Int, price: Str, fields: Str = "") -> Text {
  """
    \{"name": "{name}", "machine": "n", "time_limit_hours": {hours},
    "price_per_core_hour": {price}{fields}}
    """
}

fn day() -> Text { queue("day", 24, "1") }

fn write_cluster(name: Str, scheduler: Str, queues: [Text]) {
  description = """
    \{"name": "{name}", "scheduler": "{scheduler}", "charge_unit": "SU", "machines": \{"n":
    \{"count": 10, "memory_groups": 2, "cores_per_group": 8, "gib_per_group": 32}},
    "queues": [{queues.join(", ")}]}
    """
  write_file(name, description)
}

fn run_on(computation: Str, arguments: Str) -> CommandResult {
  write_file("flow", computation)
  run_command("flow {arguments}")
}

fn with_tool(scene: fn()) { scenarios.run(main.main, autostart: false, scene) }

test "a quarter of the steps take a quarter of the hours, in jobs numbered from 1" with scenarios {
  expected = CommandResult {
    stdout: """
      rome: queue day, for up to 405.34 SU
        Machines  1 of kind n, each with 16 processes of 1 thread
        Cores     16 in use, of the 16 that are charged for
        Memory    16384 MiB of each machine's 65536
        Steps     751 to 1000
        Time      25h20m in 2 jobs
        Charge    405.34 core-hours at 1 SU
        Account   your default

        day  405.34 SU  1 machine, 2 jobs

      """,
  }

  with_tool(() => {
    write_cluster("rome", "slurm", [day()])
    expect run_on(flow(long_run, 750), "rome --out kits") == expected
    expect read_file("kits/rome/estimate.txt") == expected.stdout
    expect read_file("kits/rome/job-1.sh") is some(first) and first.contains(`process.sh" 751 950`)
    expect read_file("kits/rome/job-2.sh") is some(last) and last.contains(`process.sh" 951 1000`)
    expect read_file("kits/rome/job-3.sh") is none
  })
}

test "a queue that can't take the whole run may take the rest" with scenarios {
  expected = CommandResult {
    stdout: """
      rome: queue once, for up to 81.34 SU
        Machines  1 of kind n, each with 16 processes of 1 thread
        Cores     16 in use, of the 16 that are charged for
        Memory    16384 MiB of each machine's 65536
        Steps     901 to 1000
        Time      10h10m in 1 job
        Charge    162.67 core-hours at 0.5 SU
        Account   your default

        day    162.67 SU  1 machine, 1 job
        once    81.34 SU  1 machine, 1 job
        short     no fit  needs 2 jobs, and the limit is 1

      oslo: queue short, for up to 99.20 SU
        Machines  1 of kind n, each with 16 processes of 1 thread
        Cores     16 in use, of the 16 that are charged for
        Memory    16384 MiB of each machine's 65536
        Steps     901 to 1000
        Time      10h20m in 2 jobs
        Charge    165.34 core-hours at 0.6 SU
        Account   your default

        short  99.20 SU  1 machine, 2 jobs

      The cheapest cluster is rome.

      """,
  }

  with_tool(() => {
    one_job = `, "max_jobs": 1`
    queues = [day(), queue("once", 12, "0.5", one_job), queue("short", 6, "0.25", one_job)]
    write_cluster("rome", "slurm", queues)
    write_cluster("oslo", "pbs", [queue("short", 6, "0.6")])
    expect run_on(flow(long_run, 900), "rome oslo --out kits") == expected
  })
}

test "with less than an interval left, a queue only needs the time for that" with scenarios {
  run = `"hours": 110, "steps": 1100, "checkpoint_every": 250, "overhead_minutes": 10`
  expected = CommandResult {
    stdout: """
      rome: queue half, for up to 81.34 SU
        Machines  1 of kind n, each with 16 processes of 1 thread
        Cores     16 in use, of the 16 that are charged for
        Memory    16384 MiB of each machine's 65536
        Steps     1001 to 1100
        Time      10h10m in 1 job
        Charge    162.67 core-hours at 0.5 SU
        Account   your default

        short     no fit  needs 10h10m to reach a checkpoint, and the limit is 6h00m
        half    81.34 SU  1 machine, 1 job
        day    162.67 SU  1 machine, 1 job

      """,
  }

  with_tool(() => {
    write_cluster("rome", "slurm", [queue("short", 6, "0.25"), queue("half", 12, "0.5"), day()])
    expect run_on(flow(run, 1000), "rome") == expected
  })
}

test "between checkpoints, a queue is told the time for the longest stretch left" with scenarios {
  run = `"hours": 110, "steps": 1100, "checkpoint_every": 250`
  (steps_done, needed) = each((740, "25h00m"), (800, "20h00m"), (990, "10h00m"), (1030, "7h00m"))
  with_tool(() => {
    write_cluster("rome", "slurm", [queue("short", 6, "1")])
    why = "needs {needed} to reach a checkpoint, and the limit is 6h00m"
    expect run_on(flow(run, steps_done), "rome") == CommandResult {
      exit_code: 1,
      stdout: "rome: no queue fits\n  short  no fit  {why}\n",
      stderr: "jobkit: no queue on any cluster fits the computation\n",
    }
  })
}

test "one step that's left is given twice, with no commas" with scenarios {
  run = `"hours": 1000, "steps": 20001, "checkpoint_every": 1000`
  expected = CommandResult {
    stdout: """
      oslo: queue small, for up to 0.15 SU
        Machines  part of 1 of kind n, with 2 processes of 1 thread
        Cores     2 in use, of the 2 that are charged for
        Memory    2048 MiB of each machine's 65536
        Steps     20001 to 20001
        Time      0h03m in 1 job
        Charge    0.10 core-hours at 1.5 SU
        Account   your default

        day    0.80 SU  1 machine, 1 job
        small  0.15 SU  part of 1 machine, 1 job

      """,
  }

  with_tool(() => {
    write_cluster("oslo", "pbs", [day(), queue("small", 24, "1.5", `, "shared": true`)])
    expect run_on(flow(run, 20_000, processes: 2), "oslo") == expected
  })
}

test "with no steps done, a run needs no steps and has no line for them" with scenarios {
  plain = flow(`"hours": 10`, 0).replace(`, "{restart_step}", "{last_step}"`, "")
  expected = CommandResult {
    stdout: """
      rome: queue day, for up to 160.00 SU
        Machines  1 of kind n, each with 16 processes of 1 thread
        Cores     16 in use, of the 16 that are charged for
        Memory    16384 MiB of each machine's 65536
        Time      10h00m in 1 job
        Charge    160.00 core-hours at 1 SU
        Account   your default

        day  160.00 SU  1 machine, 1 job

      """,
  }

  with_tool(() => {
    write_cluster("rome", "slurm", [day()])
    expect run_on(plain, "rome") == expected
  })
}

test "a steps_done of 0 gives the same kit as none" with scenarios {
  with_tool(() => {
    write_cluster("rome", each("slurm", "pbs"), [day()])
    left_out = flow(long_run, 0).replace(`, "steps_done": 0`, "")
    expect run_on(flow(long_run, 0), "rome --out zero") == run_on(left_out, "rome --out none")
    jobs = List.filled_by(5, index => "job-{index + 1}.sh")
    for name in jobs + ["submit.sh", "process.sh", "core-map.tsv", "estimate.txt"] {
      expect read_file("zero/rome/{name}") is some(text) and read_file("none/rome/{name}") == text
    }
  })
}

test "a bad steps_done is refused by name" with scenarios {
  no_checkpoints = `"hours": 10, "steps": 1000, "overhead_minutes": 10`
  (bad, why) = each(
    (flow(long_run, 1000), "steps_done has to be below steps, or no step is left to run"),
    (flow(no_checkpoints, 500), "steps_done needs checkpoint_every"),
    (flow(long_run, -50), `"steps_done": must be at least 0`),
  )
  with_tool(() => {
    write_cluster("rome", "slurm", [day()])
    expect run_on(bad, "rome") == CommandResult { exit_code: 2, stderr: "jobkit: flow: {why}\n" }
  })
}
