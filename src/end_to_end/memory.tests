// Runs that fill a machine's memory, or nearly do.
import server/scenarios { CommandResult, read_file }
import ./descriptions { Computation, Machine, cluster, day }
import ./harness { run_on, with_tool }

// A machine has 32 cores and 124.8 GiB, which isn't a whole number of MiB.
const machine = Machine { memory_groups: 2, cores_per_group: 16, gib_per_group: 62.4 }
const rome = cluster("rome", "slurm", machine, [day])

test "processes that exactly fill a machine's memory take one machine" with scenarios {
  flow = Computation { processes: 32, gib_per_process: 3.9, hours: 10 }
  with_tool(() => {
    expect run_on(flow, [rome], out: "kits") == CommandResult {
      stdout: """
        rome: queue day, for up to 320.00 SU
          Machines  1 of kind n, each with 32 processes of 1 thread
          Cores     32 in use, of the 32 that are charged for
          Memory    127795 MiB of each machine's 127795
          Time      10h00m in 1 job
          Charge    320.00 core-hours at 1 SU
          Account   your default

          day  320.00 SU  1 machine, 1 job

        """,
    }

    expect read_file("kits/rome/job-1.sh") is some(job) and job.contains("#SBATCH --mem=127795M\n")
  })
}

test "a thousandth of a GiB more takes two, and their total is rounded up once" with scenarios {
  flow = Computation { processes: 32, gib_per_process: 3.901, hours: 10 }
  with_tool(() => {
    expect run_on(flow, [rome], out: "kits") == CommandResult {
      stdout: """
        rome: queue day, for up to 640.00 SU
          Machines  2 of kind n, each with 16 processes of 1 thread
          Cores     32 in use, of the 64 that are charged for
          Memory    63914 MiB of each machine's 127795
          Time      10h00m in 1 job
          Charge    640.00 core-hours at 1 SU
          Account   your default

          day  640.00 SU  2 machines, 1 job

        """,
    }
  })
}

test "a process that exactly fills two memory groups spans just those" with scenarios {
  flow = Computation { processes: 2, gib_per_process: 15.6, hours: 10 }
  small_groups = Machine { memory_groups: 4, cores_per_group: 2, gib_per_group: 7.8 }
  with_tool(() => {
    expect run_on(flow, [cluster("rome", "pbs", small_groups, [day])], out: "kits")
      == CommandResult {
        stdout: """
          rome: queue day, for up to 80.00 SU
            Machines  1 of kind n, each with 2 processes of 1 thread
            Cores     2 in use, of the 8 that are charged for
            Memory    31948 MiB of each machine's 31948
            Time      10h00m in 1 job
            Charge    80.00 core-hours at 1 SU
            Account   your default

            day  80.00 SU  1 machine, 1 job

          """,
      }

    expect read_file("kits/rome/job-1.sh") is some(job) and job.contains(":mem=31948mb\n")
    expect read_file("kits/rome/core-map.tsv")
      == "rank\tmachine\tmemory_groups\tcores\n0\t0\t0-1\t0\n1\t0\t2-3\t4\n"
  })
}

test "a process can have all of a machine's memory, and no more" with scenarios {
  alone = Computation { processes: 1, gib_per_process: 124.8, hours: 10 }
  with_tool(() => {
    expect run_on(Computation { ..alone, gib_per_process: 124.801 }, [rome], out: "kits").stdout
      == "rome: no queue fits\n  day  no fit  a process needs 127797 MiB, and a machine has 127795\n"
    expect run_on(alone, [rome], out: "kits").stdout
      .contains("  Memory    127795 MiB of each machine's 127795\n")
  })
}
