// What's printed for each cluster, and which one is named as the cheapest.
import server/scenarios { CommandResult, run_command, start_command }
import ./descriptions {
  Cluster, Computation, Queue, Site, aurora, boreas, cluster, day, ocean, seven_processes,
  sixteen_cores,
}
import ./harness { aurora_is_ignored, run_on, with_tool }

const ocean_estimate: Str = embed "../../fixtures/expected/ocean.txt"

test "the example's estimate" with scenarios {
  with_tool(() => {
    expect run_command("ocean aurora boreas") == CommandResult { stdout: ocean_estimate }
  })
}

test "of queues that charge the same, the first with the fewest jobs is chosen" with scenarios {
  entries = Map.of_pairs([(Text("rome"), Site { account: "geo-42" })])
  rome = cluster("rome", "slurm", sixteen_cores, [
    day,
    Queue { name: "week", time_limit_hours: 168 },
    Queue { name: "month", time_limit_hours: 720 },
  ])
  expected = CommandResult {
    stdout: """
      rome: queue week, for up to 1280.00 SU
        Machines  2 of kind n, each with 3 or 4 processes of 4 threads
        Cores     28 in use, of the 32 that are charged for
        Memory    6144 MiB of each machine's 65536
        Time      40h00m in 1 job
        Charge    1280.00 core-hours at 1 SU
        Account   geo-42

        day    1280.00 SU  2 machines, 2 jobs
        week   1280.00 SU  2 machines, 1 job
        month  1280.00 SU  2 machines, 1 job

      """,
  }

  with_tool(() => {
    expect run_on(Computation { ..seven_processes, clusters: entries }, [rome]) == expected
  })
}

test "each cluster has its own unit, and its own minimum of machines" with scenarios {
  wide = Queue { name: "wide", time_limit_hours: 48, price_per_core_hour: 0.012, min_machines: 3 }
  rome = cluster("rome", "slurm", sixteen_cores, [day])
  oslo = Cluster { ..cluster("oslo", "pbs", sixteen_cores, [wide]), charge_unit: "EUR" }
  expected = CommandResult {
    stdout: """
      rome: queue day, for up to 1280.00 SU
        Machines  2 of kind n, each with 3 or 4 processes of 4 threads
        Cores     28 in use, of the 32 that are charged for
        Memory    6144 MiB of each machine's 65536
        Time      40h00m in 2 jobs
        Charge    1280.00 core-hours at 1 SU
        Account   your default

        day  1280.00 SU  2 machines, 2 jobs

      oslo: queue wide, for up to 23.04 EUR
        Machines  3 of kind n, each with 2 or 3 processes of 4 threads
        Cores     28 in use, of the 48 that are charged for
        Memory    4608 MiB of each machine's 65536
        Time      40h00m in 1 job
        Charge    1920.00 core-hours at 0.012 EUR
        Account   your default

        wide  23.04 EUR  3 machines, 1 job

      """,
  }

  with_tool(() => { expect run_on(seven_processes, [rome, oslo]) == expected })
}

test "clusters are only compared if they charge in the same unit" with scenarios {
  in_credits = Cluster { ..boreas(), charge_unit: "credits" }
  var cheap = boreas()
  cheap.queues[1].price_per_core_hour = 0.001
  with_tool(() => {
    expect not run_on(ocean(), [aurora(), in_credits]).stdout.contains("cheapest cluster")
    expect run_on(ocean(), [aurora(), cheap]).stdout.ends_with("The cheapest cluster is boreas.\n")
  })
}

test "of clusters that charge the same, the first is named" with scenarios {
  twin = Cluster { ..boreas(), name: "twin" }
  with_tool(() => {
    expect run_on(ocean(), [twin, boreas()]).stdout.ends_with("The cheapest cluster is twin.\n")
    expect run_on(ocean(), [boreas(), twin]).stdout.ends_with("The cheapest cluster is boreas.\n")
  })
}

test "a cluster where nothing fits says why, and only fails the run if all are so" with scenarios {
  wide = Computation { ..ocean(), threads_per_process: 49 }
  with_tool(() => {
    expect run_on(wide, [aurora(), boreas()]).exit_code == 0
    expect run_on(wide, [boreas()]) == CommandResult {
      exit_code: 1,
      stdout: """
        boreas: no queue fits
          short   no fit  a process needs 49 cores, and a machine has 48
          normal  no fit  a process needs 49 cores, and a machine has 48
          wide    no fit  a process needs 49 cores, and a machine has 48

        """,
      stderr: aurora_is_ignored("ocean.json")
        + "jobkit: no queue on any cluster fits the computation\n",
    }
  })
}

test "a computation with no steps runs as one job, or says why it can't" with scenarios {
  plain = Computation { processes: 1, gib_per_process: 1, hours: 30 }
  with_tool(() => {
    estimate = run_on(plain, [aurora()]).stdout
    expect estimate.starts_with("aurora: queue week, for up to 28.80 EUR\n")
    expect estimate.contains("needs 30h00m with no checkpoints, and the limit is 24h00m\n")
  })
}

test "a reader that goes away ends the tool with 141" with scenarios {
  with_tool(() => {
    process = start_command("ocean aurora")
    process.close_output()
    expect process.wait_for_exit(1m) == 141
  })
}
