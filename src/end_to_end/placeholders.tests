// Commands whose placeholders are accepted or refused.
import server/scenarios { CommandResult, read_file }
import ./descriptions { Computation, cluster, day, seven_processes, sixteen_cores, two_jobs, week }
import ./harness { refused, run_on, with_tool }

const rome = cluster("rome", "slurm", sixteen_cores, [day, week])
const oslo = cluster("oslo", "pbs", sixteen_cores, [day, week])

test "a command that's told how far to run, but not from where, is refused" with scenarios {
  flow = Computation { ..two_jobs, command: ["./p", `{step_count}`] }
  with_tool(() => {
    needs = `{last_step}, or {step_count} with {first_step} or {restart_step}`
    expect run_on(flow, [rome], out: "kits")
      == refused("flow.json: with checkpoints, the command needs either {needs}")
    expect read_file("kits/rome/submit.sh") is none
  })
}

test "a placeholder that lacks a brace is refused" with scenarios {
  word = each(`--from={first_step`, `--from=first_step}`, `{"from":{Restart_Step,"to":{last_step}}`)
  flow = Computation { ..two_jobs, command: ["./p", word, `--to={last_step}`] }
  either = each(rome, oslo)
  with_tool(() => {
    names = `{first_step}, {last_step}, {step_count} and {restart_step}`
    expect run_on(flow, [either], out: "kits") == refused(
      "flow.json: \"command[1]\": the placeholders are {names}, with no $, format or sum"
    )
    expect read_file("kits/{either.name}/submit.sh") is none
  })
}

test "a placeholder's name beside a whole one, and a lone brace, are accepted" with scenarios {
  flow = Computation {
    ..two_jobs,
    command: ["./p", `--first_step={first_step}`, `run={last_step:{last_step}}`, `{`],
    steps_done: 70,
  }

  estimate = """
    queue day, for up to 192.00 SU
      Machines  1 of kind n, each with 16 processes of 1 thread
      Cores     16 in use, of the 16 that are charged for
      Memory    16384 MiB of each machine's 65536
      Steps     71 to 100
      Time      12h00m in 1 job
      Charge    192.00 core-hours at 1 SU
      Account   your default

      day   192.00 SU  1 machine, 1 job
      week  384.00 SU  1 machine, 1 job

    """
  with_tool(() => {
    expect run_on(flow, [rome, oslo], out: "kits") == CommandResult {
      stdout: "rome: {estimate}\noslo: {estimate}\nThe cheapest cluster is rome.\n",
    }
  })
}

test "a name whose two braces face the same way is accepted" with scenarios {
  flow = Computation {
    ..seven_processes,
    command: ["./p", `{first_step{`, `}first_step}`, `{last_step}`],
    steps_done: 35,
  }

  expected = CommandResult {
    stdout: """
      rome: queue day, for up to 832.00 SU
        Machines  2 of kind n, each with 3 or 4 processes of 4 threads
        Cores     28 in use, of the 32 that are charged for
        Memory    6144 MiB of each machine's 65536
        Steps     36 to 100
        Time      26h00m in 2 jobs
        Charge    832.00 core-hours at 1 SU
        Account   your default

        day  832.00 SU  2 machines, 2 jobs

      """,
  }

  with_tool(() => {
    expect run_on(flow, [cluster("rome", "slurm", sixteen_cores, [day])]) == expected
  })
}
