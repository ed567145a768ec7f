// A queue's own directives, and directives that were put among the setup lines.
import server/scenarios { CommandResult, read_file }
import ./descriptions {
  Cluster, Computation, Queue, Site, aurora, boreas, cluster, day, ocean, seven_processes,
  sixteen_cores, two_jobs, week,
}
import ./harness { refused, run_on, with_tool }

fn rome(queues: [Queue]) -> Cluster { cluster("rome", "slurm", sixteen_cores, queues) }
fn oslo(queues: [Queue]) -> Cluster { cluster("oslo", "pbs", sixteen_cores, queues) }

fn override_refused(file: Str, queue: Str, option: Str) -> CommandResult {
  refused("{file}: queue {queue}'s directives can't have {option}, which would override the plan")
}

fn prefix_refused(file: Str, queue: Str, prefix: Str) -> CommandResult {
  refused("{file}: queue {queue}'s directives can't begin with {prefix}. Leave that out")
}

test "a directive that would override the plan is refused, in any queue" with scenarios {
  var slurm = aurora(), pbs = boreas()
  slurm.queues[2].directives = ["--qos=long", "--mem=999G", "--time=00:01:00"]
  pbs.queues[0].directives = ["-l walltime=60"]
  with_tool(() => {
    expect run_on(ocean(), [boreas(), slurm], out: "kits")
      == override_refused("aurora.json", "week", "--mem")
    expect read_file("kits/boreas/submit.sh") is none
    expect run_on(ocean(), [pbs]) == override_refused("boreas.json", "short", "walltime")
  })
}

test "so is a PBS setting that's in capitals, or later in a list" with scenarios {
  unchosen = Queue { ..week, directives: ["-m abe", "-l scratch=1gb,WallTime=60"] }
  with_tool(() => {
    expect run_on(seven_processes, [oslo([day, unchosen])], out: "kits")
      == override_refused("oslo.json", "week", "walltime")
    expect read_file("kits/oslo/submit.sh") is none
  })
}

test "--tres-per-task is refused, since it can set a process's cores" with scenarios {
  queue = Queue { ..day, directives: ["--tres-per-task=cpu=8"] }
  with_tool(() => {
    expect run_on(two_jobs, [rome([queue])], out: "kits")
      == override_refused("rome.json", "day", "--tres-per-task")
    expect read_file("kits/rome/submit.sh") is none
  })
}

test "a directive that keeps its prefix is refused, in any queue" with scenarios {
  with_tool(() => {
    unchosen = Queue { ..week, directives: ["#SBATCH --qos=long"] }
    expect run_on(two_jobs, [rome([day, unchosen])], out: "kits")
      == prefix_refused("rome.json", "week", "#SBATCH")

    indented = Queue { ..day, directives: ["-m abe", "  #PBS -l scratch=1gb"] }
    expect run_on(two_jobs, [oslo([indented, week])], out: "kits")
      == prefix_refused("oslo.json", "day", "#PBS")

    for_slurm = Queue { ..day, directives: ["#SBATCH --qos=long"] }
    expect run_on(two_jobs, [rome([day, week]), oslo([for_slurm, week])], out: "kits")
      == prefix_refused("oslo.json", "day", "#SBATCH")
    expect read_file("kits/rome/submit.sh") is none
  })
}

test "a directive reaches the job with one prefix, or is refused" (
  indent_is_tab: List<Bool>,
  is_pbs: Bool,
  has_space: Bool,
) with scenarios {
  (start, is_prefix) = each(("#SBATCH", true), ("#PBS", true), ("", false), ("--x=#PBS", false))
  indent = indent_is_tab.map(is_tab => if is_tab { "\t" } else { " " }).join("")
  directive = "{indent}{start}{if has_space { " " } else { "" }}--nice=1"
  (scheduler, prefix): (Str, Str) = if is_pbs { ("pbs", "#PBS") } else { ("slurm", "#SBATCH") }
  queues = [Queue { ..day, directives: [directive] }, week]
  with_tool(() => {
    result = run_on(two_jobs, [cluster("rome", scheduler, sixteen_cores, queues)], out: "kits")
    match read_file("kits/rome/job-1.sh") {
      some(job) => expect not is_prefix and job.contains("\n{prefix} {directive}\n")
      none => expect is_prefix and result == prefix_refused("rome.json", "day", start)
    }
  })
}

test "a prefix later in a directive is passed on" with scenarios {
  queues = [
    Queue { ..day, directives: ["--comment=#SBATCH"] },
    Queue { ..week, directives: ["--qos=long"] },
  ]
  with_tool(() => {
    expect run_on(two_jobs, [rome(queues)], out: "kits") == CommandResult {
      stdout: """
        rome: queue day, for up to 640.00 SU
          Machines  1 of kind n, each with 16 processes of 1 thread
          Cores     16 in use, of the 16 that are charged for
          Memory    16384 MiB of each machine's 65536
          Time      40h00m in 2 jobs
          Charge    640.00 core-hours at 1 SU
          Account   your default

          day    640.00 SU  1 machine, 2 jobs
          week  1280.00 SU  1 machine, 1 job

        """,
    }
  })
}

test "a directive that's pasted among the setup lines is refused" with scenarios {
  why = "can't begin with #SBATCH or #PBS. Such options belong in a queue's directives"
  entries = Map.of_pairs([(Text("rome"), Site { setup: ["  #SBATCH --qos=long"] })])
  with_tool(() => {
    expect run_on(Computation { ..two_jobs, clusters: entries }, [rome([day])], out: "kits")
      == refused("flow.json: \"clusters.*.setup[0]\": {why}")
    expect run_on(two_jobs, [Cluster { ..rome([day]), setup: ["#PBS -q long"] }], out: "kits")
      == refused("rome.json: \"setup[0]\": {why}")
    expect read_file("kits/rome/submit.sh") is none
  })
}
