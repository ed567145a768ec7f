// A computation's `clusters` entries, which are used, refused or reported.
import server/scenarios { CommandResult, read_file }
import ./descriptions { Cluster, Computation, Machine, Site, boreas, cluster, day, two_jobs }
import ./harness { refused, run_on, with_tool }

const flow = Computation { processes: 32, gib_per_process: 3.9, hours: 10 }

const machine = Machine { memory_groups: 2, cores_per_group: 16, gib_per_group: 62.4 }
const rome = cluster("rome", "slurm", machine, [day])

// Gives the computation an entry that charges geo-42 for each of these names.
fn with_entries(computation: Computation, names: [Text]) -> Computation {
  Computation { ..computation, clusters: Map.of(names, name => (name, Site { account: "geo-42" })) }
}

test "an entry that differs from a cluster's name only in case is refused" with scenarios {
  with_tool(() => {
    expect run_on(with_entries(flow, ["Rome"]), [rome], out: "kits")
      == refused(`flow.json: the clusters entry "Rome" differs only in case from the cluster rome`)
    expect read_file("kits/rome/submit.sh") is none
  })
}

test "any other entry that matches no cluster is ignored, and named" with scenarios {
  light = Computation {
    ..two_jobs,
    command: ["./p", `--from={restart_step}`, `--run={step_count}`],
    processes: 3,
    gib_per_process: 0.1,
  }

  commented = Cluster { ..rome, setup: ["# SBATCH options are set by the queue"] }
  with_tool(() => {
    expect run_on(with_entries(light, ["roam"]), [commented], out: "kits") == CommandResult {
      stdout: """
        rome: queue day, for up to 1280.00 SU
          Machines  1 of kind n, each with 3 processes of 1 thread
          Cores     3 in use, of the 32 that are charged for
          Memory    308 MiB of each machine's 127795
          Time      40h00m in 2 jobs
          Charge    1280.00 core-hours at 1 SU
          Account   your default

          day  1280.00 SU  1 machine, 2 jobs

        """,
      stderr: "jobkit: flow.json: the clusters entry \"roam\" matches no given cluster, so it's ignored\n",
    }
  })
}

test "every clusters entry is used, refused or reported" with scenarios {
  names = [
    each("rome", "Rome", "ROME", "roam", "rome ", "rom"),
    each("boreas", "boreaS", "rOme", "Aurora"),
  ].map(name => Text(name))

  // Nothing fits the second.
  computation = each(flow, Computation { ..flow, gib_per_process: 999 })
  clusters = [rome, boreas()]
  given: List<Text> = ["rome", "boreas"]
  unmatched = names.filter(name => not given.has(name))
  with_tool(() => {
    result = run_on(with_entries(computation, names), clusters, out: "kits")
    if unmatched.first_where(name => given.has(name.lower_ascii())) is some(slip) {
      expect (result.exit_code, result.stdout) == (2, "") and result.stderr.contains("\"{slip}\"")
      expect read_file("kits/rome/submit.sh") is none
      return
    }

    without = run_on(with_entries(computation, names.filter(name => given.has(name))), clusters)
    expect (result.exit_code, result.stdout) == (without.exit_code, without.stdout)
    expect result.stderr.lines().size == without.stderr.lines().size + unmatched.size
    expect names.all(name => result.stderr.contains("\"{name}\"") == unmatched.has(name))
    if result.exit_code == 0 {
      expect result.stdout.count("geo-42") == names.size - unmatched.size
    }
  })
}

test "whatever an unmatched entry is called, it gets one line" (ending: Text) with scenarios {
  with_tool(() => {
    result = run_on(with_entries(flow, ["x{ending}"]), [rome, boreas()])
    expect (result.exit_code, result.stderr.lines().size) == (0, 1)
  })
}
