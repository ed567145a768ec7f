// These tests run the real main on a simulated machine.
import json
import server/scenarios {
  CommandResult, check_all_or_nothing, read_file, run_command, start_command, write_file,
}
import ./samples { aurora_json, boreas_json, ocean_json }

const ocean_estimate: Str = embed "../fixtures/expected/ocean.txt"

fn with_tool(scene: fn()) {
  scenarios.run(
    main,
    autostart: false,
    files: [("ocean", ocean_json), ("aurora", aurora_json), ("boreas", boreas_json)],
    scene,
  )
}

fn refused(message: Str) -> CommandResult {
  CommandResult { exit_code: 2, stderr: "jobkit: {message}\n" }
}

// The example has an entry for aurora, so a run without that cluster prints this.
fn aurora_is_ignored(file: Str) -> Text {
  "jobkit: {file}: the clusters entry \"aurora\" matches no given cluster, so it's ignored\n"
}

test "the example's estimate" with scenarios {
  with_tool(() => {
    expect run_command("ocean aurora boreas") == CommandResult { stdout: ocean_estimate }
  })
}

test "clusters are only compared if they charge in the same unit" with scenarios {
  with_tool(() => {
    write_file("credits", boreas_json.replace("EUR", "credits"))
    expect not run_command("ocean aurora credits").stdout.contains("cheapest cluster")
    write_file("cheap", boreas_json.replace("0.012", "0.001"))
    expect run_command("ocean aurora cheap").stdout.ends_with("The cheapest cluster is boreas.\n")
  })
}

test "of clusters that charge the same, the first is named" with scenarios {
  with_tool(() => {
    write_file("twin", boreas_json.replace("boreas", "twin"))
    expect run_command("ocean twin boreas").stdout.ends_with("The cheapest cluster is twin.\n")
    expect run_command("ocean boreas twin").stdout.ends_with("The cheapest cluster is boreas.\n")
  })
}

test "a cluster where nothing fits says why, and only fails the run if all are so" with scenarios {
  with_tool(() => {
    write_file("wide", ocean_json.replace(`"threads_per_process": 4`, `"threads_per_process": 49`))
    expect run_command("wide aurora boreas").exit_code == 0
    expect run_command("wide boreas") == CommandResult {
      exit_code: 1,
      stdout: """
        boreas: no queue fits
          short   no fit  a process needs 49 cores, and a machine has 48
          normal  no fit  a process needs 49 cores, and a machine has 48
          wide    no fit  a process needs 49 cores, and a machine has 48

        """,
      stderr: aurora_is_ignored("wide") + "jobkit: no queue on any cluster fits the computation\n",
    }
  })
}

test "bad input is refused, with the file's name" with scenarios {
  with_tool(() => {
    expect run_command("ocean x") == refused("x: no such file or folder")
    expect run_command("ocean aurora aurora")
      == refused("aurora: there's already a cluster named aurora")
    write_file("typo", ocean_json.replace(`"hours": 100`, `"hours": -1`))
    expect run_command("typo aurora") == refused(`typo: "hours": must be 0.01 to 1000000`)
    expect run_command("ocean").exit_code == 2
    expect run_command("--help").stdout.contains("usage")
  })
}

test "a damaged description is planned or refused, and never crashes the program" (
  damages_cluster: Bool,
  position: u16,
  new_byte: u8?,
) with scenarios {
  var contents = copy (if damages_cluster { aurora_json } else { ocean_json }).bytes
  index = Int(position) % contents.size
  if new_byte is some(byte) { contents[index] = byte } else { contents.truncate(index) }
  with_tool(() => {
    write_file(if damages_cluster { "aurora" } else { "ocean" }, contents)
    expect run_command("ocean aurora").exit_code is 0 | 1 | 2
  })
}

test "a computation with no steps runs as one job, or says why it can't" with scenarios {
  with_tool(() => {
    write_file("plain", `{"name":"p","command":["p"],"processes":1,"gib_per_process":1,"hours":30}`)
    estimate = run_command("plain aurora").stdout
    expect estimate.starts_with("aurora: queue week, for up to 28.80 EUR\n")
    expect estimate.contains("needs 30h00m with no checkpoints, and the limit is 24h00m\n")
  })
}

const flow_json =
  `{"name": "flow", "command": ["./p"], "processes": 32, "gib_per_process": 3.9, "hours": 10}`

const rome_json = """
  \{"name": "rome", "scheduler": "slurm", "charge_unit": "SU",
  "machines": \{"n": \{"count": 10, "memory_groups": 2, "cores_per_group": 16, "gib_per_group": 62.4}},
  "queues": [\{"name": "day", "machine": "n", "time_limit_hours": 24, "price_per_core_hour": 1}]}
  """

fn run_on(computation: Str, cluster: Str) -> CommandResult {
  write_file("computation", computation)
  write_file("cluster", cluster)
  run_command("computation cluster --out kits")
}

// The same computation, but too long for one job.
fn chained(command: Str) -> Text {
  flow_json
    .replace(`["./p"]`, command)
    .replace(`"hours": 10`, `"hours": 40, "steps": 100, "checkpoint_every": 10`)
}

fn with_clusters(computation: Str, entries: Str) -> Text {
  computation.replace(`"hours"`, "\"clusters\": \{{entries}}, \"hours\"")
}

test "an entry that differs from a cluster's name only in case is refused" with scenarios {
  with_tool(() => {
    expect run_on(with_clusters(flow_json, `"Rome": {"account": "geo-42"}`), rome_json) == refused(
      `computation: the clusters entry "Rome" differs only in case from the cluster rome`
    )
    expect read_file("kits/rome/submit.sh") is none
  })
}

test "any other entry that matches no cluster is ignored, and named" with scenarios {
  with_tool(() => {
    command = `["./p", "--from={restart_step}", "--run={step_count}"]`
    computation = chained(command).replace("32", "3").replace("3.9", "0.1")
    cluster =
      rome_json.replace(`"queues"`, `"setup": ["# SBATCH options are set by the queue"], "queues"`)
    expect run_on(with_clusters(computation, `"roam": {"account": "geo-42"}`), cluster)
      == CommandResult {
        stdout: """
          rome: queue day, for up to 1280.00 SU
            Machines  1 of kind n, each with 3 processes of 1 thread
            Cores     3 in use, of the 32 that are charged for
            Memory    308 MiB of each machine's 127795
            Time      40h00m in 2 jobs
            Charge    1280.00 core-hours at 1 SU
            Account   your default

            day  1280.00 SU  1 machine, 2 jobs

          """,
        stderr: "jobkit: computation: the clusters entry \"roam\" matches no given cluster, so it's ignored\n",
      }
  })
}

// Plans on rome and boreas, with an entry that charges geo-42 for each of these names.
fn run_with_entries(computation: Str, names: [Text], options: Str = "") -> CommandResult {
  entries = names.map(name => json.encode(name) + `: {"account": "geo-42"}`)
  write_file("computation", with_clusters(computation, entries.join(", ")))
  write_file("rome", rome_json)
  run_command("computation rome boreas{options}")
}

test "every clusters entry is used, refused or reported" with scenarios {
  names = [
    each("rome", "Rome", "ROME", "roam", "rome ", "rom"),
    each("boreas", "boreaS", "rOme", "Aurora"),
  ].map(name => Text(name))
  computation = each(flow_json, flow_json.replace("3.9", "999"))  // Nothing fits the second.
  given: List<Text> = ["rome", "boreas"]
  unmatched = names.filter(name => not given.has(name))
  with_tool(() => {
    result = run_with_entries(computation, names, " --out kits")
    if unmatched.first_where(name => given.has(name.lower_ascii())) is some(slip) {
      expect (result.exit_code, result.stdout) == (2, "") and result.stderr.contains("\"{slip}\"")
      expect read_file("kits/rome/submit.sh") is none
      return
    }

    without = run_with_entries(computation, names.filter(name => given.has(name)))
    expect (result.exit_code, result.stdout) == (without.exit_code, without.stdout)
    expect result.stderr.lines().size == without.stderr.lines().size + unmatched.size
    expect names.all(name => result.stderr.contains("\"{name}\"") == unmatched.has(name))
    if result.exit_code == 0 {
      expect result.stdout.count("geo-42") == names.size - unmatched.size
    }
  })
}

test "whatever an unmatched entry is called, it gets one line" (ending: Text) with scenarios {
  with_tool(() => {
    result = run_with_entries(flow_json, ["x{ending}"])
    expect (result.exit_code, result.stderr.lines().size) == (0, 1)
  })
}

test "a kit has its estimate and its core map" with scenarios {
  with_tool(() => {
    write_file(
      "three",
      ocean_json.replace(`"processes": 50`, `"processes": 3, "whole_machines": true`),
    )
    expect run_command("three aurora boreas --out kits").exit_code == 0
    expect read_file("kits/aurora/estimate.txt") == run_command("three aurora").stdout
    heading = "rank\tmachine\tmemory_groups\tcores\n"
    expect read_file("kits/aurora/core-map.tsv")
      == "{heading}0\t0\t0\t0-3\n1\t0\t0\t4-7\n2\t0\t1\t32-35\n"
    expect read_file("kits/boreas/core-map.tsv")
      == "{heading}0\t0\t0\t0,2,4,6\n1\t0\t0\t8,10,12,14\n2\t0\t1\t1,3,5,7\n"
  })
}

test "a cluster where nothing fits gets no kit" with scenarios {
  with_tool(() => {
    write_file("wide", ocean_json.replace(`"threads_per_process": 4`, `"threads_per_process": 49`))
    expect run_command("wide boreas --out kits").exit_code == 1
    expect run_command("wide aurora boreas --out kits").exit_code == 0
    expect read_file("kits/aurora/estimate.txt") is not none
    expect read_file("kits/boreas/estimate.txt") is none
  })
}

test "files that are already there are left alone" with scenarios {
  with_tool(() => {
    expect run_command("ocean aurora --out kits").exit_code == 0
    before = read_file("kits/aurora/core-map.tsv")
    again = run_command("ocean boreas --out kits")
    expect (again.exit_code, again.stderr)
      == (3, aurora_is_ignored("ocean") + "jobkit: can't write kits: it already exists\n")
    expect read_file("kits/aurora/core-map.tsv") == before
    expect run_command("ocean aurora --out ocean").exit_code == 3
    expect read_file("ocean") == ocean_json
  })
}

test "of two runs that write the same folder at once, one wins whole" with scenarios {
  with_tool(() => {
    first = start_command("ocean aurora --out kits")
    second = start_command("ocean boreas --out kits")
    codes = [first.wait_for_exit(1m), second.wait_for_exit(1m)]
    expect codes == [0, 3] or codes == [3, 0]
    expect (read_file("kits/aurora/core-map.tsv") is not none) == (codes[0] == 0)
    expect (read_file("kits/boreas/core-map.tsv") is not none) == (codes[1] == 0)
  })
}

test "whatever fails, the kits are written whole or not at all" with scenarios {
  with_tool(() => check_all_or_nothing("ocean boreas --out kits"))
}

test "a reader that goes away ends the tool with 141" with scenarios {
  with_tool(() => {
    process = start_command("ocean aurora")
    process.close_output()
    expect process.wait_for_exit(1m) == 141
  })
}
