// These tests run the real main on a simulated machine.
import server/scenarios {
  CommandResult, check_all_or_nothing, read_file, run_command, start_command, write_file,
}
import ./samples { aurora_json, boreas_json, ocean_json }

const ocean_estimate: Str = embed "../fixtures/expected/ocean.txt"

fn with_tool(scene: fn()) {
  scenarios.run(
    main,
    autostart: false,
    files: [("ocean", ocean_json), ("aurora", aurora_json), ("boreas", boreas_json)],
    scene,
  )
}

fn refused(message: Str) -> CommandResult {
  CommandResult { exit_code: 2, stderr: "jobkit: {message}\n" }
}

test "the example's estimate" with scenarios {
  with_tool(() => {
    expect run_command("ocean aurora boreas") == CommandResult { stdout: ocean_estimate }
  })
}

test "clusters are only compared if they charge in the same unit" with scenarios {
  with_tool(() => {
    write_file("credits", boreas_json.replace("EUR", "credits"))
    expect not run_command("ocean aurora credits").stdout.contains("cheapest cluster")
    write_file("cheap", boreas_json.replace("0.012", "0.001"))
    expect run_command("ocean aurora cheap").stdout.ends_with("The cheapest cluster is boreas.\n")
  })
}

test "of clusters that charge the same, the first is named" with scenarios {
  with_tool(() => {
    write_file("twin", boreas_json.replace("boreas", "twin"))
    expect run_command("ocean twin boreas").stdout.ends_with("The cheapest cluster is twin.\n")
    expect run_command("ocean boreas twin").stdout.ends_with("The cheapest cluster is boreas.\n")
  })
}

test "a cluster where nothing fits says why, and only fails the run if all are so" with scenarios {
  with_tool(() => {
    write_file("wide", ocean_json.replace(`"threads_per_process": 4`, `"threads_per_process": 49`))
    expect run_command("wide aurora boreas").exit_code == 0
    expect run_command("wide boreas") == CommandResult {
      exit_code: 1,
      stdout: """
        boreas: no queue fits
          short   no fit  a process needs 49 cores, and a machine has 48
          normal  no fit  a process needs 49 cores, and a machine has 48
          wide    no fit  a process needs 49 cores, and a machine has 48

        """,
      stderr: "jobkit: no queue on any cluster fits the computation\n",
    }
  })
}

test "bad input is refused, with the file's name" with scenarios {
  with_tool(() => {
    expect run_command("ocean x") == refused("x: no such file or folder")
    expect run_command("ocean aurora aurora")
      == refused("aurora: there's already a cluster named aurora")
    write_file("typo", ocean_json.replace(`"hours": 100`, `"hours": -1`))
    expect run_command("typo aurora") == refused(`typo: "hours": must be 0.01 to 1000000`)
    expect run_command("ocean").exit_code == 2
    expect run_command("--help").stdout.contains("usage")
  })
}

test "a directive that would override the plan is refused, in any queue" with scenarios {
  with_tool(() => {
    why = "which would override the plan"
    write_file("aurora", aurora_json.replace(`long"`, `long", "--mem=999G", "--time=00:01:00"`))
    expect run_command("ocean boreas aurora --out kits")
      == refused("aurora: queue week's directives can't have --mem, {why}")
    expect read_file("kits/boreas/submit.sh") is none
    write_file("boreas", boreas_json.replace("0.008", `0.008, "directives": ["-l walltime=60"]`))
    expect run_command("ocean boreas")
      == refused("boreas: queue short's directives can't have walltime, {why}")
  })
}

test "a damaged description is planned or refused, and never crashes the program" (
  damages_cluster: Bool,
  position: u16,
  new_byte: u8?,
) with scenarios {
  var contents = copy (if damages_cluster { aurora_json } else { ocean_json }).bytes
  index = Int(position) % contents.size
  if new_byte is some(byte) { contents[index] = byte } else { contents.truncate(index) }
  with_tool(() => {
    write_file(if damages_cluster { "aurora" } else { "ocean" }, contents)
    expect run_command("ocean aurora").exit_code is 0 | 1 | 2
  })
}

test "a computation with no steps runs as one job, or says why it can't" with scenarios {
  with_tool(() => {
    write_file("plain", `{"name":"p","command":["p"],"processes":1,"gib_per_process":1,"hours":30}`)
    estimate = run_command("plain aurora").stdout
    expect estimate.starts_with("aurora: queue week, for up to 28.80 EUR\n")
    expect estimate.contains("needs 30h00m with no checkpoints, and the limit is 24h00m\n")
  })
}

test "a kit has its estimate and its core map" with scenarios {
  with_tool(() => {
    write_file("three", ocean_json.replace(`"processes": 50`, `"processes": 3`))
    expect run_command("three aurora boreas --out kits").exit_code == 0
    expect read_file("kits/aurora/estimate.txt") == run_command("three aurora").stdout
    heading = "rank\tmachine\tmemory_groups\tcores\n"
    expect read_file("kits/aurora/core-map.tsv")
      == "{heading}0\t0\t0\t0-3\n1\t0\t0\t4-7\n2\t0\t1\t32-35\n"
    expect read_file("kits/boreas/core-map.tsv")
      == "{heading}0\t0\t0\t0,2,4,6\n1\t0\t0\t8,10,12,14\n2\t0\t1\t1,3,5,7\n"
  })
}

test "a cluster where nothing fits gets no kit" with scenarios {
  with_tool(() => {
    write_file("wide", ocean_json.replace(`"threads_per_process": 4`, `"threads_per_process": 49`))
    expect run_command("wide boreas --out kits").exit_code == 1
    expect run_command("wide aurora boreas --out kits").exit_code == 0
    expect read_file("kits/aurora/estimate.txt") is not none
    expect read_file("kits/boreas/estimate.txt") is none
  })
}

test "files that are already there are left alone" with scenarios {
  with_tool(() => {
    expect run_command("ocean aurora --out kits").exit_code == 0
    before = read_file("kits/aurora/core-map.tsv")
    again = run_command("ocean boreas --out kits")
    expect (again.exit_code, again.stderr) == (3, "jobkit: can't write kits: it already exists\n")
    expect read_file("kits/aurora/core-map.tsv") == before
    expect run_command("ocean aurora --out ocean").exit_code == 3
    expect read_file("ocean") == ocean_json
  })
}

test "of two runs that write the same folder at once, one wins whole" with scenarios {
  with_tool(() => {
    first = start_command("ocean aurora --out kits")
    second = start_command("ocean boreas --out kits")
    codes = [first.wait_for_exit(1m), second.wait_for_exit(1m)]
    expect codes == [0, 3] or codes == [3, 0]
    expect (read_file("kits/aurora/core-map.tsv") is not none) == (codes[0] == 0)
    expect (read_file("kits/boreas/core-map.tsv") is not none) == (codes[1] == 0)
  })
}

test "whatever fails, the kits are written whole or not at all" with scenarios {
  with_tool(() => check_all_or_nothing("ocean boreas --out kits"))
}

test "a reader that goes away ends the tool with 141" with scenarios {
  with_tool(() => {
    process = start_command("ocean aurora")
    process.close_output()
    expect process.wait_for_exit(1m) == 141
  })
}
