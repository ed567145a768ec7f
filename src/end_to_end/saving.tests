// What --out writes, and what it leaves alone.
import server/scenarios { check_all_or_nothing, read_file, run_command, start_command }
import /src/samples { ocean_json }
import ./descriptions { Computation, aurora, boreas, ocean }
import ./harness { aurora_is_ignored, run_on, with_tool }

test "a kit has its estimate and its core map" with scenarios {
  three = Computation { ..ocean(), processes: 3, whole_machines: true }
  with_tool(() => {
    expect run_on(three, [aurora(), boreas()], out: "kits").exit_code == 0
    expect read_file("kits/aurora/estimate.txt") == run_on(three, [aurora()]).stdout
    heading = "rank\tmachine\tmemory_groups\tcores\n"
    expect read_file("kits/aurora/core-map.tsv")
      == "{heading}0\t0\t0\t0-3\n1\t0\t0\t4-7\n2\t0\t1\t32-35\n"
    expect read_file("kits/boreas/core-map.tsv")
      == "{heading}0\t0\t0\t0,2,4,6\n1\t0\t0\t8,10,12,14\n2\t0\t1\t1,3,5,7\n"
  })
}

test "a cluster where nothing fits gets no kit" with scenarios {
  wide = Computation { ..ocean(), threads_per_process: 49 }
  with_tool(() => {
    expect run_on(wide, [boreas()], out: "kits").exit_code == 1
    expect run_on(wide, [aurora(), boreas()], out: "kits").exit_code == 0
    expect read_file("kits/aurora/estimate.txt") is not none
    expect read_file("kits/boreas/estimate.txt") is none
  })
}

test "files that are already there are left alone" with scenarios {
  with_tool(() => {
    expect run_command("ocean aurora --out kits").exit_code == 0
    before = read_file("kits/aurora/core-map.tsv")
    again = run_command("ocean boreas --out kits")
    expect (again.exit_code, again.stderr)
      == (3, aurora_is_ignored("ocean") + "jobkit: can't write kits: it already exists\n")
    expect read_file("kits/aurora/core-map.tsv") == before
    expect run_command("ocean aurora --out ocean").exit_code == 3
    expect read_file("ocean") == ocean_json
  })
}

test "of two runs that write the same folder at once, one wins whole" with scenarios {
  with_tool(() => {
    first = start_command("ocean aurora --out kits")
    second = start_command("ocean boreas --out kits")
    codes = [first.wait_for_exit(1m), second.wait_for_exit(1m)]
    expect codes == [0, 3] or codes == [3, 0]
    expect (read_file("kits/aurora/core-map.tsv") is not none) == (codes[0] == 0)
    expect (read_file("kits/boreas/core-map.tsv") is not none) == (codes[1] == 0)
  })
}

test "whatever fails, the kits are written whole or not at all" with scenarios {
  with_tool(() => check_all_or_nothing("ocean boreas --out kits"))
}
