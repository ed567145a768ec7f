// Files that are missing, repeated, mistaken or damaged.
import server/scenarios { read_file, run_command, write_file }
import /src/samples { aurora_json, ocean_json }
import ./descriptions { Computation, aurora, cluster, day, ocean, seven_processes, sixteen_cores }
import ./harness { refused, run_on, with_tool }

test "bad input is refused, with the file's name" with scenarios {
  with_tool(() => {
    expect run_command("ocean x") == refused("x: no such file or folder")
    expect run_command("ocean aurora aurora")
      == refused("aurora: there's already a cluster named aurora")
    expect run_on(Computation { ..ocean(), hours: -1 }, [aurora()])
      == refused(`ocean.json: "hours": must be 0.01 to 1000000`)
    expect run_command("ocean").exit_code == 2
    expect run_command("--help").stdout.contains("usage")
  })
}

test "two clusters whose names differ only in case are refused" with scenarios {
  clusters = ["rome", "Rome"].map(name => cluster(name, "slurm", sixteen_cores, [day]))
  with_tool(() => {
    expect run_on(seven_processes, clusters, out: "kits")
      == refused("Rome.json: there's already a cluster named Rome")
    expect read_file("kits/rome/submit.sh") is none
  })
}

test "a damaged description is planned or refused, and never crashes the program" (
  damages_cluster: Bool,
  position: u16,
  new_byte: u8?,
) with scenarios {
  var contents = copy (if damages_cluster { aurora_json } else { ocean_json }).bytes
  index = Int(position) % contents.size
  if new_byte is some(byte) { contents[index] = byte } else { contents.truncate(index) }
  with_tool(() => {
    write_file(if damages_cluster { "aurora" } else { "ocean" }, contents)
    expect run_command("ocean aurora").exit_code is 0 | 1 | 2
  })
}
