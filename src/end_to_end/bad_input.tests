// Files that are missing, repeated, mistaken or damaged.
import server/scenarios { run_command, write_file }
import /src/samples { aurora_json, ocean_json }
import ./descriptions { Computation, aurora, ocean }
import ./harness { refused, run_on, with_tool }

test "bad input is refused, with the file's name" with scenarios {
  with_tool(() => {
    expect run_command("ocean x") == refused("x: no such file or folder")
    expect run_command("ocean aurora aurora")
      == refused("aurora: there's already a cluster named aurora")
    expect run_on(Computation { ..ocean(), hours: -1 }, [aurora()])
      == refused(`ocean.json: "hours": must be 0.01 to 1000000`)
    expect run_command("ocean").exit_code == 2
    expect run_command("--help").stdout.contains("usage")
  })
}

test "a damaged description is planned or refused, and never crashes the program" (
  damages_cluster: Bool,
  position: u16,
  new_byte: u8?,
) with scenarios {
  var contents = copy (if damages_cluster { aurora_json } else { ocean_json }).bytes
  index = Int(position) % contents.size
  if new_byte is some(byte) { contents[index] = byte } else { contents.truncate(index) }
  with_tool(() => {
    write_file(if damages_cluster { "aurora" } else { "ocean" }, contents)
    expect run_command("ocean aurora").exit_code is 0 | 1 | 2
  })
}
