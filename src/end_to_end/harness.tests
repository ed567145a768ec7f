// The tests in this folder run the real main on a simulated machine, and see only what a user
// would.
import json
import server/scenarios { CommandResult, run_command, write_file }
import /src/main
import /src/samples { aurora_json, boreas_json, ocean_json }
import ./descriptions { Cluster, Computation }

// The machine starts with the examples, in the files ocean, aurora and boreas.
pub fn with_tool(scene: fn()) {
  scenarios.run(
    main.main,
    autostart: false,
    files: [("ocean", ocean_json), ("aurora", aurora_json), ("boreas", boreas_json)],
    scene,
  )
}

// Writes each description to a file named after it, such as flow.json, and runs the command on
// them.
pub fn run_on(computation: Computation, clusters: [Cluster], out: Str? = none) -> CommandResult {
  var arguments = "{computation.name}.json"
  write_file(arguments, json.encode(computation))
  for cluster in clusters {
    write_file("{cluster.name}.json", json.encode(cluster))
    arguments.add(" {cluster.name}.json")
  }

  if out is some(folder) { arguments.add(" --out {folder}") }
  run_command(arguments)
}

pub fn refused(message: Str) -> CommandResult {
  CommandResult { exit_code: 2, stderr: "jobkit: {message}\n" }
}

// The example has an entry for aurora, so a run without that cluster prints this.
pub fn aurora_is_ignored(file: Str) -> Text {
  "jobkit: {file}: the clusters entry \"aurora\" matches no given cluster, so it's ignored\n"
}
