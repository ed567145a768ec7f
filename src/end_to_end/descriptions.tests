// The files that a test gives the command, as records that are written out as JSON. Unlike the
// program's own types, these have no rules, so a test can also write what has to be refused. A
// field that's none is left out of the file.
import json { Json }
import /src/samples { aurora_json, boreas_json, ocean_json }

pub data Computation {
  name: Text = "flow",
  command: List<Text> = ["./p"],
  processes: Int,
  threads_per_process: Int? = none,
  gib_per_process: F64,
  hours: F64,
  steps: Int? = none,
  steps_done: Int? = none,
  checkpoint_every: Int? = none,
  overhead_minutes: Int? = none,
  whole_machines: Bool? = none,
  clusters: Map<Text, Site>? = none,
}

pub data Site { account: Text? = none, setup: List<Text>? = none }

pub data Cluster {
  name: Text,
  scheduler: Text,
  charge_unit: Text = "SU",
  setup: List<Text>? = none,
  machines: Map<Text, Machine>,
  queues: List<Queue>,
}

pub data Machine {
  count: Int = 10,
  memory_groups: Int,
  cores_per_group: Int,
  gib_per_group: F64,
  core_numbering: Text? = none,
}

pub data Queue {
  name: Text,
  machine: Text = "n",
  time_limit_hours: F64 = 24,
  price_per_core_hour: F64 = 1,
  min_machines: Int? = none,
  max_machines: Int? = none,
  max_jobs: Int? = none,
  directives: List<Text>? = none,
  shared: Bool? = none,
  core_multiple: Int? = none,
  max_cores: Int? = none,
}

pub Computation is Json
pub Cluster is Json

pub fn ocean() -> Computation { json.decode_strict<Computation>(ocean_json) }
pub fn aurora() -> Cluster { json.decode_strict<Cluster>(aurora_json) }
pub fn boreas() -> Cluster { json.decode_strict<Cluster>(boreas_json) }

// It's too long for one job in the queue `day`.
pub const two_jobs = Computation {
  command: ["./p", `{restart_step}`, `{last_step}`],
  processes: 16,
  gib_per_process: 1,
  hours: 40,
  steps: 100,
  checkpoint_every: 10,
}

// Its processes don't divide evenly between two machines.
pub const seven_processes = Computation {
  ..two_jobs,
  processes: 7,
  threads_per_process: 4,
  gib_per_process: 1.5,
}

pub const day = Queue { name: "day" }
pub const week = Queue { name: "week", time_limit_hours: 168, price_per_core_hour: 2 }

pub const sixteen_cores = Machine { memory_groups: 2, cores_per_group: 8, gib_per_group: 32 }

// A cluster with one kind of machine, which is called n.
pub fn cluster(name: Str, scheduler: Str, machine: Machine, queues: [Queue]) -> Cluster {
  Cluster { name, scheduler, machines: Map.of_pairs([("n", machine)]), queues }
}
