import ./samples { aurora_json, boreas_json }

// Returns why the example is refused once `from` is replaced in it.
fn refusal(from: Str, to: Str) -> Text {
  _ = json.decode_strict<Cluster>(aurora_json.replace(from, to)) catch e { return "{e}" }
  "accepted"
}

test "a cluster is read with its machines and queues" {
  cluster = json.decode_strict<Cluster>(aurora_json)
  expect cluster.queues.map(queue => queue.limit_minutes()) == [30, 1440, 10_080, 2880, 1440]
  expect cluster.queues.map(queue => cluster.machine_of(queue).cores()) == [64, 64, 64, 64, 64]
  expect cluster.machine_of(cluster.queues[3]).mib() == 2_048_000
  expect json.decode_strict<Cluster>(boreas_json).machines.get("compute")?.core_numbering
    == :interleaved
}

test "memory and time on offer are rounded down" {
  machine = Machine { count: 1, memory_groups: 2, cores_per_group: 1, gib_per_group: 0.1 }
  expect machine.mib() == 204
  queue = Queue { name: "q", machine: "m", time_limit_hours: 0.33, price_per_core_hour: 0 }
  expect queue.limit_minutes() == 19
}

test "a mistake in a cluster is refused, with its place" {
  expect refusal(`"count": 8`, `"count": 0`)
    == `"machines.*.count, line 8": must be 1 to 1000000000`
  expect refusal(`"max_jobs"`, `"max_job"`)
    == `"queues[0]": line 17: max_job isn't allowed here. Did you mean max_jobs?`
  expect refusal(`"slurm"`, `"lsf"`) == `"scheduler": must be slurm or pbs`
  expect refusal(`"week"`, `"day"`) == `two queues have the same name`
  expect refusal(`"week"`, `"a week"`)
    == `"queues[2].name": must start with a letter or a digit, and hold only those, '.', '_' and '-'`
  expect refusal(`"machine": "large-memory"`, `"machine": "huge"`)
    == `a queue's machine isn't one of the machines`
  expect refusal(`"max_jobs": 1`, `"min_machines": 3`)
    == `"queues[0]": min_machines is above max_machines`
  expect refusal(`0.04`, `-0.04`) == `"queues[3].price_per_core_hour": must be 0 to 1000000000`
  expect refusal(`load openmpi`, `load openmpi\n#SBATCH --qos=long`)
    == `"setup[0]": must be one line, with no control characters`
  expect refusal(`--qos=long`, `--qos=long\nreboot`)
    == `"queues[2].directives[0]": must be one line, with no control characters`
}

test "only a shared queue counts cores, and it can't have a minimum of machines" {
  field = `"max_jobs": 1`
  queue = each("", `"shared": false, `)
  expect refusal(field, queue + each(`"core_multiple": 1`, `"core_multiple": 8`))
    == `"queues[0]": only a shared queue can have core_multiple`
  expect refusal(field, queue + `"max_cores": 8`)
    == `"queues[0]": only a shared queue can have max_cores`

  sharing = `"shared": true, `
  expect refusal(field, sharing + `"core_multiple": 8, "max_cores": 4, "min_machines": 1`)
    == "accepted"
  expect refusal(field, sharing + `"min_machines": 2`)
    == `"queues[0]": min_machines can't be above 1 in a shared queue`
  count = each("core_multiple", "max_cores")
  expect refusal(field, sharing + "\"{count}\": 0")
    == "\"queues[0].{count}\": must be 1 to 1000000000"
}
