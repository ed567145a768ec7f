// What --out writes, and what it leaves alone.
import server/scenarios {
  CommandResult, check_all_or_nothing, read_file, run_command, start_command,
}
import /src/samples { ocean_json }
import ./descriptions {
  Cluster, Computation, Machine, Queue, aurora, boreas, cluster, ocean, sixteen_cores, two_jobs,
}
import ./harness { aurora_is_ignored, run_on, with_tool }

test "a kit has its estimate and its core map" with scenarios {
  three = Computation { ..ocean(), processes: 3, whole_machines: true }
  with_tool(() => {
    expect run_on(three, [aurora(), boreas()], out: "kits").exit_code == 0
    expect read_file("kits/aurora/estimate.txt") == run_on(three, [aurora()]).stdout
    heading = "rank\tmachine\tmemory_groups\tcores\n"
    expect read_file("kits/aurora/core-map.tsv")
      == "{heading}0\t0\t0\t0-3\n1\t0\t0\t4-7\n2\t0\t1\t32-35\n"
    expect read_file("kits/boreas/core-map.tsv")
      == "{heading}0\t0\t0\t0,2,4,6\n1\t0\t0\t8,10,12,14\n2\t0\t1\t1,3,5,7\n"
  })
}

test "a cluster where nothing fits gets no kit" with scenarios {
  wide = Computation { ..ocean(), threads_per_process: 49 }
  with_tool(() => {
    expect run_on(wide, [boreas()], out: "kits").exit_code == 1
    expect run_on(wide, [aurora(), boreas()], out: "kits").exit_code == 0
    expect read_file("kits/aurora/estimate.txt") is not none
    expect read_file("kits/boreas/estimate.txt") is none
  })
}

test "a kit is written only where a queue fits, and only once" with scenarios {
  flow = Computation { processes: 2, threads_per_process: 12, gib_per_process: 70, hours: 30 }
  thin = Machine { ..sixteen_cores, memory_groups: 1 }
  fat = Machine { ..sixteen_cores, gib_per_group: 64 }
  rome = Cluster {
    name: "rome",
    scheduler: "slurm",
    machines: Map.of_pairs([("thin", thin), ("n", sixteen_cores), ("fat", fat)]),
    queues: [
      Queue { name: "thin", machine: "thin", time_limit_hours: 48 },
      Queue { name: "lean", machine: "n", time_limit_hours: 48 },
      Queue { name: "wide", machine: "fat", time_limit_hours: 48, min_machines: 4 },
      Queue { name: "day", machine: "fat", time_limit_hours: 24 },
    ],
  }

  long = Queue { name: "long", machine: "fat", time_limit_hours: 48, price_per_core_hour: 0.5 }
  oslo = Cluster {
    name: "oslo",
    scheduler: "pbs",
    machines: Map.of_pairs([("fat", fat)]),
    queues: [long],
  }

  on_rome = """
    rome: no queue fits
      thin  no fit  a process needs 12 cores, and a machine has 8
      lean  no fit  a process needs 71680 MiB, and a machine has 65536
      wide  no fit  too few processes for its minimum of 4 machines
      day   no fit  needs 30h00m with no checkpoints, and the limit is 24h00m

    """
  on_oslo = """
    oslo: queue long, for up to 480.00 SU
      Machines  2 of kind fat, each with 1 process of 12 threads
      Cores     24 in use, of the 32 that are charged for
      Memory    71680 MiB of each machine's 131072
      Time      30h00m in 1 job
      Charge    960.00 core-hours at 0.5 SU
      Account   your default

      long  480.00 SU  2 machines, 1 job

    """
  names = ["estimate.txt", "core-map.tsv", "submit.sh", "process.sh", "job-1.sh"]
  with_tool(() => {
    expect run_on(flow, [rome], out: "kits") == CommandResult {
      exit_code: 1,
      stdout: on_rome,
      stderr: "jobkit: no queue on any cluster fits the computation\n",
    }

    expect run_on(flow, [rome, oslo], out: "kits")
      == CommandResult { stdout: "{on_rome}\n{on_oslo}" }
    expect names.all(name => read_file("kits/rome/{name}") is none)
    kit = names.map(name => read_file("kits/oslo/{name}") else panic("a file is missing"))

    expect run_on(flow, [oslo], out: "kits") == CommandResult {
      exit_code: 3,
      stdout: on_oslo,
      stderr: "jobkit: can't write kits: it already exists\n",
    }

    expect names.filter_map(name => read_file("kits/oslo/{name}")) == kit
  })
}

// An id is a hash of all of a kit's scripts, comments included, and of its core map. If these
// change, so do users' ids, and the waiting jobs of a kit that's written again will fail.
test "a kit has the id that earlier builds gave it" with scenarios {
  three = Computation { ..two_jobs, processes: 3 }
  small = Queue { name: "day", shared: true }
  (computation, on, id) = each(
    (ocean(), aurora(), "29f0ad6c161fdeef24bdf4547ffd1a14"),
    (ocean(), boreas(), "742c9ae46bd6b2152b144d527e147168"),
    (three, cluster("rome", "slurm", sixteen_cores, [small]), "68708d1f2f7271fa3b0ce07fae14ccb0"),
    (three, cluster("rome", "pbs", sixteen_cores, [small]), "6600883c48a6183455af023dd8843e9f"),
  )
  with_tool(() => {
    expect run_on(computation, [on], out: "kits").exit_code == 0
    expect read_file("kits/{on.name}/submit.sh") is some(script)
      and script.contains("\njobkit_kit={id}\n")
  })
}

test "files that are already there are left alone" with scenarios {
  with_tool(() => {
    expect run_command("ocean aurora --out kits").exit_code == 0
    before = read_file("kits/aurora/core-map.tsv")
    again = run_command("ocean boreas --out kits")
    expect (again.exit_code, again.stderr)
      == (3, aurora_is_ignored("ocean") + "jobkit: can't write kits: it already exists\n")
    expect read_file("kits/aurora/core-map.tsv") == before
    expect run_command("ocean aurora --out ocean").exit_code == 3
    expect read_file("ocean") == ocean_json
  })
}

test "of two runs that write the same folder at once, one wins whole" with scenarios {
  with_tool(() => {
    first = start_command("ocean aurora --out kits")
    second = start_command("ocean boreas --out kits")
    codes = [first.wait_for_exit(1m), second.wait_for_exit(1m)]
    expect codes == [0, 3] or codes == [3, 0]
    expect (read_file("kits/aurora/core-map.tsv") is not none) == (codes[0] == 0)
    expect (read_file("kits/boreas/core-map.tsv") is not none) == (codes[1] == 0)
  })
}

test "whatever fails, the kits are written whole or not at all" with scenarios {
  with_tool(() => check_all_or_nothing("ocean boreas --out kits"))
}
