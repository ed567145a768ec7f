// What a cluster's staff say about it: its machines, their memory groups, and its queues.
import json { Json }
import ./directives { SetupLine }
import ./values { Count, Gib, Hours, Line, Minutes, Name, Scheduler, Thousandths }

// How the operating system numbers cores: one memory group after another, or round the groups in
// turn.
pub type CoreNumbering = blocks | interleaved

type SmallCount = Int where 1 <= it <= 65_535
pub type Millionths = Decimal(6)
pub type Price = Millionths where 0 <= it <= 1_000_000_000

// A kind of machine. A memory group (a NUMA node) is a set of cores and the memory next to them.
pub data Machine {
  count: Count,
  memory_groups: SmallCount,
  cores_per_group: SmallCount,
  gib_per_group: Gib,
  core_numbering: CoreNumbering = :blocks,
}

pub data Queue {
  name: Name,
  machine: Name,
  time_limit_hours: Hours,
  price_per_core_hour: Price,
  min_machines: Count = 1,
  max_machines: Count? = none,
  max_jobs: Count = 10_000,  // By default, Slurm holds no more jobs than this.
  directives: List<Line> = [],
  shared: Bool = false,  // A run may take part of a machine, and leave the rest to other jobs.
  core_multiple: Count? = none,  // This means 1, but a queue that isn't shared can't even say that.
  max_cores: Count? = none,
}
  where min_machines <= (max_machines else min_machines), "min_machines is above max_machines",
    shared or core_multiple is none, "only a shared queue can have core_multiple",
    shared or max_cores is none, "only a shared queue can have max_cores",
    not shared or min_machines == 1, "min_machines can't be above 1 in a shared queue"

pub data Cluster {
  name: Name,
  scheduler: Scheduler,
  charge_unit: Name,
  setup: List<SetupLine> = [],
  machines: Map<Text, Machine>,
  queues: List<Queue>,
}
  where not queues.is_empty(), "needs at least one queue",
    Set.of(queues.map(queue => queue.name)).size == queues.size, "two queues have the same name",
    queues.all(queue => machines.has(queue.machine)), "a queue's machine isn't one of the machines"

pub Cluster is Json

pub fn Cluster.machine_of(self, queue: Queue) -> Machine {
  claim @machines.get(queue.machine) == result

  @machines.get(queue.machine) else panic("a queue was paired with another cluster")
}

pub fn Machine.cores(self) -> Int { @memory_groups * @cores_per_group }

pub fn Machine.gib(self) -> Thousandths { @gib_per_group * @memory_groups }

// Schedulers count whole MiB and minutes, so what's on offer is rounded down.
pub fn Machine.mib(self) -> Int {
  claim result * 1000 <= @memory_groups * @gib_per_group.units * 1024 < (result + 1) * 1000

  values.mib_rounded_down(@gib())
}

pub fn Queue.limit_minutes(self) -> Minutes {
  claim result * 100 <= @time_limit_hours.units * 60 < (result + 1) * 100

  @time_limit_hours.units * 60 / 100
}
