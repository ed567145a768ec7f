// Puts each process on a machine, and each of its threads on a core.
import ./clusters { Machine }
import ./packing { Need }
import ./spreading
import ./values { Count }

// Processes that are spread evenly over some machines of one kind. Ranks, machines, memory groups
// and cores are all numbered from 0.
pub type Placement {
  pub readonly machine: Machine,
  pub readonly need: Need,
  pub readonly processes: Count,
  pub readonly machines: Count,
}
  // No machine is idle, and none is overfull.
  claim @machines <= @processes <= @machines * packing.capacity(@machine, @need)

// A process's place among those that share its pool of memory groups.
data Seat { pool: Size, slot: Size }

// A core, as its memory group and its position in that group.
data Core { group: Size, index: Size }

pub fn Placement.new(machine: Machine, need: Need, processes: Count, machines: Count) -> Placement {
  proved require machines <= processes <= machines * packing.capacity(machine, need)

  Placement { machine, need, processes, machines }
}

pub fn Placement.machine_of(self, rank: Size) -> Size {
  require rank < @processes
  claim result < @machines

  spreading.spot_of(@processes, @machines, rank).bin
}

pub fn Placement.processes_on(self, machine: Size) -> Size {
  require machine < @machines
  claim 1 <= result <= packing.capacity(@machine, @need)

  spreading.size_of(@processes, @machines, machine)
}

fn Placement.seat_of(self, rank: Size) -> Seat {
  require rank < @processes
  claim result.pool < packing.pools(@machine, @need)
  claim result.slot < packing.processes_per_pool(@machine, @need)

  on_machine = spreading.spot_of(@processes, @machines, rank)
  pools = packing.pools(@machine, @need)
  in_pool = spreading.spot_of(@processes_on(on_machine.bin), pools, on_machine.position)
  Seat { pool: in_pool.bin, slot: in_pool.position }
}

// Returns the first and last of the memory groups that a process runs in.
pub fn Placement.groups_of(self, rank: Size) -> (Int, Int) {
  require rank < @processes
  claim 0 <= result.0 <= result.1 < @machine.memory_groups

  // They're the fewest groups that hold the process.
  claim packing.holds(@machine, result.1 - result.0 + 1, @need, 1)
  claim not packing.holds(@machine, result.1 - result.0, @need, 1)

  span = packing.groups_per_pool(@machine, @need)
  first = @seat_of(rank).pool * span
  (first, first + span - 1)
}

// Returns the operating system's number for the core that a thread runs on.
pub fn Placement.core_of(self, rank: Size, thread: Size) -> Size {
  require rank < @processes, thread < @need.threads
  claim result < @machine.cores()

  number_of(@machine, core_at(@machine, @need, @seat_of(rank), thread))
}

fn core_at(machine: Machine, need: Need, seat: Seat, thread: Size) -> Core {
  require seat.pool < packing.pools(machine, need), thread < need.threads
  require seat.slot < packing.processes_per_pool(machine, need)
  claim result.group < machine.memory_groups and result.index < machine.cores_per_group

  span = packing.groups_per_pool(machine, need)
  spot = spreading.spot_of(need.threads, span, thread)
  Core { group: seat.pool * span + spot.bin, index: seat.slot * need.threads + spot.position }
}

fn number_of(machine: Machine, core: Core) -> Size {
  require core.group < machine.memory_groups, core.index < machine.cores_per_group
  claim result < machine.cores()

  match machine.core_numbering {
    :blocks => core.group * machine.cores_per_group + core.index
    :interleaved => core.index * machine.memory_groups + core.group
  }
}

pub proof fn no_core_is_given_twice(
  placement: Placement,
  rank: Size,
  thread: Size,
  other_rank: Size,
  other_thread: Size,
) {
  require rank < placement.processes, thread < placement.need.threads
  require other_rank < placement.processes, other_thread < placement.need.threads
  require rank != other_rank or thread != other_thread
  claim placement.machine_of(rank) != placement.machine_of(other_rank)
    or placement.core_of(rank, thread) != placement.core_of(other_rank, other_thread)
}

pub proof fn a_process_keeps_to_its_groups(placement: Placement, rank: Size, thread: Size) {
  require rank < placement.processes, thread < placement.need.threads
  claim placement.groups_of(rank).0
    <= group_of(placement.machine, placement.core_of(rank, thread))
    <= placement.groups_of(rank).1
}

// The memory group that has the core with this number.
spec fn group_of(machine: Machine, core: Int) -> Int {
  match machine.core_numbering {
    :blocks => core / machine.cores_per_group
    :interleaved => core % machine.memory_groups
  }
}

// How many of the ranks below `end` are on a machine.
pub spec fn Placement.ranks_on(self, machine: Int, end: Int) -> Int {
  if end <= 0 or end > @processes { return 0 }
  @ranks_on(machine, end - 1) + if @machine_of(end - 1) == machine { 1 } else { 0 }
}

pub proof fn ranks_are_consecutive(placement: Placement, machine: Size, end: Size) {
  require machine < placement.machines, end <= placement.processes
  claim placement.ranks_on(machine, end) == min(
    max(end - spreading.first_in(placement.processes, placement.machines, machine), 0),
    placement.processes_on(machine),
  )

  if end > 0 { ranks_are_consecutive(placement, machine, end - 1) }
}

// Processes only share a memory group if that group alone holds them all. One that's alone has
// enough too, by the claims of `groups_of`.
pub proof fn no_memory_group_is_overfull(placement: Placement, machine: Size, group: Size) {
  require machine < placement.machines

  spec sharers = placement.ranks_in(machine, group, placement.processes)
  claim sharers == 1 or packing.holds(placement.machine, 1, placement.need, sharers)

  sharers_are_consecutive(placement, machine, group, placement.processes)
}

// How many of the ranks below `end` run in one of a machine's memory groups.
spec fn Placement.ranks_in(self, machine: Int, group: Int, end: Int) -> Int {
  if end <= 0 or end > @processes { return 0 }
  @ranks_in(machine, group, end - 1) + if @is_in(end - 1, machine, group) { 1 } else { 0 }
}

spec fn Placement.is_in(self, rank: Size, machine: Int, group: Int) -> Bool {
  rank < @processes
    and @machine_of(rank) == machine
    and @groups_of(rank).0 <= group <= @groups_of(rank).1
}

// The first rank that would run in a memory group.
spec fn Placement.first_rank_in(self, machine: Size, group: Size) -> Int {
  if machine >= @machines { return 0 }
  pool = group / packing.groups_per_pool(@machine, @need)
  spreading.first_in(@processes, @machines, machine)
    + spreading.first_in(@processes_on(machine), packing.pools(@machine, @need), pool)
}

proof fn sharers_are_consecutive(placement: Placement, machine: Size, group: Size, end: Size) {
  require machine < placement.machines, end <= placement.processes
  claim 0
    <= placement.ranks_in(machine, group, end)
    <= min(
      max(end - placement.first_rank_in(machine, group), 0),
      packing.processes_per_pool(placement.machine, placement.need),
    )

  if end > 0 {
    sharers_are_consecutive(placement, machine, group, end - 1)
    if placement.is_in(end - 1, machine, group) {
      prove placement.seat_of(end - 1).pool
        == group / packing.groups_per_pool(placement.machine, placement.need)
      prove end - 1 == placement.first_rank_in(machine, group) + placement.seat_of(end - 1).slot
    }
  }
}
