// How many processes one machine holds.
//
// A process stays inside one memory group. Only if it's too large for one does it span several,
// which it then has to itself. Either way, the groups that a process runs in are called its pool.
import ./clusters { Machine }
import ./values { Count, Gib }

// What one process needs.
pub data Need { threads: Count, gib: Gib }

pub fn groups_per_pool(machine: Machine, need: Need) -> Size {
  claim result >= 1 and holds(machine, result, need, 1) and not holds(machine, result - 1, need, 1)

  max(
    need.threads.ceil_div(machine.cores_per_group),
    need.gib.units.ceil_div(machine.gib_per_group.units),
  )
}

pub fn pools(machine: Machine, need: Need) -> Size {
  machine.memory_groups / groups_per_pool(machine, need)
}

pub fn processes_per_pool(machine: Machine, need: Need) -> Size {
  claim result >= 1 and holds(machine, groups_per_pool(machine, need), need, result)
  claim not holds(machine, groups_per_pool(machine, need), need, result + 1)

  if groups_per_pool(machine, need) > 1 { return 1 }
  min(machine.cores_per_group / need.threads, machine.gib_per_group.units / need.gib.units)
}

pub fn capacity(machine: Machine, need: Need) -> Size {
  claim holds(machine, machine.memory_groups, need, result)
  claim (result >= 1) == holds(machine, machine.memory_groups, need, 1)

  pools(machine, need) * processes_per_pool(machine, need)
}

// Whether this many memory groups have the cores and the memory for this many processes. It goes by
// the GiB as they were written, so no rounding can make it true or false.
pub spec fn holds(machine: Machine, groups: Int, need: Need, processes: Int) -> Bool {
  processes * need.threads <= groups * machine.cores_per_group
    and processes * need.gib.units <= groups * machine.gib_per_group.units
}

// Some of a machine's memory groups, and how many processes run in them.
pub data Pool { groups: Count, processes: Count }

// Whether a machine can run these pools side by side. They needn't be alike, or as small as they
// could be, so this describes every way to fill it, and not just ours.
pub spec fn is_layout(machine: Machine, need: Need, layout: [Pool]) -> Bool {
  layout.sum(pool => pool.groups) <= machine.memory_groups
    and every pool in layout { is_pool(machine, need, pool) }
}

spec fn is_pool(machine: Machine, need: Need, pool: Pool) -> Bool {
  holds(machine, pool.groups, need, pool.processes) and (pool.groups == 1 or pool.processes == 1)
}

pub spec fn processes_in(layout: [Pool]) -> Int { layout.sum(pool => pool.processes) }

// The capacity is never too low, which would waste machines or turn down a queue that fits.
pub proof fn no_layout_holds_more(machine: Machine, need: Need, layout: [Pool]) {
  require is_layout(machine, need, layout)
  claim processes_in(layout) <= capacity(machine, need)

  no_pools_are_denser(machine, need, layout)
}

proof fn no_pools_are_denser(machine: Machine, need: Need, layout: [Pool]) {
  require every pool in layout { is_pool(machine, need, pool) }
  claim processes_in(layout) * groups_per_pool(machine, need)
    <= layout.sum(pool => pool.groups) * processes_per_pool(machine, need)

  if layout.last() is some(last) {
    no_pools_are_denser(machine, need, layout[..layout.size - 1])
    no_pool_is_denser(machine, need, last)
  }
}

proof fn no_pool_is_denser(machine: Machine, need: Need, pool: Pool) {
  require is_pool(machine, need, pool)
  claim pool.processes * groups_per_pool(machine, need)
    <= pool.groups * processes_per_pool(machine, need)
}

test "cores or memory limit a machine, a group at a time" {
  machine = Machine { count: 1, memory_groups: 4, cores_per_group: 6, gib_per_group: 1 }
  expect capacity(machine, Need { threads: 1, gib: 0.001 }) == 24
  expect capacity(machine, Need { threads: 4, gib: 0.001 }) == 4
  expect capacity(machine, Need { threads: 1, gib: 0.5 }) == 8
  expect capacity(machine, Need { threads: 1, gib: 0.501 }) == 4
  expect capacity(machine, each(Need { threads: 7, gib: 0.001 }, Need { threads: 1, gib: 1.001 }))
    == 2
  expect capacity(machine, Need { threads: 24, gib: 4 }) == 1
  expect capacity(machine, each(Need { threads: 25, gib: 0.001 }, Need { threads: 1, gib: 4.001 }))
    == 0
}
