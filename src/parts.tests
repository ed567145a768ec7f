import ./allocations { Allocation }
import ./values { Gib }

const rome = Machine { count: 1, memory_groups: 8, cores_per_group: 16, gib_per_group: 30 }

// Returns the cores that are charged for, and whether that's because of memory.
fn charge(processes: Count, threads: Count, gib: Gib, core_multiple: Count = 1) -> (Int, Bool)? {
  part = try take_part(rome, Need { threads, gib }, processes, core_multiple)
  (part.charged_cores(), part.is_charged_for_memory())
}

test "a part needs the cores and the memory of one machine, whatever its groups" {
  expect charge(12, 10, 20) == (128, true)
  expect charge(128, 1, 1.875) == (128, false)
  expect charge(129, 1, 0.001) is none
  expect charge(2, 1, 120.001) is none
}

test "a part pays for its threads, or for its memory's exact share of the cores" {
  expect charge(2, 4, 1) == (8, false)
  expect charge(2, 4, 7.5) == (8, false)
  expect charge(2, 4, 7.501) == (9, true)
}

test "the charge is rounded up to a multiple, but not past the machine's cores" {
  expect charge(2, 5, 14, core_multiple: 16) == (16, false)
  expect charge(2, 5, 15.001, core_multiple: 16) == (32, true)
  expect charge(12, 10, 2, core_multiple: each(Count(48), 1_000_000_000)) == (128, false)
}

test "the largest machine and the largest run don't overflow" {
  most = 1_000_000_000
  machine = Machine {
    count: 1,
    memory_groups: 65_535,
    cores_per_group: 65_535,
    gib_per_group: Gib(most),
  }

  need = Need { threads: 1, gib: Gib(most) }
  expect take_part(machine, need, most, 1) is none
  part = take_part(machine, need, 65_534, 1) else panic("it fits")
  expect (part.charged_cores(), Allocation.part(part).mib_per_machine())
    == (65_534 * 65_535, 65_534 * most * 1024)
}
