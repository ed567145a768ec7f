import ./allocations { Allocation }
import ./clusters { CoreNumbering }
import ./values { Gib, Thousandths }

type Few = Int where 1 <= it <= 6
type Several = Int where 1 <= it <= 40

fn cores_of(placement: Placement, rank: Size) -> List<Int> {
  List.filled_by(placement.need.threads, thread => Int(placement.core_of(rank, thread)))
}

fn two_groups_of_four(core_numbering: CoreNumbering) -> Machine {
  Machine { count: 9, memory_groups: 2, cores_per_group: 4, gib_per_group: 1, core_numbering }
}

test "processes are balanced over machines, and then over memory groups" {
  placement = Placement(two_groups_of_four(:blocks), Need { threads: 2, gib: 0.125 }, 5, 2)
  expect List.filled_by(5, rank => (placement.machine_of(rank), cores_of(placement, rank)))
    == [(0, [0, 1]), (0, [2, 3]), (0, [4, 5]), (1, [0, 1]), (1, [4, 5])]
  expect Allocation.whole(placement).mib_per_machine() == 384
}

test "the largest machine can be filled, and its MiB don't overflow" {
  most = 1_000_000_000
  machine = Machine {
    count: 1,
    memory_groups: 65_535,
    cores_per_group: 1,
    gib_per_group: Gib(most),
  }

  placement = Placement(machine, Need { threads: 1, gib: Gib(most) }, 65_535, 1)
  expect Allocation.whole(placement).mib_per_machine() == 65_535 * most * 1024
}

test "interleaved cores stay in their memory group" {
  placement = Placement(two_groups_of_four(:interleaved), Need { threads: 3, gib: 0.001 }, 2, 1)
  expect cores_of(placement, 0) == [0, 2, 4]
  expect cores_of(placement, 1) == [1, 3, 5]
}

test "a process that's too large for one group is balanced over several" {
  placement = Placement(two_groups_of_four(:blocks), Need { threads: 5, gib: 0.001 }, 1, 1)
  expect cores_of(placement, 0) == [0, 1, 2, 4, 5]
  expect placement.groups_of(0) == (0, 1)
}

test "a process keeps to its memory groups, and none of those is overfull" (
  memory_groups: Few,
  cores_per_group: Few,
  core_numbering: CoreNumbering,
  threads: Few,
  fifths_of_a_group: Few,
  processes: Several,
) {
  machine = Machine { count: 99, memory_groups, cores_per_group, gib_per_group: 1, core_numbering }
  need = Need { threads, gib: Thousandths.units(200 * fifths_of_a_group) }
  capacity = packing.capacity(machine, need)
  if capacity == 0 { return }
  placement = Placement(machine, need, processes, processes.ceil_div(capacity))

  var taken = Set<(Int, Int)>(), used = Map<(Int, Int), Int>()
  for rank in 0..processes {
    on = Int(placement.machine_of(rank))
    (first, last) = placement.groups_of(rank)
    for core in cores_of(placement, rank) {
      group = if core_numbering is :blocks { core / cores_per_group } else { core % memory_groups }
      expect 0 <= first <= group <= last < memory_groups
      taken.add((on, core))
    }

    for group in first..=last {
      used.get_or_insert((on, group), 0) += need.gib.units.ceil_div(last - first + 1)
    }
  }

  expect taken.size == processes * threads
  expect used.all((_, thousandths) => thousandths <= 1000)
}
