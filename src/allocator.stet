// Decides what a run takes in one queue: part of a machine, or the fewest whole ones.
import ./allocations { Allocation }
import ./clusters { Machine, Queue }
import ./computations { Computation }
import ./misfits { Misfit }
import ./packing { Need }
import ./parts { Part }
import ./placements { Placement }
import ./values { Count }

pub fn allocate(computation: Computation, queue: Queue, machine: Machine) -> Allocation {
  claim if succeeds {
    result.machine() == machine
      and result.need() == need_of(computation)
      and result.processes() == computation.processes
      and allows_machines(queue, machine, result.machines())
      and is_right_kind(computation, queue, machine, result)
  }

  claim every cores: Int {
    if can_take_part(computation, queue, machine, cores) {
      succeeds and result.charged_cores() <= cores
    }
  }

  claim every machines: Count {
    if can_use(computation, queue, machine, machines) {
      succeeds
        and result.machines() <= machines
        and result.charged_cores() <= machines * machine.cores()
    }
  }

  if part_for(computation, queue, machine) is some(part) { return :part(part) }
  :whole(place(computation, queue, machine))
}

pub fn need_of(computation: Computation) -> Need {
  claim result.threads == computation.threads_per_process
  claim result.gib == computation.gib_per_process

  Need { threads: computation.threads_per_process, gib: computation.gib_per_process }
}

pub spec fn allows_machines(queue: Queue, machine: Machine, machines: Int) -> Bool {
  queue.min_machines <= machines <= machine.count and machines <= (queue.max_machines else machines)
}

// Whether the processes can run on this many machines, and leave none of them idle.
pub spec fn can_use(
  computation: Computation,
  queue: Queue,
  machine: Machine,
  machines: Int,
) -> Bool {
  allows_machines(queue, machine, machines)
    and machines <= computation.processes
    and computation.processes <= machines * packing.capacity(machine, need_of(computation))
}

// Uses as few machines as the queue allows, since each is charged in full.
fn place(computation: Computation, queue: Queue, machine: Machine) -> Placement {
  claim if succeeds { can_use(computation, queue, machine, result.machines) }
  claim every machines: Count {
    if can_use(computation, queue, machine, machines) { succeeds and result.machines <= machines }
  }

  need = need_of(computation)
  if need.threads > machine.cores() { fail Misfit.too_few_cores(machine.cores()) }
  if need.gib > machine.gib() { fail Misfit.too_little_memory(machine.mib()) }

  processes = computation.processes
  needed = max(processes.ceil_div(packing.capacity(machine, need)), queue.min_machines)
  allowed = min(machine.count, queue.max_machines else machine.count)
  if needed > allowed { fail Misfit.too_few_machines(needed, allowed) }
  if needed > processes { fail Misfit.too_few_processes(queue.min_machines) }
  Placement(machine, need, processes, needed)
}

// Whether the run may take part of a machine, and be charged for this many cores.
pub spec fn can_take_part(
  computation: Computation,
  queue: Queue,
  machine: Machine,
  cores: Int,
) -> Bool {
  need = need_of(computation)
  queue.shared
    and not computation.whole_machines
    and parts.is_charge(machine, need, computation.processes, queue.core_multiple else 1, cores)
}

// Returns the part of a machine that the run takes, if it does.
fn part_for(computation: Computation, queue: Queue, machine: Machine) -> Part? {
  claim if result is some(part) {
    part.machine == machine
      and part.need == need_of(computation)
      and part.processes == computation.processes
      and can_take_part(computation, queue, machine, part.charged_cores())
      and (part.charged_cores() < machine.cores() or not can_use(computation, queue, machine, 1))
  }

  claim every cores: Int {
    if can_take_part(computation, queue, machine, cores) {
      match result {
        some(part) => part.charged_cores() <= cores
        none => cores == machine.cores() and can_use(computation, queue, machine, 1)
      }
    }
  }

  if not queue.shared or computation.whole_machines { return none }
  need = need_of(computation)
  part = try parts.take_part(machine, need, computation.processes, queue.core_multiple else 1)

  // For the same charge, a whole machine is better, as it keeps each process near its memory.
  fits_whole = computation.processes <= packing.capacity(machine, need)
  if fits_whole and part.charged_cores() == machine.cores() { return none }
  part
}

// A run takes any part that it may, unless one whole machine holds it for the same charge.
pub spec fn is_right_kind(
  computation: Computation,
  queue: Queue,
  machine: Machine,
  allocation: Allocation,
) -> Bool {
  match allocation {
    :part(part) => can_take_part(computation, queue, machine, part.charged_cores())
      and (part.charged_cores() < machine.cores() or not can_use(computation, queue, machine, 1))
    :whole(placement) => can_use(computation, queue, machine, placement.machines)
      and every cores: Int {
        if can_take_part(computation, queue, machine, cores) {
          cores == machine.cores() and placement.machines == 1
        }
      }
  }
}
