// What each of a run's jobs is given: whole machines, or part of one.
import ./clusters { Machine }
import ./packing { Need }
import ./parts { Part }
import ./placements { Placement }
import ./values { Count }

pub type Allocation = whole(Placement) | part(Part)

pub fn Allocation.machine(self) -> Machine {
  match self {
    :whole(placement) => placement.machine
    :part(part) => part.machine
  }
}

pub fn Allocation.need(self) -> Need {
  match self {
    :whole(placement) => placement.need
    :part(part) => part.need
  }
}

pub fn Allocation.processes(self) -> Count {
  match self {
    :whole(placement) => placement.processes
    :part(part) => part.processes
  }
}

pub fn Allocation.machines(self) -> Count {
  match self {
    :whole(placement) => placement.machines
    :part(_) => 1
  }
}

// The first machine is the fullest.
pub fn Allocation.processes_on(self, machine: Size) -> Size {
  require machine < @machines()
  claim @processes() / @machines() <= result <= @processes().ceil_div(@machines())

  match self {
    :whole(placement) => placement.processes_on(machine)
    :part(part) => part.processes
  }
}

// A job that has its machines to itself pays for their idle cores too.
pub fn Allocation.charged_cores(self) -> Int {
  match self {
    :whole(placement) => placement.machines * placement.machine.cores()
    :part(part) => part.charged_cores()
  }
}

// The memory to ask for on each machine, which is what the fullest one needs. If that's nearly all
// that it has, rounding up could ask for too much, so the request may be short by under 1 MiB.
pub fn Allocation.mib_per_machine(self) -> Int {
  claim result <= @machine().mib()
  claim every machine in 0..@machines() { @is_enough_for(@processes_on(machine), result) }

  // It's no more than rounding up takes.
  claim (result - 1) * 1000 < @processes_on(0) * @need().gib.units * 1024

  min(values.mib_rounded_up(@need().gib * @processes_on(0)), @machine().mib())
}

// Whether a request covers this many processes, or else is for the whole machine and is short by
// less than 1 MiB.
spec fn Allocation.is_enough_for(self, processes: Int, mib: Int) -> Bool {
  shortfall = processes * @need().gib.units * 1024 - mib * 1000  // This is in thousandths of a MiB.
  shortfall <= 0 or (shortfall < 1000 and mib == @machine().mib())
}

// What's asked for is enough for the processes that are really put on a machine, which has that
// much.
pub proof fn no_machine_runs_out_of_memory(placement: Placement, machine: Size) {
  require machine < placement.machines

  spec allocation = Allocation.whole(placement)
  spec asked = allocation.mib_per_machine()
  claim allocation.is_enough_for(placement.ranks_on(machine, placement.processes), asked)
  claim asked <= placement.machine.mib()

  placements.ranks_are_consecutive(placement, machine, placement.processes)
}
