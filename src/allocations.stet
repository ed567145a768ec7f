// What each of a run's jobs is given: whole machines, or part of one.
import ./clusters { Machine }
import ./packing { Need }
import ./parts { Part }
import ./placements { Placement }
import ./values { Count }

pub type Allocation = whole(Placement) | part(Part)

pub fn Allocation.machine(self) -> Machine {
  match self {
    :whole(placement) => placement.machine
    :part(part) => part.machine
  }
}

pub fn Allocation.need(self) -> Need {
  match self {
    :whole(placement) => placement.need
    :part(part) => part.need
  }
}

pub fn Allocation.processes(self) -> Count {
  match self {
    :whole(placement) => placement.processes
    :part(part) => part.processes
  }
}

pub fn Allocation.machines(self) -> Count {
  match self {
    :whole(placement) => placement.machines
    :part(_) => 1
  }
}

// A job that has its machines to itself pays for their idle cores too.
pub fn Allocation.charged_cores(self) -> Int {
  match self {
    :whole(placement) => placement.machines * placement.machine.cores()
    :part(part) => part.charged_cores()
  }
}

pub fn Allocation.mib_per_machine(self) -> Int {
  match self {
    :whole(placement) => placement.mib_per_machine()
    :part(part) => part.mib()
  }
}
