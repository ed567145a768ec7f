// Part of one machine, for a run that leaves the rest to other jobs.
//
// The scheduler picks the cores, so memory groups don't limit a part, and its cores only have
// places in the job's own list of them.
import ./clusters { Machine }
import ./packing { Need }
import ./values { Count }

pub type Part {
  pub readonly machine: Machine,
  pub readonly need: Need,
  pub readonly processes: Count,
  pub readonly core_multiple: Count,
}
  claim packing.holds(@machine, @machine.memory_groups, @need, @processes)

// Returns none unless the machine has the cores and the memory for all of the processes.
pub fn take_part(machine: Machine, need: Need, processes: Count, core_multiple: Count) -> Part? {
  claim (result is not none) == packing.holds(machine, machine.memory_groups, need, processes)

  if processes * need.threads > machine.cores() { return none }
  if i128(processes) * need.gib.units > machine.gib().units { return none }
  Part { machine, need, processes, core_multiple }
}

pub fn Part.threads(self) -> Int { @processes * @need.threads }

pub fn Part.charged_cores(self) -> Int {
  claim @threads() <= result <= @machine.cores()
  claim is_charge(@machine, @need, @processes, @core_multiple, result)
  claim every cores: Int {
    if is_charge(@machine, @need, @processes, @core_multiple, cores) { result <= cores }
  }

  @rounded(max(@threads(), @cores_for_memory()))
}

// Whether these cores cover the threads and the cores that go with the memory, and are a number
// that the queue charges for.
pub spec fn is_charge(
  machine: Machine,
  need: Need,
  processes: Int,
  multiple: Count,
  cores: Int,
) -> Bool {
  all = machine.memory_groups * machine.cores_per_group
  processes * need.threads <= cores <= all
    and all * processes * need.gib.units
      <= cores * machine.memory_groups * machine.gib_per_group.units
    and (cores % multiple == 0 or cores == all)
}

// Whether the threads alone would be charged for fewer cores.
pub fn Part.is_charged_for_memory(self) -> Bool { @rounded(@threads()) < @charged_cores() }

// Other jobs can't use the cores that go with the memory that this one takes.
fn Part.cores_for_memory(self) -> Int {
  @machine.cores().mul_div((@need.gib * @processes).units, @machine.gib().units, :ceiling)
    else never
}

fn Part.rounded(self, cores: Int) -> Int { min(cores.round_up(@core_multiple), @machine.cores()) }

// Returns a thread's place among the job's own cores, counting from 0.
pub fn Part.place_of(self, rank: Size, thread: Size) -> Int {
  require rank < @processes, thread < @need.threads
  claim 0 <= result < @threads()

  rank * @need.threads + thread
}

pub proof fn no_place_is_given_twice(
  part: Part,
  rank: Size,
  thread: Size,
  other_rank: Size,
  other_thread: Size,
) {
  require rank < part.processes, thread < part.need.threads
  require other_rank < part.processes, other_thread < part.need.threads
  require rank != other_rank or thread != other_thread
  claim part.place_of(rank, thread) != part.place_of(other_rank, other_thread)
}
