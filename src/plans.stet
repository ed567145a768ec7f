// Tries a computation in each queue, and chooses the cheapest that fits. The proofs about whole
// plans are in plans/guarantees.stet.
part plans/guarantees, plans/lemmas

import ./allocations { Allocation }
import ./allocator { allocate, allows_machines, can_take_part, can_use, is_right_kind, need_of }
import ./chains { Chain, Work }
import ./clusters { Cluster, Machine, Queue }
import ./computations { Computation, Steps }
import ./misfits { Misfit }
import ./packing { Pool }
import ./values { Count }

pub type Plan {
  pub readonly queue: Queue,
  pub readonly allocation: Allocation,
  pub readonly chain: Chain,
  pub readonly core_minutes: Int,
}
  claim allows_machines(@queue, @allocation.machine(), @allocation.machines())
  claim allows_cores(@queue, @allocation.charged_cores())
  claim @chain.limit_minutes == @queue.limit_minutes() and @chain.jobs <= @queue.max_jobs
  claim @core_minutes == @allocation.charged_cores() * @chain.minutes()

pub type Verdict = fits(Plan) | refused(Misfit)

// A price is in millionths of the cluster's unit for an hour, and time is in minutes.
pub const cost_per_unit = 60_000_000

// The exact charge, of which `cost_per_unit` make one unit.
pub fn Plan.cost(self) -> i128 {
  claim result >= 0

  // Each job's minutes are paid for at the queue's price, on every core of its whole machines, or
  // on the cores that its part is charged for.
  spec cores = match @allocation {
    :whole(placement) =>
      placement.machines * placement.machine.memory_groups * placement.machine.cores_per_group
    :part(part) => part.charged_cores()
  }

  claim result == cores * @chain.minutes_of_first(@chain.jobs) * @queue.price_per_core_hour.units

  i128(@core_minutes) * @queue.price_per_core_hour.units
}

// A run with no stated steps is one long step.
pub fn work_of(computation: Computation) -> Work {
  claim result.steps == (computation.steps else 1)
  claim result.steps_done == computation.steps_done
  claim result.checkpoint_every == (computation.checkpoint_every else result.steps)
  claim result.seconds * 100 == computation.hours.units * 3600
  claim result.overhead_minutes == computation.overhead_minutes

  steps = computation.steps else 1
  Work {
    steps,
    steps_done: computation.steps_done,
    checkpoint_every: computation.checkpoint_every else steps,
    seconds: computation.seconds(),
    overhead_minutes: computation.overhead_minutes,
  }
}

spec fn allows_cores(queue: Queue, cores: Int) -> Bool { cores <= (queue.max_cores else cores) }

pub fn consider(computation: Computation, queue: Queue, machine: Machine) -> Verdict {
  claim if result is :fits(plan) {
    plan.queue == queue
      and plan.allocation.machine() == machine
      and plan.allocation.processes() == computation.processes
      and plan.allocation.need() == need_of(computation)
      and plan.chain.work == work_of(computation)
      and is_right_kind(computation, queue, machine, plan.allocation)
  }

  claim every cores: Int {
    if can_take_part(computation, queue, machine, cores)
        and allows_cores(queue, cores)
        and chains.divide(work_of(computation), queue.limit_minutes()) is some(chain)
        and chain.jobs <= queue.max_jobs
        and cores * chain.minutes() <= Int.max_value() {
      result is :fits(plan) and plan.allocation.charged_cores() <= cores
    }
  }

  claim every machines: Count {
    if can_use(computation, queue, machine, machines)
        and allows_cores(queue, machines * machine.cores())
        and chains.divide(work_of(computation), queue.limit_minutes()) is some(chain)
        and chain.jobs <= queue.max_jobs
        and machines * machine.cores() * chain.minutes() <= Int.max_value() {
      result is :fits(plan)
        and plan.allocation.machines() <= machines
        and plan.allocation.charged_cores() <= machines * machine.cores()
    }
  }

  allocation = allocate(computation, queue, machine) catch misfit { return :refused(misfit) }
  cores = allocation.charged_cores()
  if queue.max_cores is some(most) and cores > most {
    return :refused(:too_many_cores(cores, most))
  }

  work = work_of(computation)
  chain = chains.divide(work, queue.limit_minutes())
    else return :refused(:too_little_time(work.minutes_for(work.longest_stretch())))
  if chain.jobs > queue.max_jobs { return :refused(:too_many_jobs(chain.jobs)) }
  core_minutes = cores.checked_mul(chain.minutes()) else return :refused(:too_large_to_price)
  :fits(Plan { queue, allocation, chain, core_minutes })
}

pub fn verdict(computation: Computation, cluster: Cluster, queue: Queue) -> Verdict {
  // `cheapest` is judged by these verdicts, so its claims can't catch one that's wrong.
  claim cluster.machines.get(queue.machine) is some(machine)
    and result == consider(computation, queue, machine)

  consider(computation, queue, cluster.machine_of(queue))
}

// Each job of a chain waits in the queue again, so fewer jobs break a tie.
pub fn Plan.is_better_than(self, other: Plan) -> Bool {
  (@cost(), @chain.jobs) < (other.cost(), other.chain.jobs)
}

// Of equally good queues, this takes the first.
pub fn cheapest(computation: Computation, cluster: Cluster) -> Plan? {
  // The other claims are about calls that return, so a crash would get past them.
  claim never panics
  claim terminates

  claim every queue in cluster.queues {
    if verdict(computation, cluster, queue) is :fits(other) {
      result is some(chosen) and chosen.cost() <= other.cost()
    }
  }

  claim if result is some(chosen) {
    cluster.queues.has(chosen.queue)
      and verdict(computation, cluster, chosen.queue) == :fits(chosen)
  }

  var best: Plan? = none
  for queue in cluster.queues {
    :fits(plan) = verdict(computation, cluster, queue) else continue
    if best is some(so_far) and not plan.is_better_than(so_far) { continue }
    best = plan
  }

  best
}
