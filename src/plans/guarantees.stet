// What's proved of whole plans. README.md names each of these beside the sentence that it backs.
// None of this is built into the program.
part of plans

// The four rules below are in the descriptions' own numbers, which are thousandths of a GiB and
// hundredths of an hour. So a slip in a conversion that the code and its claims share can't hide.
pub proof fn the_machines_are_as_described(
  computation: Computation,
  cluster: Cluster,
  rank: Size,
  thread: Size,
) {
  require rank < computation.processes, thread < computation.threads_per_process
  claim if cheapest(computation, cluster) is some(plan) and plan.allocation is :whole(placement) {
    sharers = placement.processes_on(placement.machine_of(rank))
    cluster.machines.get(plan.queue.machine) is some(machine)
      and placement.core_of(rank, thread) < machine.memory_groups * machine.cores_per_group
      and sharers * computation.gib_per_process.units
        <= machine.memory_groups * machine.gib_per_group.units
      and sharers * computation.gib_per_process.units * 1024
        < (plan.allocation.mib_per_machine() + 1) * 1000
      and plan.allocation.mib_per_machine() * 1000
        <= machine.memory_groups * machine.gib_per_group.units * 1024
  }

  // No machine has more processes than its capacity, and it has the memory for that many.
  if cheapest(computation, cluster) is some(plan) and plan.allocation is :whole(placement) {
    spec gib = computation.gib_per_process.units
    spec most = packing.capacity(placement.machine, placement.need)
    products_keep_their_order(placement.processes_on(placement.machine_of(rank)), gib, most, gib)
  }
}

pub proof fn the_part_is_as_described(computation: Computation, cluster: Cluster) {
  spec threads = computation.processes * computation.threads_per_process
  spec gib = computation.processes * computation.gib_per_process.units

  claim if cheapest(computation, cluster) is some(plan) and plan.allocation is :part(part) {
    plan.queue.shared
      and not computation.whole_machines
      and cluster.machines.get(plan.queue.machine) is some(machine)
      and part.threads() == threads
      and threads <= part.charged_cores() <= machine.memory_groups * machine.cores_per_group
      and gib <= machine.memory_groups * machine.gib_per_group.units
      and gib * 1024 < (plan.allocation.mib_per_machine() + 1) * 1000
      and plan.allocation.mib_per_machine() * 1000
        <= machine.memory_groups * machine.gib_per_group.units * 1024
  }
}

pub proof fn the_jobs_are_as_described(computation: Computation, cluster: Cluster, number: Int) {
  claim if cheapest(computation, cluster) is some(plan) and 1 <= number <= plan.chain.jobs {
    job = plan.chain.job(number)
    steps = computation.steps else 1
    stops_well = if number == plan.chain.jobs {
      job.last == steps
    } else {
      computation.checkpoint_every is some(interval) and job.last % interval == 0
    }

    stops_well
      and computation.steps_done < job.first
      and (number > 1 or job.first == computation.steps_done + 1)
      and (job.last - job.first + 1) * computation.hours.units * 60
        <= (job.minutes - computation.overhead_minutes) * 100 * steps
      and job.minutes * 100 <= plan.queue.time_limit_hours.units * 60
  }
}

// The time that's paid for is the share of `hours` for the steps that are left, each job's
// overhead, and under a minute a job of rounding.
pub proof fn only_the_steps_left_are_paid_for(computation: Computation, cluster: Cluster) {
  spec steps = computation.steps else 1
  spec left = steps - computation.steps_done

  claim if cheapest(computation, cluster) is some(plan) {
    minutes = plan.chain.minutes()
    working = minutes - plan.chain.jobs * computation.overhead_minutes
    rounding = working * 100 * steps - left * computation.hours.units * 60
    0 <= rounding < plan.chain.jobs * 100 * steps
      and plan.cost()
        == plan.allocation.charged_cores() * minutes * plan.queue.price_per_core_hour.units
  }
}

// Whether the computation could run in a queue with a layout for each machine and a stop for each
// job.
pub spec fn is_way_to_run(
  computation: Computation,
  queue: Queue,
  machine: Machine,
  layouts: [List<Pool>],
  stops: [Steps],
) -> Bool {
  allows_machines(queue, machine, layouts.size)
    and allows_cores(queue, layouts.size * machine.cores())
    and every layout in layouts {
      packing.is_layout(machine, need_of(computation), layout) and packing.processes_in(layout) >= 1
    }
    and layouts.sum(layout => packing.processes_in(layout)) == computation.processes
    and chains.is_division(work_of(computation), queue.limit_minutes(), stops)
    and stops.size <= queue.max_jobs
}

// The steps that are left and each job's overhead, with a minute a job for rounding.
pub spec fn most_minutes(computation: Computation, jobs: Int) -> Int {
  steps = computation.steps else 1
  computation.hours.units * 60 * (steps - computation.steps_done) / (100 * steps)
    + jobs * (computation.overhead_minutes + 1)
}

// If there's any way to run the computation in a queue, then the queue is found to fit, and with no
// more machines or jobs than that.
pub proof fn no_queue_that_fits_is_turned_down(
  computation: Computation,
  queue: Queue,
  machine: Machine,
  layouts: [List<Pool>],
  stops: [Steps],
) {
  spec need = need_of(computation)
  spec work = work_of(computation)
  spec minutes = most_minutes(computation, stops.size)

  require is_way_to_run(computation, queue, machine, layouts, stops)
  require layouts.size * machine.cores() * minutes <= Int.max_value()

  claim consider(computation, queue, machine) is :fits(plan)
    and plan.allocation.machines() <= layouts.size
    and plan.allocation.charged_cores() <= layouts.size * machine.cores()
    and plan.chain.jobs <= stops.size

  prove every layout in layouts {
    packing.processes_in(layout) <= packing.capacity(machine, need)
  } by {
    packing.no_layout_holds_more(machine, need, layout)
  }

  prove can_use(computation, queue, machine, layouts.size)
  chains.no_division_has_fewer_jobs(work, queue.limit_minutes(), stops)
  if chains.divide(work, queue.limit_minutes()) is some(chain) {
    no_chain_takes_longer(computation, chain, stops.size)
    prove layouts.size * machine.cores() * chain.minutes() <= Int.max_value()
  }
}

// Nobody pays more than they would for a way to run that they had worked out by hand, in any of the
// cluster's queues, except for a minute a job of rounding.
pub proof fn no_way_to_run_is_cheaper(
  computation: Computation,
  cluster: Cluster,
  queue: Queue,
  machine: Machine,
  layouts: [List<Pool>],
  stops: [Steps],
) {
  require cluster.queues.has(queue), cluster.machines.get(queue.machine) == machine
  require is_way_to_run(computation, queue, machine, layouts, stops)

  spec price = queue.price_per_core_hour.units
  spec cores = layouts.size * machine.memory_groups * machine.cores_per_group
  spec minutes = most_minutes(computation, stops.size)

  require cores * minutes <= Int.max_value()

  claim cheapest(computation, cluster) is some(chosen) and chosen.cost() <= cores * minutes * price

  no_queue_that_fits_is_turned_down(computation, queue, machine, layouts, stops)
  if verdict(computation, cluster, queue) is :fits(plan) {
    no_chain_takes_longer(computation, plan.chain, stops.size)
    prove plan.allocation.charged_cores() <= cores
    products_keep_their_order(plan.allocation.charged_cores(), plan.chain.minutes(), cores, minutes)
    products_keep_their_order(plan.core_minutes, price, cores * minutes, price)
  }
}

// The same goes for a way to run on part of a machine, which is found to fit, with no more jobs.
pub proof fn no_part_is_cheaper(
  computation: Computation,
  cluster: Cluster,
  queue: Queue,
  machine: Machine,
  cores: Int,
  stops: [Steps],
) {
  spec work = work_of(computation)
  spec price = queue.price_per_core_hour.units
  spec minutes = most_minutes(computation, stops.size)

  require cluster.queues.has(queue), cluster.machines.get(queue.machine) == machine
  require can_take_part(computation, queue, machine, cores), allows_cores(queue, cores)
  require chains.is_division(work, queue.limit_minutes(), stops), stops.size <= queue.max_jobs
  require cores * minutes <= Int.max_value()

  claim consider(computation, queue, machine) is :fits(plan) and plan.chain.jobs <= stops.size
  claim cheapest(computation, cluster) is some(chosen) and chosen.cost() <= cores * minutes * price

  chains.no_division_has_fewer_jobs(work, queue.limit_minutes(), stops)
  if chains.divide(work, queue.limit_minutes()) is some(chain) {
    no_chain_takes_longer(computation, chain, stops.size)
  }

  if verdict(computation, cluster, queue) is :fits(plan) {
    products_keep_their_order(plan.allocation.charged_cores(), plan.chain.minutes(), cores, minutes)
    products_keep_their_order(plan.core_minutes, price, cores * minutes, price)
  }
}

// Staff can mark a queue as shared without harming anyone who used it before.
pub proof fn sharing_a_queue_never_costs_more(
  computation: Computation,
  queue: Queue,
  machine: Machine,
) {
  require not queue.shared, queue.min_machines == 1
  claim if consider(computation, queue, machine) is :fits(before) {
    consider(computation, Queue { ..queue, shared: true }, machine) is :fits(after)
      and after.cost() <= before.cost()
  }

  spec shared = Queue { ..queue, shared: true }
  if consider(computation, queue, machine) is :fits(before) {
    prove can_use(computation, shared, machine, before.allocation.machines())
    prove chains.divide(work_of(computation), shared.limit_minutes()) == before.chain
    if consider(computation, shared, machine) is :fits(after) {
      prove after.chain == before.chain
      products_keep_their_order(
        after.allocation.charged_cores(),
        after.chain.minutes(),
        before.allocation.charged_cores(),
        before.chain.minutes(),
      )
      spec price = queue.price_per_core_hour.units
      products_keep_their_order(after.core_minutes, price, before.core_minutes, price)
    }
  }
}
