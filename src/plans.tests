import ./clusters { Price }
import ./computations { Overhead, Steps }
import ./samples { aurora, boreas, ocean }
import ./values { Gib, Hours, Thousandths }

// Returns the chosen queue, and how many machines and jobs it takes.
fn choice(computation: Computation, cluster: Cluster) -> (Text, Int, Int)? {
  plan = try cheapest(computation, cluster)
  (Text(plan.queue.name), Int(plan.allocation.machines()), Int(plan.chain.jobs))
}

fn misfit(computation: Computation, cluster: Cluster, queue_name: Str) -> Misfit? {
  queue = cluster.queues.first_where(queue => queue.name == queue_name) else panic("no such queue")
  if verdict(computation, cluster, queue) is :refused(misfit) { misfit } else { none }
}

test "a chain in a cheap queue beats one job in a dear one" {
  expect choice(ocean(), aurora()) == ("day", 4, 5)
  expect cheapest(ocean(), aurora())?.core_minutes == 4 * 64 * (6000 + 5 * 10)
}

test "one job wins if it can't be divided, or if restarting costs more than it saves" {
  expect choice(Computation { ..ocean(), checkpoint_every: none }, aurora()) == ("week", 4, 1)
  expect choice(Computation { ..ocean(), overhead_minutes: 700 }, aurora()) == ("week", 4, 1)
}

test "a queue is judged and charged by the steps that are left" {
  expect cheapest(Computation { ..ocean(), steps_done: 7500 }, aurora())?.core_minutes
    == 4 * 64 * (1500 + 2 * 10)
  expect misfit(Computation { ..ocean(), steps_done: 9750 }, boreas(), "short")
    == :too_little_time(160)
  expect misfit(Computation { ..ocean(), steps: 10_100, steps_done: 10_000 }, boreas(), "short")
    is none
}

test "dear machines win if far fewer of them are needed" {
  expect choice(Computation { ..ocean(), processes: 16, gib_per_process: 121 }, aurora())
    == ("bigmem", 1, 3)
}

test "processes are spread out to meet a queue's minimum" {
  expect choice(ocean(), boreas()) == ("normal", 5, 3)
  expect choice(Computation { ..ocean(), processes: 300 }, boreas()) == ("wide", 32, 10)
}

test "a tie goes to fewer jobs, and then to the first queue" {
  free = aurora().queues.map(queue => Queue { ..queue, price_per_core_hour: 0 })
  cluster = Cluster { ..aurora(), queues: free }
  expect choice(ocean(), cluster) == ("week", 4, 1)
  expect choice(Computation { ..ocean(), hours: 1 }, cluster) == ("day", 4, 1)
}

test "each misfit has its reason" {
  small = Computation { ..ocean(), processes: 1 }
  expect misfit(Computation { ..small, threads_per_process: 65 }, aurora(), "day")
    == :too_few_cores(64)
  expect misfit(Computation { ..small, gib_per_process: 240.001 }, aurora(), "day")
    == :too_little_memory(245_760)
  expect misfit(ocean(), aurora(), "debug") == :too_few_machines(4, 2)
  expect misfit(Computation { ..small, processes: 6401 }, aurora(), "day")
    == :too_few_machines(401, 400)
  expect misfit(small, boreas(), "wide") == :too_few_processes(32)
  expect misfit(small, boreas(), "short") == :too_little_time(160)
  expect misfit(Computation { ..small, hours: 0.5 }, aurora(), "debug") == :too_many_jobs(2)
  expect choice(Computation { ..small, threads_per_process: 65 }, aurora()) is none
}

test "a limit on cores comes after those on machines, and before those on time" {
  machine = aurora().machine_of(aurora().queues[0])
  debug = Queue { ..aurora().queues[0], shared: true, max_cores: 255 }
  expect consider(ocean(), debug, machine) == :refused(:too_few_machines(4, 2))
  wider = Queue { ..debug, max_machines: 4 }
  expect consider(ocean(), wider, machine) == :refused(:too_many_cores(256, 255))
  expect consider(ocean(), Queue { ..wider, max_cores: 256 }, machine)
    == :refused(:too_little_time(160))
}

test "a run takes a part, unless it's timed, or a whole machine holds it for the same charge" {
  machine = aurora().machine_of(aurora().queues[1])
  queue = Queue { ..aurora().queues[1], shared: true }
  (processes, whole_machines, is_part) =
    each((Count(63), false, true), (63, true, false), (64, false, false), (65, false, false))
  computation = Computation {
    ..ocean(),
    processes,
    threads_per_process: 1,
    gib_per_process: 1,
    whole_machines,
  }

  expect consider(computation, queue, machine) is :fits(plan)
    and (plan.allocation is :part(_)) == is_part
}

test "a part that's charged for every core is taken if the run would need two whole machines" {
  machine = aurora().machine_of(aurora().queues[1])
  queue = Queue { ..aurora().queues[1], shared: true, core_multiple: 64 }
  computation = Computation { ..ocean(), processes: 3, threads_per_process: 20 }
  expect consider(computation, queue, machine) is :fits(plan)
    and plan.allocation is :part(part)
    and part.charged_cores() == 64
}

test "a charge too large to count is refused, and doesn't overflow" {
  most = 1_000_000_000
  machine = Machine { count: most, memory_groups: 1, cores_per_group: 65_535, gib_per_group: 6 }
  computation = Computation { ..ocean(), processes: most, hours: 6000 }
  queue = Queue { ..aurora().queues[2], max_machines: none }
  expect consider(computation, queue, machine) == :refused(:too_large_to_price)
}

test "no size of computation, machine or queue overflows" (
  machine: Machine,
  processes: Count,
  threads_per_process: Count,
  gib_per_process: Gib,
  hours: Hours,
  steps: Steps,
  done_pick: Steps,
  interval: Steps,
  overhead_minutes: Overhead,
  time_limit_hours: Hours,
  price_per_core_hour: Price,
  max_jobs: Count,
  core_multiple: Count?,
) {
  computation = Computation {
    ..ocean(),
    processes,
    threads_per_process,
    gib_per_process,
    hours,
    steps,
    steps_done: each(0, done_pick % steps),
    checkpoint_every: min(interval, steps),
    overhead_minutes,
  }

  shared = core_multiple is not none
  queue = Queue {
    name: "q",
    machine: "m",
    time_limit_hours,
    price_per_core_hour,
    max_jobs,
    shared,
    core_multiple,
  }

  :fits(plan) = consider(computation, queue, machine) else return
  expect plan.cost() >= 0
}

type Few = Int where 1 <= it <= 4
type Several = Int where 1 <= it <= 12

// A queue and its machines, in portions of memory, and whole hours and units of charge.
data Offer {
  groups: Few,
  cores: Few,
  memory: Few,
  machines: Several,
  least: Few,
  hours: Several,
  price: Few,
  sharing: Sharing?,
}

data Sharing { multiple: Few, most_cores: Several? }

fn Offer.min_machines(self) -> Count {
  if @sharing is none { @least } else { 1 }
}

// A computation whose steps take an hour each, and whose jobs take an hour more.
data Request {
  processes: Several,
  threads: Few,
  memory: Few,
  steps: Several,
  done_pick: Several?,
  interval: Few,
  is_timed: Bool,
}

fn Request.steps_done(self) -> Int { (@done_pick else 0) % @steps }

// Adds cores to a part until they pay for it, and returns them if it fitted.
fn plain_part(request: Request, offer: Offer) -> Int? {
  sharing = try offer.sharing
  (all_cores, all_memory) = (offer.groups * offer.cores, offer.groups * offer.memory)
  (threads, memory) = (request.processes * request.threads, request.processes * request.memory)
  if request.is_timed or threads > all_cores or memory > all_memory { return none }

  var cores = threads
  while cores * all_memory < all_cores * memory { cores += 1 }
  while cores % sharing.multiple != 0 and cores < all_cores { cores += 1 }
  cores
}

// Fills machines one at a time, and returns their cores if everything fitted.
fn plain_machines(request: Request, offer: Offer) -> Int? {
  var per_machine = 0, cores = 0, memory = 0
  for _ in 0..offer.groups {
    cores += offer.cores
    memory += offer.memory
    if cores < request.threads or memory < request.memory { continue }
    while cores >= request.threads and memory >= request.memory {
      per_machine += 1
      cores -= request.threads
      memory -= request.memory
    }

    cores = 0
    memory = 0
  }

  var machines = Int(offer.min_machines())
  while machines * per_machine < request.processes and machines <= offer.machines { machines += 1 }
  if machines > offer.machines or machines > request.processes { return none }
  machines * offer.groups * offer.cores
}

// Fills jobs one at a time, and returns the charge if everything fitted.
fn plain_charge(request: Request, offer: Offer) -> Int? {
  cores = try (plain_part(request, offer) else plain_machines(request, offer))
  if offer.sharing?.most_cores is some(most) and cores > most { return none }

  var done = request.steps_done(), hours = 0
  while done < request.steps {
    var end = min(done + offer.hours - 1, request.steps)
    while end < request.steps and end % request.interval != 0 { end -= 1 }
    if end <= done { return none }
    hours += 1 + end - done
    done = end
  }

  cores * hours * offer.price
}

// The size of a portion makes no difference to what fits, though it's seldom a whole number of MiB.
test "the chosen queue and its charge match a plain model's" (
  request: Request,
  offers: [Offer; 4],
  portion_thousandths: Count,
) {
  portion = Thousandths.units(portion_thousandths)
  var machines = Map<Text, Machine>(), queues = List<Queue>()
  for index, offer in offers {
    machines["m{index}"] = Machine {
      count: offer.machines,
      memory_groups: offer.groups,
      cores_per_group: offer.cores,
      gib_per_group: portion * offer.memory,
    }

    queues.push(Queue {
      name: "q{index}",
      machine: "m{index}",
      time_limit_hours: Hours(offer.hours),
      price_per_core_hour: Price(offer.price),
      min_machines: offer.min_machines(),
      shared: offer.sharing is not none,
      core_multiple: offer.sharing.map(sharing => Count(sharing.multiple)),
      max_cores: offer.sharing?.most_cores.map(most => Count(most)),
    })
  }

  computation = Computation {
    ..ocean(),
    processes: request.processes,
    threads_per_process: request.threads,
    gib_per_process: portion * request.memory,
    hours: Hours(request.steps),
    steps: request.steps,
    steps_done: request.steps_done(),
    checkpoint_every: min(request.interval, request.steps),
    overhead_minutes: 60,
    whole_machines: request.is_timed,
  }

  expect cheapest(computation, Cluster { ..aurora(), machines, queues }).map(plan => plan.cost())
    == offers
      .filter_map(offer => plain_charge(request, offer))
      .min()
      .map(charge => i128(charge) * 60_000_000)
}
