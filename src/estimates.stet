// Explains a plan and its charge to the researcher.
import unicode
import ./allocations { Allocation }
import ./clusters { Cluster, Queue }
import ./computations { Computation }
import ./misfits { Misfit }
import ./plans { Plan }
import ./values

// One cluster, and the plan for it if any of its queues fits.
pub data Outcome { cluster: Cluster, plan: Plan? }

// The estimate for each cluster, and then the cheapest of them.
pub fn report(computation: Computation, outcomes: [Outcome]) -> Text {
  var sections = outcomes.map(outcome => estimate(computation, outcome))
  if cheapest_cluster(outcomes) is some(name) { sections.push("The cheapest cluster is {name}.\n") }
  sections.join("\n")
}

// Charges in different units can't be compared.
fn cheapest_cluster(outcomes: [Outcome]) -> Text? {
  fitting = outcomes.filter(outcome => outcome.plan is not none)
  if fitting.size < 2 { return none }
  if fitting.any(each => each.cluster.charge_unit != fitting[0].cluster.charge_unit) { return none }
  best = try fitting.min_by(outcome => outcome.plan.map(plan => plan.cost()) else panic("it fits"))
  Text(best.cluster.name)
}

pub fn estimate(computation: Computation, outcome: Outcome) -> Text {
  cluster = outcome.cluster
  queues =
    indented(cluster.queues.map(queue => queue_row(computation, cluster, queue)), [:left, :right])
  plan = outcome.plan else return "{cluster.name}: no queue fits\n{queues}"
  heading = "{cluster.name}: queue {plan.queue.name}, for up to {charge(cluster, plan)}"
  "{heading}\n{indented(details(computation, cluster, plan), [])}\n{queues}"
}

fn details(computation: Computation, cluster: Cluster, plan: Plan) -> List<List<Text>> {
  allocation = plan.allocation
  price = plan.queue.price_per_core_hour.text().without_trailing_zeros()
  var rows: List<List<Text>> = [
    ["Machines", machines_line(allocation, plan.queue.machine)],
    ["Cores", cores_line(allocation)],
    ["Memory", "{allocation.mib_per_machine()} MiB of each machine's {allocation.machine().mib()}"],
  ]
  work = plan.chain.work
  if work.steps_done > 0 {
    rows.push(["Steps", "{work.steps_done + 1} to {work.steps}"])
  }

  rows + [
    ["Time", "{duration(plan.chain.minutes())} in {plan.chain.jobs.with_noun("job", "jobs")}"],
    [
      "Charge",
      "{hundredths_up(plan.core_minutes, 60)} core-hours at {price} {cluster.charge_unit}",
    ],
    ["Account", computation.site(cluster.name).account.map(name => Text(name)) else "your default"],
  ]
}

fn machines_line(allocation: Allocation, kind: Str) -> Text {
  threads = allocation.need().threads.with_noun("thread", "threads")
  match allocation {
    :whole(placement) => {
      most = placement.processes_on(0)
      fewest = placement.processes_on(placement.machines - 1)
      range = if fewest == most { "" } else { "{fewest} or " }
      processes = "{range}{most.with_noun("process", "processes")}"
      "{placement.machines} of kind {kind}, each with {processes} of {threads}"
    }
    :part(part) => "part of 1 of kind {kind}, with {part.processes.with_noun("process", "processes")} of {threads}"
  }
}

fn cores_line(allocation: Allocation) -> Text {
  charged = allocation.charged_cores()
  counts = "{allocation.processes() * allocation.need().threads} in use, of the {charged}"
  match allocation {
    :whole(_) => "{counts} that are charged for"
    :part(part) => {
      cause = if part.is_charged_for_memory() { ", because of memory" } else { "" }
      "{counts} that {if charged == 1 { "is" } else { "are" }} charged for{cause}"
    }
  }
}

fn queue_row(computation: Computation, cluster: Cluster, queue: Queue) -> List<Text> {
  match plans.verdict(computation, cluster, queue) {
    :fits(plan) => {
      machines: Text = match plan.allocation {
        :whole(placement) => placement.machines.with_noun("machine", "machines")
        :part(_) => "part of 1 machine"
      }

      [queue.name, charge(cluster, plan), "{machines}, {plan.chain.jobs.with_noun("job", "jobs")}"]
    }
    :refused(misfit) => [queue.name, "no fit", reason(computation, queue, misfit)]
  }
}

fn reason(computation: Computation, queue: Queue, misfit: Misfit) -> Text {
  match misfit {
    :too_few_cores(has) =>
      "a process needs {computation.threads_per_process} cores, and a machine has {has}"
    :too_little_memory(has) => {
      needed = values.mib_rounded_up(computation.gib_per_process)
      "a process needs {needed} MiB, and a machine has {has}"
    }
    :too_few_machines(needed, allowed) => "needs {needed} machines, and the limit is {allowed}"
    :too_few_processes(least) => "too few processes for its minimum of {least} machines"
    :too_many_cores(needed, allowed) => "needs {needed} cores, and the limit is {allowed}"
    :too_little_time(needed) => {
      goal = if computation.checkpoint_every is none {
        "with no checkpoints"
      } else {
        "to reach a checkpoint"
      }

      "needs {duration(needed)} {goal}, and the limit is {duration(queue.limit_minutes())}"
    }
    :too_many_jobs(needed) => "needs {needed} jobs, and the limit is {queue.max_jobs}"
    :too_large_to_price => "needs too many core-hours to count"
  }
}

fn charge(cluster: Cluster, plan: Plan) -> Text {
  "{hundredths_up(plan.cost(), plans.cost_per_unit)} {cluster.charge_unit}"
}

// Prints a quotient with two places. It's rounded up, so that an estimate is never too low.
fn hundredths_up(amount: i128, divisor: Int) -> Text {
  hundredths = (amount * 100 + divisor - 1) / divisor
  "{hundredths / 100}.{Int(hundredths % 100).zero_pad(2)}"
}

fn duration(minutes: Int) -> Text { "{minutes / 60}h{(minutes % 60).zero_pad(2)}m" }

fn indented(rows: [List<Text>], alignments: [unicode.Align]) -> Text {
  unicode.format_table(rows, alignments).lines().map(line => "  {line}\n").join("")
}

expect hundredths_up(0, 60) == "0.00" and hundredths_up(1, 60) == "0.02"
expect hundredths_up(6003, 60) == "100.05"
