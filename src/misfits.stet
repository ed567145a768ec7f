// Why a computation doesn't fit a queue. The first reason in this list that applies is given.
pub type Misfit =
  | too_few_cores(has: Int)
  | too_little_memory(has_mib: Int)
  | too_few_machines(needed: Int, allowed: Int)
  | too_few_processes(min_machines: Int)
  | too_many_cores(needed: Int, allowed: Int)
  | too_little_time(needed_minutes: Int)
  | too_many_jobs(needed: Int)
  | too_large_to_price
