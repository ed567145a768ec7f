// Facts that several of the proofs in guarantees.stet use.
part of plans

proof fn no_chain_takes_longer(computation: Computation, chain: Chain, jobs: Int) {
  require chain.work == work_of(computation), chain.jobs <= jobs
  claim 0 <= chain.minutes() <= most_minutes(computation, jobs)

  spec steps = computation.steps else 1
  spec working = chain.minutes() - chain.jobs * (computation.overhead_minutes + 1)
  prove working * 100 * steps <= computation.hours.units * 60 * (steps - computation.steps_done)
}

proof fn products_keep_their_order(a: Int, b: Int, larger_a: Int, larger_b: Int) {
  require 0 <= a <= larger_a, 0 <= b <= larger_b
  claim a * b <= larger_a * larger_b
}
