// Divides a run into jobs that each fit a time limit.
import ./computations { Overhead, Steps }
import ./values { Minutes, Seconds }

// A run that can't be divided has its only checkpoint at its last step.
pub data Work {
  steps: Steps,
  checkpoint_every: Steps,
  seconds: Seconds,
  overhead_minutes: Overhead,
}

// The steps from `first` to `last`, both included.
pub data Job { first: Steps, last: Steps, minutes: Int }

// Every job but the last does `stride` steps, and the last does the rest. That can be more than
// `stride`, since the run's end needn't be a checkpoint.
pub type Chain {
  pub readonly work: Work,
  pub readonly limit_minutes: Minutes,
  pub readonly jobs: Steps,
  stride: Steps,
}
  claim (@jobs - 1) * @stride < @work.steps
  claim is_enough(@work, @limit_minutes, @work.steps - (@jobs - 1) * @stride)
  claim @jobs == 1 or @stride % @work.checkpoint_every == 0
  claim is_enough(@work, @limit_minutes, @stride)

// Whether a job of this many minutes has time for its overhead and for this many steps.
pub spec fn is_enough(work: Work, minutes: Int, steps: Int) -> Bool {
  steps * work.seconds <= (minutes - work.overhead_minutes) * 60 * work.steps
}

pub fn Work.minutes_for(self, steps: Steps) -> Int {
  require steps <= @steps
  claim is_enough(self, result, steps) and not is_enough(self, result - 1, steps)

  seconds = @seconds.mul_div(steps, @steps, :ceiling) else never
  @overhead_minutes + seconds.ceil_div(60)
}

// The least that a job can do: reach the first checkpoint, or else the end.
pub fn Work.shortest_job(self) -> Steps { min(@checkpoint_every, @steps) }

fn Work.steps_within(self, minutes: Minutes) -> Int {
  claim 0 <= result <= @steps
  claim result == 0 or is_enough(self, minutes, result)
  claim result == @steps or not is_enough(self, minutes, result + 1)

  if minutes <= @overhead_minutes { return 0 }
  available = (minutes - @overhead_minutes) * 60
  if available >= @seconds { return @steps }
  @steps.mul_div(available, @seconds, :floor) else never
}

// Returns the chain with the fewest jobs, or none if the limit is too short for any.
pub fn divide(work: Work, limit_minutes: Minutes) -> Chain? {
  claim (result is not none) == is_enough(work, limit_minutes, work.shortest_job())
  claim if result is some(chain) { chain.work == work and chain.limit_minutes == limit_minutes }
  claim if result is some(chain) {
    (chain.jobs == 1) == is_enough(work, limit_minutes, work.steps)
  }

  most = work.steps_within(limit_minutes)
  if most == work.steps {
    return Chain { work, limit_minutes, jobs: 1, stride: work.steps }
  }

  if most < work.checkpoint_every { return none }
  stride = most / work.checkpoint_every * work.checkpoint_every
  Chain { work, limit_minutes, jobs: 1 + (work.steps - most).ceil_div(stride), stride }
}

// Jobs are numbered from 1.
pub fn Chain.job(self, number: Int) -> Job {
  require 1 <= number <= @jobs
  claim result.first <= result.last
  claim if number == 1 { result.first == 1 }
  claim if number == @jobs {
    result.last == @work.steps
  } else {
    result.last % @work.checkpoint_every == 0
  }

  claim is_enough(@work, result.minutes, result.last - result.first + 1)
  claim not is_enough(@work, result.minutes - 1, result.last - result.first + 1)
  claim 1 <= result.minutes <= @limit_minutes

  done = (number - 1) * @stride
  last = if number == @jobs { @work.steps } else { done + @stride }
  Job { first: done + 1, last, minutes: @work.minutes_for(last - done) }
}

// The time that all of the jobs ask for.
pub fn Chain.minutes(self) -> Int {
  claim result == @minutes_of_first(@jobs)

  // Nobody pays for more than the run, each job's overhead, and under a minute of rounding a job.
  claim 0 <= (result - @jobs * @work.overhead_minutes) * 60 - @work.seconds < @jobs * 60

  proof full_jobs_are_alike(self, @jobs - 1)
  proof rounding_adds_up(@work, @jobs - 1, @job(1).last, @job(1).minutes, @job(@jobs).minutes)
  (@jobs - 1) * @job(1).minutes + @job(@jobs).minutes
}

// Adds up the time that this many jobs ask for, one job at a time.
pub spec fn Chain.minutes_of_first(self, count: Int) -> Int {
  if count < 1 or count > @jobs { return 0 }
  @minutes_of_first(count - 1) + @job(count).minutes
}

proof fn full_jobs_are_alike(chain: Chain, count: Int) {
  require 0 <= count < chain.jobs
  claim chain.minutes_of_first(count) == count * chain.job(1).minutes

  if count > 0 { full_jobs_are_alike(chain, count - 1) }
}

// Each job's time is rounded up by less than a minute.
proof fn rounding_adds_up(work: Work, full_jobs: Int, stride: Int, full: Int, last: Int) {
  spec rest = work.steps - full_jobs * stride

  require full_jobs >= 0
  require is_enough(work, full, stride), not is_enough(work, full - 1, stride)
  require is_enough(work, last, rest), not is_enough(work, last - 1, rest)

  spec working = (full_jobs * full + last - (full_jobs + 1) * work.overhead_minutes) * 60
  claim 0 <= working - work.seconds < (full_jobs + 1) * 60

  prove full_jobs * stride * work.seconds
    <= full_jobs * (full - work.overhead_minutes) * 60 * work.steps
}

// Whether a job for each of these stops could do the run, with each going on from the stop before
// it. The jobs needn't be alike, so this describes every division, and not just ours.
pub spec fn is_division(work: Work, limit_minutes: Int, stops: [Steps]) -> Bool {
  stops.size >= 1
    and stops[stops.size - 1] == work.steps
    and every at in 0..stops.size - 1 { stops[at] % work.checkpoint_every == 0 }
    and every at in 0..stops.size {
      is_enough(work, limit_minutes, stops[at] - done_by(stops, at))
    }
}

// How many steps this many jobs have done.
pub spec fn done_by(stops: [Steps], jobs: Int) -> Int { stops.get(jobs - 1) else 0 }

// So a queue is never turned down for its limit on time or on jobs, if any chain would keep to
// them.
pub proof fn no_division_has_fewer_jobs(work: Work, limit_minutes: Minutes, stops: [Steps]) {
  require is_division(work, limit_minutes, stops)
  claim divide(work, limit_minutes) is some(chain) and chain.jobs <= stops.size

  spec most = work.steps_within(limit_minutes)
  if most < work.steps {
    no_jobs_get_further(work, limit_minutes, stops, most, stops.size - 1)
    prove work.steps - done_by(stops, stops.size - 1) <= most
  }
}

proof fn no_jobs_get_further(work: Work, limit_minutes: Int, stops: [Steps], most: Int, jobs: Int) {
  require is_division(work, limit_minutes, stops), 0 <= jobs < stops.size
  require most >= 0, not is_enough(work, limit_minutes, most + 1)
  claim done_by(stops, jobs) <= jobs * (most / work.checkpoint_every * work.checkpoint_every)

  if jobs > 0 {
    no_jobs_get_further(work, limit_minutes, stops, most, jobs - 1)

    // A job does at most `most` steps, and goes from one checkpoint to another.
    prove done_by(stops, jobs) - done_by(stops, jobs - 1) <= most

    // So that's a whole number of intervals.
    prove (done_by(stops, jobs) - done_by(stops, jobs - 1)) % work.checkpoint_every == 0
  }
}

pub proof fn each_job_starts_where_the_last_one_stopped(chain: Chain, number: Int) {
  require 1 <= number < chain.jobs
  claim chain.job(number + 1).first == chain.job(number).last + 1
}

pub proof fn no_step_is_done_twice(chain: Chain, earlier: Int, later: Int) {
  require 1 <= earlier < later <= chain.jobs
  claim chain.job(earlier).last < chain.job(later).first
}
