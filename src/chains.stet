// Divides what's left of a run into jobs that each fit a time limit.
import ./computations { Overhead, Steps, StepsDone }
import ./values { Minutes, Seconds }

// A run that can't be divided has its only checkpoint at its last step. `steps` and `seconds`
// describe the whole run, including the steps that are done.
pub data Work {
  steps: Steps,
  steps_done: StepsDone = 0,
  checkpoint_every: Steps,
  seconds: Seconds,
  overhead_minutes: Overhead,
} where steps_done < steps

pub fn Work.steps_left(self) -> Steps { @steps - @steps_done }

// The steps from `first` to `last`, both included.
pub data Job { first: Steps, last: Steps, minutes: Int }

// The first job ends at `first_stop`, the last does the rest, and any between them do `stride`
// steps each. The first and the last can do more than that, since the steps that are left needn't
// begin or end at a checkpoint.
pub type Chain {
  pub readonly work: Work,
  pub readonly limit_minutes: Minutes,
  pub readonly jobs: Steps,
  first_stop: Steps,
  stride: Int,
}
  claim @work.steps_done < @first_stop
  claim is_enough(@work, @limit_minutes, @first_stop - @work.steps_done)
  claim if @jobs == 1 {
    @first_stop == @work.steps
  } else {
    before_last = @first_stop + (@jobs - 2) * @stride
    @first_stop % @work.checkpoint_every == 0
      and before_last < @work.steps
      and is_enough(@work, @limit_minutes, @work.steps - before_last)
  }
  claim if @jobs > 2 {
    @stride >= 1
      and @stride % @work.checkpoint_every == 0
      and is_enough(@work, @limit_minutes, @stride)
  }

// Whether a job of this many minutes has time for its overhead and for this many steps.
pub spec fn is_enough(work: Work, minutes: Int, steps: Int) -> Bool {
  steps * work.seconds <= (minutes - work.overhead_minutes) * 60 * work.steps
}

pub fn Work.minutes_for(self, steps: Steps) -> Int {
  require steps <= @steps
  claim is_enough(self, result, steps) and not is_enough(self, result - 1, steps)

  seconds = @seconds.mul_div(steps, @steps, :ceiling) else never
  @overhead_minutes + seconds.ceil_div(60)
}

// The most steps that have to be done without a break. The first stretch may be cut short by the
// steps that are done, and the last by the run's end.
pub fn Work.longest_stretch(self) -> Steps {
  claim result <= @steps_left() and result <= @checkpoint_every

  first = min(@checkpoint_every - @steps_done % @checkpoint_every, @steps_left())
  second = min(@checkpoint_every, @steps_left() - first)
  max(first, second)
}

fn Work.steps_within(self, minutes: Minutes) -> Int {
  claim 0 <= result <= @steps
  claim result == 0 or is_enough(self, minutes, result)
  claim result == @steps or not is_enough(self, minutes, result + 1)

  if minutes <= @overhead_minutes { return 0 }
  available = (minutes - @overhead_minutes) * 60
  if available >= @seconds { return @steps }
  @steps.mul_div(available, @seconds, :floor) else never
}

// Returns the chain with the fewest jobs, or none if the limit is too short for any.
pub fn divide(work: Work, limit_minutes: Minutes) -> Chain? {
  claim (result is not none) == is_enough(work, limit_minutes, work.longest_stretch())
  claim if result is some(chain) { chain.work == work and chain.limit_minutes == limit_minutes }
  claim if result is some(chain) {
    (chain.jobs == 1) == is_enough(work, limit_minutes, work.steps_left())
  }

  most = work.steps_within(limit_minutes)
  if most >= work.steps_left() {
    return Chain { work, limit_minutes, jobs: 1, first_stop: work.steps, stride: 0 }
  }

  if most < work.longest_stretch() { return none }
  first_stop = (work.steps_done + most) / work.checkpoint_every * work.checkpoint_every
  stride = most / work.checkpoint_every * work.checkpoint_every
  rest = work.steps - first_stop
  middle_jobs = if rest <= most { 0 } else { (rest - most).ceil_div(stride) }
  Chain { work, limit_minutes, jobs: 2 + middle_jobs, first_stop, stride }
}

// The last step that's done once this many jobs have run.
fn Chain.done_after(self, jobs: Int) -> Int {
  require 0 <= jobs <= @jobs

  if jobs == 0 { return @work.steps_done }
  if jobs == @jobs { return @work.steps }
  @first_stop + (jobs - 1) * @stride
}

// Jobs are numbered from 1.
pub fn Chain.job(self, number: Int) -> Job {
  require 1 <= number <= @jobs
  claim @work.steps_done < result.first <= result.last
  claim if number == 1 { result.first == @work.steps_done + 1 }
  claim if number == @jobs {
    result.last == @work.steps
  } else {
    result.last % @work.checkpoint_every == 0
  }

  claim is_enough(@work, result.minutes, result.last - result.first + 1)
  claim not is_enough(@work, result.minutes - 1, result.last - result.first + 1)
  claim 1 <= result.minutes <= @limit_minutes

  (done, last) = (@done_after(number - 1), @done_after(number))
  Job { first: done + 1, last, minutes: @work.minutes_for(last - done) }
}

// The time that all of the jobs ask for.
pub fn Chain.minutes(self) -> Int {
  claim result == @minutes_of_first(@jobs)

  // Nobody pays for more than the steps that are left, each job's overhead, and under a minute of
  // rounding a job.
  claim is_fair(@work, @jobs, @work.steps_left(), result)

  proof middle_jobs_are_alike(self, @jobs - 1)
  proof rounding_adds_up(self, @jobs)
  if @jobs == 1 { return @job(1).minutes }
  @job(1).minutes + (@jobs - 2) * @job(2).minutes + @job(@jobs).minutes
}

// Whether these minutes cover this many steps and jobs, with under a minute a job to spare.
spec fn is_fair(work: Work, jobs: Int, steps: Int, minutes: Int) -> Bool {
  spare = (minutes - jobs * work.overhead_minutes) * 60 * work.steps - steps * work.seconds
  0 <= spare < jobs * 60 * work.steps
}

// Adds up the time that this many jobs ask for, one job at a time.
pub spec fn Chain.minutes_of_first(self, count: Int) -> Int {
  if count < 1 or count > @jobs { return 0 }
  @minutes_of_first(count - 1) + @job(count).minutes
}

proof fn middle_jobs_are_alike(chain: Chain, count: Int) {
  require 0 <= count < chain.jobs
  claim if count >= 1 {
    chain.minutes_of_first(count) == chain.job(1).minutes + (count - 1) * chain.job(2).minutes
  }

  if count > 1 { middle_jobs_are_alike(chain, count - 1) }
}

// Each job's time is rounded up by less than a minute.
proof fn rounding_adds_up(chain: Chain, count: Int) {
  require 1 <= count <= chain.jobs

  spec steps = chain.job(count).last - chain.work.steps_done
  claim is_fair(chain.work, count, steps, chain.minutes_of_first(count))

  if count > 1 { rounding_adds_up(chain, count - 1) }
}

// Whether a job for each of these stops could finish the run, with each going on from the stop
// before it. The jobs needn't be alike, so this describes every division, and not just ours.
pub spec fn is_division(work: Work, limit_minutes: Int, stops: [Steps]) -> Bool {
  stops.size >= 1
    and stops[stops.size - 1] == work.steps
    and every at in 0..stops.size - 1 { stops[at] % work.checkpoint_every == 0 }
    and every at in 0..stops.size {
      is_enough(work, limit_minutes, stops[at] - done_by(work, stops, at))
    }
}

// How many steps are done after this many jobs.
pub spec fn done_by(work: Work, stops: [Steps], jobs: Int) -> Int {
  stops.get(jobs - 1) else work.steps_done
}

// So a queue is never turned down for its limit on time or on jobs, if any chain would keep to
// them.
pub proof fn no_division_has_fewer_jobs(work: Work, limit_minutes: Minutes, stops: [Steps]) {
  require is_division(work, limit_minutes, stops)
  claim divide(work, limit_minutes) is some(chain) and chain.jobs <= stops.size

  spec most = work.steps_within(limit_minutes)
  if most < work.steps_left() {
    no_jobs_get_further(work, limit_minutes, stops, most, stops.size - 1)
    prove work.steps - done_by(work, stops, stops.size - 1) <= most
  }
}

proof fn no_jobs_get_further(work: Work, limit_minutes: Int, stops: [Steps], most: Int, jobs: Int) {
  require is_division(work, limit_minutes, stops), 0 <= jobs < stops.size
  require most >= 0, not is_enough(work, limit_minutes, most + 1)

  spec first_stop = (work.steps_done + most) / work.checkpoint_every * work.checkpoint_every
  spec stride = most / work.checkpoint_every * work.checkpoint_every
  claim if jobs >= 1 {
    done_by(work, stops, jobs) <= first_stop + (jobs - 1) * stride
  }

  if jobs > 1 {
    no_jobs_get_further(work, limit_minutes, stops, most, jobs - 1)

    spec steps = done_by(work, stops, jobs) - done_by(work, stops, jobs - 1)

    // A job after the first does at most `most` steps, and goes from one checkpoint to another.
    prove steps <= most

    // So that's a whole number of intervals.
    prove steps % work.checkpoint_every == 0
  }
}

pub proof fn each_job_starts_where_the_last_one_stopped(chain: Chain, number: Int) {
  require 1 <= number < chain.jobs
  claim chain.job(number + 1).first == chain.job(number).last + 1
}

pub proof fn no_step_is_done_twice(chain: Chain, earlier: Int, later: Int) {
  require 1 <= earlier < later <= chain.jobs
  claim chain.job(earlier).last < chain.job(later).first
}
