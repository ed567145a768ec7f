type Few = Int where 1 <= it <= 12
type Several = Int where 1 <= it <= 60

fn all_jobs(chain: Chain) -> List<(Int, Int, Int)> {
  List.filled_by(chain.jobs, index => {
    job = chain.job(index + 1)
    (Int(job.first), Int(job.last), job.minutes)
  })
}

fn jobs_within(work: Work, limit_minutes: Minutes) -> List<(Int, Int, Int)>? {
  all_jobs(try divide(work, limit_minutes))
}

// Each step takes a minute.
const hundred = Work { steps: 100, checkpoint_every: 30, seconds: 6000, overhead_minutes: 5 }

test "a run is divided only if it's too long" {
  expect jobs_within(hundred, 105) == [(1, 100, 105)]
  expect jobs_within(hundred, 104) == [(1, 90, 95), (91, 100, 15)]
  expect jobs_within(hundred, 35) == [(1, 30, 35), (31, 60, 35), (61, 90, 35), (91, 100, 15)]
  expect jobs_within(hundred, each(0, 5, 34)) is none
}

test "the last job takes the steps after the last checkpoint, if it has time" {
  expect jobs_within(hundred, 45) == [(1, 30, 35), (31, 60, 35), (61, 100, 45)]
}

test "only the steps that are left are divided, and they keep their numbers" {
  expect jobs_within(Work { ..hundred, steps_done: 30 }, 75) == [(31, 100, 75)]
  expect jobs_within(Work { ..hundred, steps_done: 30 }, 74) == [(31, 90, 65), (91, 100, 15)]
  expect jobs_within(Work { ..hundred, steps_done: 90 }, 15) == [(91, 100, 15)]
  expect jobs_within(Work { ..hundred, steps_done: 90 }, 14) is none
  expect jobs_within(Work { ..hundred, steps_done: 99 }, 6) == [(100, 100, 6)]
}

test "jobs that start between checkpoints still break only at checkpoints" {
  work = Work { ..hundred, steps_done: 20 }
  expect jobs_within(work, 35) == [(21, 30, 15), (31, 60, 35), (61, 90, 35), (91, 100, 15)]
  expect jobs_within(work, 45) == [(21, 60, 45), (61, 100, 45)]
  expect jobs_within(work, 34) is none
}

test "a limit that's too short for a whole interval will do, if none is left" {
  expect jobs_within(Work { ..hundred, steps_done: 70 }, 25) == [(71, 90, 25), (91, 100, 15)]
  expect jobs_within(Work { ..hundred, steps_done: 70 }, 24) is none
  expect jobs_within(Work { ..hundred, steps_done: 85 }, 15) == [(86, 90, 10), (91, 100, 15)]
  expect jobs_within(Work { ..hundred, steps_done: 85 }, 14) is none
}

test "the largest step counts are exact" {
  steps = Int.max_value()
  work = Work { steps, checkpoint_every: 1 << 62, seconds: 3_600_000_000, overhead_minutes: 0 }
  expect jobs_within(work, 30_000_001)
    == [(1, 1 << 62, 30_000_001), ((1 << 62) + 1, steps, 30_000_000)]
  expect jobs_within(Work { ..work, steps_done: (1 << 62) - 1 }, 30_000_000)
    == [(1 << 62, 1 << 62, 1), ((1 << 62) + 1, steps, 30_000_000)]
  expect jobs_within(Work { ..work, steps_done: steps - 1 }, 1) == [(steps, steps, 1)]
}

// Tries every way to divide the steps that are left, and returns the fewest jobs that any takes.
fn fewest_jobs(work: Work, limit_minutes: Int) -> Int? {
  var jobs_to_reach = Map.of_pairs([(Int(work.steps_done), 0)])
  for end in work.steps_done + 1..=work.steps {
    if end % work.checkpoint_every != 0 and end != work.steps { continue }
    allowed = (limit_minutes - work.overhead_minutes) * 60 * work.steps
    ways = jobs_to_reach.filter_map((start, jobs) => {
      if (end - start) * work.seconds <= allowed { jobs + 1 } else { none }
    })

    if ways.min() is some(jobs) { jobs_to_reach[end] = jobs }
  }

  jobs_to_reach.get(work.steps)
}

test "no other division has fewer jobs, and the chain's time is its jobs' time" (
  steps: Several,
  done_pick: Several,
  checkpoint_every: Few,
  run: Several,
  overhead: Few,
  limit_minutes: Several,
) {
  work = Work {
    steps,
    steps_done: each(0, done_pick % steps),
    checkpoint_every,
    seconds: run * 108,
    overhead_minutes: overhead - 1,
  }

  expect divide(work, limit_minutes)?.jobs == fewest_jobs(work, limit_minutes)
  chain = divide(work, limit_minutes) else return
  expect chain.minutes() == all_jobs(chain).sum(job => job.2)
}
