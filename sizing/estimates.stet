// Estimates the work that's due and what the fleet can do, for both growing and shrinking.

part of fleet

// The work that's due within `clear_within`: the backlog, and the jobs that will keep coming.
fn Sizer.needed_work(self, now: Moment) -> i128 {
  demand = @fresh_demand(now) else return 0
  @work_for_backlog(demand.latest.depth) + work_in(@policy.clear_within, demand.sustained_rate())
}

fn Sizer.work_for_backlog(self, depth: Int) -> i128 {
  i128(depth) * work_per_job + @headroom_for(depth)
}

// By the time a new machine turns out to be slower than expected, it's too late to order another.
fn Sizer.headroom_for(self, depth: Int) -> Work { work_of(@policy.headroom_on(F64(depth))) }

// The capacity that the fleet should have. What's tied up in busy workers' own jobs does nothing
// for the backlog, so it needs its own on top of that. It does count for the jobs that keep coming,
// or steady traffic of long jobs would need a second fleet that stood idle.
fn Sizer.target_capacity(self, now: Moment) -> i128 {
  claim -(1 << 80) <= result <= 1 << 120  // So that a capacity can be subtracted from it.

  // Every waiting job is provided for, and nothing is without a fresh report.
  claim if @demand is some(demand) and @is_recent(demand.latest.at, now) {
    result >= demand.latest.depth * work_per_job
  } else {
    result == 0
  }

  // A fleet that has this much leaves none of them to a worker that isn't due to start it in time.
  claim if total_capacity(@workers, @policy, @speeds, now) >= result { @free_workers_suffice(now) }

  demand = @fresh_demand(now) else return 0
  max(@needed_work(now), @work_for_backlog(demand.latest.depth) + @tied_up_capacity(now))
}

// The work that the fleet can do within `clear_within`, counting the machines that are booting.
fn Sizer.capacity(self, now: Moment) -> i128 {
  claim result >= 0 and result == total_capacity(@workers, @policy, @speeds, now)

  @workers.values().sum(worker => i128(worker.capacity(@policy, @speeds, now)))
}

// The part of the capacity that the waiting jobs can't count on, if any are waiting.
fn Sizer.tied_up_capacity(self, now: Moment) -> i128 {
  claim 0 <= result <= 1 << 119 and result == @total_tied_up(now)

  queue = @fresh_demand(now)?.latest else return 0
  if queue.depth == 0 { return 0 }
  @workers.values().sum(worker => {
    i128(worker.capacity(@policy, @speeds, now))
      - worker.backlog_capacity(queue.at, @policy, @speeds, now)
  })
}

// The waiting jobs that no worker is about to take. A job can't be split between machines, so it's
// no use ordering more machines than this, however long each job takes.
fn Sizer.unclaimed_jobs(self, now: Moment) -> i128 {
  queue = @fresh_demand(now)?.latest else return 0
  i128(queue.depth)
    - @workers.values().count(worker => worker.will_take_a_job(queue.at, @policy, now))
}
