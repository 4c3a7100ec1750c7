// What one worker can be counted on to do.

part of worker

// A worker whose report is only stale is probably still working, so it isn't replaced yet.
pub fn Worker.is_counted(self, policy: Policy, now: Moment) -> Bool {
  not @is_retiring and not @is_lost(policy, now)
}

// The work that it can do within `clear_within`, after whatever is left of its boot.
pub fn Worker.capacity(self, policy: Policy, speeds: [Speed], now: Moment) -> Work {
  require @size < speeds.size and @size < policy.sizes.size

  spec speed = speeds[@size].jobs_per_hour()
  spec boot_time = policy.sizes[@size].boot_time
  spec when_running = work_in(policy.clear_within, speed)

  // From its order on, it counts for all but its boot at least, and never for more than it can do.
  claim if @is_retiring or @is_lost(policy, now) or @is_stalled {
    result == 0
  } else if @state() is not :booting {
    result == when_running
  } else if 0s <= boot_time < policy.clear_within {
    work_in(policy.clear_within - boot_time, speed) <= result <= when_running
  }

  jobs_per_hour = speeds[@size].jobs_per_hour()
  if not @is_counted(policy, now) or @is_stalled { return 0 }
  boot_left = min(max(@ready_at - now, 0s), policy.sizes[@size].boot_time)
  wait = if @state() is :booting { boot_left } else { 0s }
  prove if 0s <= boot_time < policy.clear_within {
    work_in(policy.clear_within - boot_time, speed)
      <= work_in(policy.clear_within - wait, speed)
      <= when_running
  } by {
    more_time_does_no_less(policy.clear_within - boot_time, policy.clear_within - wait, speed)
    more_time_does_no_less(policy.clear_within - wait, policy.clear_within, speed)
  }

  work_in(policy.clear_within - wait, jobs_per_hour)
}

// Whether it can be expected to take one of the jobs that were waiting at `counted_at`. One that
// has been found at a new job since then may already have.
pub fn Worker.will_take_a_job(self, counted_at: Moment, policy: Policy, now: Moment) -> Bool {
  // A job is never left to a worker that's retired, lost or stalled, or still at one from before
  // the count.
  claim if @is_retiring or @is_lost(policy, now) or @is_stalled {
    not result
  } else if @state() is :busy {
    result == (@activity.job_seen_at is some(seen_at) and seen_at > counted_at)
  } else if @state() is :booting | :idle {
    result
  }

  has_taken_one = @activity.job_seen_at is some(seen_at) and seen_at > counted_at
  @is_counted(policy, now) and not @is_stalled and (@state() is :booting | :idle or has_taken_one)
}

// The part of its capacity that the jobs that were waiting at `counted_at` can count on. If it's
// busy, that's no more of them than it's due to start within `clear_within`. But a job that was
// found since then may be one of those, so that leaves it all.
pub fn Worker.backlog_capacity(
  self,
  counted_at: Moment,
  policy: Policy,
  speeds: [Speed],
  now: Moment,
) -> Work {
  require @size < speeds.size and @size < policy.sizes.size

  spec in_full = @capacity(policy, speeds, now)
  spec each_job = speeds[@size].job_time().micros()
  claim result <= in_full

  // Its job is due one job's time after the first report that found it, or now if that has passed.
  // The last job that it's counted on for starts in time, and it's left out only for late ones.
  claim if @activity.job_seen_at is some(seen_at) and seen_at <= counted_at and each_job > 0 {
    spec due_in = max(each_job - max((now - seen_at).micros(), 0), 0)
    spec jobs = result.ceil_div(work_per_job)
    (jobs == 0 or due_in + (jobs - 1) * each_job <= policy.clear_within.micros())
      and (result == in_full
        or (result == jobs * work_per_job
          and due_in + jobs * each_job > policy.clear_within.micros()))
  } else {
    result == in_full
  }

  capacity = @capacity(policy, speeds, now)
  job_time = speeds[@size].job_time()
  seen_at = @activity.job_seen_at else return capacity

  // A job of under a microsecond holds up no other.
  if seen_at > counted_at or job_time <= 0s { return capacity }
  due_in = max(job_time - max(now - seen_at, 0s), 0s)
  if due_in > policy.clear_within { return 0 }
  starts = (policy.clear_within - due_in) / job_time + 1
  Work(min(i128(capacity), i128(starts) * work_per_job))
}
