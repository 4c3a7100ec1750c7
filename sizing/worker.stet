// What's known about one machine, from its order until its removal.

import ./demand { Demand }
import ./offers { Work, more_time_does_no_less, work_in, work_per_job }
import ./policy { Policy }
import ./speed { Sample, Speed }
import ./stalls { Activity, ends_stall }
import ./timing { JobTimer }

// `draining` takes no new jobs but still has one. `drained` has none, and will take no more.
pub type State = booting | idle | busy | draining | drained

pub fn State.has_job(self) -> Bool { self is :busy | :draining }

pub data WorkerReport {
  // When this was true, by the controller's clock.
  at: Moment,
  state: State,
  // All the jobs that this worker has finished. It may start again from 0.
  finished: Int,
}

// What has become of a machine's order. It has failed once a plan has found the machine lost. It's
// settled once the machine has come up, however late, and for one that was adopted.
pub type Delivery = awaited | failed | settled

pub data Worker {
  // Its position in the policy's sizes.
  size: Size,
  // When its first paid period began.
  launched_at: Moment,
  // While it's booting, when it's expected to come up.
  ready_at: Moment,
  delivery: Delivery,
  latest: WorkerReport? = none,
  timer: JobTimer = JobTimer {},
  activity: Activity = Activity {},
  // Whether a plan has found that its activity shows a stall.
  is_stalled: Bool = false,
  // This is never undone. Otherwise a late `drained` could stop a worker that's back at work.
  is_retiring: Bool = false,
}

pub fn Worker.ordered(size: Size, policy: Policy, now: Moment) -> Worker {
  require size < policy.sizes.size

  Worker {
    size,
    launched_at: now,
    ready_at: now + policy.sizes[size].boot_time,
    delivery: :awaited,
  }
}

// An old machine isn't late just because we've only begun to listen.
pub fn Worker.unheard(size: Size, launched_at: Moment, policy: Policy, now: Moment) -> Worker {
  require size < policy.sizes.size

  ready_at = max(now, min(launched_at, now) + policy.sizes[size].boot_time)
  Worker { size, launched_at, ready_at, delivery: :settled }
}

pub fn Worker.state(self) -> State {
  claim if @latest is some(report) { result == report.state } else { result is :booting }

  @latest?.state else :booting
}

// Returns the work that the report shows to be finished, if any. The queue has shown jobs waiting
// from `waiting_since` on.
pub fn Worker.record(
  edit self,
  report: WorkerReport,
  policy: Policy,
  waiting_since: Moment?,
) -> Sample? {
  require @size < policy.sizes.size

  // A job is never taken to begin after a report that found it, or before one that found no job.
  claim if report.state is :busy | :draining {
    @activity.job_seen_at is some(seen_at)
      and seen_at <= report.at
      and (seen_at == report.at or (old self).state() is :busy | :draining)
  } else {
    @activity.job_seen_at is none
  }

  // A job's time and its stall last until the job ends, whether or not the worker is draining.
  spec goes_on = (old @latest) is some(held)
    and held.state is :busy | :draining
    and report.state is :busy | :draining
    and held.finished == report.finished
  claim if goes_on and old @activity.job_seen_at is some(seen_at) and seen_at <= report.at {
    @activity.job_seen_at == seen_at
  }

  // A stall with no job lasts until it has one, finishes one or has drained, even if it reboots.
  spec takes_no_jobs = (old @latest) is some(held)
    and held.state is :booting | :idle
    and report.state is :booting | :idle
    and (report.finished == held.finished or report.finished == 0)
  claim @is_stalled == (old @is_stalled and (goes_on or takes_no_jobs))

  sample = if @latest is some(previous) {
    @timer.measure(previous, report, @activity.job_seen_at, policy)
  } else {
    none
  }

  @activity.record(@latest, report, waiting_since, policy)
  if ends_stall(@latest, report) { @is_stalled = false }
  if report.state is :booting and @state() is not :booting {
    @ready_at = report.at + policy.sizes[@size].boot_time
  }

  if report.state is not :booting { @delivery = :settled }
  if report.state is :draining | :drained { @is_retiring = true }
  @latest = report
  sample
}

// A machine can be stuck in its boot while the cloud keeps saying so, so those reports don't help.
pub fn Worker.is_lost(self, policy: Policy, now: Moment) -> Bool {
  claim if @state() is :booting { result == (now - @ready_at > policy.lost_after) }
  claim if @latest is some(report) and report.state is not :booting {
    result == (now - report.at > policy.lost_after)
  }

  since = if @latest is some(report) and report.state is not :booting {
    report.at
  } else {
    @ready_at
  }

  now - since > policy.lost_after
}

pub fn Worker.is_stuck(self, policy: Policy, now: Moment) -> Bool {
  claim result == (@state() is :booting and now - @ready_at > policy.lost_after)

  @state() is :booting and @is_lost(policy, now)
}

pub fn Worker.is_failing(self, policy: Policy, now: Moment) -> Bool {
  @delivery is :awaited and @is_lost(policy, now)
}

pub fn Worker.has_fresh_report(self, policy: Policy, now: Moment) -> Bool {
  @latest is some(report) and policy.is_fresh(report.at, now)
}

pub fn Worker.may_stop(self, policy: Policy, now: Moment) -> Bool {
  @state() is :drained and @has_fresh_report(policy, now)
}

// A worker whose report is only stale is probably still working, so it isn't replaced yet.
pub fn Worker.is_counted(self, policy: Policy, now: Moment) -> Bool {
  not @is_retiring and not @is_lost(policy, now)
}

pub fn Worker.looks_stalled(self, policy: Policy, speeds: [Speed], demand: Demand?) -> Bool {
  require @size < speeds.size

  @latest is some(report) and @activity.shows_stall(report, speeds[@size], demand, policy)
}

// The work that it can do within `clear_within`, after whatever is left of its boot.
pub fn Worker.capacity(self, policy: Policy, speeds: [Speed], now: Moment) -> Work {
  require @size < speeds.size and @size < policy.sizes.size

  spec speed = speeds[@size].jobs_per_hour()
  spec boot_time = policy.sizes[@size].boot_time
  spec when_running = work_in(policy.clear_within, speed)

  // From its order on, it counts for all but its boot at least, and never for more than it can do.
  claim if @is_retiring or @is_lost(policy, now) or @is_stalled {
    result == 0
  } else if @state() is not :booting {
    result == when_running
  } else if 0s <= boot_time < policy.clear_within {
    work_in(policy.clear_within - boot_time, speed) <= result <= when_running
  }

  jobs_per_hour = speeds[@size].jobs_per_hour()
  if not @is_counted(policy, now) or @is_stalled { return 0 }
  boot_left = min(max(@ready_at - now, 0s), policy.sizes[@size].boot_time)
  wait = if @state() is :booting { boot_left } else { 0s }
  prove if 0s <= boot_time < policy.clear_within {
    work_in(policy.clear_within - boot_time, speed)
      <= work_in(policy.clear_within - wait, speed)
      <= when_running
  } by {
    more_time_does_no_less(policy.clear_within - boot_time, policy.clear_within - wait, speed)
    more_time_does_no_less(policy.clear_within - wait, policy.clear_within, speed)
  }

  work_in(policy.clear_within - wait, jobs_per_hour)
}

// Whether it can be expected to take one of the jobs that were waiting at `counted_at`. One that
// has been found at a new job since then may already have.
pub fn Worker.will_take_a_job(self, counted_at: Moment, policy: Policy, now: Moment) -> Bool {
  // A job is never left to a worker that's retired, lost or stalled, or still at one from before
  // the count.
  claim if @is_retiring or @is_lost(policy, now) or @is_stalled {
    not result
  } else if @state() is :busy {
    result == (@activity.job_seen_at is some(seen_at) and seen_at > counted_at)
  } else if @state() is :booting | :idle {
    result
  }

  has_taken_one = @activity.job_seen_at is some(seen_at) and seen_at > counted_at
  @is_counted(policy, now) and not @is_stalled and (@state() is :booting | :idle or has_taken_one)
}

// The part of its capacity that the jobs that were waiting at `counted_at` can count on. If it's
// busy, that's no more of them than it's due to start within `clear_within`. But a job that was
// found since then may be one of those, so that leaves it all.
pub fn Worker.backlog_capacity(
  self,
  counted_at: Moment,
  policy: Policy,
  speeds: [Speed],
  now: Moment,
) -> Work {
  require @size < speeds.size and @size < policy.sizes.size

  spec in_full = @capacity(policy, speeds, now)
  spec each_job = speeds[@size].job_time().micros()
  claim result <= in_full

  // Its job is due one job's time after the first report that found it, or now if that has passed.
  // The last job that it's counted on for starts in time, and it's left out only for late ones.
  claim if @activity.job_seen_at is some(seen_at) and seen_at <= counted_at and each_job > 0 {
    spec due_in = max(each_job - max((now - seen_at).micros(), 0), 0)
    spec jobs = result.ceil_div(work_per_job)
    (jobs == 0 or due_in + (jobs - 1) * each_job <= policy.clear_within.micros())
      and (result == in_full
        or (result == jobs * work_per_job
          and due_in + jobs * each_job > policy.clear_within.micros()))
  } else {
    result == in_full
  }

  capacity = @capacity(policy, speeds, now)
  job_time = speeds[@size].job_time()
  seen_at = @activity.job_seen_at else return capacity

  // A job of under a microsecond holds up no other.
  if seen_at > counted_at or job_time <= 0s { return capacity }
  due_in = max(job_time - max(now - seen_at, 0s), 0s)
  if due_in > policy.clear_within { return 0 }
  starts = (policy.clear_within - due_in) / job_time + 1
  Work(min(i128(capacity), i128(starts) * work_per_job))
}

// The paid time that's given up if it's drained now, and stopped `stop_time` later. One that would
// just miss the end of its period gives up nearly all of the next.
pub fn Worker.paid_time_left(self, policy: Policy, now: Moment) -> Duration {
  require @size < policy.sizes.size and policy.sizes[@size].billing_period > 0s

  spec period = policy.sizes[@size].billing_period.micros()
  spec age = (now + policy.stop_time - @launched_at).micros()

  // It runs to the end of the period in which the machine stops, unless that's past the end of
  // time.
  claim if 0 < age <= (1 << 60) - period {
    0 <= result.micros() < period and (age + result.micros()) % period == 0
  }

  claim if age <= 0 { result.micros() >= period }

  age_at_stop = now + policy.stop_time - @launched_at
  max(age_at_stop, 1us).round_up(policy.sizes[@size].billing_period) - age_at_stop
}

pub fn Worker.is_nearly_unpaid(self, policy: Policy, now: Moment) -> Bool {
  require @size < policy.sizes.size and policy.sizes[@size].billing_period > 0s

  @paid_time_left(policy, now) <= policy.retire_window
}

// The lowest is retired first: the least useful, then the nearest to the end of its paid time.
// Among those within the retire window, the dearest goes first.
pub fn Worker.retirement_rank(
  self,
  policy: Policy,
  now: Moment,
) -> (Int, Duration, i128, Duration) {
  require @size < policy.sizes.size and policy.sizes[@size].billing_period > 0s

  usefulness = match @state() {
    _ if @is_lost(policy, now) => 0
    :idle | :booting if @is_stalled => 0
    :idle if @has_fresh_report(policy, now) => 1
    :booting => 2
    else => 3
  }

  left = @paid_time_left(policy, now)
  price = i128(policy.sizes[@size].price_per_hour)
  (usefulness, max(left, policy.retire_window), -price, left)
}
