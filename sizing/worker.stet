// What's known about one machine, from its order until its removal.

part capacity, paid_time

import ../proofs/rounding { more_time_does_no_less }
import ./demand { Demand }
import ./offers { Work, work_in, work_per_job }
import ./policy { Policy }
import ./speed { Sample, Speed }
import ./stalls { Activity, ends_stall }
import ./timing { JobTimer }

// `draining` takes no new jobs but still has one. `drained` has none, and will take no more.
pub type State = booting | idle | busy | draining | drained

pub fn State.has_job(self) -> Bool { self is :busy | :draining }

pub data WorkerReport {
  // When this was true, by the controller's clock.
  at: Moment,
  state: State,
  // All the jobs that this worker has finished. It may start again from 0.
  finished: Int,
}

// What has become of a machine's order. It has failed once a plan has found the machine lost. It's
// settled once the machine has come up, however late, and for one that was adopted.
pub type Delivery = awaited | failed | settled

pub data Worker {
  // Its position in the policy's sizes.
  size: Size,
  // When its first paid period began.
  launched_at: Moment,
  // While it's booting, when it's expected to come up.
  ready_at: Moment,
  delivery: Delivery,
  latest: WorkerReport? = none,
  timer: JobTimer = JobTimer {},
  activity: Activity = Activity {},
  // Whether a plan has found that its activity shows a stall.
  is_stalled: Bool = false,
  // This is never undone. Otherwise a late `drained` could stop a worker that's back at work.
  is_retiring: Bool = false,
}

pub fn Worker.ordered(size: Size, policy: Policy, now: Moment) -> Worker {
  require size < policy.sizes.size

  Worker {
    size,
    launched_at: now,
    ready_at: now + policy.sizes[size].boot_time,
    delivery: :awaited,
  }
}

// An old machine isn't late just because we've only begun to listen.
pub fn Worker.unheard(size: Size, launched_at: Moment, policy: Policy, now: Moment) -> Worker {
  require size < policy.sizes.size

  ready_at = max(now, min(launched_at, now) + policy.sizes[size].boot_time)
  Worker { size, launched_at, ready_at, delivery: :settled }
}

pub fn Worker.state(self) -> State {
  claim if @latest is some(report) { result == report.state } else { result is :booting }

  @latest?.state else :booting
}

// Returns the work that the report shows to be finished, if any. The queue has shown jobs waiting
// from `waiting_since` on.
pub fn Worker.record(
  edit self,
  report: WorkerReport,
  policy: Policy,
  waiting_since: Moment?,
) -> Sample? {
  require @size < policy.sizes.size

  // A job is never taken to begin after a report that found it, or before one that found no job.
  claim if report.state is :busy | :draining {
    @activity.job_seen_at is some(seen_at)
      and seen_at <= report.at
      and (seen_at == report.at or (old self).state() is :busy | :draining)
  } else {
    @activity.job_seen_at is none
  }

  // A job's time and its stall last until the job ends, whether or not the worker is draining.
  spec goes_on = (old @latest) is some(held)
    and held.state is :busy | :draining
    and report.state is :busy | :draining
    and held.finished == report.finished
  claim if goes_on and old @activity.job_seen_at is some(seen_at) and seen_at <= report.at {
    @activity.job_seen_at == seen_at
  }

  // A stall with no job lasts until it has one, finishes one or has drained, even if it reboots.
  spec takes_no_jobs = (old @latest) is some(held)
    and held.state is :booting | :idle
    and report.state is :booting | :idle
    and (report.finished == held.finished or report.finished == 0)
  claim @is_stalled == (old @is_stalled and (goes_on or takes_no_jobs))

  sample = if @latest is some(previous) {
    @timer.measure(previous, report, @activity.job_seen_at, policy)
  } else {
    none
  }

  @activity.record(@latest, report, waiting_since, policy)
  if @is_stalled and ends_stall(@latest, report) { @is_stalled = false }
  if report.state is :booting and @state() is not :booting {
    @ready_at = report.at + policy.sizes[@size].boot_time
  }

  if report.state is not :booting { @delivery = :settled }
  if report.state is :draining | :drained { @is_retiring = true }
  @latest = report
  sample
}

// A machine can be stuck in its boot while the cloud keeps saying so, so those reports don't help.
pub fn Worker.is_lost(self, policy: Policy, now: Moment) -> Bool {
  claim if @state() is :booting { result == (now - @ready_at > policy.lost_after) }
  claim if @latest is some(report) and report.state is not :booting {
    result == (now - report.at > policy.lost_after)
  }

  since = if @latest is some(report) and report.state is not :booting {
    report.at
  } else {
    @ready_at
  }

  now - since > policy.lost_after
}

pub fn Worker.is_stuck(self, policy: Policy, now: Moment) -> Bool {
  claim result == (@state() is :booting and now - @ready_at > policy.lost_after)

  @state() is :booting and @is_lost(policy, now)
}

pub fn Worker.is_failing(self, policy: Policy, now: Moment) -> Bool {
  @delivery is :awaited and @is_lost(policy, now)
}

pub fn Worker.has_fresh_report(self, policy: Policy, now: Moment) -> Bool {
  @latest is some(report) and policy.is_fresh(report.at, now)
}

pub fn Worker.may_stop(self, policy: Policy, now: Moment) -> Bool {
  @state() is :drained and @has_fresh_report(policy, now)
}

pub fn Worker.looks_stalled(self, policy: Policy, speeds: [Speed], demand: Demand?) -> Bool {
  require @size < speeds.size

  @latest is some(report) and @activity.shows_stall(report, speeds[@size], demand, policy)
}
