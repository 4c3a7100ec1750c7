// What's known about one machine, from its order until its removal.

import ./policy { Policy }
import ./speed { Sample, hours_in }

// `draining` takes no new jobs but still has one. `drained` has none, and will take no more.
pub type State = booting | idle | busy | draining | drained

pub data WorkerReport {
  // When this was true, by the controller's clock.
  at: Moment,
  state: State,
  // All the jobs that this worker has finished. It may start again from 0.
  finished: Int,
}

pub data Worker {
  // Its position in the policy's sizes.
  size: Size,
  // When its first paid period began.
  launched_at: Moment,
  // When it came up, or while it's booting, when it's expected to.
  ready_at: Moment,
  latest: WorkerReport? = none,
  // Its busy time since it last finished a job.
  unfinished: Duration = 0s,
  // This is never undone. Otherwise a late `drained` could stop a worker that's back at work.
  is_retiring: Bool = false,
}

pub fn Worker.state(self) -> State { @latest?.state else :booting }

// Returns the work that the report shows to be finished, if any.
pub fn Worker.record(edit self, report: WorkerReport, policy: Policy) -> Sample? {
  require @size < policy.sizes.size

  sample = @measure(report, policy)
  boot_time = policy.sizes[@size].boot_time
  was_booting = @state() is :booting
  if was_booting and report.state is not :booting { @ready_at = report.at }
  if not was_booting and report.state is :booting { @ready_at = report.at + boot_time }
  if report.state is :draining | :drained { @is_retiring = true }
  @latest = report
  sample
}

// A state is taken to last until the next report. Busy time is held back until a job ends, or a
// crowd of workers that have just begun their first jobs would seem to be doing nothing.
fn Worker.measure(edit self, report: WorkerReport, policy: Policy) -> Sample? {
  previous = try @latest
  elapsed = report.at - previous.at
  if not (0s <= elapsed <= policy.stale_after) or report.finished < previous.finished {
    @unfinished = 0s
    return none
  }

  if previous.state is :busy | :draining { @unfinished += elapsed }
  if report.finished == previous.finished { return none }

  hours = hours_in(replace(edit @unfinished, 0s))
  Sample { jobs: F64(i128(report.finished) - previous.finished), hours }
}

// A machine can be stuck in its boot while the cloud keeps saying so, so those reports don't help.
pub fn Worker.is_lost(self, policy: Policy, now: Moment) -> Bool {
  since = if @latest is some(report) and report.state is not :booting {
    report.at
  } else {
    @ready_at
  }

  now - since > policy.lost_after
}

pub fn Worker.has_fresh_report(self, policy: Policy, now: Moment) -> Bool {
  @latest is some(report) and policy.is_fresh(report.at, now)
}

pub fn Worker.may_stop(self, policy: Policy, now: Moment) -> Bool {
  @state() is :drained and @has_fresh_report(policy, now)
}
