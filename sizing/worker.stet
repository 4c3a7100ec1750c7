// What's known about one machine, from its order until its removal.

import ./policy { Policy }

// `draining` takes no new jobs but still has one. `drained` has none, and will take no more.
pub type State = booting | idle | busy | draining | drained

pub data WorkerReport {
  // When this was true, by the controller's clock.
  at: Moment,
  state: State,
  // All the jobs that this worker has finished. It may start again from 0.
  finished: Int,
}

pub data Worker {
  // Its position in the policy's sizes.
  size: Size,
  // When its first paid period began.
  launched_at: Moment,
  // When it came up, or while it's booting, when it's expected to.
  ready_at: Moment,
  latest: WorkerReport? = none,
  // This is never undone. Otherwise a late `drained` could stop a worker that's back at work.
  is_retiring: Bool = false,
}

pub fn Worker.state(self) -> State { @latest?.state else :booting }

pub fn Worker.record(edit self, report: WorkerReport, boot_time: Duration) {
  was_booting = @state() is :booting
  if was_booting and report.state is not :booting { @ready_at = report.at }
  if not was_booting and report.state is :booting { @ready_at = report.at + boot_time }
  if report.state is :draining | :drained { @is_retiring = true }
  @latest = report
}

// A machine can be stuck in its boot while the cloud keeps saying so, so those reports don't help.
pub fn Worker.is_lost(self, policy: Policy, now: Moment) -> Bool {
  since = if @latest is some(report) and report.state is not :booting {
    report.at
  } else {
    @ready_at
  }

  now - since > policy.lost_after
}

pub fn Worker.has_fresh_report(self, policy: Policy, now: Moment) -> Bool {
  @latest is some(report) and policy.is_fresh(report.at, now)
}

pub fn Worker.may_stop(self, policy: Policy, now: Moment) -> Bool {
  @state() is :drained and @has_fresh_report(policy, now)
}
