// The two rules for a stall: a worker has been at one job for too long, or has been taking no jobs
// for too long while some waited.

import ./demand { Demand }
import ./policy { Policy }
import ./speed { Speed, hours_in }
import ./worker { WorkerReport }

// How long a worker's reports have shown it doing the same thing.
pub data Activity {
  // If it has a job, the time of the first report that found it at that one.
  job_seen_at: Moment? = none,
  // If it has none, the first idle report since which it has been taking no jobs while some waited.
  taking_no_jobs_since: Moment? = none,
}

// `report` takes the place of `held`. The queue has shown jobs waiting from `waiting_since` on.
pub fn Activity.record(
  edit self,
  held: WorkerReport?,
  report: WorkerReport,
  waiting_since: Moment?,
  policy: Policy,
) {
  @job_seen_at = @start_of_job(held, report)
  @taking_no_jobs_since = @start_of_taking_no_jobs(held, report, waiting_since, policy)
}

pub fn Activity.shows_stall(
  self,
  latest: WorkerReport,
  speed: Speed,
  demand: Demand?,
  policy: Policy,
) -> Bool {
  @is_at_one_job_too_long(latest, speed, policy)
    or (demand is some(queue) and @is_taking_no_jobs_too_long(latest, queue, policy))
}

pub fn ends_stall(held: WorkerReport?, report: WorkerReport) -> Bool {
  not is_still_at_one_job(held, report) and not is_still_taking_no_jobs(held, report)
}

// Jobs vary, so one is only out of the ordinary once it has taken as long as this many should.
const stalled_after_jobs = 5.0

// Whether one job has gone on for so long that the size's speed says nothing about when the worker
// will be free. A speed only falls when a job ends, and this one may never end.
fn Activity.is_at_one_job_too_long(
  self,
  latest: WorkerReport,
  speed: Speed,
  policy: Policy,
) -> Bool {
  seen_at = @job_seen_at else return false
  latest.state.has_job()
    and latest.at - seen_at > policy.lost_after
    and speed.jobs_per_hour() * hours_in(latest.at - seen_at) > stalled_after_jobs
}

fn Activity.start_of_job(self, held: WorkerReport?, report: WorkerReport) -> Moment? {
  if not report.state.has_job() { return none }
  if not is_still_at_one_job(held, report) { return report.at }

  // The new report is the earlier one if the clock was set back.
  min(@job_seen_at else report.at, report.at)
}

fn is_still_at_one_job(held: WorkerReport?, report: WorkerReport) -> Bool {
  held is some(previous)
    and previous.state.has_job()
    and report.state.has_job()
    and report.finished == previous.finished
}

// The worker's reports and the queue's both have to show it.
fn Activity.is_taking_no_jobs_too_long(
  self,
  latest: WorkerReport,
  queue: Demand,
  policy: Policy,
) -> Bool {
  since = @taking_no_jobs_since else return false
  latest.state is :booting | :idle
    and queue.waiting_since is some(from)
    and from <= since
    and min(latest.at, queue.latest.at) - since > policy.lost_after
}

fn Activity.start_of_taking_no_jobs(
  self,
  held: WorkerReport?,
  report: WorkerReport,
  waiting_since: Moment?,
  policy: Policy,
) -> Moment? {
  from = try waiting_since
  if held is some(previous)
      and is_still_taking_no_jobs(held, report)
      and policy.is_unbroken(previous.at, report.at) {
    if @taking_no_jobs_since is some(since) and since >= from { return since }

    // The queue's report of that moment may have been passed on after this worker's.
    if previous.state is :idle and previous.at >= from { return previous.at }
  }

  if report.state is :idle and report.at >= from { report.at } else { none }
}

// A counter that has started again shows a finished job only if it's above 0.
fn is_still_taking_no_jobs(held: WorkerReport?, report: WorkerReport) -> Bool {
  held is some(previous)
    and previous.state is :booting | :idle
    and report.state is :booting | :idle
    and (report.finished == previous.finished or report.finished == 0)
}
