// Times one worker's jobs from its reports, to give its size's speed a sample of each finish.

import ./policy { Policy }
import ./speed { Sample, hours_in }
import ./worker { WorkerReport }

pub data JobTimer {
  // The worker's busy time since it last finished a job.
  unfinished: Duration = 0s,
  // Where the time for its next finished jobs starts. It's none if its reports began, or began
  // again, in the middle of a job.
  timed_from: Moment? = none,
}

// Returns the work that was finished between two reports, if any. The job that the first one found
// was first seen at `job_seen_at`.
//
// A state is taken to last until the next report. Busy time is held back until a job ends, or a
// crowd of workers that have just begun their first jobs would seem to be doing nothing.
pub fn JobTimer.measure(
  edit self,
  previous: WorkerReport,
  report: WorkerReport,
  job_seen_at: Moment?,
  policy: Policy,
) -> Sample? {
  elapsed = report.at - previous.at
  if not policy.is_unbroken(previous.at, report.at) or report.finished < previous.finished {
    self = JobTimer {}
    return none
  }

  if previous.state.has_job() { @unfinished += elapsed } else { @timed_from = previous.at }
  if report.finished == previous.finished { return none }

  var sample = Sample {
    jobs: F64(i128(report.finished) - previous.finished),
    busy_hours: hours_in(replace(edit @unfinished, 0s)),
  }

  // A job that lasts longer may have hung, so only its end can be part of a steady pace.
  if report.state.has_job() and job_seen_at is some(seen_at) {
    is_short = policy.is_unbroken(seen_at, report.at)
    sample.kept_busy_for = if is_short { report.at - seen_at } else { elapsed }
  }

  if @timed_from is some(from) {
    was_caught = previous.state.has_job() or report.state.has_job()
    if was_caught and from < report.at { sample.longest_hours = hours_in(report.at - from) }
    @timed_from = report.at
  } else {
    // This sample leaves out the time in which the next job may have begun.
    @timed_from = previous.at
  }

  sample
}
