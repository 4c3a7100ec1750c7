// Measures how fast jobs arrive, from the queue's depth and its count of finished jobs.

import ./policy { Policy }
import ./speed { hours_in }

pub data QueueReport {
  // When this was true, by the controller's clock.
  at: Moment,
  // The jobs that are waiting for a worker.
  depth: Int,
  // All the jobs that the fleet has finished. It may start again from 0.
  finished: Int,
}

// An unbroken run of reports, cut into periods of `measure_over`. Rates are in jobs per hour.
pub type Demand {
  pub readonly latest: QueueReport,
  period_start: QueueReport,
  last_rate: F64? = none,
  rate_before: F64? = none,
}

pub fn Demand.new(first: QueueReport) -> Demand { Demand { latest: first, period_start: first } }

pub fn Demand.record(edit self, report: QueueReport, policy: Policy) {
  claim @latest == report

  // An average across a gap could hide a peak, so measuring begins again.
  is_unbroken = 0s <= report.at - @latest.at <= policy.stale_after
  if not is_unbroken or report.finished < @latest.finished {
    self = Demand.new(report)
    return
  }

  @latest = report
  elapsed = report.at - @period_start.at
  if elapsed >= policy.measure_over {
    @rate_before = @last_rate
    @last_rate = @arrivals_this_period() / hours_in(elapsed)
    @period_start = report
  }
}

// Each job that arrives is either waiting or finished. More may leave than that, if some are
// deleted.
fn Demand.arrivals_this_period(self) -> F64 {
  finished = i128(@latest.finished) - @period_start.finished
  F64(max(finished + @latest.depth - @period_start.depth, 0))
}

// The rate to grow for. It has to last for two periods, so that one large batch, which is already
// in the backlog, isn't also taken for a trend.
pub fn Demand.sustained_rate(self) -> F64 {
  if @last_rate is some(last) and @rate_before is some(before) { min(last, before) } else { 0.0 }
}

// The rate to stay ready for. It's none until two whole periods have been measured.
pub fn Demand.peak_rate(self, policy: Policy) -> F64? {
  so_far = @arrivals_this_period() / hours_in(policy.measure_over)
  max(max(try @last_rate, try @rate_before), so_far)
}
