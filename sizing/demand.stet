// Measures how fast jobs arrive, from the queue's depth and its count of finished jobs.

import ./policy { Policy }
import ./speed { hours_in }

pub data QueueReport {
  // When this was true, by the controller's clock.
  at: Moment,
  // The jobs that are waiting for a worker.
  depth: Int,
  // All the jobs that the fleet has finished. It may start again from 0.
  finished: Int,
}

// An unbroken run of reports, cut into periods of `measure_over`. Rates are in jobs per hour.
pub type Demand {
  pub readonly latest: QueueReport,
  // The first of the unbroken reports that have all shown jobs waiting, if the latest does.
  pub readonly waiting_since: Moment?,
  period_start: QueueReport,
  // The reports of this period and the last, with one for each moment.
  recent: List<QueueReport>,
  last_rate: F64? = none,
  rate_before: F64? = none,
  trend: F64 = 0.0,
}

pub fn Demand.new(first: QueueReport) -> Demand {
  waiting_since = if first.depth > 0 { first.at } else { none }
  Demand { latest: first, waiting_since, period_start: first, recent: [first] }
}

pub fn Demand.record(edit self, report: QueueReport, policy: Policy) {
  claim @latest == report

  is_unbroken = policy.is_unbroken(@latest.at, report.at)
  if not is_unbroken or report.depth == 0 { @waiting_since = none }
  if report.depth > 0 { @waiting_since = @waiting_since else report.at }

  // An average across a gap could hide a peak, so measuring begins again.
  if not is_unbroken or report.finished < @latest.finished {
    self = Demand { ..Demand.new(report), waiting_since: @waiting_since }
    return
  }

  if report.at > @latest.at { @recent.push(report) }
  @latest = report
  if report.at - @period_start.at >= policy.measure_over { @end_period(policy.measure_over) }
}

fn Demand.end_period(edit self, measure_over: Duration) {
  // Older periods would dilute the trend, and pile up for as long as the controller runs.
  claim every report in @recent { report.at >= old @period_start.at }

  began_at = @period_start.at
  rate = arrivals(@period_start, @latest) / hours_in(@latest.at - began_at)
  if @last_rate is some(last) {
    // One batch can fall in two periods, but not in three.
    lasting = max(@rate_before else 0.0, rate_apart_from_batch(@recent, measure_over))
    @trend = min(min(rate, last), lasting)
  }

  @rate_before = @last_rate
  @last_rate = rate
  @period_start = @latest
  @recent.retain(report => report.at >= began_at)
}

// The lowest rate that's left if any one stretch of `batch_time` is taken out of the reports.
fn rate_apart_from_batch(reports: [QueueReport], batch_time: Duration) -> F64 {
  [first, .., last] = reports else panic("a period has a report at each end")
  var lowest = F64.infinity()
  for from in reports {
    until =
      reports.get(reports.partition_point(report => report.at - from.at < batch_time)) else break
    jobs = arrivals(first, from) + arrivals(until, last)
    lowest = min(lowest, jobs / hours_in((from.at - first.at) + (last.at - until.at)))
  }

  lowest
}

// Each job that arrives is either waiting or finished. More may leave than that, if some are
// deleted.
fn arrivals(from: QueueReport, until: QueueReport) -> F64 {
  F64(max(i128(until.finished) - from.finished + until.depth - from.depth, 0))
}

// The rate to grow for. It has to last for two periods, so that one large batch, which is already
// in the backlog, isn't also taken for a trend.
pub fn Demand.sustained_rate(self) -> F64 { @trend }

// The rate to stay ready for. It's none until two whole periods have been measured.
pub fn Demand.peak_rate(self, policy: Policy) -> F64? {
  so_far = arrivals(@period_start, @latest) / hours_in(policy.measure_over)
  max(max(try @last_rate, try @rate_before), so_far)
}
