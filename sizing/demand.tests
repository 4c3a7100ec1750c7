import ./samples { sample_policy, start }

// Reports once a minute, after these numbers of jobs have arrived. Workers finish 5 a minute at
// most.
fn after_arrivals(arrivals: [Int]) -> Demand {
  var report = QueueReport { at: start, depth: 0, finished: 0 }
  var demand = Demand.new(report)
  for count in arrivals {
    done = min(report.depth + count, 5)
    report.at += 1m
    report.depth += count - done
    report.finished += done
    demand.record(report, sample_policy())
  }

  demand
}

test "arrivals are measured whether or not the workers keep up" {
  per_minute = each(0, 3, 50)
  demand = after_arrivals(List.filled(10, per_minute))
  expect demand.sustained_rate() == F64(per_minute * 60)
  expect demand.peak_rate(sample_policy()) == F64(per_minute * 60)
}

test "there is no rate before two whole periods" {
  demand = after_arrivals(List.filled(9, 50))
  expect demand.sustained_rate() == 0.0 and demand.peak_rate(sample_policy()) is none
}

test "one batch is a peak, and not a trend" {
  var arrivals = List.filled(12, 0)
  arrivals[each(0..12)] = 1000
  demand = after_arrivals(arrivals)
  expect demand.sustained_rate() == 0.0 and demand.peak_rate(sample_policy()) == 12_000.0
}

test "the lower of two periods' rates is the trend, and the higher is the peak" {
  (first, second) = (each(2, 3, 9), each(2, 3, 9))
  demand = after_arrivals(List.filled(5, first) + List.filled(5, second))
  expect demand.sustained_rate() == F64(min(first, second) * 60)
  expect demand.peak_rate(sample_policy()) == F64(max(first, second) * 60)
}

test "deleting jobs doesn't make the rate negative" {
  expect after_arrivals([100, 0, 0, 0, 0, -75, 0, 0, 0, 0]).sustained_rate() == 0.0
}

test "a gap, a restarted counter or a clock that's set back starts the measuring again" {
  var demand = after_arrivals(List.filled(10, 5))
  (delay, finished) = each((3m, 60), (1m, 49), (-1h, 60))
  demand.record(QueueReport { at: start + 10m + delay, depth: 0, finished }, sample_policy())
  expect demand.peak_rate(sample_policy()) is none
}

test "a counter that restarts is noticed, even if it's back above where the period began" {
  var demand = after_arrivals(List.filled(12, 5))
  demand.record(QueueReport { at: start + 13m, depth: 0, finished: 59 }, sample_policy())
  expect demand.peak_rate(sample_policy()) is none
}

test "a period that runs over, on reports just `stale_after` apart, gives the true rate" {
  var demand = Demand.new(QueueReport { at: start, depth: 0, finished: 0 })
  for n in 1..=6 {
    demand.record(QueueReport { at: start + n * 2m, depth: 0, finished: n * 2 }, sample_policy())
  }

  expect demand.sustained_rate() == 60.0
}

type JobsPerTick = Int where 0 <= it <= 5
type Gap = Int where 1 <= it <= 4
type Gaps = List<Gap> where 1 <= it.size <= 5
type Tick = Int where 0 <= it <= 40

// A tick is 30 seconds. The batch comes in parts, over reports that span no more than a period.
test "a batch that's no longer than a period adds nothing to the trend, wherever it falls" (
  steady: JobsPerTick,
  gaps: Gaps,
  batch_from: Tick,
  parts: List<u16>,
) {
  var report = QueueReport { at: start, depth: 0, finished: 0 }
  var demand = Demand.new(report), parts_left = copy parts
  batch_start = start + batch_from * 30s
  for round in 0..80 {
    gap = gaps[round % gaps.size]
    is_in_batch = batch_start <= report.at and report.at + gap * 30s <= batch_start + 5m
    if is_in_batch and parts_left.pop() is some(jobs) { report.depth += jobs }
    report.at += gap * 30s
    report.finished += gap * steady
    demand.record(report, sample_policy())

    expected = if demand.peak_rate(sample_policy()) is none { 0 } else { steady * 120 }
    expect demand.sustained_rate().round() == F64(expected)
  }
}

test "batches that keep coming, at least once a period, are a trend" {
  (apart, minutes) = (each(1..=5), each(15..40))
  demand = after_arrivals(List.filled_by(minutes, at => if at % apart == 0 { 100 } else { 0 }))

  // A period holds a whole number of them, and each adds 1,200 an hour.
  expect F64(5 / apart) <= demand.sustained_rate() / 1200.0 <= F64(5.ceil_div(apart))
}

test "a rate that has lasted two periods is the trend whatever came before, which isn't kept" (
  earlier_periods: List<u8>,
  per_minute: u8,
) {
  earlier = earlier_periods.flat_map(jobs => List.filled(5, Int(jobs)))
  demand = after_arrivals(earlier + List.filled(10, Int(per_minute)))
  expect demand.sustained_rate().round() == F64(Int(per_minute) * 60)

  // Two periods have eleven reports.
  expect demand.recent.size <= 11
}
