import ../fleet { Sizer }
import ../sizing/demand { QueueReport }
import ../sizing/samples { readme_policy, sample_policy, start }
import ../sizing/worker { WorkerReport }
import ./helpers { join, steady_queue, tell, tell_queue }

fn speeds(edit sizer: Sizer, now: Moment) -> List<F64> {
  sizer.decide(now).jobs_per_hour.map(speed => speed.round())
}

test "each size's speed comes from its own workers' busy time" {
  size = each("small", "large")
  var sizer = Sizer.new(sample_policy())
  sizer.adopt(start, "a", size, start)
  tell(edit sizer, start, "a", :idle)

  // One report in ten finds it busy, and it finishes 4 jobs in the minute after that.
  for round in 0..60 {
    for minute in 1..=10 {
      now = start + round * 10m + minute * 1m
      finished = 4 * round + if minute > 1 { 4 } else { 0 }
      tell(edit sizer, now, "a", if minute == 1 { :busy } else { :idle }, finished)
    }
  }

  // A high guess falls to 4 jobs a minute. A low one rises only to 4 in two minutes, since the work
  // may have begun just after the last idle report.
  expect speeds(edit sizer, start + 10h)
    == if size == "small" { [120.0, 600.0] } else { [60.0, 240.0] }
}

test "a crowd that's partway through its first jobs doesn't look slow" {
  var sizer = Sizer.new(sample_policy())
  for n in 0..100 {
    join(edit sizer, start, "w{n}", :busy)
    tell(edit sizer, start + 30s, "w{n}", :busy)
  }

  expect speeds(edit sizer, start + 30s) == [60.0, 600.0]
  for n in 0..100 { tell(edit sizer, start + 1m, "w{n}", :busy, 1) }
  expect speeds(edit sizer, start + 1m) == [60.0, 600.0]
}

test "a crowd's new speed is known within two periods, even if its reports all come at the end" {
  (is_delayed, jobs_per_minute) = (each(false, true), each(1, 4))
  var sizer = Sizer.new(sample_policy())
  for n in 0..60 { join(edit sizer, start, "w{n}", :busy) }

  // They finish two jobs a minute for twenty minutes, and then change.
  for minute in 1..=32 {
    finished = 2 * min(minute, 20) + jobs_per_minute * max(minute - 20, 0)
    report = WorkerReport { at: start + minute * 1m, state: :busy, finished }
    now = if is_delayed { start + 32m } else { report.at }
    for n in 0..60 { sizer.report_worker(now, "w{n}", report) }
  }

  expect speeds(edit sizer, start + 32m) == [F64(60 * jobs_per_minute), 600.0]
}

test "a gap, a restarted counter and a repeated report are not measurements" {
  var sizer = Sizer.new(sample_policy())
  join(edit sizer, start, "a", :busy)
  tell(edit sizer, start + 3m, "a", :busy, 1000)
  tell(edit sizer, start + 3m, "a", :busy, 1000)
  tell(edit sizer, start + 4m, "a", :busy, 2)
  expect speeds(edit sizer, start + 4m) == [60.0, 600.0]
}

test "arrivals are known while the queue's report is fresh, and a late report changes nothing" {
  var sizer = Sizer.new(sample_policy())
  steady_queue(edit sizer, start, 3)
  sizer.report_queue(start, QueueReport { at: start - 1s, depth: 999, finished: 0 })
  expect sizer.decide(start + 2m).arrivals_per_hour == 180.0
  expect sizer.decide(start + 3m).arrivals_per_hour == 0.0
}

test "arrivals are planned for in full after two periods, though a quiet hour came before" {
  var sizer = Sizer.new(readme_policy())
  for tick in -120..=20 {
    now = start + tick * 30s
    tell_queue(edit sizer, now, 0, 10 * max(tick, 0))
    expect sizer.decide(now).arrivals_per_hour == if now == start + 10m { 1200.0 } else { 0.0 }
  }
}

test "an impossible queue report is refused" {
  var sizer = Sizer.new(sample_policy())
  expect tell_queue(edit sizer, start, -1) fails :negative_count
  expect tell_queue(edit sizer, start, 0, -1) fails :negative_count
  early = QueueReport { at: start + 1us, depth: 0, finished: 0 }
  expect sizer.report_queue(start, early) fails :from_the_future
}
