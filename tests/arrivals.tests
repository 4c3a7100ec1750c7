// How the rate of arrivals is measured from the queue's reports, and planned for.

import ../fleet { Sizer }
import ../sizing/demand { QueueReport }
import ../sizing/policy { Policy }
import ../sizing/samples { readme_policy, sample_policy, start }
import ./farm { Farm }
import ./helpers { sizes_of, steady_queue, tell_queue }

test "arrivals are known while the queue's report is fresh, and a late report changes nothing" {
  var sizer = Sizer.new(sample_policy())
  steady_queue(edit sizer, start, 3)
  sizer.report_queue(start, QueueReport { at: start - 1s, depth: 999, finished: 0 })
  expect sizer.decide(start + 2m).arrivals_per_hour == 180.0
  expect sizer.decide(start + 3m).arrivals_per_hour == 0.0
}

test "arrivals are planned for in full after two periods, though a quiet hour came before" {
  var sizer = Sizer.new(readme_policy())
  for tick in -120..=20 {
    now = start + tick * 30s
    tell_queue(edit sizer, now, 0, 10 * max(tick, 0))
    expect sizer.decide(now).arrivals_per_hour == if now == start + 10m { 1200.0 } else { 0.0 }
  }
}

test "an impossible queue report is refused" {
  var sizer = Sizer.new(sample_policy())
  expect tell_queue(edit sizer, start, -1) fails :negative_count
  expect tell_queue(edit sizer, start, 0, -1) fails :negative_count
  early = QueueReport { at: start + 1us, depth: 0, finished: 0 }
  expect sizer.report_queue(start, early) fails :from_the_future
}

test "jobs that keep coming are provided for" {
  var sizer = Sizer.new(sample_policy())
  steady_queue(edit sizer, start, 8)
  tell_queue(edit sizer, start, 10, 80)
  plan = sizer.decide(start)
  expect plan.needed_jobs == 250.0 and sizes_of(plan) == "large"
}

test "jobs that keep coming are given no headroom when growing" {
  var sizer = Sizer.new(Policy { ..sample_policy(), headroom_percent: 10 })
  steady_queue(edit sizer, start, 8)
  tell_queue(edit sizer, start, 10, 80)
  expect sizer.decide(start).needed_jobs == 251.0
}

test "a batch that falls in two periods isn't ordered for again once it has all come" {
  var sizer = Sizer.new(sample_policy())
  for minute in 0..=25 {
    now = start + minute * 1m
    tell_queue(edit sizer, now, 500 * (minute - 9).clamp(0, 2))
    launch = sizer.decide(now).launch
    if minute > 11 { expect launch.size == 0 }
  }
}

test "a batch that takes a minute to submit gets the same machines, whenever it begins" {
  from = start + 10m + each(0..10) * 30s
  var farm = Farm.of_one_size(start, 2)
  farm.play(start + 1h, at => if from < at <= from + 1m { 80 } else { 0 })
  expect farm.most_machines == 22 and farm.longest_wait <= 10m
}
