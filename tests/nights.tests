// What the work that came before does to the plan for a backlog.

import random
import ../fleet { Sizer }
import ../sizing/samples { midnight, start }
import ./farm { Farm, one_size_policy }
import ./helpers { tell, tell_queue }

// Returns a sizer with workers w0, w1 and so on, for a test that makes their reports itself.
fn sizer_guessing(jobs_per_hour: F64, workers: Int = 1) -> Sizer {
  var sizer = Sizer.new(one_size_policy(jobs_per_hour))
  for n in 0..workers { sizer.adopt(midnight, "w{n}", "only", midnight - 1h) }
  sizer
}

fn is_within_5_percent(speed: F64, expected: F64) -> Bool {
  (speed - expected).abs() <= expected * 0.05
}

// For the two hours from midnight, jobs are waiting, and the worker finishes 1,800 an hour.
fn report_busy_hours(edit sizer: Sizer) {
  for round in 0..=240 {
    tell_queue(edit sizer, midnight + round * 30s, 100, 15 * round)
    tell(edit sizer, midnight + round * 30s, "w0", :busy, 15 * round)
  }
}

// For eight hours, jobs come and go in the first half of each minute. Then 5,000 are waiting.
fn report_night(edit sizer: Sizer, from: Moment, jobs_per_minute: Int, finished_before: Int = 0) {
  for round in 0..=960 {
    finished = finished_before + jobs_per_minute * round.ceil_div(2)
    tell_queue(edit sizer, from + round * 30s, if round == 960 { 5000 } else { 0 }, finished)
    tell(edit sizer, from + round * 30s, "w0", :idle, finished)
  }
}

fn morning_batch(at: Moment) -> Int {
  if at == start { 5000 } else { 0 }
}

test "jobs that no report catches count as arrivals, and don't change the morning's order" {
  jobs_per_minute = each(0, 1, 5)
  var sizer = sizer_guessing(1800.0)
  report_night(edit sizer, midnight, jobs_per_minute)

  plan = sizer.decide(start)
  expect plan.jobs_per_hour == [1800.0]
  expect plan.arrivals_per_hour == F64(60 * jobs_per_minute)
  expect plan.launch.size == 23
  expect sizer.decide(start).launch.is_empty()
}

test "after a night of scheduled jobs, no job of the morning is late" {
  var farm = Farm.of_one_size(midnight, 2)
  farm.play(start + 2h, at => morning_batch(at) + if at.seconds() % 60 == 5 { 5 } else { 0 })
  expect farm.longest_wait <= 10m
}

test "a batch that takes a minute to submit gets the same machines, whenever it begins" {
  from = start + 10m + each(0..10) * 30s
  var farm = Farm.of_one_size(start, 2)
  farm.play(start + 1h, at => if from < at <= from + 1m { 80 } else { 0 })
  expect farm.most_machines == 22 and farm.longest_wait <= 10m
}

test "a worker that's kept busy corrects a guess either way" {
  var sizer = sizer_guessing(each(900.0, 3600.0))
  report_busy_hours(edit sizer)
  expect is_within_5_percent(sizer.decide(midnight + 2h).jobs_per_hour[0], 1800.0)
}

test "a measured speed outlasts a night of scheduled jobs" {
  var sizer = sizer_guessing(3600.0)
  report_busy_hours(edit sizer)
  report_night(edit sizer, midnight + 2h + 30s, 5, 3600)

  plan = sizer.decide(midnight + 10h + 30s)
  expect is_within_5_percent(plan.jobs_per_hour[0], 1800.0)
  expect 22 <= plan.launch.size <= 24
}

test "long jobs are measured while the queue is empty" {
  var sizer = sizer_guessing(each(3.0, 12.0), 10)
  for round in 0..=480 {
    tell_queue(edit sizer, start + round * 30s, 0, 10 * (round / 20))
    for n in 0..10 {
      tell(edit sizer, start + round * 30s, "w{n}", :busy, round / 20)
    }
  }

  expect is_within_5_percent(sizer.decide(start + 4h).jobs_per_hour[0], 6.0)
}

test "after a night of jobs at random, the morning is neither late nor far too large" {
  var rng = random.new(each(0..10)), farm = Farm.of_one_size(midnight, 2)
  farm.play(start + 2h, at => morning_batch(at) + if rng.below(12) == 0 { 1 } else { 0 })
  expect farm.longest_wait <= 10m
  expect farm.most_machines <= 48
}

type JobSeconds = Int where 1 <= it <= 120
type Workers = Int where 1 <= it <= 3
type HalfMinutes = Int where 1 <= it <= 20
type Burst = Int where 1 <= it <= 30

// A period of whole half-minutes meets the reports at the same point each time, so luck never evens
// out.
data Schedule { period: HalfMinutes, offset: u16, jobs: Burst }
type Schedules = List<Schedule> where it.size <= 3

fn Schedule.jobs_at(self, at: Moment) -> Int {
  if (at.seconds() - @offset) % (@period * 30) == 0 { @jobs } else { 0 }
}

// Five rounds of reports are lost from each of the `outages` on.
test "whatever work came before, the machines that are ordered can really clear a backlog" (
  job_seconds: JobSeconds,
  workers: Workers,
  schedules: Schedules,
  outages: List<u8>,
) {
  var farm = Farm.of_one_size(start, job_seconds, workers)
  farm.report()
  for round in 0..240 {
    farm.work(at => schedules.sum(schedule => schedule.jobs_at(at)))
    if not outages.any(first => 0 <= round - first < 5) { farm.report() }
  }

  seconds_of_work = 12_000
  tell_queue(edit farm.sizer, farm.now, seconds_of_work / job_seconds, farm.finished())
  plan = farm.sizer.decide(farm.now)
  expect workers * 600 + plan.launch.size * (600 - 90) >= seconds_of_work

  // The headroom is the owner's margin, so it mustn't be what saved the plan.
  expect plan.jobs_per_hour[0] <= 1.05 * 3600.0 / F64(job_seconds)
}

test "a scheduled job that outlasts the reports that catch it doesn't look shorter" {
  var farm = Farm.of_one_size(start, 50)
  farm.play(start + 1h, at => if at.seconds() % 60 == 5 { 1 } else { 0 })
  expect farm.round().jobs_per_hour == [72.0]
}

test "jobs that were nearly done when the reports began don't look short" {
  var sizer = sizer_guessing(6.0, 100)
  for n in 0..100 {
    tell(edit sizer, start, "w{n}", :busy)
    tell(edit sizer, start + 30s, "w{n}", :busy, if n % 20 == 0 { 1 } else { 0 })
  }

  expect (sizer.decide(start + 30s).jobs_per_hour[0] - 6.0).abs() < 1e-9
}

test "a night of unseen jobs doesn't hold up the correction of a high guess" {
  speeds = [0, 5].map(jobs_per_minute => {
    var sizer = sizer_guessing(3600.0)
    report_night(edit sizer, midnight, jobs_per_minute)
    for round in 1..=20 {
      tell(edit sizer, start + round * 30s, "w0", :busy, 480 * jobs_per_minute + 15 * round)
    }

    sizer.decide(start + 10m).jobs_per_hour[0]
  })

  expect speeds[0] < 2500.0 and speeds[1] == speeds[0]
}

test "short jobs that keep a worker busy are measured while the queue is empty" {
  var farm = Farm.of_one_size(start, 2, guess: each(900.0, 3600.0))
  while farm.now < start + 2h {
    farm.work(at => at.seconds() % 2)
    farm.report()
    expect farm.waiting.is_empty()
  }

  expect is_within_5_percent(farm.round().jobs_per_hour[0], 1800.0)
}

test "long jobs with idle time between them correct a guess either way" {
  var farm = Farm.of_one_size(start, 600, guess: each(3.0, 12.0))
  farm.play(start + 24h, at => if at.seconds() % 1200 == 5 { 1 } else { 0 })
  expect is_within_5_percent(farm.round().jobs_per_hour[0], 6.0)
}

test "a week of light traffic at random doesn't halve the speed" {
  var rng = random.new(1), farm = Farm.of_one_size(start, 2)
  seconds_per_job = each(4, 12, 120)
  farm.report()
  while farm.now < start + 7 * 24h {
    farm.work(_ => if rng.below(seconds_per_job) == 0 { 1 } else { 0 })
    farm.report()
  }

  expect 900.0 < farm.round().jobs_per_hour[0] <= 1800.0
}

test "a short job that's always caught orders too many machines, until workers are kept busy" {
  var farm = Farm.of_one_size(midnight, 2)
  farm.play(start, at => morning_batch(at) + if at.seconds() % 60 == 29 { 1 } else { 0 })
  expect farm.round().jobs_per_hour[0].round() == 120.0
  expect farm.machines.size == 1 + 99

  farm.play(start + 30m)
  expect farm.longest_wait <= 10m
  expect farm.round().jobs_per_hour[0] > 900.0
}
