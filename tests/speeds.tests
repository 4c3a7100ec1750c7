// How each size's speed is measured: from plain reports, through a night of light work, and from a
// steady pace after quick jobs.

import random
import ../fleet { Sizer }
import ../sizing/policy { Policy }
import ../sizing/samples { midnight, only_small, readme_policy, sample_policy, start }
import ../sizing/worker { WorkerReport }
import ./farm { Farm, one_size_policy }
import ./helpers { join, tell, tell_queue }

fn rounded_speeds(edit sizer: Sizer, now: Moment) -> List<F64> {
  sizer.decide(now).jobs_per_hour.map(speed => speed.round())
}

test "each size's speed comes from its own workers' busy time" {
  size = each("small", "large")
  var sizer = Sizer.new(sample_policy())
  sizer.adopt(start, "a", size, start)
  tell(edit sizer, start, "a", :idle)

  // One report in ten finds it busy, and it finishes 4 jobs in the minute after that.
  for round in 0..60 {
    for minute in 1..=10 {
      now = start + round * 10m + minute * 1m
      finished = 4 * round + if minute > 1 { 4 } else { 0 }
      tell(edit sizer, now, "a", if minute == 1 { :busy } else { :idle }, finished)
    }
  }

  // A high guess falls to 4 jobs a minute. A low one rises only to 4 in two minutes, since the work
  // may have begun just after the last idle report.
  expect rounded_speeds(edit sizer, start + 10h)
    == if size == "small" { [120.0, 600.0] } else { [60.0, 240.0] }
}

test "a crowd that's partway through its first jobs doesn't look slow" {
  var sizer = Sizer.new(sample_policy())
  for n in 0..100 {
    join(edit sizer, start, "w{n}", :busy)
    tell(edit sizer, start + 30s, "w{n}", :busy)
  }

  expect rounded_speeds(edit sizer, start + 30s) == [60.0, 600.0]
  for n in 0..100 { tell(edit sizer, start + 1m, "w{n}", :busy, 1) }
  expect rounded_speeds(edit sizer, start + 1m) == [60.0, 600.0]
}

test "a crowd's new speed is known within two periods, even if its reports all come at the end" {
  (is_delayed, jobs_per_minute) = (each(false, true), each(1, 4))
  var sizer = Sizer.new(sample_policy())
  for n in 0..60 { join(edit sizer, start, "w{n}", :busy) }

  // They finish two jobs a minute for twenty minutes, and then change.
  for minute in 1..=32 {
    finished = 2 * min(minute, 20) + jobs_per_minute * max(minute - 20, 0)
    report = WorkerReport { at: start + minute * 1m, state: :busy, finished }
    now = if is_delayed { start + 32m } else { report.at }
    for n in 0..60 { sizer.report_worker(now, "w{n}", report) }
  }

  expect rounded_speeds(edit sizer, start + 32m) == [F64(60 * jobs_per_minute), 600.0]
}

test "a gap, a restarted counter and a repeated report are not measurements" {
  var sizer = Sizer.new(sample_policy())
  join(edit sizer, start, "a", :busy)
  tell(edit sizer, start + 3m, "a", :busy, 1000)
  tell(edit sizer, start + 3m, "a", :busy, 1000)
  tell(edit sizer, start + 4m, "a", :busy, 2)
  expect rounded_speeds(edit sizer, start + 4m) == [60.0, 600.0]
}

test "that both sizes work at half their guesses is remembered next morning" {
  var farm = Farm.new(readme_policy(), start)
  for edit size in farm.sizes { size.jobs_per_hour /= 2.0 }
  _ = farm.wait_for_batch(start, 1000)
  expect farm.wait_for_batch(start + 24h, 1000) <= 20m
}

test "jobs that were found stalled still correct a guess" {
  var farm = Farm.new(only_small(120.0), start)
  farm.sizes[0].jobs_per_hour = 4.0
  farm.submit(200)
  farm.play(start + 13m)
  expect not farm.round().stalled.is_empty()
  farm.play(start + 2h)
  expect 3.6 <= farm.round().jobs_per_hour[0] <= 4.4
}

// Returns a sizer with workers w0, w1 and so on, for a test that makes their reports itself.
fn sizer_guessing(jobs_per_hour: F64, workers: Int = 1) -> Sizer {
  var sizer = Sizer.new(one_size_policy(jobs_per_hour))
  for n in 0..workers { sizer.adopt(midnight, "w{n}", "only", midnight - 1h) }
  sizer
}

fn is_within_5_percent(speed: F64, expected: F64) -> Bool {
  (speed - expected).abs() <= expected * 0.05
}

// For the two hours from midnight, jobs are waiting, and the worker finishes 1,800 an hour.
fn report_busy_hours(edit sizer: Sizer) {
  for round in 0..=240 {
    tell_queue(edit sizer, midnight + round * 30s, 100, 15 * round)
    tell(edit sizer, midnight + round * 30s, "w0", :busy, 15 * round)
  }
}

// For eight hours, jobs come and go in the first half of each minute. Then 5,000 are waiting.
fn report_night(edit sizer: Sizer, from: Moment, jobs_per_minute: Int, finished_before: Int = 0) {
  for round in 0..=960 {
    finished = finished_before + jobs_per_minute * round.ceil_div(2)
    tell_queue(edit sizer, from + round * 30s, if round == 960 { 5000 } else { 0 }, finished)
    tell(edit sizer, from + round * 30s, "w0", :idle, finished)
  }
}

fn morning_batch(at: Moment) -> Int {
  if at == start { 5000 } else { 0 }
}

test "jobs that no report catches count as arrivals, and don't change the morning's order" {
  jobs_per_minute = each(0, 1, 5)
  var sizer = sizer_guessing(1800.0)
  report_night(edit sizer, midnight, jobs_per_minute)

  plan = sizer.decide(start)
  expect plan.jobs_per_hour == [1800.0]
  expect plan.arrivals_per_hour == F64(60 * jobs_per_minute)
  expect plan.launch.size == 23
  expect sizer.decide(start).launch.is_empty()
}

test "after a night of scheduled jobs, no job of the morning is late" {
  var farm = Farm.of_one_size(midnight, 2)
  farm.play(start + 2h, at => morning_batch(at) + if at.seconds() % 60 == 5 { 5 } else { 0 })
  expect farm.longest_wait <= 10m
}

test "a worker that's kept busy corrects a guess either way" {
  var sizer = sizer_guessing(each(900.0, 3600.0))
  report_busy_hours(edit sizer)
  expect is_within_5_percent(sizer.decide(midnight + 2h).jobs_per_hour[0], 1800.0)
}

test "a measured speed outlasts a night of scheduled jobs" {
  var sizer = sizer_guessing(3600.0)
  report_busy_hours(edit sizer)
  report_night(edit sizer, midnight + 2h + 30s, 5, 3600)

  plan = sizer.decide(midnight + 10h + 30s)
  expect is_within_5_percent(plan.jobs_per_hour[0], 1800.0)
  expect 22 <= plan.launch.size <= 24
}

test "long jobs are measured while the queue is empty" {
  var sizer = sizer_guessing(each(3.0, 12.0), 10)
  for round in 0..=480 {
    tell_queue(edit sizer, start + round * 30s, 0, 10 * (round / 20))
    for n in 0..10 {
      tell(edit sizer, start + round * 30s, "w{n}", :busy, round / 20)
    }
  }

  expect is_within_5_percent(sizer.decide(start + 4h).jobs_per_hour[0], 6.0)
}

test "after a night of jobs at random, the morning is neither late nor far too large" {
  var rng = random.new(each(0..10)), farm = Farm.of_one_size(midnight, 2)
  farm.play(start + 2h, at => morning_batch(at) + if rng.below(12) == 0 { 1 } else { 0 })
  expect farm.longest_wait <= 10m
  expect farm.most_machines <= 48
}

type JobSeconds = Int where 1 <= it <= 120
type Workers = Int where 1 <= it <= 3
type HalfMinutes = Int where 1 <= it <= 20
type Burst = Int where 1 <= it <= 30

// A period of whole half-minutes meets the reports at the same point each time, so luck never evens
// out.
data Schedule { period: HalfMinutes, offset: u16, jobs: Burst }
type Schedules = List<Schedule> where it.size <= 3

fn Schedule.jobs_at(self, at: Moment) -> Int {
  if (at.seconds() - @offset) % (@period * 30) == 0 { @jobs } else { 0 }
}

// Five rounds of reports are lost from each of the `outages` on.
test "whatever work came before, the machines that are ordered can really clear a backlog" (
  job_seconds: JobSeconds,
  workers: Workers,
  schedules: Schedules,
  outages: List<u8>,
) {
  var farm = Farm.of_one_size(start, job_seconds, workers)
  farm.report()
  for round in 0..240 {
    farm.work(at => schedules.sum(schedule => schedule.jobs_at(at)))
    if not outages.any(first => 0 <= round - first < 5) { farm.report() }
  }

  seconds_of_work = 12_000
  tell_queue(edit farm.sizer, farm.now, seconds_of_work / job_seconds, farm.finished())
  plan = farm.sizer.decide(farm.now)
  expect workers * 600 + plan.launch.size * (600 - 90) >= seconds_of_work

  // The headroom is the owner's margin, so it mustn't be what saved the plan.
  expect plan.jobs_per_hour[0] <= 1.05 * 3600.0 / F64(job_seconds)
}

test "a scheduled job that outlasts the reports that catch it doesn't look shorter" {
  var farm = Farm.of_one_size(start, 50)
  farm.play(start + 1h, at => if at.seconds() % 60 == 5 { 1 } else { 0 })
  expect farm.round().jobs_per_hour == [72.0]
}

test "jobs that were nearly done when the reports began don't look short" {
  var sizer = sizer_guessing(6.0, 100)
  for n in 0..100 {
    tell(edit sizer, start, "w{n}", :busy)
    tell(edit sizer, start + 30s, "w{n}", :busy, if n % 20 == 0 { 1 } else { 0 })
  }

  expect (sizer.decide(start + 30s).jobs_per_hour[0] - 6.0).abs() < 1e-9
}

test "a night of unseen jobs doesn't hold up the correction of a high guess" {
  speeds = [0, 5].map(jobs_per_minute => {
    var sizer = sizer_guessing(3600.0)
    report_night(edit sizer, midnight, jobs_per_minute)
    for round in 1..=20 {
      tell(edit sizer, start + round * 30s, "w0", :busy, 480 * jobs_per_minute + 15 * round)
    }

    sizer.decide(start + 10m).jobs_per_hour[0]
  })

  expect speeds[0] < 2500.0 and speeds[1] == speeds[0]
}

test "short jobs that keep a worker busy are measured while the queue is empty" {
  var farm = Farm.of_one_size(start, 2, guess: each(900.0, 3600.0))
  while farm.now < start + 2h {
    farm.work(at => at.seconds() % 2)
    farm.report()
    expect farm.waiting.is_empty()
  }

  expect is_within_5_percent(farm.round().jobs_per_hour[0], 1800.0)
}

test "long jobs with idle time between them correct a guess either way" {
  var farm = Farm.of_one_size(start, 600, guess: each(3.0, 12.0))
  farm.play(start + 24h, at => if at.seconds() % 1200 == 5 { 1 } else { 0 })
  expect is_within_5_percent(farm.round().jobs_per_hour[0], 6.0)
}

test "a week of light traffic at random doesn't halve the speed" {
  var rng = random.new(1), farm = Farm.of_one_size(start, 2)
  seconds_per_job = each(4, 12, 120)
  farm.report()
  while farm.now < start + 7 * 24h {
    farm.work(_ => if rng.below(seconds_per_job) == 0 { 1 } else { 0 })
    farm.report()
  }

  expect 900.0 < farm.round().jobs_per_hour[0] <= 1800.0
}

test "a short job that's always caught orders too many machines, until workers are kept busy" {
  var farm = Farm.of_one_size(midnight, 2)
  farm.play(start, at => morning_batch(at) + if at.seconds() % 60 == 29 { 1 } else { 0 })
  expect farm.round().jobs_per_hour[0].round() == 120.0
  expect farm.machines.size == 1 + 99

  farm.play(start + 30m)
  expect farm.longest_wait <= 10m
  expect farm.round().jobs_per_hour[0] > 900.0
}

test "after a batch of quick jobs, an ordinary one soon has the right speed and more machines" {
  var farm = Farm.new(readme_policy(), start - 2h)
  farm.submit(500, each(1, 10))
  farm.play(start)
  farm.submit(300)
  farm.play(start + 15m)
  expect 108.0 <= farm.round().jobs_per_hour[0] <= 132.0
  farm.play(start + 2h)
  expect farm.longest_wait <= 35m
  expect 108.0 <= farm.round().jobs_per_hour[0] <= 132.0
}

type Crew = Int where 1 <= it <= 4
type Rounds = Int where 1 <= it <= 70
type Gap = Int where 5 <= it <= 120
type Period = Int where 1 <= it <= 900
type Pace = Int where 1 <= it <= 20

data Spell { rounds: Rounds, is_busy: Bool, jobs_per_round: u16 }
type Spells = List<Spell> where it.size <= 4

// The workers report every `gap` seconds, one after another, and the measuring period is in
// seconds.
test "whatever came before, two periods at a steady pace bring the speed down to it" (
  spells: Spells,
  at_first: u16,
  workers: Crew,
  gap: Gap,
  period: Period,
  jobs_per_round: Pace,
) {
  var sizer = Sizer.new(Policy { ..readme_policy(), measure_over: period * 1s })
  var now = start, finished = 0
  for n in 0..workers { sizer.adopt(now, "w{n}", "small", now) }
  for spell in spells + [Spell { rounds: 1, is_busy: true, jobs_per_round: at_first }] {
    for _ in 0..spell.rounds {
      now += gap * 1s
      finished += spell.jobs_per_round
      for n in 0..workers {
        tell(edit sizer, now + n * 1s, "w{n}", if spell.is_busy { :busy } else { :idle }, finished)
      }
    }
  }

  steady_from = now
  pace = 3600.0 * F64(jobs_per_round) / F64(gap)
  while now - steady_from < 3 * period * 1s + 2m {
    now += gap * 1s
    finished += jobs_per_round
    for n in 0..workers { tell(edit sizer, now + n * 1s, "w{n}", :busy, finished) }
    if now - steady_from >= 2 * period * 1s {
      expect sizer.decide(now + workers * 1s).jobs_per_hour[0] <= 1.1 * pace
    }
  }
}

test "jobs needn't end between every two reports, so long as one does within `stale_after`" {
  var farm = Farm.new(readme_policy(), start - 2h)
  farm.submit(500, 1)
  farm.play(start)
  percent_of_usual = each(70, 130, 250, 390)
  farm.submit(300, percent_of_usual)
  farm.play(start + 15m)
  expect farm.round().jobs_per_hour[0] <= 1.1 * 12_000.0 / F64(percent_of_usual)
}

test "one long job among quick ones isn't a steady pace" {
  var farm = Farm.new(Policy { ..readme_policy(1), max_workers: 1 }, start)
  farm.adopt("a", "large")
  farm.submit(600)
  farm.submit(1, 9000)
  farm.submit(600)
  farm.play(start + 70m)
  expect farm.round().jobs_per_hour[1] > 400.0
}

test "a steady pace counts from the report before a long job's end" {
  var sizer = Sizer.new(readme_policy())
  sizer.adopt(start, "a", "small", start)
  for tick in 0..=20 { tell(edit sizer, start + tick * 30s, "a", :busy, 100 * tick) }
  for tick in 21..=50 {
    tell(edit sizer, start + tick * 30s, "a", :busy, 2000 + max(tick - 30, 0))
  }

  expect sizer.decide(start + 25m).jobs_per_hour[0] <= 132.0
}

test "a steady pace counts though one worker's reports come later than another's" {
  lag = each(0s, 45s, 2m)
  var sizer = Sizer.new(readme_policy())
  for id in ["prompt", "late"] { sizer.adopt(start, id, "small", start) }
  for tick in 0..=40 {
    now = start + tick * 30s
    finished = 100 * min(tick, 20) + max(tick - 20, 0)
    tell(edit sizer, now, "prompt", :busy, finished)
    sizer.report_worker(now, "late", WorkerReport { at: now - lag, state: :busy, finished })
  }

  expect sizer.decide(start + 20m).jobs_per_hour[0] <= 132.0
}

test "a steady pace counts after the clock is set back" {
  var sizer = Sizer.new(readme_policy())
  sizer.adopt(start, "a", "small", start)
  for tick in 0..=20 { tell(edit sizer, start + tick * 30s, "a", :busy, 100 * tick) }
  for tick in 0..=20 {
    tell(edit sizer, start - 1h + tick * 30s, "a", :busy, 2000 + tick)
  }

  expect sizer.decide(start - 50m).jobs_per_hour[0] <= 132.0
}

// Worker a is always busy. Each of its reports has 100 more finished up to 08:10, and then 1 more.
fn report_slowdown(edit sizer: Sizer, now: Moment) {
  tick = (now - start) / 30s
  tell(edit sizer, now, "a", :busy, 100 * min(tick, 20) + max(tick - 20, 0))
}

test "a worker that's idle and finishes nothing doesn't break a steady pace" {
  var sizer = Sizer.new(readme_policy())
  for id in ["a", "b"] { sizer.adopt(start, id, "small", start) }
  for tick in 0..=40 {
    now = start + tick * 30s
    report_slowdown(edit sizer, now)
    tell(edit sizer, now, "b", :idle)
    if now == start + 15m { expect rounded_speeds(edit sizer, now)[0] > 1000.0 }
  }

  expect rounded_speeds(edit sizer, start + 20m)[0] == 120.0
}

test "one that finishes a job without being kept busy starts the two periods again" {
  var sizer = Sizer.new(readme_policy())
  for id in ["a", "b"] { sizer.adopt(start, id, "small", start) }
  for tick in 0..=50 {
    now = start + tick * 30s
    report_slowdown(edit sizer, now)
    tell(edit sizer, now, "b", :idle, if now < start + 15m { 0 } else { 1 })
    if now == start + 24m + 30s { expect rounded_speeds(edit sizer, now)[0] > 1000.0 }
  }

  expect rounded_speeds(edit sizer, start + 25m)[0] == 120.0
}

test "a gap in a busy worker's reports starts the two periods again" {
  var sizer = Sizer.new(readme_policy())
  sizer.adopt(start, "a", "small", start)
  for tick in 0..=50 {
    now = start + tick * 30s
    if not (start + 12m < now < start + 15m) { report_slowdown(edit sizer, now) }
    if now == start + 24m + 30s { expect rounded_speeds(edit sizer, now)[0] > 1000.0 }
  }

  expect rounded_speeds(edit sizer, start + 25m)[0] == 120.0
}

test "a steady pace only replaces a speed that's over a twentieth above it" {
  (guess, expected) = each((126.0, 122.0), (150.0, 120.0))
  var sizer = Sizer.new(only_small(guess))
  sizer.adopt(start, "a", "small", start)
  for tick in 0..=20 { tell(edit sizer, start + tick * 30s, "a", :busy, tick + 1) }
  expect rounded_speeds(edit sizer, start + 10m) == [expected]
}
