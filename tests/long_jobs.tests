// Jobs that take much of `clear_within`, or longer.

import ../fleet { Sizer }
import ../sizing/policy { MachineSize, Policy }
import ../sizing/samples { only_small, readme_policy, small, start }
import ../sizing/worker { State }
import ./farm { Farm, round_time }
import ./helpers { Member, fleet_of, join, tell, tell_queue }

// A render takes two hours, and should start within 20 minutes.
fn render_policy(max_workers: Int = 200, job_minutes: Int = 120) -> Policy {
  size = MachineSize { ..small(), jobs_per_hour: 60.0 / F64(job_minutes), billing_period: 1m }
  Policy { ..readme_policy(), sizes: [size], max_workers, measure_over: 4h }
}

fn render_farm(job_minutes: Int = 120) -> Farm {
  Farm.new(render_policy(job_minutes: job_minutes), start)
}

// Forty workers begin their renders at `start`, and two more jobs first show at `shown_at`.
fn two_jobs_behind_forty(shown_at: Moment, max_workers: Int = 200) -> Sizer {
  var sizer = Sizer.new(render_policy(max_workers)), now = start - 30s
  for n in 0..40 { join(edit sizer, now, "w{n}", :idle) }
  while now < shown_at {
    expect sizer.decide(now).requested == 40
    now += 30s
    tell_queue(edit sizer, now, if now == shown_at { 2 } else { 0 })
    for n in 0..40 { tell(edit sizer, now, "w{n}", :busy) }
  }

  sizer
}

test "jobs that wait behind long ones get a machine each, once, as far as there's room" {
  (max_workers, expected) = each((200, 2), (41, 1))
  var sizer = two_jobs_behind_forty(start + 15m, max_workers)
  expect sizer.decide(start + 15m).launch.size == expected
  expect sizer.decide(start + 15m + each(0s, 30s)).launch.is_empty()
}

test "busy workers are counted on from the moment that their jobs are due within `clear_within`" {
  (after, expected) = each((99m + 30s, 2), (100m, 0), (3h, 0))
  var sizer = two_jobs_behind_forty(start + after)
  expect sizer.decide(start + after).launch.size == expected
}

test "a second batch of long jobs doesn't wait for the first" {
  var farm = render_farm()
  farm.submit(100)
  farm.play(start + 10m)
  farm.submit(10)
  farm.play(start + 3h)
  expect farm.longest_wait <= 20m
  expect farm.finished() == 110 and farm.most_machines == 110
}

test "steady long jobs start on time, and keep no crowd of idle machines" {
  var farm = render_farm()
  farm.play(start + 24h, at => if at.seconds() % 180 == 1 { 1 } else { 0 })
  farm.play(start + 48h, at => if at.seconds() % 720 == 1 { 1 } else { 0 })
  expect farm.longest_wait <= 20m
  expect farm.paid_minutes * 10 <= 17_500 * 60
  expect farm.machines.size <= 15
}

test "the only idle worker isn't retired while a job waits behind a crowd of long ones" {
  busy = List.filled_by(180, n => Member { id: "w{n}", state: :busy })
  policy = Policy { ..render_policy(), measure_over: 5m }
  var sizer = fleet_of(policy, busy + [Member { id: "idle" }])
  depth = each(0, 1)
  tell_queue(edit sizer, start, depth)
  expect sizer.decide(start).drain.size == 1 - depth
}

test "a worker that takes one of the counted jobs doesn't cause an order for the others" {
  var sizer = two_jobs_behind_forty(start + 100m)
  for n in 14..40 { sizer.remove("w{n}") }
  join(edit sizer, start + 100m, "idle", :idle)
  expect sizer.decide(start + 100m).launch.is_empty()
  tell(edit sizer, start + 100m + 10s, "idle", :busy)
  expect sizer.decide(start + 100m + 10s).launch.is_empty()
}

test "jobs of just `clear_within` tie up nobody, even if the plan's time is before the reports'" {
  job_minutes = each(3..=120)
  policy = Policy { ..render_policy(job_minutes: job_minutes), clear_within: job_minutes * 1m }
  var sizer = fleet_of(policy, List.filled_by(3, n => Member { id: "w{n}", state: :busy }))
  tell_queue(edit sizer, start, 2)
  expect sizer.decide(start - each(0s, 1m)).launch.is_empty()
}

test "the plan's estimates are of the whole fleet and the queue, whoever is tied up" {
  var sizer = two_jobs_behind_forty(start + 15m, 40)
  plan = sizer.decide(start + 15m)
  expect plan.needed_jobs == 2.4 and plan.capacity_jobs == 6.68
}

test "workers that have just begun 15-minute jobs are counted on for one more each" {
  (jobs, expected) = each((11, 3), (5, 0))
  var farm = Farm.new(Policy { ..only_small(4.0), measure_over: 1h }, start)
  farm.submit(10)
  farm.play(start + 3m)
  expect farm.machines.size == 10 and farm.waiting.is_empty()

  farm.submit(jobs)
  expect farm.round().launch.size == expected
  farm.play(start + 2h)
  expect farm.longest_wait <= 20m and farm.ordered.get("small") == 10 + expected
}

test "steady jobs that are a little shorter than `clear_within` keep no crowd of idle machines" {
  (job_minutes, seconds_apart) = (each(7, 11, 15, 19), each(20, 90))
  var farm = render_farm(job_minutes)
  farm.play(start + 12h, at => if at.seconds() % seconds_apart == 1 { 1 } else { 0 })
  expect farm.longest_wait <= 20m + round_time
  expect farm.paid_minutes * 100 <= farm.finished() * job_minutes * 115
}

test "workers that are tied up are no help in clearing what's waiting within a minute" {
  var sizer = Sizer.new(Policy { ..only_small(0.5), max_workers: 400 })
  for tick in -20..=0 {
    tell_queue(edit sizer, start + tick * 30s, if tick == 0 { 1 } else { 0 })
  }

  for (state, count) in [(State.busy, 180), (State.idle, 130)] {
    for n in 0..count {
      sizer.adopt(start, "{state.name}{n}", "small", start - 55m)
      tell(edit sizer, start, "{state.name}{n}", state)
    }
  }

  plan = sizer.decide(start)
  expect plan.launch.is_empty()
  expect plan.drain.size == 10 and plan.drain.all(id => id.starts_with("idle"))
}

test "busy workers count in full for the jobs that are expected" {
  var sizer = Sizer.new(only_small(4.0))
  for tick in 0..=20 {
    tell_queue(edit sizer, start - 10m + tick * 30s, 2, tick / 5)
  }

  for n in 0..10 {
    sizer.adopt(start, "w{n}", "small", start - 10m)
    tell(edit sizer, start, "w{n}", :busy)
  }

  plan = sizer.decide(start)
  expect plan.launch.is_empty() and plan.arrivals_per_hour == 24.0
  expect plan.needed_jobs == 10.4 and plan.capacity_jobs == 13.33
}

type JobMinutes = Int where 1 <= it <= 120
type BatchSize = Int where 1 <= it <= 30
type Second = Int where 1 <= it <= 2 * 3600
data Batch { second: Second, jobs: BatchSize }
type Batches = List<Batch> where it.size <= 5

fn Batch.jobs_at(self, at: Moment) -> Int {
  if at == start + @second * 1s { @jobs } else { 0 }
}

test "jobs of any length start on time and get no more than a machine each, however they come" (
  job_minutes: JobMinutes,
  batches: Batches,
) {
  var farm = render_farm(job_minutes)
  farm.play(start + 150m, at => batches.sum(batch => batch.jobs_at(at)))
  expect farm.longest_wait <= 20m + round_time
  expect farm.most_machines <= batches.sum(batch => Int(batch.jobs))
}

type Length = Int where 1 <= it <= 30
type Ages = List<Length> where it.size <= 12

// The jobs that a worker starts in the next 20 minutes, if it's first free at this minute.
fn starts_in_time(free_at: Int, job_minutes: Int) -> Int {
  var starts = 0
  for _ in free_at..=20 by job_minutes { starts += 1 }
  starts
}

test "the workers that a plan leaves are due to start every waiting job in time" (
  job_minutes: Length,
  ages: Ages,
) {
  policy = Policy { ..render_policy(1000, job_minutes), headroom_percent: 0 }
  var sizer = Sizer.new(policy), from_the_busy = 0
  for n, age in ages {
    // A job that's overdue is due now, until it's stalled.
    minutes = age - 1
    join(edit sizer, start - minutes * 1m, "w{n}", :busy)
    tell(edit sizer, start, "w{n}", :busy)
    if minutes <= max(10, 5 * job_minutes) {
      from_the_busy += starts_in_time(max(job_minutes - minutes, 0), job_minutes)
    }
  }

  for depth in 0..=from_the_busy + 3 {
    var tried = copy sizer
    tell_queue(edit tried, start, depth)
    ordered = tried.decide(start).launch.size
    expect from_the_busy + ordered * starts_in_time(2, job_minutes) >= depth
  }
}
