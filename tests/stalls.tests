// Workers that stay at one job for too long, and then those that keep reporting but take no jobs.

import ../fleet { Sizer }
import ../sizing/policy { Policy }
import ../sizing/samples { only_small, readme_policy, sample_policy, start }
import ../sizing/worker { State }
import ./farm { Farm }
import ./helpers { Member, fleet_of, join, orders_of, sizer_for_slow_jobs, tell, tell_queue }

// Worker a reports one job from `start` until `until`.
fn hung_until(until: Moment) -> Sizer {
  var sizer = Sizer.new(readme_policy(1)), now = start
  sizer.adopt(start, "a", "small", start)
  while now <= until {
    tell_queue(edit sizer, now, 0)
    tell(edit sizer, now, "a", :busy)
    plan = sizer.decide(now)
    expect plan.stalled.join(" ") == if now > start + 10m { "a" } else { "" }
    expect plan.stop.is_empty() and plan.lost.is_empty()
    now += 30s
  }

  sizer
}

test "a stalled worker is named in every plan until its job ends" {
  var sizer = hung_until(start + 59m + 30s)
  tell(edit sizer, start + 1h, "a", each(State.all), 1)
  expect sizer.decide(start + 1h).stalled.is_empty()
}

test "a stalled worker that goes silent is named as stalled until it's named as lost" {
  var sizer = hung_until(start + 30m)
  quiet = sizer.decide(start + 40m)
  expect quiet.stalled == ["a"] and quiet.lost.is_empty()
  silent = sizer.decide(start + 40m + 30s)
  expect silent.stalled.is_empty() and silent.lost == ["a"]

  tell(edit sizer, start + 41m, "a", :busy)
  expect sizer.decide(start + 41m).stalled == ["a"]
  sizer.remove("a")
  expect sizer.decide(start + 41m).stalled.is_empty()
}

test "a worker stays stalled when another's slow job lowers their size's speed" {
  var sizer = Sizer.new(readme_policy(2))
  for id in ["slow", "hung"] { join(edit sizer, start, id, :idle) }
  for minute in 1..=60 {
    tell(edit sizer, start + minute * 1m, "slow", :busy)
    tell(edit sizer, start + minute * 1m, "hung", if minute < 45 { :idle } else { :busy })
  }

  expect sizer.decide(start + 60m).stalled == ["slow", "hung"]
  tell(edit sizer, start + 61m, "slow", :idle, 1)
  plan = sizer.decide(start + 61m)

  // Five jobs should now take over 25 minutes.
  expect plan.jobs_per_hour[0] < 12.0 and plan.stalled == ["hung"]
}

test "a hung worker that's draining doesn't keep an idle machine running" {
  var sizer = Sizer.new(readme_policy())
  sizer.adopt(start, "a", "small", start - 30m)
  sizer.adopt(start, "b", "small", start)
  for tick in 0..=24 * 120 {
    after = tick * 30s
    now = start + after
    tell_queue(edit sizer, now, 0)
    tell(edit sizer, now, "a", if after <= 24m { :busy } else { :draining })
    if after <= 54m + 30s {
      tell(edit sizer, now, "b", if after <= 54m { :idle } else { :drained })
    }

    plan = sizer.decide(now)
    expect plan.drain.join(" ") == if after == 24m { "a" } else if after == 54m { "b" } else { "" }
    expect plan.stop.join(" ") == if after == 54m + 30s { "b" } else { "" }
    expect plan.stalled.join(" ") == if after > 10m { "a" } else { "" }
    expect plan.launch.is_empty()
    for id in plan.stop { sizer.remove(id) }
  }
}

test "as many workers stay as have a job that hasn't stalled, however many have one that has" {
  (hung, working, state) = (each(0..=3), each(0..=3), each(State.busy, State.draining))
  var sizer = fleet_of(readme_policy(), List.filled_by(4, n => Member { id: "idle{n}" }))
  for n in 0..hung + working {
    sizer.adopt(start, "w{n}", "small", start - 55m)
    if n < hung { tell(edit sizer, start - 11m, "w{n}", :busy) }
    tell(edit sizer, start, "w{n}", state)
  }

  plan = sizer.decide(start)
  expect plan.requested == working and plan.stalled.size == hung and plan.stop.is_empty()
}

test "a backlog isn't left for ever to a busy worker that finishes nothing" {
  var sizer = Sizer.new(sample_policy())
  join(edit sizer, start, "a", :busy)
  for minute in 0..=20 {
    now = start + minute * 1m
    tell(edit sizer, now, "a", :busy)
    tell_queue(edit sizer, now, 25)
    expect orders_of(sizer.decide(now)) == if minute == 11 { "1 small" } else { "" }
  }
}

test "a slow job stalls its worker after five jobs' time, across silences, and until it ends" {
  var sizer = sizer_for_slow_jobs()
  join(edit sizer, start, "a", :busy)
  for (after, finished, jobs) in [(10h, 0, 0.25), (601m, 0, 0.0), (11h, 0, 0.0), (12h, 1, 0.25)] {
    tell(edit sizer, start + after, "a", :busy, finished)
    expect sizer.decide(start + after).capacity_jobs == jobs
  }
}

type ShortJobSeconds = Int where 1 <= it <= 60
type Workers = Int where 1 <= it <= 3

test "a backlog clears on time, however many of the workers hung before it came" (
  job_seconds: ShortJobSeconds,
  workers: Workers,
  hung: Workers,
  jobs: u8,
) {
  var farm = Farm.of_one_size(start, job_seconds, workers)
  _ = farm.round()
  for n in 0..min(hung, workers) { farm.hang(n) }
  farm.play(start + 30m, at => if at == start + 15m { jobs } else { 0 })
  expect farm.longest_wait <= 10m
}

type JobsPerHour = Int where 1 <= it <= 120
type Minutes = Int where 0 <= it <= 12
type Name = a | b | c
type Phase = working | draining | next_job | done
data Step { minutes: Minutes, name: Name, phase: Phase }

// What one worker's reports have shown. Its times are in minutes from `start`.
data Seen { at: Int = 0, job_since: Int? = none, finished: Int = 0, is_stalled: Bool = false }

test "every plan names just the workers that are stalled and not lost, and stops none of them" (
  jobs_per_hour: JobsPerHour,
  steps: List<Step>,
) {
  var sizer = Sizer.new(only_small(F64(jobs_per_hour)))
  var ledger = List.filled(3, Seen {}), minute = 0
  for name in Name.all { join(edit sizer, start, name.name, :idle) }

  for step in steps {
    minute += step.minutes
    edit sender = ledger[Int(step.name)]
    if step.phase is :next_job | :done { sender = Seen { finished: sender.finished + 1 } }
    if step.phase is not :done { sender.job_since = sender.job_since else minute }
    sender.at = minute
    state: State = match step.phase {
      :working | :next_job => :busy
      :draining => :draining
      :done => :idle
    }

    tell(edit sizer, start + minute * 1m, step.name.name, state, sender.finished)
    plan = sizer.decide(start + minute * 1m)

    var expected = List<Text>()
    for at, edit seen in ledger {
      lasted = seen.at - (seen.job_since else continue)
      if lasted > 10 and plan.jobs_per_hour[0] * (F64(lasted) / 60.0) > 5.0 {
        seen.is_stalled = true
      }

      if seen.is_stalled and minute - seen.at <= 10 { expected.push(Name.all[at].name) }
    }

    expect plan.stalled == expected and plan.stop.is_empty()
  }
}

// Large machine a was launched at 07:00. The farm gives it no jobs, and each test reports for it.
fn farm_with_a(jobs: Int) -> Farm {
  var farm = Farm.new(readme_policy(), start)
  farm.sizer.adopt(start, "a", "large", start - 1h)
  farm.submit(jobs)
  farm
}

test "an idle worker that takes no jobs is named, ordered around and retired" {
  var farm = farm_with_a(150)
  while farm.now < start + 1h {
    after = farm.now - start
    tell(edit farm.sizer, farm.now, "a", :idle)
    plan = farm.round()
    expect plan.stalled.join(" ") == if after > 10m { "a" } else { "" }
    expect orders_of(plan) == if after == 10m + 30s { "1 large, 1 small" } else { "" }
    expect plan.drain.has("a") == (after == 54m) and plan.stop.is_empty()
  }

  expect farm.waiting.is_empty() and farm.longest_wait <= 30m + 30s
  tell(edit farm.sizer, farm.now, "a", :drained)
  plan = farm.round()
  expect plan.stalled.is_empty() and plan.stop == ["a"]
}

test "so is one in a reboot loop" {
  var farm = farm_with_a(100)
  while farm.now < start + 1h {
    after = farm.now - start
    tell(edit farm.sizer, farm.now, "a", if after.seconds() % 300 == 0 { :idle } else { :booting })
    plan = farm.round()
    expect plan.stalled.join(" ") == if after > 10m { "a" } else { "" }
    expect plan.drain.has("a") == (after == 55m)
  }

  expect farm.waiting.is_empty() and farm.longest_wait <= 35m
}

data Round { depth: Int = 150, state: State = :idle, finished: Int = 0 }

// Returns the times after `start` of the plans that name a, which is the whole fleet.
fn times_named(rounds: fn(Duration) -> Round) -> List<Duration> {
  is_queue_first = each(false, true)
  var sizer = Sizer.new(Policy { ..readme_policy(1), max_workers: 1 }), times = List<Duration>()
  sizer.adopt(start, "a", "large", start - 1h)
  for tick in 0..=120 {
    after = tick * 30s
    round = rounds(after)
    if is_queue_first { tell_queue(edit sizer, start + after, round.depth) }
    tell(edit sizer, start + after, "a", round.state, round.finished)
    if not is_queue_first { tell_queue(edit sizer, start + after, round.depth) }
    if sizer.decide(start + after).stalled == ["a"] { times.push(after) }
  }

  times
}

test "an idle worker isn't stalled if nothing is waiting, or it finishes jobs between reports" {
  expect times_named(_ => Round { depth: 0 }).is_empty()
  expect times_named(after => Round { finished: after / 30s }).is_empty()
}

test "an empty queue starts the time again, and a job ends the stall" {
  times = times_named(after => Round {
    depth: if after == 5m { 0 } else { 150 },
    state: if after == 30m { :busy } else { :idle },
  })

  expect times.filter(after => after < 41m) == List.filled_by(28, tick => 16m + tick * 30s)
  expect times.has(41m)
}

test "a counter that restarts in a reboot isn't a finished job" {
  times = times_named(after => Round {
    state: if 5m <= after < 8m { :booting } else { :idle },
    finished: if after < 5m { 70 } else { 0 },
  })

  expect times.first() == 10m + 30s
}

test "the time doesn't begin while a worker is booting, though it was idle before the jobs came" {
  times = times_named(after => Round {
    depth: if after < 2m { 0 } else { 150 },
    state: if 1m <= after < 14m { :booting } else { :idle },
  })

  expect times.first() == 24m + 30s
}

test "of two idle workers, the stalled one is retired first" {
  var sizer = Sizer.new(readme_policy(1))
  sizer.adopt(start, "dear", "large", start)
  sizer.adopt(start, "stalled", "small", start)
  for minute in 0..=54 {
    now = start + minute * 1m
    tell_queue(edit sizer, now, if minute <= 11 { 1 } else { 0 })
    tell(edit sizer, now, "dear", :idle, min(minute, 11))
    tell(edit sizer, now, "stalled", :idle)
    plan = sizer.decide(now)
    expect plan.drain.first() == if minute == 54 { "stalled" } else { none }
  }
}

test "over the limit, a stalled worker that's rebooting is drained before an idle one" {
  var sizer = Sizer.new(Policy { ..readme_policy(), max_workers: 1 })
  for id in ["a", "b"] { sizer.adopt(start, id, "small", start) }
  for tick in 0..=21 {
    now = start + tick * 30s
    tell_queue(edit sizer, now, 150)
    tell(edit sizer, now, "a", :idle, tick + 1)
    tell(edit sizer, now, "b", if now < start + 5m { :idle } else { :booting })
  }

  plan = sizer.decide(start + 10m + 30s)
  expect plan.stalled == ["b"] and plan.drain == ["b"] and plan.launch.is_empty()
}

type Ticks = Int where 1 <= it <= 24
type Batch = Int where 1 <= it <= 1000

// It reports idle once in so many ticks, and booting in between.
data Broken { is_large: Bool, idle_every: Ticks }
type SomeBroken = List<Broken> where it.size <= 8

test "however many workers take no jobs, a backlog is late by no more than it takes to find them" (
  broken: SomeBroken,
  jobs: Batch,
) {
  var farm = Farm.new(readme_policy(), start)
  for n, worker in broken {
    farm.sizer.adopt(start, "w{n}", if worker.is_large { "large" } else { "small" }, start)
  }

  farm.submit(jobs)
  for tick in 0..100 {
    for n, worker in broken {
      state: State = if tick % worker.idle_every == 0 { :idle } else { :booting }
      tell(edit farm.sizer, farm.now, "w{n}", state)
    }

    _ = farm.round()
  }

  expect farm.longest_wait <= 10m + 30s + 20m
}

type Counter = same | one_more | back_to_0 | back_to_1

// One thing that happens to the reports. Each lasts for its minutes, and then they're back to an
// idle worker and a backlog for as many more.
type Upset =
  | empty_queue
  | silent_queue
  | silent_worker
  | queue_counter_restarts
  | state(State)
  | counter(Counter)

type Few = Int where 1 <= it <= 4
data Spell { upset: Upset, minutes: Few, then_usual: Minutes, is_queue_first: Bool }
type Spells = List<Spell> where it.size <= 12

// The times are in minutes from `start`.
data Heard { at: Int, state: State, has_finished_one: Bool }
data Counted { at: Int, depth: Int }
data Ledger { worker: List<Heard> = [], queue: List<Counted> = [], is_stalled: Bool = false }

// The rule as the owner worded it, tried from each idle report.
fn Ledger.shows_stall(self) -> Bool {
  until = min(@worker.last()?.at else return false, @queue.last()?.at else return false)
  for first, idle in @worker {
    if idle.state is not :idle or until - idle.at <= 10 { continue }
    from = @queue.find_last_where(count => count.at <= idle.at) else continue
    var is_shown = @queue[from..].all(count => count.depth > 0)
    for at in from + 1..@queue.size {
      if @queue[at].at - @queue[at - 1].at > 2 { is_shown = false }
    }

    for at in first + 1..@worker.size {
      if @worker[at].at - @worker[at - 1].at > 2 or @worker[at].ends_stall() { is_shown = false }
    }

    if is_shown { return true }
  }

  false
}

fn Heard.ends_stall(self) -> Bool { @has_finished_one or @state is :busy | :draining | :drained }

test "a worker with no job is named just from when reports show it taking no jobs" (
  spells: Spells,
) {
  var sizer = Sizer.new(Policy { ..readme_policy(1), max_workers: 1 }), ledger = Ledger {}
  var minute = 0, finished = 5, queue_finished = 1000
  sizer.adopt(start, "a", "large", start)
  for spell in spells {
    for step in 0..spell.minutes + spell.then_usual {
      minute += 1
      now = start + minute * 1m
      upset = if step < spell.minutes { spell.upset } else { Upset.counter(:same) }
      depth = if upset is :empty_queue { 0 } else { 150 }
      if upset is :queue_counter_restarts { queue_finished -= 1 }
      if upset is not :silent_queue {
        ledger.queue.push(Counted { at: minute, depth })
        if spell.is_queue_first { tell_queue(edit sizer, now, depth, queue_finished) }
      }

      if upset is not :silent_worker {
        before = finished
        finished = match upset {
          :counter(:one_more) => finished + 1
          :counter(:back_to_0) => 0
          :counter(:back_to_1) => 1
          else => finished
        }

        state = if upset is :state(other) { other } else { State.idle }
        heard = Heard { at: minute, state, has_finished_one: finished != before and finished > 0 }
        ledger.worker.push(heard)
        if heard.ends_stall() { ledger.is_stalled = false }
        tell(edit sizer, now, "a", state, finished)
      }

      if upset is not :silent_queue and not spell.is_queue_first {
        tell_queue(edit sizer, now, depth, queue_finished)
      }

      if ledger.shows_stall() { ledger.is_stalled = true }
      plan = sizer.decide(now)
      if ledger.worker.last()?.state is some(:busy | :draining) { continue }
      expect plan.stalled.has("a") == (ledger.is_stalled and not plan.lost.has("a"))
    }
  }
}
