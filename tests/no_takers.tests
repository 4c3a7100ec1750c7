// Workers that keep reporting, but take no jobs.

import ../fleet { Sizer }
import ../sizing/policy { Policy }
import ../sizing/samples { readme_policy, start }
import ../sizing/worker { State }
import ./farm { Farm }
import ./helpers { orders_of, tell, tell_queue }

// Large machine a was launched at 07:00. The farm gives it no jobs, and each test reports for it.
fn farm_with_a(jobs: Int) -> Farm {
  var farm = Farm.new(readme_policy(), start)
  farm.sizer.adopt(start, "a", "large", start - 1h)
  farm.submit(jobs)
  farm
}

test "an idle worker that takes no jobs is named, ordered around and retired" {
  var farm = farm_with_a(150)
  while farm.now < start + 1h {
    after = farm.now - start
    tell(edit farm.sizer, farm.now, "a", :idle)
    plan = farm.round()
    expect plan.stalled.join(" ") == if after > 10m { "a" } else { "" }
    expect orders_of(plan) == if after == 10m + 30s { "1 large, 1 small" } else { "" }
    expect plan.drain.has("a") == (after == 54m) and plan.stop.is_empty()
  }

  expect farm.waiting.is_empty() and farm.longest_wait <= 30m + 30s
  tell(edit farm.sizer, farm.now, "a", :drained)
  plan = farm.round()
  expect plan.stalled.is_empty() and plan.stop == ["a"]
}

test "so is one in a reboot loop" {
  var farm = farm_with_a(100)
  while farm.now < start + 1h {
    after = farm.now - start
    tell(edit farm.sizer, farm.now, "a", if after.seconds() % 300 == 0 { :idle } else { :booting })
    plan = farm.round()
    expect plan.stalled.join(" ") == if after > 10m { "a" } else { "" }
    expect plan.drain.has("a") == (after == 55m)
  }

  expect farm.waiting.is_empty() and farm.longest_wait <= 35m
}

data Round { depth: Int = 150, state: State = :idle, finished: Int = 0 }

// Returns the times after `start` of the plans that name a, which is the whole fleet.
fn times_named(rounds: fn(Duration) -> Round) -> List<Duration> {
  is_queue_first = each(false, true)
  var sizer = Sizer.new(Policy { ..readme_policy(1), max_workers: 1 }), times = List<Duration>()
  sizer.adopt(start, "a", "large", start - 1h)
  for tick in 0..=120 {
    after = tick * 30s
    round = rounds(after)
    if is_queue_first { tell_queue(edit sizer, start + after, round.depth) }
    tell(edit sizer, start + after, "a", round.state, round.finished)
    if not is_queue_first { tell_queue(edit sizer, start + after, round.depth) }
    if sizer.decide(start + after).stalled == ["a"] { times.push(after) }
  }

  times
}

test "an idle worker isn't stalled if nothing is waiting, or it finishes jobs between reports" {
  expect times_named(_ => Round { depth: 0 }).is_empty()
  expect times_named(after => Round { finished: after / 30s }).is_empty()
}

test "an empty queue starts the time again, and a job ends the stall" {
  times = times_named(after => Round {
    depth: if after == 5m { 0 } else { 150 },
    state: if after == 30m { :busy } else { :idle },
  })

  expect times.filter(after => after < 41m) == List.filled_by(28, tick => 16m + tick * 30s)
  expect times.has(41m)
}

test "a counter that restarts in a reboot isn't a finished job" {
  times = times_named(after => Round {
    state: if 5m <= after < 8m { :booting } else { :idle },
    finished: if after < 5m { 70 } else { 0 },
  })

  expect times.first() == 10m + 30s
}

test "the time doesn't begin while a worker is booting, though it was idle before the jobs came" {
  times = times_named(after => Round {
    depth: if after < 2m { 0 } else { 150 },
    state: if 1m <= after < 14m { :booting } else { :idle },
  })

  expect times.first() == 24m + 30s
}
