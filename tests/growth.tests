// What a plan orders for the minimum and for a backlog.

import ../fleet { Sizer }
import ../sizing/policy { MachineSize, Policy }
import ../sizing/samples { sample_policy, small, start }
import ../sizing/worker { State }
import ./helpers {
  join, plan_for_backlog, sizer_for_slow_jobs, sizer_with_backlog, sizes_of, tell, tell_queue,
}

// In time, a new small machine does 28 jobs for a price of 10, and a large one 250 for 60.
test "a backlog gets a mix of sizes that clears it in time" {
  expect sizes_of(plan_for_backlog(sample_policy(), 0)) == ""
  expect sizes_of(plan_for_backlog(sample_policy(), 1)) == "small"
  expect sizes_of(plan_for_backlog(sample_policy(), 28)) == "small"
  expect sizes_of(plan_for_backlog(sample_policy(), 29)) == "small small"
  expect sizes_of(plan_for_backlog(sample_policy(), 250)) == "large"
  expect sizes_of(plan_for_backlog(sample_policy(), 520)) == "large large small"

  plan = plan_for_backlog(sample_policy(), 520)
  expect plan.needed_jobs == 520.0 and plan.capacity_jobs == 528.0 and plan.requested == 3
}

test "the backlog is given headroom" {
  plan = plan_for_backlog(Policy { ..sample_policy(), headroom_percent: 10 }, 250)
  expect plan.needed_jobs == 275.0 and sizes_of(plan) == "large small"
}

test "the limits bound the order, and steer its sizes" {
  expect sizes_of(plan_for_backlog(sample_policy(0, 1), 29)) == "large"
  expect sizes_of(plan_for_backlog(sample_policy(0, 3), Int.max_value())) == "large large large"
  expect sizes_of(plan_for_backlog(sample_policy(0, 0), 1000)) == ""
  expect sizes_of(plan_for_backlog(sample_policy(3, 3), 50)) == "small small small"
  expect sizes_of(plan_for_backlog(sample_policy(3, 3), 300)) == "small small large"
}

test "the minimum isn't filled with a dearer size because that's billed by the second" {
  metered = MachineSize { ..small(), name: "metered", price_per_hour: 19, billing_period: 1s }
  var sizer = Sizer.new(Policy { ..sample_policy(2, 2), sizes: [small(), metered] })
  expect sizes_of(sizer.decide(start)) == "small small"
}

type Positive = Int where 1 <= it <= 5000
data Terms { jobs_per_hour: Positive, price_per_hour: u8, billing_seconds: Positive }
type Catalog = List<Terms> where 1 <= it.size <= 5

test "with no backlog, the minimum costs the least that it can for each hour" (catalog: Catalog) {
  machines = List.filled_by(catalog.size, at => MachineSize {
    ..small(),
    name: "{at}",
    jobs_per_hour: F64(catalog[at].jobs_per_hour),
    price_per_hour: catalog[at].price_per_hour,
    billing_period: catalog[at].billing_seconds * 1s,
  })

  var sizer = Sizer.new(Policy { ..sample_policy(1), sizes: machines })
  name = sizes_of(sizer.decide(start))
  chosen = machines.first_where(machine => machine.name == name) else panic("{name} isn't a size")
  expect machines.all(other => chosen.price_per_hour <= other.price_per_hour)
}

test "a shortage is ordered once, all through the boot and well past it" {
  var sizer = Sizer.new(sample_policy())
  for minute in 0..=15 {
    now = start + minute * 1m
    tell_queue(edit sizer, now, 500)
    expect sizes_of(sizer.decide(now)) == if minute == 0 { "large large" } else { "" }
  }

  // They never came up, so they're replaced.
  tell_queue(edit sizer, start + 16m, 500)
  plan = sizer.decide(start + 16m)
  expect plan.lost.size == 2 and sizes_of(plan) == "large large"
}

test "a backlog that grows during the boot orders only the difference" {
  var sizer = sizer_with_backlog(sample_policy(), 250)
  expect sizes_of(sizer.decide(start)) == "large"
  tell_queue(edit sizer, start + 1m, 280)
  expect sizes_of(sizer.decide(start + 1m)) == "small"
}

test "a stale backlog orders nothing" {
  var sizer = sizer_with_backlog(sample_policy(), 500)
  expect sizer.decide(start + 3m).launch.is_empty()
}

test "a quiet worker isn't replaced until it's lost, and a draining one is at once" {
  (state, after, expected) =
    each((State.busy, 10m, ""), (State.busy, 11m, "small"), (State.draining, 0s, "small"))
  var sizer = Sizer.new(sample_policy())
  join(edit sizer, start, "a", state)
  tell_queue(edit sizer, start + after, 20)
  expect sizes_of(sizer.decide(start + after)) == expected
}

test "a draining machine uses up room until it's removed" {
  var sizer = Sizer.new(sample_policy(0, 1))
  join(edit sizer, start, "a", :draining)
  tell_queue(edit sizer, start, 20)
  expect sizer.decide(start).launch.is_empty()
  sizer.remove("a")
  expect sizer.decide(start).launch.size == 1
}

test "slow jobs get one machine each, even if the queue's report predates their start" {
  var sizer = sizer_for_slow_jobs()
  tell_queue(edit sizer, start, 2)
  orders = sizer.decide(start).launch
  expect orders.size == 2
  for order in orders { tell(edit sizer, start + 1m, order.id, :busy) }
  expect sizer.decide(start + 1m).launch.is_empty()
}

test "a machine that comes up late isn't ordered again for the job that it has just taken" {
  var sizer = sizer_for_slow_jobs()
  tell_queue(edit sizer, start, 1)
  id = sizer.decide(start).launch[0].id
  tell_queue(edit sizer, start + 3m, 1)
  expect sizer.decide(start + 3m).launch.is_empty()
  tell(edit sizer, start + 4m, id, :busy)
  expect sizer.decide(start + 4m).launch.is_empty()
}

test "a machine that comes up idle isn't ordered again for the job that it then takes" {
  var sizer = sizer_for_slow_jobs()
  tell_queue(edit sizer, start, 1)
  id = sizer.decide(start).launch[0].id
  tell(edit sizer, start + 1m, id, :idle)
  tell_queue(edit sizer, start + 1m, 1)
  tell(edit sizer, start + 70s, id, :busy)
  expect sizer.decide(start + 70s).launch.is_empty()
}

test "a busy worker has taken one of the counted jobs only if it has finished its last" {
  var sizer = sizer_for_slow_jobs()
  join(edit sizer, start, "a", :busy)
  tell_queue(edit sizer, start + 10s, 1)
  finished = each(0, 1)
  tell(edit sizer, start + 20s, "a", :busy, finished)
  expect sizer.decide(start + 20s).launch.size == 1 - finished
}

test "a machine that comes up early and takes a job isn't counted on for the next one" {
  var sizer = sizer_for_slow_jobs()
  tell_queue(edit sizer, start, 1)
  id = sizer.decide(start).launch[0].id
  tell(edit sizer, start + 20s, id, :busy)
  now = start + each(20s, 30s)
  tell_queue(edit sizer, now, 1)
  expect sizer.decide(now).launch.size == 1
}

test "after the clock is set back, a busy worker isn't counted on for a waiting job" {
  var sizer = sizer_for_slow_jobs()
  join(edit sizer, start + 24h, "a", :busy)
  tell(edit sizer, start, "a", :busy)
  tell_queue(edit sizer, start, 1)
  expect sizer.decide(start).launch.size == 1
}

test "machines that are booting as the clock is set back aren't ordered again" {
  var sizer = sizer_with_backlog(sample_policy(), 500)
  expect sizes_of(sizer.decide(start)) == "large large"

  set_to = start - each(1m, 3m, 24h)
  for minute in 0..=15 {
    tell_queue(edit sizer, set_to + minute * 1m, 500)
    expect sizer.decide(set_to + minute * 1m).launch.is_empty()
  }
}

test "a waiting job is only left to a worker that's in service, and idle or booting" {
  (state, after) = (each(State.all), each(5m, 20m))
  var sizer = sizer_for_slow_jobs()
  join(edit sizer, start, "a", state)
  tell_queue(edit sizer, start + after, 1)
  is_lost = after == 20m
  will_take_it = state is :idle | :booting and not is_lost
  expect sizer.decide(start + after).launch.size == if will_take_it { 0 } else { 1 }
}

test "a machine's capacity leaves out just what's left of its boot" {
  (state, after, jobs) = each(
    (State.booting, -1h, 28.0),
    (State.booting, 0s, 28.0),
    (State.booting, 1m, 29.0),
    (State.booting, 5m, 30.0),
    (State.idle, 1m, 30.0),
  )

  var sizer = Sizer.new(sample_policy())
  join(edit sizer, start, "a", :booting)
  tell(edit sizer, start + after, "a", state)
  expect sizer.decide(start + after).capacity_jobs == jobs
}

test "sizes are chosen by their measured speed, and not by the guess" {
  var sizer = Sizer.new(sample_policy(0, each(2, 100)))
  sizer.adopt(start, "a", "large", start)

  // The large size turns out to do half of what the small one does.
  for jobs in 0..=180 { tell(edit sizer, start + jobs * 2m, "a", :busy, jobs) }
  sizer.remove("a")

  tell_queue(edit sizer, start + 6h, 56)
  plan = sizer.decide(start + 6h)
  expect sizes_of(plan) == "small small" and plan.capacity_jobs == 56.0
}

test "the fastest size is only preferred once half of the limit is in use, draining or not" {
  (draining, expected) = each((2, "small"), (3, "large"))
  var sizer = Sizer.new(sample_policy(0, 5))
  for n in 0..draining { join(edit sizer, start, "w{n}", :draining) }
  tell_queue(edit sizer, start, 1)
  expect sizes_of(sizer.decide(start)) == expected
}

test "small machines don't fill the whole limit" {
  var sizer = Sizer.new(sample_policy(0, 4))
  for id in ["a", "b"] { join(edit sizer, start, id, :busy) }
  tell_queue(edit sizer, start, 61)
  expect sizes_of(sizer.decide(start)) == "large"
}
