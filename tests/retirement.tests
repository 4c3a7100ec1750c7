// Which workers a plan drains, and which it exchanges for a cheaper size.

import ../fleet { Sizer }
import ../sizing/plan { Plan }
import ../sizing/policy { MachineSize, Policy }
import ../sizing/samples { large, sample_policy, small, start }
import ../sizing/worker { State }
import ./helpers { Member, fleet_of, join, steady_queue, tell, tell_queue }

fn plan_for_fleet(policy: Policy, members: [Member], jobs_per_minute: Int = 0) -> Plan {
  var sizer = fleet_of(policy, members, jobs_per_minute)
  sizer.decide(start)
}

const three_idle = [Member { id: "a" }, Member { id: "b" }, Member { id: "c" }]

test "an idle worker is kept until its paid time is nearly over, but not so late that it overruns" {
  minute = each(0..120)
  plan = plan_for_fleet(sample_policy(), [Member { id: "a", age: minute * 1m }])
  expect plan.drain.has("a") == (54 <= minute % 60 <= 59)
}

test "a worker is drained, reminded, and stopped only once it has finished" {
  var sizer = fleet_of(sample_policy(), [Member { id: "a" }])
  first = sizer.decide(start)
  expect first.drain == ["a"] and first.drain_again.is_empty() and first.stop.is_empty()
  expect first.requested == 0 and first.hold is none

  // It took a job just before the request reached it.
  tell(edit sizer, start + 10s, "a", :busy)
  second = sizer.decide(start + 10s)
  expect second.drain.is_empty() and second.drain_again == ["a"] and second.stop.is_empty()

  tell(edit sizer, start + 20s, "a", :draining)
  third = sizer.decide(start + 20s)
  expect third.drain_again.is_empty() and third.stop.is_empty()

  tell(edit sizer, start + 30s, "a", :drained, 1)
  expect sizer.decide(start + 30s).stop == ["a"]
}

test "idle goes before busy, and then whichever is nearest the end" {
  members = [
    Member { id: "busy", state: :busy, age: 59m },
    Member { id: "later", age: 55m },
    Member { id: "sooner", age: 58m },
  ]

  expect plan_for_fleet(sample_policy(2), members).drain == ["sooner"]
  expect plan_for_fleet(sample_policy(), members).drain == ["sooner", "later"]
}

test "a busy worker is drained only if an idle one can take over" {
  busy = [Member { id: "b", state: :busy }, Member { id: "c", state: :busy }]
  expect plan_for_fleet(sample_policy(), busy).drain.is_empty()

  var sizer = fleet_of(sample_policy(), [busy[0], busy[1], Member { id: "paid", age: 10m }])
  expect sizer.decide(start).drain == ["b"]
  expect sizer.decide(start).drain.is_empty()
}

test "a draining worker's job keeps an idle worker, until it's finished" {
  var sizer = fleet_of(sample_policy(), [Member { id: "a" }, Member { id: "b", state: :draining }])
  expect sizer.decide(start).drain.is_empty()
  tell(edit sizer, start + 10s, "b", :drained, 1)
  expect sizer.decide(start + 10s).drain == ["a"]
}

test "a machine that has only just been launched has its whole period left" {
  policy = Policy { ..sample_policy(), stop_time: 0s }
  expect plan_for_fleet(policy, [Member { id: "a", age: 0s }]).drain.is_empty()
}

test "machines that are billed by the second go at once, and the dearest first" {
  sizes = [small(), large()].map(size => MachineSize { ..size, billing_period: 1s })
  members = [Member { id: "a", age: 7m }, Member { id: "b", age: 7m + 1ms, size: "large" }]
  expect plan_for_fleet(Policy { ..sample_policy(1), sizes }, members).drain == ["b"]
}

test "the workers that stay cover the arrivals, with headroom" {
  expect plan_for_fleet(sample_policy(), three_idle, 1).requested == 1
  expect plan_for_fleet(Policy { ..sample_policy(), headroom_percent: 20 }, three_idle, 1).requested
    == 2
}

test "a backlog keeps its workers, even if they're caught between jobs" {
  var sizer = fleet_of(sample_policy(), three_idle)
  tell_queue(edit sizer, start, 3)
  expect sizer.decide(start).drain.is_empty()
}

test "the workers that stay can just clear what's waiting within a minute" {
  depth = each(0..=5)
  var sizer = Sizer.new(sample_policy())
  for minute in 0..=10 { tell_queue(edit sizer, start + 45m + minute * 1m, depth) }
  for n in 0..10 { join(edit sizer, start + 55m, "w{n}", :idle) }

  // A small worker finishes one job a minute.
  expect sizer.decide(start + 55m).requested == depth
}

test "nothing is retired without a fresh, unbroken run of queue reports" {
  var sizer = Sizer.new(sample_policy())
  join(edit sizer, start + 55m, "a", :idle)
  never_reported = sizer.decide(start + 55m)
  expect never_reported.drain.is_empty() and never_reported.hold == :queue_stale

  sizer = fleet_of(sample_policy(), [Member { id: "a", age: 52m }])
  tell(edit sizer, start + 3m, "a", :idle)
  stale = sizer.decide(start + 3m)
  expect stale.drain.is_empty() and stale.hold == :queue_stale

  tell_queue(edit sizer, start + 3m, 0)
  just_back = sizer.decide(start + 3m)
  expect just_back.drain.is_empty() and just_back.hold == :queue_history_short
}

test "nothing is retired while any worker in service is unaccounted for" {
  var sizer = fleet_of(sample_policy(), three_idle)
  sizer.adopt(start, "d", "small", start - 5h)
  unheard = sizer.decide(start)
  expect unheard.drain.is_empty() and unheard.hold == :worker_booting

  tell(edit sizer, start - 4m, "d", :booting)
  booting = sizer.decide(start)
  expect booting.drain.is_empty() and booting.hold == :worker_booting

  tell(edit sizer, start - 3m, "d", :idle)
  stale = sizer.decide(start)
  expect stale.drain.is_empty() and stale.hold == :worker_stale

  sizer.remove("d")
  expect sizer.decide(start).drain == ["a", "b", "c"]
}

test "a plan that orders a machine says that its boot holds up shrinking" {
  var sizer = fleet_of(sample_policy(2), [Member { id: "a" }])
  plan = sizer.decide(start)
  expect plan.launch.size == 1 and plan.hold == :worker_booting
}

test "a lowered limit drains just the excess, even without measurements" {
  var sizer = Sizer.new(sample_policy(0, 1))
  join(edit sizer, start, "lost", :busy)
  join(edit sizer, start + 20m, "busy", :busy)
  join(edit sizer, start + 20m, "booting", :booting)
  join(edit sizer, start + 20m, "idle", :idle)
  plan = sizer.decide(start + 20m)
  expect plan.drain == ["lost", "idle", "booting"] and plan.requested == 1 and plan.stop.is_empty()
}

test "over the limit, a worker whose idle report is stale may be busy, so it's drained last" {
  var sizer = Sizer.new(sample_policy(0, 1))
  join(edit sizer, start, "stale", :idle)
  join(edit sizer, start + 3m, "booting", :booting)
  join(edit sizer, start + 3m, "idle", :idle)
  expect sizer.decide(start + 3m).drain == ["idle", "booting"]
}

test "over the limit, the least paid time is given up, whatever the price" {
  members = [Member { id: "dear", age: 10m, size: "large" }, Member { id: "cheap", age: 40m }]
  expect plan_for_fleet(sample_policy(0, 1), members).drain == ["cheap"]
}

test "over the limit, a lost worker goes before an idle one that has less paid time left" {
  var sizer = fleet_of(sample_policy(0, 1), [Member { id: "idle" }])
  sizer.adopt(start - 11m, "lost", "small", start - 20m)
  tell(edit sizer, start - 11m, "lost", each(State.idle, State.busy))
  expect sizer.decide(start).drain == ["lost"]
}

test "a retired worker that goes silent is named, and doesn't hold up the others" {
  var sizer = fleet_of(sample_policy(), [Member { id: "a" }, Member { id: "b", age: 44m }])
  expect sizer.decide(start).drain == ["a"]
  steady_queue(edit sizer, start + 11m)
  tell(edit sizer, start + 11m, "b", :idle)
  plan = sizer.decide(start + 11m)
  expect plan.drain == ["b"] and plan.drain_again == ["a"] and plan.lost == ["a"]
}

test "a large machine that serves a trickle is exchanged for a small one, once" {
  var sizer = fleet_of(sample_policy(each(0, 1)), [Member { id: "big", size: "large" }])
  tell_queue(edit sizer, start, 0, 2)
  plan = sizer.decide(start)
  expect plan.drain == ["big"] and plan.launch.map(order => order.size) == ["small"]
  expect plan.requested == 1 and sizer.decide(start).launch.is_empty()
}

test "a large machine stays if it's needed, busy or paid for, or there's no room for another" {
  big = Member { id: "big", size: "large" }
  plans = [
    plan_for_fleet(sample_policy(1), [big], 2),
    plan_for_fleet(sample_policy(1), [Member { ..big, state: :busy }]),
    plan_for_fleet(sample_policy(1), [Member { ..big, age: 30m }]),
    plan_for_fleet(sample_policy(1, 1), [big]),
  ]

  expect plans.all(plan => plan.drain.is_empty() and plan.launch.is_empty())
}

// In the time allowed, a new one finishes 140 jobs.
fn medium() -> MachineSize {
  MachineSize { ..small(), name: "medium", jobs_per_hour: 300.0, price_per_hour: 30 }
}

test "an exchange takes the cheapest size that covers the latest burst, which isn't yet a trend" {
  (burst, expected) = each((4, "small"), (5, "medium"), (23, "medium"), (24, ""))
  policy = Policy { ..sample_policy(), sizes: [large(), medium(), small()] }
  var sizer = fleet_of(policy, [Member { id: "big", size: "large" }])

  // Six periods fit in the time allowed, so the capacity to keep is six times the burst.
  tell_queue(edit sizer, start, 0, burst)
  plan = sizer.decide(start)
  expect plan.needed_jobs == 0.0
  expect plan.launch.map(order => order.size).join(" ") == expected
}

test "a machine that no size can replace doesn't keep the next one from being exchanged" {
  cheap_medium = MachineSize { ..medium(), name: "spot", price_per_hour: 20 }
  policy = Policy { ..sample_policy(), sizes: [medium(), cheap_medium, large()] }
  members = [Member { id: "big", size: "large" }, Member { id: "middle", size: "medium" }]

  // They can do 450 jobs in time, of which 420 have to stay.
  plan = plan_for_fleet(policy, members, 14)
  expect plan.drain == ["middle"] and plan.launch.map(order => order.size) == ["spot"]
}

test "the dearest machine is exchanged first, unless its replacement would be no cheaper" {
  (jobs_per_minute, expected) = each((0, "big"), (10, "middle"))
  sizes = [small(), medium(), MachineSize { ..large(), boot_time: 0s }]
  members = [Member { id: "middle", size: "medium" }, Member { id: "big", size: "large" }]

  // At 300 jobs in time, the large one could only be replaced by another.
  plan = plan_for_fleet(Policy { ..sample_policy(2), sizes }, members, jobs_per_minute)
  expect plan.drain == [expected] and plan.launch.map(order => order.size) == ["small"]
}

test "after the clock is set back past a launch, its paid time counts from the next plan" {
  var sizer = Sizer.new(sample_policy())
  sizer.adopt(start + 24h + 20m, "a", "small", start + 24h + 20m)
  tell(edit sizer, start + 24h + 20m, "a", :idle)
  unheard = sizer.decide(start)
  expect unheard.lost.is_empty() and unheard.capacity_jobs == 28.0

  for minute in 1..=54 {
    now = start + minute * 1m
    tell_queue(edit sizer, now, 0)
    tell(edit sizer, now, "a", :idle)
    expect sizer.decide(now).drain.has("a") == (minute == 54)
  }
}

test "an hour-old report isn't fresh again when a clock that was set back catches up with it" {
  members = [Member { id: "a", age: 53m }, Member { id: "b", state: :drained }]
  var sizer = fleet_of(sample_policy(), members)
  for minute in 0..70 {
    plan = sizer.decide(start - 1h + minute * 1m)
    expect plan.drain.is_empty() and plan.stop.is_empty()
  }
}

test "a machine that dies as the clock is set back doesn't hold up a backlog until it catches up" {
  var sizer = fleet_of(sample_policy(), [Member { id: "a", age: 48h }])
  for minute in 0..=20 {
    now = start - 24h + minute * 1m
    tell_queue(edit sizer, now, 20)
    expect sizer.decide(now).launch.size == if minute == 11 { 1 } else { 0 }
  }
}
