// Machines that are stuck in their boot.

import ../fleet { Sizer }
import ../sizing/plan { Plan }
import ../sizing/policy { Policy }
import ../sizing/samples { readme_policy, start }
import ../sizing/worker { State }
import ./helpers { orders_of, tell, tell_queue, time_of_day }

// A controller that reports everything and then plans, every 30 seconds.
data Morning {
  sizer: Sizer,
  // The time of the next plan.
  now: Moment = start,
  depth: Int = 0,
  // What each machine reports. A busy one finishes a job between each two reports.
  states: Map<Text, State> = Map(),
  finished: Int = 0,
  // What the plans have ordered and drained, such as "08:00:00 +3 large" or "08:54:00 -a".
  changes: List<Text> = [],
}

fn Morning.adopt(edit self, id: Str, size: Str = "small") {
  @sizer.adopt(@now, id, size, @now)
  @states[id] = :booting
}

fn Morning.tick(edit self) -> Plan {
  @finished += @states.count((_, state) => state is :busy)
  tell_queue(edit @sizer, @now, @depth, @finished)
  for id, state in @states {
    tell(edit @sizer, @now, id, state, if state is :busy { @finished } else { 0 })
  }

  plan = @sizer.decide(@now)
  for order in plan.launch { @states[order.id] = :booting }
  if not plan.launch.is_empty() { @changes.push("{time_of_day(@now)} +{orders_of(plan)}") }
  if not plan.drain.is_empty() { @changes.push("{time_of_day(@now)} -{plan.drain.join(" ")}") }
  @now += 30s
  plan
}

// Makes the plans that come before the given time.
fn Morning.run_until(edit self, since_start: Duration) {
  while @now < start + since_start { _ = @tick() }
}

fn Morning.plan_at(edit self, since_start: Duration) -> Plan {
  @run_until(since_start)
  @tick()
}

// Machines a and b are launched at 08:00. From 08:02, a is still booting and b is in this state.
fn a_and_b(
  take policy: Policy,
  state: State = :idle,
  size: Str = "small",
  depth: Int = 0,
) -> Morning {
  var morning = Morning { sizer: Sizer.new(policy), depth }
  morning.adopt("a")
  morning.adopt("b", size)
  morning.run_until(2m)
  morning.states["b"] = state
  morning
}

fn ids_of(plan: Plan) -> Text { plan.launch.map(order => order.id).join(" ") }

test "a stuck machine is drained as its paid time ends, and the others from the next plan on" {
  var morning = a_and_b(readme_policy())
  expect morning.plan_at(12m).lost.is_empty() and morning.tick().lost == ["a"]
  giving_up = morning.plan_at(54m)
  expect giving_up.requested == 1 and giving_up.hold == :worker_booting
  next = morning.tick()
  expect next.drain_again == ["a"] and next.lost == ["a"] and next.stop.is_empty()
  expect morning.changes == ["08:54:00 -a", "08:54:30 -b"]
}

test "a machine that's billed by the second is drained as soon as it's stuck" {
  var policy = readme_policy()
  for edit size in policy.sizes { size.billing_period = 1s }
  var morning = a_and_b(policy)
  morning.run_until(1h)
  expect morning.changes == ["08:12:30 -a", "08:13:00 -b"]
}

test "giving up on stuck orders is no new failure, and frees the machines that replaced them" {
  var morning = Morning { sizer: Sizer.new(readme_policy()), depth: 400 }
  large = morning.tick()
  small = morning.plan_at(14m + 30s)
  morning.run_until(16m + 30s)
  morning.depth = 0
  for order in small.launch { morning.states[order.id] = :idle }
  expect morning.plan_at(54m).paused.is_empty() and morning.tick().paused.is_empty()
  morning.run_until(2h)
  expect morning.changes == [
    "08:00:00 +3 large",
    "08:14:30 +14 small",
    "08:54:00 -{ids_of(large)}",
    "09:08:30 -{ids_of(small)}",
  ]
}

test "a backlog doesn't keep a stuck machine, and gets its place once it's removed" {
  var morning = a_and_b(Policy { ..readme_policy(), max_workers: 2 }, :busy, depth: 5000)
  morning.run_until(54m + 30s)
  morning.states["a"] = :drained
  expect morning.tick().stop == ["a"]
  morning.sizer.remove("a")
  _ = morning.states.swap_remove("a")
  _ = morning.tick()
  expect morning.changes == ["08:54:00 -a", "08:55:00 +1 large"]
}

test "another machine's boot delays only the workers that aren't stuck" {
  var morning = a_and_b(readme_policy())
  morning.run_until(53m)
  morning.adopt("c")
  morning.run_until(55m)
  morning.states["c"] = :idle
  morning.run_until(2h)
  expect morning.changes == ["08:54:00 -a", "08:55:00 -b", "09:47:00 -c"]
}

test "a stuck machine stays if the minimum needs it, and nothing is ordered in exchange" {
  (min_workers, state, size, expected) = each(
    (1, State.idle, "small", "08:54:00 -a"),
    (2, State.idle, "small", ""),
    (1, State.booting, "large", "08:54:00 -b"),
  )
  var morning = a_and_b(readme_policy(min_workers), state, size)
  morning.run_until(2h)
  expect morning.changes.join(", ") == expected
}

test "a stuck machine that comes up in time is an ordinary worker again" {
  var morning = a_and_b(readme_policy())
  morning.run_until(30m)
  morning.states["a"] = :idle
  morning.run_until(1h)
  expect morning.changes == ["08:54:00 -a b"]
}

test "a stuck machine that comes up after it's drained stays retired" {
  var morning = a_and_b(readme_policy())
  morning.run_until(55m)
  morning.states["a"] = :idle
  morning.states["b"] = :drained
  plan = morning.tick()
  expect plan.drain_again == ["a"] and plan.requested == 0
  expect morning.changes == ["08:54:00 -a", "08:54:30 -b"]
}

test "a machine can be stuck in a reboot" {
  var morning = a_and_b(readme_policy())
  morning.states["a"] = :idle
  morning.run_until(20m)
  morning.states["a"] = :booting
  expect morning.plan_at(32m).lost.is_empty() and morning.tick().lost == ["a"]
  morning.run_until(1h)
  expect morning.changes == ["08:54:00 -a", "08:54:30 -b"]
}

test "a plan's own orders don't delay a stuck machine, and count toward the minimum" {
  var morning = a_and_b(readme_policy(each(0, 2)))
  morning.run_until(54m)
  morning.depth = 150
  _ = morning.tick()
  expect morning.changes == ["08:54:00 +4 small", "08:54:00 -a"]
}

test "a stuck machine isn't kept for the jobs that are under way" {
  var morning = a_and_b(readme_policy(), :draining)
  morning.run_until(54m)
  morning.adopt("c")
  morning.states["c"] = :draining
  expect morning.tick().requested == 0 and morning.changes == ["08:54:00 -a"]
}

test "a stuck machine stays while its own report, or any other worker's, is stale" {
  var morning = a_and_b(readme_policy())
  morning.run_until(each(20m, 51m + 30s))
  _ = morning.states.swap_remove(each("a", "b"))
  morning.run_until(2h)
  expect morning.changes.is_empty()
}

test "a stuck machine stays while a booting one has never been heard from" {
  var morning = a_and_b(readme_policy())
  morning.run_until(53m)
  morning.sizer.adopt(morning.now, "c", "small", start + each(0m, 53m))
  morning.run_until(56m)
  morning.states["c"] = :booting
  _ = morning.tick()
  expect morning.changes == ["08:56:00 -a"]
}

test "a stuck machine stays while the queue's report is stale, or its history is short" {
  var morning = a_and_b(readme_policy())
  morning.run_until(45m)
  morning.now = start + 54m
  for id, state in morning.states { tell(edit morning.sizer, morning.now, id, state) }
  stale = morning.sizer.decide(morning.now)
  expect stale.drain.is_empty() and stale.hold == :queue_stale
  expect morning.tick().hold == :queue_history_short
  morning.run_until(1h + 54m + 30s)
  expect morning.changes == ["09:54:00 -a"]
}
