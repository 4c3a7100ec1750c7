// How machines join and leave the fleet, and when they're lost.

import ../fleet { Sizer }
import ../sizing/samples { sample_policy, start }
import ../sizing/worker { State, WorkerReport }
import ./helpers { join, tell }

test "a bad policy makes no sizer" { expect Sizer.new(sample_policy(2, 1)) fails :bad_limits }

test "the minimum is ordered once, even if the machines are never mentioned again" {
  var sizer = Sizer.new(sample_policy(2))
  plan = sizer.decide(start)
  expect plan.launch.map(order => order.id) == ["test-1800000000000-1", "test-1800000000000-2"]
  expect plan.launch.all(order => order.size == "small") and plan.requested == 2
  expect sizer.decide(start + each(0s, 1m, 24h)).launch.is_empty()
}

test "a refused order is made again under a new ID" {
  var sizer = Sizer.new(sample_policy(1))
  refused = sizer.decide(start).launch[0]
  sizer.remove(refused.id)
  again = sizer.decide(start).launch
  expect again.size == 1 and again[0].id != refused.id
}

test "an order never takes an adopted worker's ID" {
  var sizer = Sizer.new(sample_policy(2))
  sizer.adopt(start, "test-1800000000000-1", "small", start)
  expect sizer.decide(start).launch.map(order => order.id) == ["test-1800000000000-2"]
}

test "bad calls are refused" {
  var sizer = Sizer.new(sample_policy())
  join(edit sizer, start, "a", :idle)
  expect sizer.adopt(start, "", "small", start) fails :no_name
  expect sizer.adopt(start, "a", "small", start) fails :known_worker
  expect sizer.adopt(start, "b", "huge", start) fails :unknown_size
  expect tell(edit sizer, start, "a", :idle, -1) fails :negative_count
  early = WorkerReport { at: start + 1us, state: :idle, finished: 0 }
  expect sizer.report_worker(start, "a", early) fails :from_the_future

  // A late heartbeat can't bring a removed worker back.
  sizer.remove("a")
  expect tell(edit sizer, start, "a", :idle) fails :unknown_worker
  expect sizer.remove("a") fails :unknown_worker
}

test "only a worker that has just said it's drained is stopped" {
  state = each(State.all)
  var sizer = Sizer.new(sample_policy())
  join(edit sizer, start, "a", state)
  expect sizer.decide(start + 2m).stop.has("a") == (state is :drained)
  expect sizer.decide(start + 2m + 1us).stop.is_empty()
}

test "a late report of being drained doesn't stop a worker that has since taken a job" {
  var sizer = Sizer.new(sample_policy())
  join(edit sizer, start + 10s, "a", :busy)
  late = WorkerReport { at: start - each(0s, 1h), state: :drained, finished: 0 }
  sizer.report_worker(start + 11s, "a", late)
  plan = sizer.decide(start + 11s)
  expect plan.stop.is_empty() and plan.requested == 1
}

test "reports are heard again after the clock is set back" {
  var sizer = Sizer.new(sample_policy())
  join(edit sizer, start + 24h, "a", :drained)
  expect sizer.decide(start).stop.is_empty()
  tell(edit sizer, start, "a", :drained)
  expect sizer.decide(start).stop == ["a"]
}

test "a worker that drains by itself is replaced to keep the minimum" {
  var sizer = Sizer.new(sample_policy(1, 1))
  join(edit sizer, start, "a", :draining)
  plan = sizer.decide(start)
  expect plan.launch.size == 1 and plan.requested == 1
}

test "a silent worker is named as lost, until it reports again" {
  var sizer = Sizer.new(sample_policy())
  join(edit sizer, start, "a", :busy)
  expect sizer.decide(start + 10m).lost.is_empty()
  expect sizer.decide(start + 11m).lost == ["a"]
  tell(edit sizer, start + 12m, "a", :busy)
  expect sizer.decide(start + 12m).lost.is_empty()
}

test "a machine that's stuck booting is lost, however often that's reported" {
  var sizer = Sizer.new(sample_policy())
  join(edit sizer, start, "a", :booting)
  expect sizer.decide(start + 12m).lost.is_empty()
  tell(edit sizer, start + 13m, "a", :booting)
  expect sizer.decide(start + 13m).lost == ["a"]
}

test "an old machine isn't lost when it's adopted, or when it reboots" {
  var sizer = Sizer.new(sample_policy())
  sizer.adopt(start + 5h, "a", "small", start)
  expect sizer.decide(start + 5h).lost.is_empty()
  tell(edit sizer, start + 5h, "a", :idle)
  tell(edit sizer, start + 6h, "a", :booting)
  expect sizer.decide(start + 6h + 12m).lost.is_empty()
}

test "an adopted machine that never reports is given just what's left of its boot" {
  (age, boot_left) = each((0s, 2m), (90s, 30s), (5h, 0s))
  var sizer = Sizer.new(sample_policy())
  sizer.adopt(start, "a", "small", start - age)
  expect sizer.decide(start + boot_left + 10m).lost.is_empty()
  expect sizer.decide(start + boot_left + 10m + 1s).lost == ["a"]
}

test "a machine that's stuck rebooting is given just one boot" {
  var sizer = Sizer.new(sample_policy())
  join(edit sizer, start, "a", :idle)
  for minute in 1..=13 { tell(edit sizer, start + minute * 1m, "a", :booting) }
  expect sizer.decide(start + 13m).lost.is_empty()
  expect sizer.decide(start + 13m + 1s).lost == ["a"]
}

test "a launch time that's in the future doesn't put off finding a machine lost" {
  var sizer = Sizer.new(sample_policy())
  sizer.adopt(start, "a", "small", start + 24h)
  expect sizer.decide(start + 12m).lost.is_empty()
  expect sizer.decide(start + 13m).lost == ["a"]
}
