// Short ways to build a Sizer, report to it and read its plans.

import ../fleet { Sizer }
import ../sizing/demand { QueueReport }
import ../sizing/plan { Plan }
import ../sizing/policy { MachineSize, Policy }
import ../sizing/samples { sample_policy, small, start }
import ../sizing/worker { State, WorkerReport }

pub fn tell(edit sizer: Sizer, now: Moment, id: Str, state: State, finished: Int = 0) {
  sizer.report_worker(now, id, WorkerReport { at: now, state, finished })
}

// Adopts a small worker that was launched at `start`, and reports its state.
pub fn join(edit sizer: Sizer, now: Moment, id: Str, state: State) {
  sizer.adopt(now, id, "small", start)
  tell(edit sizer, now, id, state)
}

pub fn tell_queue(edit sizer: Sizer, now: Moment, depth: Int, finished: Int = 0) {
  sizer.report_queue(now, QueueReport { at: now, depth, finished })
}

// Reports an empty queue through the ten minutes up to `now`, with jobs passing straight through
// it.
pub fn steady_queue(edit sizer: Sizer, now: Moment, jobs_per_minute: Int = 0) {
  for minute in 0..=10 {
    tell_queue(edit sizer, now - 10m + minute * 1m, 0, minute * jobs_per_minute)
  }
}

// Returns a sizer with no workers, whose queue shows so many jobs at `start`.
pub fn sizer_with_backlog(take policy: Policy, depth: Int) -> Sizer {
  var sizer = Sizer.new(policy)
  tell_queue(edit sizer, start, depth)
  sizer
}

pub fn plan_for_backlog(take policy: Policy, depth: Int) -> Plan {
  var sizer = sizer_with_backlog(policy, depth)
  sizer.decide(start)
}

// Each job takes two hours, so any backlog is short of capacity, however many machines it has.
pub fn sizer_for_slow_jobs() -> Sizer {
  slow = MachineSize { ..small(), jobs_per_hour: 0.5, boot_time: 1m }
  Sizer.new(Policy { ..sample_policy(), sizes: [slow] })
}

// A worker as it is at `start`, with the time since its launch.
pub data Member { id: Text, state: State = :idle, age: Duration = 55m, size: Text = "small" }

// Returns a sizer whose measurements are all fresh at `start`.
pub fn fleet_of(take policy: Policy, members: [Member], jobs_per_minute: Int = 0) -> Sizer {
  var sizer = Sizer.new(policy)
  steady_queue(edit sizer, start, jobs_per_minute)
  for member in members {
    sizer.adopt(start, member.id, member.size, start - member.age)
    tell(edit sizer, start, member.id, member.state)
  }

  sizer
}

// The size of each of a plan's orders, such as "large large small".
pub fn sizes_of(plan: Plan) -> Text { plan.launch.map(order => order.size).join(" ") }

// A plan's orders by size, such as "4 large, 23 small".
pub fn orders_of(plan: Plan) -> Text {
  var counts = Map<Text, Int>()
  for order in plan.launch { counts.increment(order.size) }
  counts.map((size, count) => "{count} {size}").join(", ")
}

// A plan's pauses, such as "large until 08:05:00".
pub fn pauses_of(plan: Plan) -> Text {
  plan.paused.map(pause => "{pause.size} until {time_of_day(pause.until)}").join(", ")
}

pub fn time_of_day(at: Moment) -> Text { "{at}"[11..19] }

// Makes a plan, and reports that the cloud refused all of its orders.
pub fn refused_plan(edit sizer: Sizer, now: Moment) -> Plan {
  plan = sizer.decide(now)
  for order in plan.launch { sizer.report_refusal(now, order.id) }
  plan
}
