// The limits on each size's machines.

import ../fleet { Sizer }
import ../sizing/policy { MachineSize, Policy }
import ../sizing/samples { readme_policy, small, start }
import ../sizing/worker { State }
import ./helpers { Member, fleet_of, join, orders_of, plan_for_backlog, tell_queue }

// In time, a new small machine does 36 jobs, and a large one 160.
fn limited_to(small_limit: Int, large_limit: Int, min_workers: Int = 0) -> Policy {
  var policy = readme_policy(min_workers)
  policy.sizes[0].limit = small_limit
  policy.sizes[1].limit = large_limit
  policy
}

test "a size that reaches its limit leaves the rest of a shortage to another" {
  plan = plan_for_backlog(limited_to(0, 4), 1200)
  expect orders_of(plan) == "4 large, 23 small" and plan.capacity_jobs >= plan.needed_jobs
  expect not plan.wants_a_size
}

test "if no mix covers the need, every size is ordered up to its limit" {
  (max_workers, wants_a_size) = each((40, true), (15, true), (14, false))
  plan = plan_for_backlog(Policy { ..limited_to(10, 4), max_workers }, 1200)
  expect orders_of(plan) == "4 large, 10 small" and plan.wants_a_size == wants_a_size
}

test "no size is wanted once the need is covered, or every waiting job has a machine coming" {
  expect not plan_for_backlog(limited_to(1, 1), 160).wants_a_size

  var slow = limited_to(1, 1)
  for edit size in slow.sizes { size.jobs_per_hour = 0.5 }
  expect not plan_for_backlog(slow, 2).wants_a_size and plan_for_backlog(slow, 3).wants_a_size
}

test "a cheap size doesn't take a slot that's needed because the fastest will run out" {
  var policy = Policy { ..limited_to(0, 2), max_workers: 6 }
  policy.sizes[0].price_per_hour = 5
  policy.sizes.push(MachineSize {
    ..small(),
    name: "medium",
    jobs_per_hour: 300.0,
    price_per_hour: 30,
  })

  plan = plan_for_backlog(policy, 550)
  expect orders_of(plan) == "2 large, 4 medium" and plan.needed_jobs == 660.0
}

test "a machine counts toward its size's limit in any state, lost or not, until it's removed" {
  var sizer = Sizer.new(limited_to(2, 1))
  join(edit sizer, start, "a", each(State.all))
  now = start + each(0s, 1h)
  tell_queue(edit sizer, now, 1200)
  expect orders_of(sizer.decide(now)) == "1 large, 1 small"
  expect sizer.decide(now).launch.is_empty()
  sizer.remove("a")
  expect orders_of(sizer.decide(now)) == "1 small"
}

test "being over a size's limit drains nothing" {
  var sizer = fleet_of(limited_to(1, 0), List.filled_by(3, at => Member { id: "{at}", age: 9m }))
  plan = sizer.decide(start)
  expect plan.hold is none and plan.requested == 3
}

test "the minimum moves on to a dearer size when the cheapest is at its limit" {
  expect orders_of(plan_for_backlog(limited_to(2, 3, 5), 0)) == "2 small, 3 large"
}

test "a draining machine gives up its place under its size's limit to keep the minimum" {
  var policy = limited_to(1, 0, 1)
  policy.sizes.truncate(1)
  var sizer = Sizer.new(policy)
  join(edit sizer, start, "a", :draining)
  tell_queue(edit sizer, start, each(0, 1200))
  expect orders_of(sizer.decide(start)) == "1 small"
}

test "the minimum goes over a limit only if no size is open, and only in a draining one's place" {
  (state, large_limit, expected) = each(
    (State.draining, 2, "1 large, 1 small"),
    (State.draining, 3, "2 large"),
    (State.idle, 1, "1 large"),
  )
  members = [Member { id: "a", state }, Member { id: "b", size: "large", state: :draining }]
  var sizer = fleet_of(limited_to(1, large_limit, 2), members)
  expect orders_of(sizer.decide(start)) == expected
}

test "a machine isn't exchanged for a size that's at its limit" {
  (small_limit, expected) = each((1, ""), (2, "1 small"))
  members = [Member { id: "a", size: "large" }, Member { id: "b", state: :draining }]
  var sizer = fleet_of(limited_to(small_limit, 0, 1), members)
  plan = sizer.decide(start)
  expect orders_of(plan) == expected and plan.drain.size == plan.launch.size
}
