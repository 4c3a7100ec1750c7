// The pauses that follow refused orders.

import ../fleet { Sizer }
import ../sizing/policy { Policy }
import ../sizing/samples { readme_policy, start }
import ./farm { Farm }
import ./helpers { orders_of, pauses_of, refused_plan, sizer_with_backlog, tell, tell_queue }

fn only_large(min_workers: Int = 0) -> Policy {
  var policy = readme_policy(min_workers)
  _ = policy.sizes.remove(0)
  policy
}

test "a shortage that was refused is ordered in another size, once" {
  var sizer = sizer_with_backlog(readme_policy(), 1200)
  expect orders_of(refused_plan(edit sizer, start)) == "9 large"

  now = start + each(0s, 30s)
  plan = sizer.decide(now)
  expect orders_of(plan) == "40 small" and pauses_of(plan) == "large until 08:05:00"
  expect sizer.decide(now).launch.is_empty()
}

test "a morning's batch starts on time though large is sold out" {
  var farm = Farm.new(readme_policy(), start)
  farm.sold_out = "large"
  farm.submit(1200)
  farm.play(start + 3h)
  expect farm.finished() == 1200 and farm.longest_wait <= 20m and farm.refused == 9
}

test "a limit on small makes that batch late" {
  // Small is ordered a round after large is refused, and boots in two minutes.
  (limit, longest_wait) = each((0, 17m), (20, 32m))
  var policy = readme_policy()
  policy.sizes[0].limit = limit
  var farm = Farm.new(policy, start)
  farm.sold_out = "large"
  expect farm.wait_for_batch(start, 1200) == longest_wait
}

test "with no retry time, or after plain removals, the same size is ordered again" {
  is_removed = each(false, true)
  policy = Policy { ..readme_policy(), retry_after: if is_removed { 5m } else { 0s } }
  var sizer = sizer_with_backlog(policy, 1200)
  for order in sizer.decide(start).launch {
    if is_removed { sizer.remove(order.id) } else { sizer.report_refusal(start, order.id) }
  }

  plan = sizer.decide(start)
  expect orders_of(plan) == "9 large" and plan.paused.is_empty()
}

test "a size can be ordered again at exactly the end of its pause" {
  var sizer = sizer_with_backlog(only_large(), 100)
  _ = refused_plan(edit sizer, start)
  tell_queue(edit sizer, start + 4m, 100)
  expect sizer.decide(start + 5m - 1us).launch.is_empty()
  plan = sizer.decide(start + 5m)
  expect orders_of(plan) == "1 large" and plan.paused.is_empty()
}

test "pauses double up to eight times the retry time, and start again once a machine comes up" {
  var sizer = Sizer.new(only_large()), supplied = ""
  for tick in 0..240 {
    after = tick * 30s
    now = start + after
    tell_queue(edit sizer, now, 100)
    if after >= 119m { tell(edit sizer, now, supplied, :idle) }
    plan = if after == 115m { sizer.decide(now) } else { refused_plan(edit sizer, now) }
    is_tried = [0s, 5m, 15m, 35m, 75m, 115m].has(after)
    expect orders_of(plan) == if is_tried { "1 large" } else { "" }
    expect plan.wants_a_size == (not is_tried and after < 115m)
    if after == 115m { supplied = plan.launch[0].id }
  }

  tell_queue(edit sizer, start + 2h, 250)
  expect orders_of(refused_plan(edit sizer, start + 2h)) == "1 large"
  expect sizer.decide(start + 2h).paused[0].until == start + 125m
}

test "only a machine that was ordered after the pause began starts the doubling again" {
  (ordered_after, next_pause) = each((0s, 10m), (1us, 5m))
  var sizer = Sizer.new(only_large(2))
  orders = sizer.decide(start).launch
  sizer.report_refusal(start, orders[0].id)
  id = sizer.decide(start + ordered_after).launch[0].id
  tell(edit sizer, start + 4m, id, :idle)

  // Coming up doesn't end the pause.
  expect pauses_of(sizer.decide(start + 4m)) == "large until 08:05:00"
  sizer.report_refusal(start + 5m, orders[1].id)
  expect sizer.decide(start + 5m).paused[0].until == start + 5m + next_pause
}

test "the doubling isn't started again by a booting machine, an adopted one or another size" {
  var sizer = Sizer.new(readme_policy(1))
  expect orders_of(refused_plan(edit sizer, start)) == "1 small"
  large = sizer.decide(start + 1m).launch[0].id
  sizer.adopt(start + 5m, "adopted", "small", start + 1m)
  for id in [large, "adopted"] {
    tell(edit sizer, start + 5m, id, :idle)
    sizer.remove(id)
  }

  small = sizer.decide(start + 5m).launch[0].id
  tell(edit sizer, start + 5m, small, :booting)
  sizer.report_refusal(start + 5m, small)
  expect pauses_of(sizer.decide(start + 5m)) == "small until 08:15:00"
}

test "the minimum is ordered in a paused size if none is open, and that doesn't lengthen the pause" {
  var sizer = Sizer.new(readme_policy(2))
  for (after, expected) in [(0s, "2 small"), (30s, "2 large"), (1m, "2 small")] {
    tell_queue(edit sizer, start + after, 0)
    plan = refused_plan(edit sizer, start + after)
    expect orders_of(plan) == expected and plan.requested == 2 and not plan.wants_a_size
  }

  expect pauses_of(sizer.decide(start + 90s)) == "small until 08:05:00, large until 08:05:30"
}

test "with no size open, just the minimum is ordered, and the first of the cheapest is taken" {
  (large_price, expected) = each((10, "1 small"), (9, "1 large"))
  var policy = readme_policy(1)
  policy.sizes[1].price_per_hour = large_price
  policy.sizes[0].billing_period = 2h
  var sizer = Sizer.new(policy)
  for _ in 0..2 { _ = refused_plan(edit sizer, start) }

  tell_queue(edit sizer, start, 1200)
  plan = sizer.decide(start)
  expect orders_of(plan) == expected and plan.wants_a_size
  expect pauses_of(plan) == "small until 08:05:00, large until 08:05:00"
}

test "for the minimum, a pause gives way before a limit does" {
  var policy = readme_policy(2)
  for edit size in policy.sizes { size.limit = 1 }
  var sizer = Sizer.new(policy)
  orders = sizer.decide(start).launch
  tell(edit sizer, start, orders[0].id, :draining)
  sizer.report_refusal(start, orders[1].id)
  expect orders_of(sizer.decide(start)) == "1 large, 1 small"
}

test "a machine isn't exchanged for a size that's paused" {
  var sizer = Sizer.new(Policy { ..readme_policy(1), retry_after: 1h }), large = ""
  for tick in -120..=109 {
    after = tick * 30s
    now = start + after
    tell_queue(edit sizer, now, 0)
    if after >= -1h + 270s { tell(edit sizer, now, large, :idle) }
    plan = if after == -1h { refused_plan(edit sizer, now) } else { sizer.decide(now) }
    if after == -1h + 30s {
      expect orders_of(plan) == "1 large"
      large = plan.launch[0].id
    } else {
      expect orders_of(plan) == if after == -1h or after == 54m + 30s { "1 small" } else { "" }
    }

    expect plan.drain.has(large) == (after == 54m + 30s)
  }
}

test "a clock that's set back forgets pauses and their doubling" {
  var sizer = Sizer.new(only_large(1))
  for after in [0s, 5m] { _ = refused_plan(edit sizer, start + after) }

  (now, expected) = each((start + 3m, start + 15m), (start + 3m - 1us, start + 8m - 1us))
  expect refused_plan(edit sizer, now).paused.is_empty() == (now < start + 3m)
  expect sizer.decide(now).paused[0].until == expected
}

test "a pause that began in the future shows that the clock was set back" {
  var sizer = Sizer.new(only_large(1))
  sizer.report_refusal(start + 24h, sizer.decide(start).launch[0].id)
  expect sizer.decide(start + 30s).paused.is_empty()
}
