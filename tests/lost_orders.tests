// Orders that fail because their machines never come up.

import ../fleet { Sizer }
import ../sizing/policy { Policy }
import ../sizing/samples { readme_policy, start }
import ./helpers { orders_of, pauses_of, refused_plan, sizer_with_backlog, tell, tell_queue }

test "the plan that finds an order lost pauses its size, and orders another" {
  (retry_after, paused, ordered, requested) =
    each((5m, "large until 08:19:30", "14 small", 17), (0s, "", "3 large", 6))
  var sizer = sizer_with_backlog(Policy { ..readme_policy(), retry_after }, 400)
  first = sizer.decide(start)
  expect orders_of(first) == "3 large"
  for tick in 1..=28 {
    tell_queue(edit sizer, start + tick * 30s, 400)
    waiting = sizer.decide(start + tick * 30s)
    expect waiting.paused.is_empty() and waiting.launch.is_empty()
  }

  tell_queue(edit sizer, start + 14m + 30s, 400)
  plan = sizer.decide(start + 14m + 30s)
  expect plan.lost == first.launch.map(order => order.id) and pauses_of(plan) == paused
  expect orders_of(plan) == ordered and plan.requested == requested
}

test "a lost machine pauses nothing if it was adopted, or has ever come up" {
  var sizer = Sizer.new(readme_policy(3))
  sizer.adopt(start, "adopted", "large", start)
  orders = sizer.decide(start).launch
  for order in orders { tell(edit sizer, start, order.id, :idle) }
  tell(edit sizer, start, orders[0].id, :booting)
  plan = sizer.decide(start + 1h)
  expect plan.lost.size == 3 and plan.paused.is_empty()
}

// Returns a sizer whose one small order was found lost at 08:15, and that order's ID.
fn with_a_lost_order() -> (Sizer, Text) {
  var sizer = Sizer.new(readme_policy(1))
  id = sizer.decide(start).launch[0].id
  tell(edit sizer, start + 14m, id, :booting)
  expect pauses_of(sizer.decide(start + 15m)) == "small until 08:20:00"
  (sizer, id)
}

test "a lost order doesn't fail again, though it stays lost and is then refused" {
  var (sizer, id) = with_a_lost_order()
  plan = sizer.decide(start + 20m)
  expect plan.lost == [id] and plan.paused.is_empty()

  sizer.report_refusal(start + 21m, id)
  again = refused_plan(edit sizer, start + 21m)
  expect again.lost.is_empty() and again.paused.is_empty() and orders_of(again) == "1 small"
  expect pauses_of(sizer.decide(start + 21m)) == "small until 08:31:00"
}

test "a lost order doesn't fail again after the clock is set back" {
  var (sizer, id) = with_a_lost_order()
  expect sizer.decide(start).paused.is_empty()
  plan = sizer.decide(start + 15m)
  expect plan.lost == [id] and plan.paused.is_empty()
}

test "a lost machine that comes up after all leaves the pause and its doubling as they are" {
  var (sizer, id) = with_a_lost_order()
  tell(edit sizer, start + 16m, id, :idle)
  expect pauses_of(sizer.decide(start + 16m)) == "small until 08:20:00"
  expect sizer.report_refusal(start + 16m, id) fails :not_awaited

  sizer.remove(id)
  _ = refused_plan(edit sizer, start + 20m)
  expect pauses_of(sizer.decide(start + 20m)) == "small until 08:30:00"
}
