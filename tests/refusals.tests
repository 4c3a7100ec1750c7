// Orders that the cloud refuses.

import ../fleet { Sizer }
import ../sizing/samples { readme_policy, start }
import ../sizing/worker { State, WorkerReport }
import ./helpers { tell }

test "a machine that has only ever reported booting can be refused, once" {
  var sizer = Sizer.new(readme_policy(1))
  id = sizer.decide(start).launch[0].id
  if each(false, true) { tell(edit sizer, start, id, :booting) }
  sizer.report_refusal(start, id)

  var untouched = copy sizer
  expect sizer.report_refusal(start, each(id, "stranger")) fails :unknown_worker
  plan = sizer.decide(start)
  expect plan == untouched.decide(start) and plan.launch.size == 1 and plan.requested == 1
}

test "an adopted machine can't be refused" {
  var sizer = Sizer.new(readme_policy(1))
  sizer.adopt(start, "a", "small", start)
  var untouched = copy sizer
  expect sizer.report_refusal(start, "a") fails :not_awaited
  expect sizer.decide(start) == untouched.decide(start)
}

test "a machine that has come up can't be refused, even if it's booting again" {
  var sizer = Sizer.new(readme_policy(1))
  id = sizer.decide(start).launch[0].id
  tell(edit sizer, start, id, each(State.idle, State.busy, State.draining, State.drained))
  if each(false, true) { tell(edit sizer, start, id, :booting) }

  var untouched = copy sizer
  expect sizer.report_refusal(start, id) fails :not_awaited
  expect sizer.decide(start) == untouched.decide(start)
}

test "a late report is ignored, so it doesn't show that a machine has come up" {
  var sizer = Sizer.new(readme_policy(1))
  id = sizer.decide(start).launch[0].id
  tell(edit sizer, start + 1m, id, :booting)
  sizer.report_worker(start + 1m, id, WorkerReport { at: start, state: :idle, finished: 0 })
  sizer.report_refusal(start + 1m, id)
}

test "setting the clock back doesn't change which machines can be refused" {
  var sizer = Sizer.new(readme_policy(2))
  orders = sizer.decide(start).launch
  tell(edit sizer, start, orders[0].id, :idle)
  _ = sizer.decide(start - 1h)
  expect sizer.report_refusal(start - 1h, orders[0].id) fails :not_awaited
  sizer.report_refusal(start - 1h, orders[1].id)
}
