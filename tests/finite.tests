// Every number in a plan is finite.

import ../fleet { Sizer }
import ../sizing/plan { Plan }
import ../sizing/policy { Policy }
import ../sizing/samples { only_small, start }
import ../sizing/worker { State }
import ./helpers { tell, tell_queue }

fn guessing(jobs_per_hour: F64, measure_over: Duration = 2h) -> Policy {
  Policy { ..only_small(jobs_per_hour), measure_over, retry_after: 0s }
}

fn is_finite(plan: Plan) -> Bool {
  numbers = plan.jobs_per_hour + [plan.needed_jobs, plan.capacity_jobs, plan.arrivals_per_hour]
  numbers.all(number => number.is_finite())
}

test "a guess of over a million million jobs an hour is refused" {
  expect Sizer.new(guessing(each(1e308, 1_000_000_000_001.0))) fails :bad_speed
}

test "a guess of just that is accepted, and its plans are finite" {
  var sizer = Sizer.new(guessing(1e12))
  sizer.adopt(start, "a", "small", start)
  for round in 0..3 { tell(edit sizer, start + round * 30s, "a", :busy, round) }
  expect is_finite(sizer.decide(start + 1m))
}

type Exponent = Int where -323 <= it <= 308
type Count = Int where it >= 0
type Micros = Int where 1 <= it <= 1 << 50
type Step = pass(Micros) | tick | queue(Count, Count) | worker(State, Count) | busy_spell

test "whatever policy is accepted and whatever is reported, every number in a plan is finite" (
  exponent: Exponent,
  period: Micros,
  is_in_hours: Bool,
  headroom_percent: Count,
  steps: List<Step>,
) {
  measure_over = period * if is_in_hours { 1h } else { 1us }
  policy = Policy { ..guessing(10.0.pow(F64(exponent)), measure_over), headroom_percent }
  if exponent > 12 {
    expect Sizer.new(policy) fails :bad_speed
    return
  }

  var sizer = Sizer.new(policy), now = start
  sizer.adopt(now, "a", "small", now)
  for step in steps {
    match step {
      :pass(micros) => now += micros * 1us
      :tick => now += 30s
      :queue(depth, finished) => tell_queue(edit sizer, now, depth, finished)
      :worker(state, finished) => tell(edit sizer, now, "a", state, finished)
      :busy_spell => for finished in 0..3 {
        now += 30s
        tell(edit sizer, now, "a", :busy, finished)
      }
    }

    expect is_finite(sizer.decide(now))
  }
}
