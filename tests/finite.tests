// Every number in a plan is finite.

import ../fleet { Sizer }
import ../sizing/plan { Plan }
import ../sizing/policy { MachineSize, Policy }
import ../sizing/samples { readme_policy, small, start }
import ./helpers { tell }

fn guessing(jobs_per_hour: F64, measure_over: Duration = 2h) -> Policy {
  Policy { ..readme_policy(), sizes: [MachineSize { ..small(), jobs_per_hour }], measure_over }
}

fn is_finite(plan: Plan) -> Bool {
  numbers = plan.jobs_per_hour + [plan.needed_jobs, plan.capacity_jobs, plan.arrivals_per_hour]
  numbers.all(number => number.is_finite())
}

test "a guess of over a million million jobs an hour is refused" {
  expect Sizer.new(guessing(each(1e308, 1_000_000_000_001.0))) fails :bad_speed
}

test "a guess of just that is accepted, and its plans are finite" {
  var sizer = Sizer.new(guessing(1e12))
  sizer.adopt(start, "a", "small", start)
  for round in 0..3 { tell(edit sizer, start + round * 30s, "a", :busy, round) }
  expect is_finite(sizer.decide(start + 1m))
}
