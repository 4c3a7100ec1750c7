import ../fleet { Sizer }
import ../sizing/samples { sample_policy, start }
import ./helpers { join, tell }

fn speeds(edit sizer: Sizer, now: Moment) -> List<F64> {
  sizer.decide(now).jobs_per_hour.map(speed => speed.round())
}

test "each size's speed comes from its own workers' busy time" {
  var sizer = Sizer.new(sample_policy())
  join(edit sizer, start, "a", :idle)

  // It's busy for one minute in ten, and finishes 4 jobs in that minute.
  for round in 0..12 {
    for minute in 1..=10 {
      now = start + round * 10m + minute * 1m
      finished = 4 * round + if minute > 1 { 4 } else { 0 }
      tell(edit sizer, now, "a", if minute == 1 { :busy } else { :idle }, finished)
    }
  }

  expect speeds(edit sizer, start + 2h) == [240.0, 600.0]
}

test "a crowd that's partway through its first jobs doesn't look slow" {
  var sizer = Sizer.new(sample_policy())
  for n in 0..100 {
    join(edit sizer, start, "w{n}", :busy)
    tell(edit sizer, start + 30s, "w{n}", :busy)
  }

  expect speeds(edit sizer, start + 30s) == [60.0, 600.0]
  for n in 0..100 { tell(edit sizer, start + 1m, "w{n}", :busy, 1) }
  expect speeds(edit sizer, start + 1m) == [60.0, 600.0]
}

test "a gap, a restarted counter and a repeated report are not measurements" {
  var sizer = Sizer.new(sample_policy())
  join(edit sizer, start, "a", :busy)
  tell(edit sizer, start + 3m, "a", :busy, 1000)
  tell(edit sizer, start + 3m, "a", :busy, 1000)
  tell(edit sizer, start + 4m, "a", :busy, 2)
  expect speeds(edit sizer, start + 4m) == [60.0, 600.0]
}
