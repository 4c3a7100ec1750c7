import ./samples { start }

fn run_for(edit speed: Speed, from: Int, to: Int, jobs_per_minute: F64) {
  for minute in from..to {
    sample = Sample { jobs: jobs_per_minute, busy_hours: hours_in(1m), longest_hours: hours_in(1m) }
    speed.add(sample, start + minute * 1m, 5m)
  }
}

fn is_near(speed: Speed, expected: F64) -> Bool { (speed.jobs_per_hour() - expected).abs() < 0.001 }

test "the guess stands until there are measurements" {
  guess = each(0.5, 60.0, 1e6)
  expect is_near(Speed.guess(guess, 5m), guess)
}

test "measurements replace a wrong guess, and follow a change" {
  var speed = Speed.guess(each(1.0, 60.0, 1e6), 5m)
  run_for(edit speed, 0, 60, 10.0)
  expect is_near(speed, 600.0)
  run_for(edit speed, 60, 120, 5.0)
  expect is_near(speed, 300.0)
}

test "jobs that were never seen running leave the speed as it was" {
  var speed = Speed.guess(60.0, 5m)
  for minute in 0..30 { speed.add(Sample { jobs: 1.0 }, start + minute * 1m, 5m) }
  expect is_near(speed, 60.0)
}

test "a few lucky samples don't replace the estimate" {
  var speed = Speed.guess(600.0, 5m)
  run_for(edit speed, 0, 60, 10.0)
  run_for(edit speed, 60, 66, 15.0)
  expect speed.jobs_per_hour() < 630.0
}

test "however long the night, no more than twice `measure_over` of untimed work is kept in hand" {
  var speed = Speed.guess(60.0, 5m)
  rounds = each(1, 30, 59, 60, 90, 119, 600)
  for round in 0..rounds {
    at = start + round * 2m
    speed.add(Sample { jobs: 1.0, busy_hours: hours_in(1m), longest_hours: hours_in(2m) }, at, 5m)
    speed.add(Sample { jobs: 100.0 }, at, 5m)
  }

  expect is_near(speed, 60.0)

  // This job takes eleven minutes more than the estimate allows.
  slow = Sample { jobs: 1.0, busy_hours: hours_in(12m), longest_hours: hours_in(12m) }
  speed.add(slow, start + rounds * 2m + 12m, 5m)
  expect speed.jobs_per_hour() < 59.9
}

test "an untimed job doesn't take away timed ones that are ahead of the estimate" {
  var speed = Speed.guess(60.0, 5m)
  speed.add(
    Sample { jobs: 10.0, busy_hours: hours_in(1m), longest_hours: hours_in(20m) },
    start,
    5m,
  )
  speed.add(Sample { jobs: 1.0 }, start + 1m, 5m)

  // With this one, eleven timed jobs have had ten minutes of busy time.
  slow = Sample { jobs: 1.0, busy_hours: hours_in(9m), longest_hours: hours_in(9m) }
  speed.add(slow, start + 10m, 5m)
  expect is_near(speed, 60.0)
}

test "a slow job lowers the speed even if its start is unknown" {
  var speed = Speed.guess(60.0, 5m)
  speed.add(Sample { jobs: 1.0, busy_hours: hours_in(7m) }, start, 5m)
  expect is_near(speed, 30.0)
}

test "a guess about long jobs weighs as much as five of them" {
  var speed = Speed.guess(1.0, 5m)
  speed.add(Sample { jobs: 1.0, busy_hours: 3.0, longest_hours: 3.0 }, start, 5m)
  expect is_near(speed, 6.0 / 8.0)
}

test "old samples still give way after the clock is set back" {
  var speed = Speed.guess(60.0, 5m)
  run_for(edit speed, 1440, 1441, 1.0)
  run_for(edit speed, 0, 120, 10.0)
  expect is_near(speed, 600.0)
}
