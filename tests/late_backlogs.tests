// Backlogs that look bound to be late, because a size has been measured as slower than its guess,
// rightly or wrongly.

import ../fleet { Sizer }
import ../sizing/samples { midnight, readme_policy, start }
import ./farm { Farm }
import ./helpers { join, orders_of, tell, tell_queue }

test "after a large machine's job hangs for an hour, each morning's backlog is on time" {
  var farm = Farm.new(readme_policy(), start - 2h)
  farm.adopt("a", "large")
  farm.submit(1, 60_000)
  while farm.now <= start - 1h {
    after = farm.now - (start - 2h)
    plan = farm.round()
    expect plan.stalled.has("a") == (10m < after < 1h)
    expect plan.drain.has("a") == (after == 54m) and plan.stop.has("a") == (after == 1h)
  }

  for day in 0..2 { expect farm.wait_for_batch(start + day * 24h, 3000) <= 20m }
}

test "after a night of scheduled jobs on a large machine, each morning's backlog is on time" {
  var farm = Farm.new(readme_policy(), midnight)
  farm.adopt("a", "large")
  until = start - each(0s, 2h)
  while farm.now < until {
    farm.submit(1)
    _ = farm.round()
  }

  for day in 0..2 { expect farm.wait_for_batch(start + day * 24h, 3000) <= 20m }
}

test "a size that's really slow isn't ordered next morning, if the other can be on time" {
  var farm = Farm.new(readme_policy(), start)
  farm.sizes[1].jobs_per_hour = 60.0
  _ = farm.wait_for_batch(start, 3000)

  // Forty small machines can just do 1,440, with no headroom.
  expect farm.wait_for_batch(start + 24h, each(1000, 1440)) <= 20m
  expect farm.ordered.keys() == ["small"]
}

type Rounds = Int where 1 <= it <= 120
type Jobs = Int where 0 <= it <= 5
type Hundreds = Int where 1 <= it <= 60

// A worker's reports, of which every so many show jobs finished. It's never faster than its guess.
data Spell { is_large: Bool, is_busy: Bool, rounds: Rounds, finishes_every: Rounds, jobs: Jobs }
type Spells = List<Spell> where it.size <= 6

test "however slow a size has looked, a backlog that the limits allow is on time" (
  spells: Spells,
  hundreds: Hundreds,
) {
  var farm = Farm.new(readme_policy(), start), now = midnight
  for spell in spells {
    farm.sizer.adopt(now, "a", if spell.is_large { "large" } else { "small" }, now)
    jobs = if spell.is_large { spell.jobs } else { min(spell.jobs, 1) }
    for round in 0..=spell.rounds {
      finished = jobs * (round / min(spell.finishes_every, spell.rounds))
      tell(edit farm.sizer, now, "a", if spell.is_busy { :busy } else { :idle }, finished)
      now += 30s
    }

    farm.sizer.remove("a")
  }

  expect farm.wait_for_batch(start, 100 * hundreds) <= 20m
}

test "a guess is only tried again if some waiting job would have no machine" {
  (depth, expected) = each((40, "40 small"), (41, "40 large"))
  var policy = readme_policy()
  policy.sizes[0].jobs_per_hour = 1.0
  policy.sizes[1].jobs_per_hour = 2.0
  var sizer = Sizer.new(policy)

  // Large turns out to take four hours for a job.
  sizer.adopt(start - 48h, "a", "large", start - 48h)
  for minute in 0..=48 * 60 {
    tell(edit sizer, start - 48h + minute * 1m, "a", :busy, minute / 240)
  }

  sizer.remove("a")

  tell_queue(edit sizer, start, depth)
  plan = sizer.decide(start)
  expect orders_of(plan) == expected and plan.jobs_per_hour[1] < 0.5
}

test "a backlog that's bound to be late gets the fastest size, even for the minimum" {
  var sizer = Sizer.new(readme_policy(10))
  sizer.adopt(start - 1h, "a", "large", start - 1h)
  for minute in 0..=60 {
    tell(edit sizer, start - 1h + minute * 1m, "a", :busy, minute / 60)
  }

  sizer.remove("a")
  tell_queue(edit sizer, start, 3000)
  expect orders_of(sizer.decide(start)) == "40 large"
}

test "a backlog is bound to be late from the first job that the fleet and any orders couldn't do" {
  (depth, expected) = each((1520, "20 small"), (1521, "20 large"))
  var sizer = Sizer.new(readme_policy())
  sizer.adopt(start - 2h, "a", "large", start - 2h)
  for tick in 0..=120 {
    tell(edit sizer, start - 2h + tick * 30s, "a", :busy, tick / 120)
  }

  sizer.remove("a")

  for n in 0..20 { join(edit sizer, start, "w{n}", :idle) }
  tell_queue(edit sizer, start, depth)
  plan = sizer.decide(start)
  expect plan.jobs_per_hour[1].round() == 47.0 and orders_of(plan) == expected
}
