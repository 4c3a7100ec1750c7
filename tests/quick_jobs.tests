// Speeds that quick jobs have left too high.

import ../fleet { Sizer }
import ../sizing/policy { Policy }
import ../sizing/samples { readme_policy, start }
import ../sizing/worker { WorkerReport }
import ./farm { Farm }
import ./helpers { tell }

test "after a batch of quick jobs, an ordinary one soon has the right speed and more machines" {
  var farm = Farm.new(readme_policy(), start - 2h)
  farm.submit(500, each(1, 10))
  farm.play(start)
  farm.submit(300)
  farm.play(start + 15m)
  expect 108.0 <= farm.round().jobs_per_hour[0] <= 132.0
  farm.play(start + 2h)
  expect farm.longest_wait <= 35m
  expect 108.0 <= farm.round().jobs_per_hour[0] <= 132.0
}

type Workers = Int where 1 <= it <= 4
type Rounds = Int where 1 <= it <= 70
type Gap = Int where 5 <= it <= 120
type Period = Int where 1 <= it <= 900
type Pace = Int where 1 <= it <= 20

data Spell { rounds: Rounds, is_busy: Bool, jobs_per_round: u16 }
type Spells = List<Spell> where it.size <= 4

// The workers report every `gap` seconds, one after another, and the measuring period is in
// seconds.
test "whatever came before, two periods at a steady pace bring the speed down to it" (
  spells: Spells,
  at_first: u16,
  workers: Workers,
  gap: Gap,
  period: Period,
  jobs_per_round: Pace,
) {
  var sizer = Sizer.new(Policy { ..readme_policy(), measure_over: period * 1s })
  var now = start, finished = 0
  for n in 0..workers { sizer.adopt(now, "w{n}", "small", now) }
  for spell in spells + [Spell { rounds: 1, is_busy: true, jobs_per_round: at_first }] {
    for _ in 0..spell.rounds {
      now += gap * 1s
      finished += spell.jobs_per_round
      for n in 0..workers {
        tell(edit sizer, now + n * 1s, "w{n}", if spell.is_busy { :busy } else { :idle }, finished)
      }
    }
  }

  steady_from = now
  pace = 3600.0 * F64(jobs_per_round) / F64(gap)
  while now - steady_from < 3 * period * 1s + 2m {
    now += gap * 1s
    finished += jobs_per_round
    for n in 0..workers { tell(edit sizer, now + n * 1s, "w{n}", :busy, finished) }
    if now - steady_from >= 2 * period * 1s {
      expect sizer.decide(now + workers * 1s).jobs_per_hour[0] <= 1.1 * pace
    }
  }
}

test "jobs needn't end between every two reports, so long as one does within `stale_after`" {
  var farm = Farm.new(readme_policy(), start - 2h)
  farm.submit(500, 1)
  farm.play(start)
  percent_of_usual = each(70, 130, 250, 390)
  farm.submit(300, percent_of_usual)
  farm.play(start + 15m)
  expect farm.round().jobs_per_hour[0] <= 1.1 * 12_000.0 / F64(percent_of_usual)
}

test "one long job among quick ones isn't a steady pace" {
  var farm = Farm.new(Policy { ..readme_policy(1), max_workers: 1 }, start)
  farm.adopt("a", "large")
  farm.submit(600)
  farm.submit(1, 9000)
  farm.submit(600)
  farm.play(start + 70m)
  expect farm.round().jobs_per_hour[1] > 400.0
}

test "a steady pace counts from the report before a long job's end" {
  var sizer = Sizer.new(readme_policy())
  sizer.adopt(start, "a", "small", start)
  for tick in 0..=20 { tell(edit sizer, start + tick * 30s, "a", :busy, 100 * tick) }
  for tick in 21..=50 {
    tell(edit sizer, start + tick * 30s, "a", :busy, 2000 + max(tick - 30, 0))
  }

  expect sizer.decide(start + 25m).jobs_per_hour[0] <= 132.0
}

test "a steady pace counts though one worker's reports come later than another's" {
  lag = each(0s, 45s, 2m)
  var sizer = Sizer.new(readme_policy())
  for id in ["prompt", "late"] { sizer.adopt(start, id, "small", start) }
  for tick in 0..=40 {
    now = start + tick * 30s
    finished = 100 * min(tick, 20) + max(tick - 20, 0)
    tell(edit sizer, now, "prompt", :busy, finished)
    sizer.report_worker(now, "late", WorkerReport { at: now - lag, state: :busy, finished })
  }

  expect sizer.decide(start + 20m).jobs_per_hour[0] <= 132.0
}

test "a steady pace counts after the clock is set back" {
  var sizer = Sizer.new(readme_policy())
  sizer.adopt(start, "a", "small", start)
  for tick in 0..=20 { tell(edit sizer, start + tick * 30s, "a", :busy, 100 * tick) }
  for tick in 0..=20 {
    tell(edit sizer, start - 1h + tick * 30s, "a", :busy, 2000 + tick)
  }

  expect sizer.decide(start - 50m).jobs_per_hour[0] <= 132.0
}
