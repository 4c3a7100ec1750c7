// Workers that stay at one job for too long.

import ../fleet { Sizer }
import ../sizing/policy { MachineSize, Policy }
import ../sizing/samples { readme_policy, small, start }
import ../sizing/worker { State }
import ./helpers { Member, fleet_of, join, tell, tell_queue }

// Worker a reports one job from `start` until `until`.
fn hung_until(until: Moment) -> Sizer {
  var sizer = Sizer.new(readme_policy(1)), now = start
  sizer.adopt(start, "a", "small", start)
  while now <= until {
    tell_queue(edit sizer, now, 0)
    tell(edit sizer, now, "a", :busy)
    plan = sizer.decide(now)
    expect plan.stalled.join(" ") == if now > start + 10m { "a" } else { "" }
    expect plan.stop.is_empty() and plan.lost.is_empty()
    now += 30s
  }

  sizer
}

test "a stalled worker is named in every plan until its job ends" {
  var sizer = hung_until(start + 59m + 30s)
  tell(edit sizer, start + 1h, "a", each(State.all), 1)
  expect sizer.decide(start + 1h).stalled.is_empty()
}

test "a stalled worker that goes silent is named as stalled until it's named as lost" {
  var sizer = hung_until(start + 30m)
  quiet = sizer.decide(start + 40m)
  expect quiet.stalled == ["a"] and quiet.lost.is_empty()
  silent = sizer.decide(start + 40m + 30s)
  expect silent.stalled.is_empty() and silent.lost == ["a"]

  tell(edit sizer, start + 41m, "a", :busy)
  expect sizer.decide(start + 41m).stalled == ["a"]
  sizer.remove("a")
  expect sizer.decide(start + 41m).stalled.is_empty()
}

test "a worker stays stalled when another's slow job lowers their size's speed" {
  var sizer = Sizer.new(readme_policy(2))
  for id in ["slow", "hung"] { join(edit sizer, start, id, :idle) }
  for minute in 1..=60 {
    tell(edit sizer, start + minute * 1m, "slow", :busy)
    tell(edit sizer, start + minute * 1m, "hung", if minute < 45 { :idle } else { :busy })
  }

  expect sizer.decide(start + 60m).stalled == ["slow", "hung"]
  tell(edit sizer, start + 61m, "slow", :idle, 1)
  plan = sizer.decide(start + 61m)

  // Five jobs should now take over 25 minutes.
  expect plan.jobs_per_hour[0] < 12.0 and plan.stalled == ["hung"]
}

test "a hung worker that's draining doesn't keep an idle machine running" {
  var sizer = Sizer.new(readme_policy())
  sizer.adopt(start, "a", "small", start - 30m)
  sizer.adopt(start, "b", "small", start)
  for tick in 0..=24 * 120 {
    after = tick * 30s
    now = start + after
    tell_queue(edit sizer, now, 0)
    tell(edit sizer, now, "a", if after <= 24m { :busy } else { :draining })
    if after <= 54m + 30s {
      tell(edit sizer, now, "b", if after <= 54m { :idle } else { :drained })
    }

    plan = sizer.decide(now)
    expect plan.drain.join(" ") == if after == 24m { "a" } else if after == 54m { "b" } else { "" }
    expect plan.stop.join(" ") == if after == 54m + 30s { "b" } else { "" }
    expect plan.stalled.join(" ") == if after > 10m { "a" } else { "" }
    expect plan.launch.is_empty()
    for id in plan.stop { sizer.remove(id) }
  }
}

test "as many workers stay as have a job that hasn't stalled, however many have one that has" {
  (hung, working, state) = (each(0..=3), each(0..=3), each(State.busy, State.draining))
  var sizer = fleet_of(readme_policy(), List.filled_by(4, n => Member { id: "idle{n}" }))
  for n in 0..hung + working {
    sizer.adopt(start, "w{n}", "small", start - 55m)
    if n < hung { tell(edit sizer, start - 11m, "w{n}", :busy) }
    tell(edit sizer, start, "w{n}", state)
  }

  plan = sizer.decide(start)
  expect plan.requested == working and plan.stalled.size == hung and plan.stop.is_empty()
}

type JobsPerHour = Int where 1 <= it <= 120
type Minutes = Int where 0 <= it <= 12
type Name = a | b | c
type Phase = working | draining | next_job | done
data Step { minutes: Minutes, name: Name, phase: Phase }

// What one worker's reports have shown. Its times are in minutes from `start`.
data Seen { at: Int = 0, job_since: Int? = none, finished: Int = 0, is_stalled: Bool = false }

test "every plan names just the workers that are stalled and not lost, and stops none of them" (
  jobs_per_hour: JobsPerHour,
  steps: List<Step>,
) {
  size = MachineSize { ..small(), jobs_per_hour: F64(jobs_per_hour) }
  var sizer = Sizer.new(Policy { ..readme_policy(), sizes: [size] })
  var ledger = List.filled(3, Seen {}), minute = 0
  for name in Name.all { join(edit sizer, start, name.name, :idle) }

  for step in steps {
    minute += step.minutes
    edit sender = ledger[Int(step.name)]
    if step.phase is :next_job | :done { sender = Seen { finished: sender.finished + 1 } }
    if step.phase is not :done { sender.job_since = sender.job_since else minute }
    sender.at = minute
    state: State = match step.phase {
      :working | :next_job => :busy
      :draining => :draining
      :done => :idle
    }

    tell(edit sizer, start + minute * 1m, step.name.name, state, sender.finished)
    plan = sizer.decide(start + minute * 1m)

    var expected = List<Text>()
    for at, edit seen in ledger {
      lasted = seen.at - (seen.job_since else continue)
      if lasted > 10 and plan.jobs_per_hour[0] * (F64(lasted) / 60.0) > 5.0 {
        seen.is_stalled = true
      }

      if seen.is_stalled and minute - seen.at <= 10 { expected.push(Name.all[at].name) }
    }

    expect plan.stalled == expected and plan.stop.is_empty()
  }
}
