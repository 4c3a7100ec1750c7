// Judges the plans for generated fleets whose measurements are all fresh, which histories seldom
// reach with busy workers. The sums here are in whole jobs, and use none of the library's helpers.

import ../sizing/policy { Policy }
import ../sizing/samples { sample_policy, start }
import ./helpers { Member, fleet_of, tell, tell_queue }

type Few = Int where 0 <= it <= 4
type JobsPerMinute = Int where 0 <= it <= 25

// It's billed by the hour, and takes a minute to stop, so it may go with 1 to 6 minutes left.
type MinutesLeft = Int where 0 <= it <= 7

data Machine { is_large: Bool, is_busy: Bool, minutes_left: MinutesLeft }
type Machines = List<Machine> where it.size <= 8

fn Machine.jobs_in_time(self) -> Int {
  if @is_large { 300 } else { 30 }
}

fn Machine.may_go(self) -> Bool { 1 <= @minutes_left <= 6 }

fn Machine.member(self, id: Str) -> Member {
  Member {
    id,
    state: if @is_busy { :busy } else { :idle },
    age: 1h - @minutes_left * 1m,
    size: if @is_large { "large" } else { "small" },
  }
}

test "every surplus worker goes when its paid time ends, no other does, and idle ones go first" (
  machines: Machines,
  min_workers: Few,
  jobs_per_minute: JobsPerMinute,
) {
  // With no room under the maximum, no machine is exchanged.
  policy = sample_policy(min(min_workers, machines.size), machines.size)
  members = List.filled_by(machines.size, at => machines[at].member("{at}"))
  var sizer = fleet_of(policy, members, jobs_per_minute)
  plan = sizer.decide(start)

  var gone = List<Machine>(), kept = List<Machine>()
  for at, machine in machines {
    if plan.drain.has("{at}") { gone.push(machine) } else { kept.push(machine) }
  }

  spare_jobs = kept.sum(machine => machine.jobs_in_time()) - 30 * jobs_per_minute
  spare_workers = kept.size - max(policy.min_workers, machines.count(machine => machine.is_busy))
  expect gone.all(machine => machine.may_go())
  expect gone.is_empty() or (spare_jobs >= 0 and spare_workers >= 0)

  for machine in kept.filter(machine => machine.may_go()) {
    expect spare_workers == 0 or spare_jobs < machine.jobs_in_time()
    expect machine.is_busy
      or not gone.any(other => other.is_busy and other.is_large == machine.is_large)
  }
}

type Several = Int where 0 <= it <= 12

// Its minutes left are in its second hour, so it has had time to get stuck.
data Stuck { is_large: Bool, minutes_left: MinutesLeft }
type SomeStuck = List<Stuck> where it.size <= 5

test "every stuck machine goes when its paid time ends, down to the minimum, and no other does" (
  stuck: SomeStuck,
  machines: Machines,
  min_workers: Several,
  room: Few,
  depth: u8,
) {
  count = stuck.size + machines.size
  members = List.filled_by(machines.size, at => machines[at].member("{at}"))
  policy = sample_policy(min(min_workers, count + room), count + room)
  var sizer = fleet_of(policy, members)
  var due = List<(Text, Stuck)>()
  for at, machine in stuck {
    size = if machine.is_large { "large" } else { "small" }
    sizer.adopt(start - 11m, "stuck-{at}", size, start - 2h + machine.minutes_left * 1m)
    tell(edit sizer, start, "stuck-{at}", :booting)
    if 1 <= machine.minutes_left <= 6 { due.push(("stuck-{at}", machine)) }
  }

  tell_queue(edit sizer, start, depth)
  plan = sizer.decide(start)
  if stuck.is_empty() { return }

  // The dearest go first, and then those that are nearest the end.
  due.sort_by(((_, machine)) => (not machine.is_large, machine.minutes_left))
  spare = count + plan.launch.size - policy.min_workers
  expect plan.drain == due.first_items(spare).map(((id, _)) => id)
  expect depth > 0 or plan.launch.size == max(policy.min_workers - count, 0)

  ordered = plan.launch.sum(order => if order.size == "large" { 250 } else { 28 })
  expect plan.capacity_jobs == F64(machines.sum(machine => machine.jobs_in_time()) + ordered)
}

type Percent = Int where 0 <= it <= 100
type Burst = Int where 0 <= it <= 40

test "the workers that stay cover the highest recent rate, its headroom and what's waiting" (
  jobs_per_minute: Few,
  burst: Burst,
  waiting: Few,
  headroom_percent: Percent,
) {
  members = List.filled_by(30, at => Member { id: "{at}" })
  var sizer = fleet_of(Policy { ..sample_policy(), headroom_percent }, members, jobs_per_minute)
  tell_queue(edit sizer, start, waiting, 10 * jobs_per_minute + burst)

  // A period is five minutes, in which each worker finishes five jobs. The waiting jobs have
  // arrived in this period too, and each needs a worker to be cleared within a minute.
  peak = max(5 * jobs_per_minute, burst + waiting)
  for_arrivals = (peak * (100 + headroom_percent)).ceil_div(5 * 100)
  expect sizer.decide(start).requested == for_arrivals + waiting
}

type Minute = Int where 0 <= it <= 60
type FarBack = Int where 4 <= it <= 60

// Nothing is reported after `start`. The test keeps the true time, and the Sizer gets the clock's.
test "silence never shrinks a fleet, and ends with all of it lost, whenever the clock is set back" (
  machines: Machines,
  set_at: Minute,
  minutes_back: FarBack,
) {
  members = List.filled_by(machines.size, at => machines[at].member("{at}"))
  var sizer = fleet_of(sample_policy(), members + [Member { id: "done", state: :drained }])
  var fleet_size = machines.size + 1
  for minute in 0..=80 {
    plan = sizer.decide(start + (if minute < set_at { minute } else { minute - minutes_back }) * 1m)
    fleet_size += plan.launch.size
    if minute > 2 { expect plan.drain.is_empty() and plan.stop.is_empty() }

    // That's the longest boot, and then `lost_after`.
    if minute > set_at + 15 { expect plan.lost.size == fleet_size }
  }
}
