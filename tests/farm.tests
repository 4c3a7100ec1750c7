// A pretend queue and fleet of several sizes, whose machines boot and work exactly as they're said
// to. There's a round of reports and a plan every 30 seconds.

import ../fleet { Sizer }
import ../sizing/plan { Plan }
import ../sizing/policy { MachineSize, Policy }
import ../sizing/samples { start }
import ../sizing/worker { State }
import ./helpers { tell, tell_queue }

// `start` is 08:00.
pub const midnight = start - 8h

data Job { came_at: Moment, percent_of_usual: Int }

data Machine {
  id: Text,
  job_time: Duration,
  ready_at: Moment,
  // When its boot or its latest job ends.
  free_at: Moment,
  started: Int = 0,
  is_draining: Bool = false,
}

fn Machine.has_job(self, now: Moment) -> Bool { @started > 0 and now < @free_at }

fn Machine.finished(self, now: Moment) -> Int {
  @started - if @has_job(now) { 1 } else { 0 }
}

fn Machine.state(self, now: Moment) -> State {
  if now < @ready_at { return :booting }
  if @has_job(now) {
    return if @is_draining { :draining } else { :busy }
  }

  if @is_draining { :drained } else { :idle }
}

pub data Farm {
  sizer: Sizer,
  // What the sizes are really like. They begin as the policy has them.
  sizes: List<MachineSize>,
  // The time of the next round.
  now: Moment,
  machines: List<Machine> = [],
  waiting: Deque<Job> = Deque(),
  started: Int = 0,
  longest_wait: Duration = 0s,
  // The machines that have been ordered, by size.
  ordered: Map<Text, Int> = Map(),
}

pub fn Farm.new(policy: Policy, now: Moment) -> Farm {
  Farm { sizer: Sizer.new(policy), sizes: policy.sizes, now }
}

fn Farm.add_machine(edit self, id: Str, size_name: Str, is_up: Bool) {
  size = @sizes.first_where(size => size.name == size_name) else panic("{size_name} isn't a size")
  job_time = Duration.from_float_seconds(3600.0 / size.jobs_per_hour) else panic("it's too slow")
  ready_at = if is_up { @now } else { @now + size.boot_time }
  @machines.push(Machine { id, job_time, ready_at, free_at: ready_at })
}

// Adopts a machine that's launched now, and is up at once.
pub fn Farm.adopt(edit self, id: Str, size: Str) {
  @sizer.adopt(@now, id, size, @now)
  @add_machine(id, size, true)
}

pub fn Farm.submit(edit self, jobs: Int, percent_of_usual: Int = 100) {
  for _ in 0..jobs { @waiting.push_back(Job { came_at: @now, percent_of_usual }) }
}

// Each job goes to the machine that's free first.
fn Farm.start_jobs(edit self) {
  while @waiting.first() is some(job) {
    at = @machines.find_min_by(machine => (machine.is_draining, machine.free_at)) else break
    edit machine = @machines[at]
    if machine.is_draining or machine.free_at > @now { break }

    began_at = max(machine.free_at, job.came_at)
    machine.free_at = began_at + machine.job_time * job.percent_of_usual / 100
    machine.started += 1
    @started += 1
    @longest_wait = max(@longest_wait, began_at - job.came_at)
    _ = @waiting.pop_front()
  }

  if @waiting.first() is some(job) { @longest_wait = max(@longest_wait, @now - job.came_at) }
}

// Plays the round at `now`, and returns its plan.
pub fn Farm.round(edit self) -> Plan {
  now = @now
  @start_jobs()
  under_way = @machines.count(machine => machine.has_job(now))
  tell_queue(edit @sizer, now, @waiting.size, @started - under_way)
  for machine in @machines {
    tell(edit @sizer, now, machine.id, machine.state(now), machine.finished(now))
  }

  plan = @sizer.decide(now)
  for order in plan.launch {
    @add_machine(order.id, order.size, false)
    @ordered.increment(order.size)
  }

  for edit machine in @machines {
    if plan.drain.has(machine.id) { machine.is_draining = true }
  }

  for id in plan.stop { @sizer.remove(id) }
  @machines.retain(machine => not plan.stop.has(machine.id))
  @now += 30s
  plan
}

// Plays the rounds that come before `until`.
pub fn Farm.play(edit self, until: Moment) {
  while @now < until { _ = @round() }
}

// Submits a batch at the given time, and returns the longest wait in the three hours after it.
pub fn Farm.wait_for_batch(edit self, at: Moment, jobs: Int) -> Duration {
  @play(at)
  @longest_wait = 0s
  @ordered.clear()
  @submit(jobs)
  @play(at + 3h)
  @longest_wait
}
