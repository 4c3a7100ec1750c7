// A pretend queue and fleet, whose machines boot and work exactly as they're said to. There's a
// round of reports and a plan every 30 seconds, and jobs can begin and end between rounds.

import ../fleet { Sizer }
import ../sizing/plan { Plan }
import ../sizing/policy { MachineSize, Policy }
import ../sizing/samples { sample_policy, start }
import ../sizing/worker { State }
import ./helpers { tell, tell_queue }

pub const round_time = 30s

data Job { came_at: Moment, percent_of_usual: Int = 100 }

data Machine {
  id: Text,
  job_time: Duration,
  launched_at: Moment,
  ready_at: Moment,
  // When its boot or its latest job ends.
  free_at: Moment,
  started: Int = 0,
  is_draining: Bool = false,
}

fn Machine.has_job(self, now: Moment) -> Bool { @started > 0 and now < @free_at }

fn Machine.finished(self, now: Moment) -> Int {
  @started - if @has_job(now) { 1 } else { 0 }
}

fn Machine.state(self, now: Moment) -> State {
  if now < @ready_at { return :booting }
  if @has_job(now) {
    return if @is_draining { :draining } else { :busy }
  }

  if @is_draining { :drained } else { :idle }
}

pub data Farm {
  sizer: Sizer,
  // What the sizes are really like. They begin as the policy has them.
  sizes: List<MachineSize>,
  // The cloud refuses every order for this size.
  sold_out: Text? = none,
  // The time of the next round.
  now: Moment,
  machines: List<Machine> = [],
  waiting: Deque<Job> = Deque(),
  started: Int = 0,
  longest_wait: Duration = 0s,
  // The machines that the cloud has supplied, by size.
  ordered: Map<Text, Int> = Map(),
  refused: Int = 0,
  most_machines: Int = 0,
  // The minutes that its machines have begun.
  paid_minutes: Int = 0,
}

pub fn Farm.new(policy: Policy, now: Moment) -> Farm {
  Farm { sizer: Sizer.new(policy), sizes: policy.sizes, now }
}

// Its backlogs should be gone in ten minutes, and a boot takes 90 seconds of that.
pub fn one_size_policy(jobs_per_hour: F64) -> Policy {
  size = MachineSize {
    name: "only",
    jobs_per_hour,
    price_per_hour: 10,
    boot_time: 90s,
    billing_period: 1m,
  }

  Policy { ..sample_policy(1, 100), sizes: [size], clear_within: 10m, headroom_percent: 20 }
}

// It has that policy, and workers w0, w1 and so on. The guess is right unless one is given.
pub fn Farm.of_one_size(
  now: Moment,
  job_seconds: Int,
  workers: Int = 1,
  guess: F64? = none,
) -> Farm {
  jobs_per_hour = 3600.0 / F64(job_seconds)
  var farm = Farm.new(one_size_policy(guess else jobs_per_hour), now)
  farm.sizes[0].jobs_per_hour = jobs_per_hour
  for n in 0..workers { farm.adopt("w{n}", "only") }
  farm
}

fn Farm.add_machine(edit self, id: Str, size_name: Str, is_up: Bool) {
  size = @sizes.first_where(size => size.name == size_name) else panic("{size_name} isn't a size")
  job_time = Duration.from_float_seconds(3600.0 / size.jobs_per_hour) else panic("it's too slow")
  ready_at = if is_up { @now } else { @now + size.boot_time }
  @machines.push(Machine { id, job_time, launched_at: @now, ready_at, free_at: ready_at })
  @most_machines = max(@most_machines, @machines.size)
}

// Adopts a machine that's launched now, and is up at once.
pub fn Farm.adopt(edit self, id: Str, size: Str) {
  @sizer.adopt(@now, id, size, @now)
  @add_machine(id, size, true)
}

// Gives an idle machine a job that outlasts any test.
pub fn Farm.hang(edit self, at: Size) {
  @machines[at].free_at = @now + 1000h
  @machines[at].started += 1
  @started += 1
}

pub fn Farm.submit(edit self, jobs: Int, percent_of_usual: Int = 100) {
  for _ in 0..jobs { @waiting.push_back(Job { came_at: @now, percent_of_usual }) }
  @start_jobs()
}

// Each job goes to the first of the machines that can start it soonest.
fn Farm.start_jobs(edit self) {
  while @waiting.first() is some(job) {
    at = @machines.find_min_by(machine => (machine.is_draining, max(machine.free_at, job.came_at)))
      else break
    edit machine = @machines[at]
    if machine.is_draining or machine.free_at > @now { break }

    began_at = max(machine.free_at, job.came_at)
    machine.free_at = began_at + machine.job_time * job.percent_of_usual / 100
    machine.started += 1
    @started += 1
    @longest_wait = max(@longest_wait, began_at - job.came_at)
    _ = @waiting.pop_front()
  }

  if @waiting.first() is some(job) { @longest_wait = max(@longest_wait, @now - job.came_at) }
}

pub fn Farm.finished(self) -> Int { @started - @machines.count(machine => machine.has_job(@now)) }

pub fn Farm.report(edit self) {
  tell_queue(edit @sizer, @now, @waiting.size, @finished())
  for machine in @machines {
    tell(edit @sizer, @now, machine.id, machine.state(@now), machine.finished(@now))
  }
}

fn Farm.carry_out(edit self, plan: Plan) {
  for order in plan.launch {
    if @sold_out == order.size {
      @sizer.report_refusal(@now, order.id)
      @refused += 1
    } else {
      @add_machine(order.id, order.size, false)
      @ordered.increment(order.size)
    }
  }

  for edit machine in @machines {
    if plan.drain.has(machine.id) { machine.is_draining = true }
  }

  for id in plan.stop { @sizer.remove(id) }
  @machines.retain(machine => not plan.stop.has(machine.id))
}

pub fn no_jobs(_at: Moment) -> Int { 0 }

// Runs up to the next round. `arrivals` gives the jobs that come at each second.
pub fn Farm.work(edit self, arrivals: fn(Moment) -> Int) {
  @paid_minutes += @machines.count(machine => (@now - machine.launched_at).seconds() % 60 == 0)
  for _ in 0..round_time.seconds() {
    @now += 1s
    for _ in 0..arrivals(@now) { @waiting.push_back(Job { came_at: @now }) }
  }

  @start_jobs()
}

// Plays the round at `now`, runs up to the next, and returns the plan.
pub fn Farm.round(edit self, arrivals: fn(Moment) -> Int = no_jobs) -> Plan {
  @report()
  plan = @sizer.decide(@now)
  @carry_out(plan)
  @work(arrivals)
  plan
}

// Plays the rounds that come before `until`.
pub fn Farm.play(edit self, until: Moment, arrivals: fn(Moment) -> Int = no_jobs) {
  while @now < until { _ = @round(arrivals) }
}

// Submits a batch at the given time, and returns the longest wait in the three hours after it.
pub fn Farm.wait_for_batch(edit self, at: Moment, jobs: Int) -> Duration {
  @play(at)
  @longest_wait = 0s
  @ordered.clear()
  @submit(jobs)
  @play(at + 3h)
  @longest_wait
}
