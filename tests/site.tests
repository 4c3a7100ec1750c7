// A pretend queue and fleet that run a second at a time, so that jobs can begin and end between
// reports.

import ../fleet { Sizer }
import ../sizing/policy { MachineSize, Policy }
import ../sizing/samples { sample_policy, start }
import ../sizing/worker { State }
import ./helpers { tell, tell_queue }

pub const seconds_per_report = 30
pub const boot_seconds = 90
pub const eight_am = 8 * 3600

// Returns a sizer for one size of machine, with workers w0, w1 and so on adopted at `start`.
pub fn sizer_guessing(jobs_per_hour: F64, workers: Int = 1) -> Sizer {
  size = MachineSize {
    name: "only",
    jobs_per_hour,
    price_per_hour: 10,
    boot_time: boot_seconds * 1s,
    billing_period: 1m,
  }

  policy = Policy {
    ..sample_policy(1, 100),
    sizes: [size],
    clear_within: 10m,
    headroom_percent: 20,
  }

  var sizer = Sizer.new(policy)
  for n in 0..workers { sizer.adopt(start, "w{n}", "only", start - 1h) }
  sizer
}

// Its times, like the Site's, are in seconds from `start`.
data Machine {
  id: Text,
  launched_at: Int = 0,
  ready_at: Int = 0,
  job_ends_at: Int? = none,
  finished: Int = 0,
  is_draining: Bool = false,
}

fn Machine.state(self, second: Int) -> State {
  if second < @ready_at { return :booting }
  if @job_ends_at is none {
    return if @is_draining { :drained } else { :idle }
  }

  if @is_draining { :draining } else { :busy }
}

pub data Site {
  sizer: Sizer,
  job_seconds: Int,
  machines: List<Machine>,
  seconds_to_boot: Int = boot_seconds,
  // The cloud refuses every order for this size.
  sold_out: Text? = none,
  second: Int = 0,
  // When each waiting job arrived.
  waiting: Deque<Int> = Deque(),
  finished: Int = 0,
  longest_wait: Int = 0,
  most_machines: Int = 0,
  refused: Int = 0,
  // The minutes that its machines have begun.
  paid_minutes: Int = 0,
}

// Every job takes the same time, and the policy's guess is right.
pub fn Site.new(job_seconds: Int, workers: Int = 1) -> Site {
  var site = Site {
    sizer: sizer_guessing(3600.0 / F64(job_seconds), workers),
    job_seconds,
    machines: List.filled_by(workers, n => Machine { id: "w{n}" }),
  }

  site.report()
  site
}

pub fn Site.now(self) -> Moment { start + @second * 1s }

// Gives a machine a job that never ends.
pub fn Site.hang(edit self, at: Size) { @machines[at].job_ends_at = Int.max_value() }

// Runs up to the time of the next reports. `arrivals` gives the jobs that come in each second.
pub fn Site.work(edit self, arrivals: fn(Int) -> Int) {
  for _ in 0..seconds_per_report {
    @second += 1
    for _ in 0..arrivals(@second) { @waiting.push_back(@second) }
    if @waiting.first() is some(oldest) { @longest_wait = max(@longest_wait, @second - oldest) }

    for edit machine in @machines {
      if (@second - machine.launched_at) % 60 == 1 { @paid_minutes += 1 }
      if machine.job_ends_at == @second {
        machine.job_ends_at = none
        machine.finished += 1
        @finished += 1
      }

      if machine.state(@second) is :idle and @waiting.pop_front() is not none {
        machine.job_ends_at = @second + @job_seconds
      }
    }
  }
}

pub fn Site.report(edit self) {
  now = @now()
  tell_queue(edit @sizer, now, @waiting.size, @finished)
  for machine in @machines {
    tell(edit @sizer, now, machine.id, machine.state(@second), machine.finished)
  }
}

// Runs until the given second, and carries out a plan after each round of reports.
pub fn Site.play(edit self, until: Int, arrivals: fn(Int) -> Int) {
  while @second < until {
    @work(arrivals)
    @report()
    plan = @sizer.decide(@now())
    for order in plan.launch {
      if @sold_out == order.size {
        @sizer.report_refusal(@now(), order.id)
        @refused += 1
        continue
      }

      ready_at = @second + @seconds_to_boot
      @machines.push(Machine { id: order.id, launched_at: @second, ready_at })
    }

    @most_machines = max(@most_machines, @machines.size)
    for edit machine in @machines {
      if plan.drain.has(machine.id) { machine.is_draining = true }
    }

    for id in plan.stop { @sizer.remove(id) }
    @machines.retain(machine => not plan.stop.has(machine.id))
  }
}
