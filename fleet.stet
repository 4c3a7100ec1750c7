// Decides when to add or retire workers. The caller keeps the clock and makes the cloud requests.

// A panic would cost the controller its Sizer, and with it the record of what's been ordered.
must only panic explicitly

part sizing/clock
part sizing/estimates
part sizing/exchange
part sizing/failures
part sizing/growth
part sizing/orders
part sizing/planning
part sizing/retirement
part proofs/changes
part proofs/deciding_twice
part proofs/minimum
part proofs/terms

import ./proofs/mixes { after_order, best_mix, bounds_of_best_mix }
import ./proofs/rounding { more_time_does_no_less }
import ./sizing/demand { Demand, QueueReport }
import ./sizing/offers {
  Aim, Offer, Work, choose, choose_for_minimum, find_cheapest, jobs_in, most_work, work_in, work_of,
  work_per_job,
}
import ./sizing/pauses { Pauses }
import ./sizing/plan { Hold, Order, PausedSize, Plan }
import ./sizing/policy { MachineSize, Policy }
import ./sizing/problem { Problem }
import ./sizing/speed { Speed, hours_in }
import ./sizing/worker { Worker, WorkerReport }

// A worker stays here until the controller removes it. Silence never means that a machine is gone,
// and the cloud's own listing may lag behind an order.
pub type Sizer {
  policy: Policy,
  workers: Map<Text, Worker>,
  // There's one for each of the policy's sizes.
  speeds: List<Speed>,
  demand: Demand? = none,
  pauses: Pauses = Pauses {},
  next_number: Int,
  // The latest `now` of any plan since the clock was last set back.
  decided_at: Moment? = none,
}
  claim @speeds.size == @policy.sizes.size
  claim @policy.is_usable()
  claim every _, worker in @workers { worker.size < @policy.sizes.size }

  // A worker that takes no more jobs is never counted on, and so nor is one that's being stopped.
  claim every _, worker in @workers {
    worker.is_retiring or worker.state() is not :draining | :drained
  }

  // A machine that could have a job can't be refused.
  claim every _, worker in @workers { worker.delivery is :settled or worker.state() is :booting }

  // A worker that's stalled has been heard from, and hasn't drained.
  claim every _, worker in @workers {
    not worker.is_stalled or (worker.latest is some(report) and report.state is not :drained)
  }

export fn Sizer.new(take policy: Policy) -> Sizer fails Problem {
  claim if succeeds {
    identical(result.policy, old policy) and result.workers.is_empty() and result.demand is none
  }

  claim if succeeds { result.pauses.latest.is_empty() }

  policy.check()
  speeds = policy.sizes.map(size => Speed.guess(size.jobs_per_hour, policy.measure_over))
  Sizer { policy, workers: Map(), speeds, next_number: 1 }
}

// Adds a machine that this Sizer didn't order. After a restart, adopt them all before deciding.
export fn Sizer.adopt(edit self, now: Moment, id: Str, size_name: Str, launched_at: Moment)
    fails Problem {
  claim if fails { identical(self, old self) }
  claim succeeds
    == (not id.is_empty()
      and not (old @workers).has(id)
      and any size in @policy.sizes { size.name == size_name })

  // The machine is in service, as it was described, and nothing else changes.
  claim if succeeds {
    @workers.get(id) is some(worker)
      and @policy.sizes[worker.size].name == size_name
      and worker.launched_at == launched_at
      and not worker.is_retiring
      and worker.latest is none
      and worker.delivery is :settled
  }

  claim @is_same_but_for(id, old self) and identical(@speeds, old @speeds)
  claim identical(@pauses, old @pauses)

  if id.is_empty() { fail :no_name }
  if @workers.has(id) { fail :known_worker }
  size = @policy.find_size(size_name) else fail :unknown_size
  @workers[id] = Worker.unheard(size, launched_at, @policy, now)
}

// Forgets a machine that has been stopped or has died. That's never a failed order.
export fn Sizer.remove(edit self, id: Str) fails Problem {
  claim fails == not (old @workers).has(id)
  claim not @workers.has(id)
  claim @is_same_but_for(id, old self) and identical(@speeds, old @speeds)
  claim identical(@pauses, old @pauses)

  if @workers.swap_remove(id) is none { fail :unknown_worker }
}

// Forgets a machine that the cloud has refused to supply, and pauses its size.
export fn Sizer.report_refusal(edit self, now: Moment, id: Str) fails Problem {
  claim if fails { identical(self, old self) }
  claim succeeds == ((old @workers).get(id) is some(was) and was.delivery is not :settled)
  claim if succeeds { not @workers.has(id) }
  claim @is_same_but_for(id, old self) and identical(@speeds, old @speeds)
  claim if (old @workers).get(id) is some(was) and was.delivery is :awaited {
    @pauses.show_failure(old @pauses, was.size, now, @policy.retry_after)
      and @pauses.are_same_but_for(was.size, old @pauses)
  } else {
    identical(@pauses, old @pauses)
  }

  worker = @workers.get(id) else fail :unknown_worker
  if worker.delivery is :settled { fail :not_awaited }
  if worker.delivery is :awaited {
    @pauses.record_failure(worker.size, now, @policy.retry_after)
  }

  _ = @workers.swap_remove(id)
}

// Records a worker's state. A report that's older than the one that's held is ignored.
export fn Sizer.report_worker(edit self, now: Moment, id: Str, report: WorkerReport) fails Problem {
  claim if fails { identical(self, old self) }
  claim succeeds == ((old @workers).has(id) and report.at <= now and report.finished >= 0)

  // A report that isn't older is the one that counts from now on, and only for its own worker.
  claim if succeeds and (old @workers).get(id) is some(was) and @workers.get(id) is some(worker) {
    worker.latest == report
      or (worker.latest == was.latest and was.latest is some(held) and held.at > report.at)
  }

  claim @is_same_but_for(id, old self) and @workers.has(id) == (old @workers).has(id)

  // A late report changes nothing, unless the one that's held is from before the clock was set
  // back.
  claim if (old @workers).get(id) is some(was) and was.latest is some(held) {
    if report.at < held.at and held.at - now <= @policy.stale_after { identical(self, old self) }
  }

  // A drain is never taken back, and a report only begins one by saying so. An order is settled
  // for good when its machine comes up.
  claim if (old @workers).get(id) is some(was) and @workers.get(id) is some(worker) {
    worker.is_retiring == (was.is_retiring or worker.state() is :draining | :drained)
      and worker.size == was.size
      and worker.launched_at == was.launched_at
      and worker.delivery == if worker.state() is :booting { was.delivery } else { :settled }
  }

  // Only an ordered machine's coming up starts the doubling again, and no report ends a pause.
  claim if (old @workers).get(id) is some(was) and @workers.get(id) is some(worker) {
    if worker.delivery == was.delivery {
      identical(@pauses, old @pauses)
    } else {
      @pauses.show_delivery(old @pauses, was.size, was.launched_at)
        and @pauses.are_same_but_for(was.size, old @pauses)
    }
  }

  // The queue's count still includes a job that was taken after it. So news of a worker that stays
  // in service never leaves one more of those jobs to order a machine for.
  claim if @demand is some(demand) and report.at > demand.latest.at {
    if @workers.get(id) is some(worker) and worker.is_counted(@policy, now) {
      @unclaimed_jobs(now) <= (old self).unclaimed_jobs(now)
    }
  }

  // Jobs that no report caught running never make the machines look faster, however many there are,
  // now or later. Nor do another size's jobs, or those that were finished in a silence.
  claim every size, speed in @speeds {
    (old self).catches_jobs(id, size, report)
      or (not (speed.jobs_per_hour() > (old @speeds)[size].jobs_per_hour())
        and speed.has_no_new_timed_jobs((old @speeds)[size]))
  }

  if report.at > now { fail :from_the_future }
  if report.finished < 0 { fail :negative_count }
  edit worker = @workers.get(id) else fail :unknown_worker
  if worker.latest is some(held) and not @policy.supersedes(report.at, held.at, now) { return }

  if worker.delivery is not :settled and report.state is not :booting {
    @pauses.record_delivery(worker.size, worker.launched_at)
  }

  if worker.record(report, @policy, @demand?.waiting_since) is some(sample) {
    @speeds[worker.size].add(sample, report.at, @policy.measure_over)
  }
}

// Records the state of the queue. A report that's older than the one that's held is ignored.
export fn Sizer.report_queue(edit self, now: Moment, report: QueueReport) fails Problem {
  claim if fails { identical(self, old self) }
  claim succeeds == (report.at <= now and report.depth >= 0 and report.finished >= 0)
  claim identical(self, Sizer { ..old self, demand: @demand })
  claim if (old @demand)?.latest is some(held) {
    if report.at < held.at and held.at - now <= @policy.stale_after { identical(self, old self) }
  }

  claim if succeeds {
    @demand is some(demand)
      and (demand.latest == report or (demand.latest.at > report.at and identical(self, old self)))
  }

  if report.at > now { fail :from_the_future }
  if report.depth < 0 or report.finished < 0 { fail :negative_count }

  if edit @demand is some(demand) {
    if @policy.supersedes(report.at, demand.latest.at, now) { demand.record(report, @policy) }
  } else {
    @demand = Demand.new(report)
  }
}

// Returns what to do now, and remembers it as requested.
export fn Sizer.decide(edit self, now: Moment) -> Plan {
  spec before = (old self).requested()
  spec excess = max(before - (old @policy).max_workers, 0)
  spec known = (old self).as_found(now)
  spec has_stuck = known.has_stuck_machine(now)

  // The count stays within the owner's limits. Draining machines only overflow them to keep the
  // minimum.
  claim @policy.min_workers <= result.requested <= @policy.max_workers
  claim result.requested == @requested() == before + result.launch.size - result.drain.size
  claim if not result.launch.is_empty() {
    @workers.size <= @policy.max_workers or result.requested == @policy.min_workers
  }

  // Without current measurements, only what's over the limit is drained.
  claim if not (old self).has_current_reports(now) { result.drain.size == excess }
  claim if not known.is_measured(now) { result.drain.size == excess }

  // Nothing from before the clock was set back is left to look fresh when it catches up.
  claim if old @decided_at is some(then) and then - now > @policy.stale_after { @has_no_reports() }
  claim @decided_at is some(then) and then >= now
  claim not @is_set_back(now)
  claim if (old self).is_set_back(now) { @pauses.latest.is_empty() }

  // The fleet grows only for a shortage, and none is left that it could have grown for.
  claim result.requested <= before
    or before < @policy.min_workers
    or (known.is_short(now) and known.has_open_size(now))
  claim not @is_short(now) or not @has_open_size(now)
  claim result.wants_a_size == @is_short(now)

  // While there's room, no waiting job is left to a worker that's stalled, or isn't due to start
  // it in time. Nor does a drain leave one so.
  claim @free_workers_suffice(now)
    or @unclaimed_jobs(now) <= 0
    or @workers.size >= @policy.max_workers
    or not @has_open_size(now)
  claim @free_workers_suffice(now) or known.are_stuck(result.drain, excess, now)

  // It stops growing as soon as it can, and no choice of sizes wastes room that the backlog needs.
  claim result.requested <= max(before, @policy.min_workers)
    or (result.launch.size <= known.unclaimed_jobs(now) and @needs_last(result.launch, now))
  claim if known.is_bound_to_be_late(now) {
    total_capacity(@workers, @policy, @speeds, now) >= @target_capacity(now)
      or @grew_most_by_guesses(known, now)
  } else if known.slots(now) > 0 {
    total_capacity(@workers, @policy, @speeds, now)
      >= min(@target_capacity(now), known.most_capacity(now))
  }

  // Only the minimum gets a size that's paused or at its limit, and only once no size is open.
  claim @grew_in_open_sizes(known, now)
    or (before < result.requested == @policy.min_workers and not @has_open_size(now))
  claim @grew_within_limits(known)

  // Nothing is launched for any other reason until the last launch has been heard from.
  claim result.launch.is_empty() or @has_unheard_worker()
  claim if known.has_unheard_worker() and not result.launch.is_empty() { result.requested > before }

  // Only a limit can take away capacity that's needed. A stuck machine has none.
  claim known.are_stuck(result.drain, excess, now)
    or total_capacity(@workers, @policy, @speeds, now) >= @target_capacity(now)
  claim known.are_stuck(result.drain, excess, now)
    or (known.capacity_to_keep(now) is some(keep)
      and total_capacity(@workers, @policy, @speeds, now) >= keep)
  claim result.requested >= min(before - excess, known.jobs_under_way())
    or known.are_stuck(result.drain, excess, now)

  // Only a limit can give up paid time, and no surplus worker is kept past the end of it.
  claim known.are_nearly_unpaid(result.drain, excess, now)
  claim if result.launch.is_empty() and known.capacity_to_keep(now) is some(keep) {
    not @has_surplus(keep, now)
  }

  // Only the minimum or the measurements keep a stuck machine past the end of its paid time. It
  // holds up every other worker, even in the plan that drains it.
  claim if known.is_measured(now) { not @has_stuck_surplus(now) }
  claim if has_stuck { known.are_stuck(result.drain, excess, now) }

  // Giving up on a machine takes away no capacity.
  claim if known.are_stuck(result.drain, 0, now) {
    total_capacity(@workers, @policy, @speeds, now)
      >= total_capacity(known.workers, @policy, @speeds, now)
  }

  // Nothing is ordered in exchange for it, so any orders just fill the minimum or meet a shortage.
  claim if has_stuck and not result.launch.is_empty() {
    before + result.launch.size == @policy.min_workers
      or ((before < @policy.min_workers or (known.is_short(now) and known.has_open_size(now)))
        and result.launch.size <= known.unclaimed_jobs(now)
        and @needs_last(result.launch, now))
  }

  // A controller that carries out the plan has just the fleet that was counted.
  claim @follows_from(known, result.launch, result.drain, now)
  claim identical(self, Sizer {
    ..known,
    workers: @workers,
    next_number: @next_number,
    decided_at: @decided_at,
  })

  // No job is cut off.
  claim every id in result.stop {
    (old @workers).get(id) is some(worker)
      and worker.latest is some(report)
      and report.state is :drained
      and now - report.at <= @policy.stale_after
  }

  // No machine is left running unnoticed, and no other is named.
  claim known.names_just(result.stop, worker => {
    worker.state() is :drained and worker.latest is some(report) and @is_recent(report.at, now)
  })

  claim known.names_just(result.lost, worker => worker.is_lost(@policy, now))
  claim known.names_just(result.drain_again, worker => {
    worker.is_retiring and worker.state() is :booting | :idle | :busy
  })

  // Each order that's lost has been counted as a failure, and the plan tells of every pause.
  claim @has_no_new_failures(now) and result.paused == pauses_among(@policy.sizes, @pauses, now)

  // Each stalled worker is named once, whether this plan found the stall or an earlier one did.
  claim result.stalled.all_distinct(id => id) and @has_no_new_stalls()
  claim known.names_just(
    result.stalled,
    worker => worker.is_stalled and not worker.is_lost(@policy, now),
  )

  self = @as_found(now)
  stop = @ids_where(worker => worker.may_stop(@policy, now))
  lost = @ids_where(worker => worker.is_lost(@policy, now))
  stalled = @ids_where(worker => worker.is_stalled and not worker.is_lost(@policy, now))
  drain_again =
    @ids_where(worker => worker.is_retiring and worker.state() is not :draining | :drained)

  prove every id in stop {
    (old @workers).get(id) is some(worker) and worker.may_stop(@policy, now)
  }

  changes = @resize(now)
  proof changes_bring_no_news(known, self, changes, now)
  Plan {
    launch: changes.launch,
    drain: changes.drain,
    drain_again,
    stop,
    lost,
    stalled,
    requested: @requested(),
    hold: changes.hold,
    paused: @paused_sizes(now),
    wants_a_size: changes.wants_a_size,
    needed_jobs: jobs_in(@needed_work(now)),
    capacity_jobs: jobs_in(@capacity(now)),
    jobs_per_hour: @speeds.map(speed => speed.jobs_per_hour()),
    arrivals_per_hour: @fresh_demand(now)?.sustained_rate() else 0.0,
  }
}

// Whether the policy, the queue and every worker but this one are as they were.
spec fn Sizer.is_same_but_for(self, id: Str, before: Sizer) -> Bool {
  identical(@policy, before.policy) and identical(@demand, before.demand) and every other: Text {
    other == id or @workers.get(other) == before.workers.get(other)
  }
}

// Whether the report shows jobs finished on this size, and it or a recent one found the worker at
// them.
spec fn Sizer.catches_jobs(self, id: Str, size: Int, report: WorkerReport) -> Bool {
  @workers.get(id) is some(worker)
    and worker.size == size
    and worker.latest is some(held)
    and 0s <= report.at - held.at <= @policy.stale_after
    and report.finished > held.finished
    and (held.state is :busy | :draining or report.state is :busy | :draining)
}

// Whether these orders and drains, with no ID twice, are all that has changed in the workers.
spec fn Sizer.follows_from(
  self,
  before: Sizer,
  launch: [Order],
  drain: [Text],
  now: Moment,
) -> Bool {
  launch.all_distinct(order => order.id)
    and drain.all_distinct(id => id)
    and every order in launch {
      not before.workers.has(order.id) and @has_ordered(order, now)
    }
    and every id in drain { before.workers.get(id) is some(was) and not was.is_retiring }
    and every id, was in before.workers {
      @workers.get(id) == Worker { ..was, is_retiring: was.is_retiring or drain.has(id) }
    }
    and every id, _ in @workers {
      before.workers.has(id) or any order in launch { order.id == id }
    }
}

spec fn Sizer.has_ordered(self, order: Order, now: Moment) -> Bool {
  @workers.get(order.id) is some(worker)
    and @policy.sizes[worker.size].name == order.size
    and worker == Worker {
      size: worker.size,
      launched_at: now,
      ready_at: now + @policy.sizes[worker.size].boot_time,
      delivery: :awaited,
    }
}

spec fn Sizer.names_just(self, ids: [Text], matches: fn(Worker) -> Bool) -> Bool {
  every id in ids { @workers.has(id) }
    and every id, worker in @workers { ids.has(id) == matches(worker) }
}

// A report from before the clock was set back is no better than an old one.
spec fn Sizer.is_recent(self, at: Moment, now: Moment) -> Bool {
  now - at <= @policy.stale_after and at - now <= @policy.stale_after
}

spec fn Sizer.has_current_reports(self, now: Moment) -> Bool {
  @demand is some(demand) and @is_recent(demand.latest.at, now) and every _, worker in @workers {
    worker.is_retiring or (worker.latest is some(report) and @is_recent(report.at, now))
  }
}

fn Sizer.fresh_demand(self, now: Moment) -> read Demand? {
  demand = try @demand
  if @policy.is_fresh(demand.latest.at, now) { demand } else { none }
}

fn Sizer.requested(self) -> Int { @workers.values().count(worker => not worker.is_retiring) }

fn Sizer.ids_where(self, matches: fn(Worker) -> Bool) -> List<Text> {
  claim @names_just(result, matches) and result.all_distinct(id => id)

  var ids = List<Text>()
  for id, worker in @workers {
    if matches(worker) { ids.push(id) }
  }

  ids
}
