// Decides which workers to drain.

part of fleet

// Returns the reason that the measurements aren't good enough to shrink on, if there is one. Even a
// stuck machine stays for these.
fn Sizer.measurement_hold(self, now: Moment) -> Hold? {
  claim (result is none) == @is_measured(now)

  demand = @fresh_demand(now) else return :queue_stale
  if demand.peak_rate(@policy) is none { return :queue_history_short }
  if @any_in_service(worker => not worker.has_fresh_report(@policy, now)) { return :worker_stale }
  none
}

// The workers that aren't stuck also stay while any is booting. That's given as the reason in place
// of a stale worker, since a new machine hasn't been heard from either.
fn Sizer.hold(self, now: Moment) -> Hold? {
  claim if result is none { @has_current_reports(now) and not @has_unheard_worker() }
  claim (result is none)
    == (@has_current_reports(now)
      and (@demand?.peak_rate(@policy)) is not none
      and every _, worker in @workers { worker.is_retiring or worker.state() is not :booting })

  hold = @measurement_hold(now)
  if hold is some(:queue_stale | :queue_history_short) { return hold }
  if @any_in_service(worker => worker.state() is :booting) { :worker_booting } else { hold }
}

fn Sizer.any_in_service(self, matches: fn(Worker) -> Bool) -> Bool {
  @workers.any((_, worker) => not worker.is_retiring and matches(worker))
}

// Jobs that are waiting have used up some of their time already. So the workers that stay have to
// be able to clear them this quickly, or each decision would give the backlog a new `clear_within`.
const catch_up_within = 1m

// The capacity that has to stay. It's none if the measurements can't say, and then all of it stays.
fn Sizer.capacity_to_keep(self, now: Moment) -> i128? {
  claim if result is some(keep) { keep >= @target_capacity(now) }
  claim (result is none) == (@hold(now) is not none)

  if @hold(now) is not none { return none }
  demand = try @demand
  arrivals = try demand.peak_rate(@policy)
  headroom = @policy.headroom_on(arrivals)
  backlog = F64(demand.latest.depth) / hours_in(catch_up_within)
  reserve = max(
    i128(work_in(@policy.clear_within, arrivals + headroom + backlog)),
    @tied_up_capacity(now) + work_in(@policy.clear_within, backlog),
  )

  max(reserve, @target_capacity(now))
}

// All the workers' IDs, with the best one to retire first.
fn Sizer.retirement_order(self, now: Moment) -> List<Text> {
  claim every id in result { @workers.has(id) }
  claim every id, _ in @workers { result.has(id) }

  @workers.keys().sorted_by(id => {
    worker = @workers.get(id) else panic("the ID came from this map")
    worker.retirement_rank(@policy, now)
  })
}

// Drains the workers that are over the limit, and those that are surplus and nearly out of paid
// time. A stuck machine does no work, so if the plan may give up on it, only the minimum needs it.
fn Sizer.shrink(edit self, may_drain_stuck: Bool, now: Moment) -> List<Text> {
  spec before = (old self).requested()
  spec excess = max(before - (old @policy).max_workers, 0)

  claim identical(self, Sizer { ..old self, workers: @workers })
  claim @workers.size == (old @workers).size and @requested() == before - result.size
  claim min(before, @policy.min_workers) <= @requested() <= @policy.max_workers
  claim result.size >= excess
  claim if (old self).hold(now) is not none {
    if may_drain_stuck { (old self).are_stuck(result, excess, now) } else { result.size == excess }
  }

  claim result.size == excess
    or (old self).has_stuck_machine(now)
    or ((old self).capacity_to_keep(now) is some(keep)
      and total_capacity(@workers, @policy, @speeds, now) >= keep
      and @requested() >= (old self).jobs_under_way())
  claim @target_capacity(now) <= (old self).target_capacity(now)
  claim @total_by_guesses() == (old self).total_by_guesses()
  claim total_capacity(@workers, @policy, @speeds, now)
    <= total_capacity(old @workers, @policy, @speeds, now)
  claim every size: Int {
    @machines_of(size) == (old self).machines_of(size)
      and @draining_of(size) >= (old self).draining_of(size)
  }

  claim (old self).are_nearly_unpaid(result, excess, now)
  claim if (old self).capacity_to_keep(now) is some(keep) { not @has_surplus(keep, now) }
  claim if may_drain_stuck { not @has_stuck_surplus(now) }
  claim if (old self).are_stuck(result, 0, now) {
    total_capacity(@workers, @policy, @speeds, now)
        == total_capacity(old @workers, @policy, @speeds, now)
      and @target_capacity(now) == (old self).target_capacity(now)
      and @unclaimed_jobs(now) == (old self).unclaimed_jobs(now)
  }

  claim if result.is_empty() { identical(self, old self) }
  claim @follows_from(old self, [], result, now)

  keep = @capacity_to_keep(now)

  // However small the estimate is, there's a use for as many workers as have a job right now. But a
  // stalled job may never end, and says nothing about the work that's coming.
  jobs =
    @workers.count((_, worker) => worker.state() is :busy | :draining and not worker.is_stalled)
  fewest = max(@policy.min_workers, jobs)
  var capacity = @capacity(now), requested = @requested()
  var drain = List<Text>()

  order = @retirement_order(now)
  for at, id in order {
    invariant every other: Text { @workers.has(other) == (old @workers).has(other) }
    invariant requested == @requested() and requested == before - drain.size
    invariant capacity == total_capacity(@workers, @policy, @speeds, now)
    invariant @total_tied_up(now) <= (old self).total_tied_up(now)
    invariant @total_by_guesses() == (old self).total_by_guesses()
    invariant capacity <= total_capacity(old @workers, @policy, @speeds, now)
    invariant every size: Int {
      @machines_of(size) == (old self).machines_of(size)
        and @draining_of(size) >= (old self).draining_of(size)
    }

    invariant requested >= min(before, @policy.min_workers)
    invariant drain.size <= excess
      or (keep is some(least) and capacity >= least and requested >= fewest)
      or (may_drain_stuck and (old self).has_stuck_machine(now))
    invariant if keep is none { (old self).are_stuck(drain, excess, now) }
    invariant if (old self).are_stuck(drain, 0, now) {
      capacity == total_capacity(old @workers, @policy, @speeds, now)
        and @total_tied_up(now) == (old self).total_tied_up(now)
        and @unclaimed_jobs(now) == (old self).unclaimed_jobs(now)
    }

    invariant fewest == max(@policy.min_workers, @jobs_under_way())
    invariant (old self).are_nearly_unpaid(drain, excess, now)
    invariant if keep is some(least) and requested > fewest {
      every i in 0..at {
        @workers[order[i]].is_retiring
          or not @workers[order[i]].is_nearly_unpaid(@policy, now)
          or capacity - @workers[order[i]].capacity(@policy, @speeds, now) < least
      }
    }

    invariant if may_drain_stuck and requested > @policy.min_workers {
      every i in 0..at {
        @workers[order[i]].is_retiring
          or not @workers[order[i]].is_nearly_unpaid(@policy, now)
          or not @workers[order[i]].is_stuck(@policy, now)
      }
    }

    invariant @follows_from(old self, [], drain, now)
    invariant requested <= @policy.max_workers
      or every i in 0..at { @workers[order[i]].is_retiring }

    edit worker = @workers[id]
    if worker.is_retiring { continue }

    without = capacity - worker.capacity(@policy, @speeds, now)
    is_surplus = if worker.is_stuck(@policy, now) {
      may_drain_stuck and requested > @policy.min_workers
    } else {
      keep is some(least) and without >= least and requested > fewest
    }

    if requested > @policy.max_workers or (is_surplus and worker.is_nearly_unpaid(@policy, now)) {
      worker.is_retiring = true
      capacity = without
      requested -= 1
      drain.push(id)
    }
  }

  // The order names every worker, so one pass is enough to get under the limit.
  prove requested <= @policy.max_workers
    or every id, worker in @workers { order.has(id) and worker.is_retiring }

  drain
}
