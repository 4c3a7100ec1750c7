// The two halves of a plan: taking stock of the fleet, and changing it.

part of fleet

// The fleet as a plan finds it, before it orders or drains anything.
fn Sizer.as_found(take self, now: Moment) -> Sizer {
  spec was_set_back = (old self).is_set_back(now)
  spec heard = if was_set_back { (old self).without_reports(now) } else { old self }

  claim identical(result, Sizer {
    ..heard.with_failures_found(now).with_stalls_found(),
    decided_at: result.decided_at,
  })

  claim identical(result.policy, old @policy) and result.requested() == (old self).requested()
  claim result.decided_at is some(then) and then >= now
  claim result.is_up_to_date(now)
  claim if was_set_back { result.has_no_reports() and result.pauses.latest.is_empty() }
  claim if result.has_current_reports(now) { (old self).has_current_reports(now) }
  claim every id, worker in result.workers {
    worker.latest is none or ((old @workers).get(id) is some(was) and was.latest == worker.latest)
  }

  claim if not was_set_back {
    every id, was in old @workers {
      result.workers.get(id) is some(worker)
        and worker.is_lost(result.policy, now) == was.is_lost(result.policy, now)
    }
  }

  claim if (old self).is_up_to_date(now) {
    identical(result, Sizer { ..old self, decided_at: result.decided_at })
  }

  if @is_set_back(now) { self = @without_reports(now) }
  prove not @is_set_back(now)
  prove if was_set_back { @has_no_new_failures(now) }
  spec first = self
  self = @with_failures_found(now)
  spec second = self
  prove every id, worker in @workers {
    first.workers.get(id) is some(was) and worker == Worker { ..was, delivery: worker.delivery }
  }

  prove not @is_set_back(now)
  prove if (old self).is_up_to_date(now) { identical(self, old self) }
  self = @with_stalls_found()
  prove every id, worker in @workers {
    second.workers.get(id) is some(was)
      and worker == Worker { ..was, is_stalled: worker.is_stalled }
  }

  prove @is_up_to_date(now)
  @decided_at = max(@decided_at else now, now)
  self
}

// A stall is remembered until the worker's own reports end it. Otherwise one stalled job that did
// end would lower the size's speed, and so hide the others. And a worker that takes no jobs would
// be trusted again as soon as others had emptied the queue.
fn Sizer.with_stalls_found(take self) -> Sizer {
  claim identical(result, Sizer { ..old self, workers: result.workers })
  claim result.requested() == (old self).requested()
  claim every id: Text { result.workers.has(id) == (old @workers).has(id) }
  claim every id, was in old @workers {
    result.workers.get(id) == Worker {
      ..was,
      is_stalled: was.is_stalled or was.looks_stalled(result.policy, result.speeds, result.demand),
    }
  }

  // Looking again finds no more.
  claim result.has_no_new_stalls()
  claim if (old self).has_no_new_stalls() { identical(result, old self) }

  for _, edit worker in @workers {
    if worker.looks_stalled(@policy, @speeds, @demand) { worker.is_stalled = true }
  }

  self
}

spec fn Sizer.has_no_new_stalls(self) -> Bool {
  every _, worker in @workers {
    worker.is_stalled or not worker.looks_stalled(@policy, @speeds, @demand)
  }
}

// Whether taking stock again would find nothing new.
spec fn Sizer.is_up_to_date(self, now: Moment) -> Bool {
  not @is_set_back(now) and @has_no_new_failures(now) and @has_no_new_stalls()
}

data Changes { launch: List<Order>, drain: List<Text>, hold: Hold?, wants_a_size: Bool }

// Orders and drains machines. `decide` says what these claims are for.
fn Sizer.resize(edit self, now: Moment) -> Changes {
  spec known = old self
  spec before = known.requested()
  spec excess = max(before - known.policy.max_workers, 0)

  claim identical(self, Sizer { ..known, workers: @workers, next_number: @next_number })
  claim @follows_from(known, result.launch, result.drain, now)
  claim @policy.min_workers <= @requested() <= @policy.max_workers
  claim @requested() == before + result.launch.size - result.drain.size
  claim result.launch.is_empty()
    or @workers.size <= @policy.max_workers
    or @requested() == @policy.min_workers
  claim if not known.is_measured(now) { result.drain.size == excess }

  claim @requested() <= before
    or before < @policy.min_workers
    or (known.is_short(now) and known.has_open_size(now))
  claim not @is_short(now) or not @has_open_size(now)
  claim result.wants_a_size == @is_short(now)
  claim @requested() <= max(before, @policy.min_workers)
    or (result.launch.size <= known.unclaimed_jobs(now) and @needs_last(result.launch, now))
  claim if known.is_bound_to_be_late(now) {
    total_capacity(@workers, @policy, @speeds, now) >= @target_capacity(now)
      or @grew_most_by_guesses(known, now)
  } else if known.slots(now) > 0 {
    total_capacity(@workers, @policy, @speeds, now)
      >= min(@target_capacity(now), known.most_capacity(now))
  }

  claim @grew_in_open_sizes(known, now)
    or (before < @requested() == @policy.min_workers and not @has_open_size(now))
  claim @grew_within_limits(known)
  claim result.launch.is_empty() or @has_unheard_worker()
  claim if known.has_unheard_worker() and not result.launch.is_empty() { @requested() > before }

  claim result.drain.size <= excess
    or known.has_stuck_machine(now)
    or (known.capacity_to_keep(now) is some(keep)
      and total_capacity(@workers, @policy, @speeds, now) >= max(keep, @target_capacity(now)))
  claim @requested() >= min(before - excess, known.jobs_under_way()) or known.has_stuck_machine(now)
  claim known.are_nearly_unpaid(result.drain, excess, now)
  claim if result.launch.is_empty() and known.capacity_to_keep(now) is some(keep) {
    not @has_surplus(keep, now)
  }

  claim if known.is_measured(now) { not @has_stuck_surplus(now) }
  claim if known.has_stuck_machine(now) { known.are_stuck(result.drain, excess, now) }
  claim if known.are_stuck(result.drain, 0, now) {
    total_capacity(@workers, @policy, @speeds, now)
      >= total_capacity(known.workers, @policy, @speeds, now)
  }

  claim if known.has_stuck_machine(now) and not result.launch.is_empty() {
    before + result.launch.size == @policy.min_workers
      or ((before < @policy.min_workers or (known.is_short(now) and known.has_open_size(now)))
        and result.launch.size <= known.unclaimed_jobs(now)
        and @needs_last(result.launch, now))
  }

  // This comes before the orders, which can't have been heard from yet.
  may_drain_stuck = @measurement_hold(now) is none
  growth = @grow(now)
  var launch = growth.orders
  spec grown = self
  hold = @hold(now)
  keep = @capacity_to_keep(now)
  prove if known.has_unheard_worker() { not may_drain_stuck }
  var drain = @shrink(keep, may_drain_stuck, now)
  proof orders_are_not_stuck(known, grown, launch, drain, now)
  proof orders_outlast_drains(known, grown, self, launch, drain, now)
  spec shrunk = self
  if keep is some(least) and @exchange(least, now) is some(exchange) {
    prove known.are_nearly_unpaid([exchange.retired], 0, now)
    proof exchange_follows_drains(known, shrunk, self, drain, exchange, now)
    prove not known.are_stuck(drain + [exchange.retired], 0, now)
    drain.push(exchange.retired)
    launch.push(exchange.ordered)
  }

  Changes { launch, drain, hold, wants_a_size: growth.wants_a_size }
}
