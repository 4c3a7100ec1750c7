// Decides which workers to drain.

part of fleet

// Returns the reason that the measurements aren't good enough to shrink on, if there is one. Even a
// stuck machine stays for these.
fn Sizer.measurement_hold(self, now: Moment) -> Hold? {
  claim (result is none) == @is_measured(now)

  demand = @fresh_demand(now) else return :queue_stale
  if demand.peak_rate(@policy) is none { return :queue_history_short }
  if @any_in_service(worker => not worker.has_fresh_report(@policy, now)) { return :worker_stale }
  none
}

// The workers that aren't stuck also stay while any is booting. That's given as the reason in place
// of a stale worker, since a new machine hasn't been heard from either.
fn Sizer.hold(self, now: Moment) -> Hold? {
  claim if result is none { @has_current_reports(now) and not @has_unheard_worker() }
  claim (result is none)
    == (@has_current_reports(now)
      and (@demand?.peak_rate(@policy)) is not none
      and every _, worker in @workers { worker.is_retiring or worker.state() is not :booting })

  hold = @measurement_hold(now)
  if hold is some(:queue_stale | :queue_history_short) { return hold }
  if @any_in_service(worker => worker.state() is :booting) { :worker_booting } else { hold }
}

fn Sizer.any_in_service(self, matches: fn(Worker) -> Bool) -> Bool {
  @workers.any((_, worker) => not worker.is_retiring and matches(worker))
}

// Jobs that are waiting have used up some of their time already. So the workers that stay have to
// be able to clear them this quickly, or each decision would give the backlog a new `clear_within`.
const catch_up_within = 1m

// The capacity that has to stay. It's none if the measurements can't say, and then all of it stays.
fn Sizer.capacity_to_keep(self, now: Moment) -> i128? {
  claim if result is some(keep) { keep >= @target_capacity(now) }
  claim (result is none) == (@hold(now) is not none)

  if @hold(now) is not none { return none }
  demand = try @demand
  arrivals = try demand.peak_rate(@policy)
  headroom = @policy.headroom_on(arrivals)
  backlog = F64(demand.latest.depth) / hours_in(catch_up_within)
  reserve = max(
    i128(work_in(@policy.clear_within, arrivals + headroom + backlog)),
    @tied_up_capacity(now) + work_in(@policy.clear_within, backlog),
  )

  max(reserve, @target_capacity(now))
}

// All the workers' IDs, with the best one to retire first.
fn Sizer.retirement_order(self, now: Moment) -> List<Text> {
  claim every id in result { @workers.has(id) }
  claim every id, _ in @workers { result.has(id) }

  @workers.keys().sorted_by(id => {
    worker = @workers.get(id) else panic("the ID came from this map")
    worker.retirement_rank(@policy, now)
  })
}

// Drains the workers that are over the limit, and then those that are surplus or stuck.
fn Sizer.shrink(edit self, keep: i128?, may_drain_stuck: Bool, now: Moment) -> List<Text> {
  proved require keep == @capacity_to_keep(now)

  spec before = (old self).requested()
  spec excess = max(before - (old @policy).max_workers, 0)

  claim identical(self, Sizer { ..old self, workers: @workers })
  claim @workers.size == (old @workers).size and @requested() == before - result.size
  claim min(before, @policy.min_workers) <= @requested() <= @policy.max_workers
  claim result.size >= excess
  claim if (old self).hold(now) is not none {
    if may_drain_stuck { (old self).are_stuck(result, excess, now) } else { result.size == excess }
  }

  claim result.size == excess
    or (old self).has_stuck_machine(now)
    or (keep is some(least)
      and total_capacity(@workers, @policy, @speeds, now) >= least
      and @requested() >= (old self).jobs_under_way())
  claim @target_capacity(now) <= (old self).target_capacity(now)
  claim @total_by_guesses() == (old self).total_by_guesses()
  claim total_capacity(@workers, @policy, @speeds, now)
    <= total_capacity(old @workers, @policy, @speeds, now)
  claim every size: Int {
    @machines_of(size) == (old self).machines_of(size)
      and @draining_of(size) >= (old self).draining_of(size)
  }

  claim (old self).are_nearly_unpaid(result, excess, now)
  claim if keep is some(least) { not @has_surplus(least, now) }
  claim if may_drain_stuck { not @has_stuck_surplus(now) }
  claim if (old self).are_stuck(result, 0, now) {
    total_capacity(@workers, @policy, @speeds, now)
        == total_capacity(old @workers, @policy, @speeds, now)
      and @target_capacity(now) == (old self).target_capacity(now)
      and @unclaimed_jobs(now) == (old self).unclaimed_jobs(now)
  }

  claim if result.is_empty() { identical(self, old self) }
  claim @follows_from(old self, [], result, now)

  order = @retirement_order(now)
  over_limit = @drain_over_limit(order, now)
  spec within_limit = self

  // A stuck machine is booting, which holds up the others, so no plan drains both kinds.
  unneeded = if keep is some(least) {
    @drain_surplus(order, least, now)
  } else if may_drain_stuck {
    @drain_stuck(order, now)
  } else {
    List<Text>()
  }

  proof drains_add_up(old self, within_limit, self, over_limit, unneeded, now)
  over_limit + unneeded
}

// Drains as many workers as the fleet is over its maximum, whatever the measurements say.
fn Sizer.drain_over_limit(edit self, order: [Text], now: Moment) -> List<Text> {
  proved require @is_listed_in(order)
  claim @has_only_drained(old self, result, now)
  claim result.size == max((old self).requested() - @policy.max_workers, 0)

  var requested = @requested(), drain = List<Text>()
  for at, id in order {
    invariant @has_only_drained(old self, drain, now) and requested == @requested()
    invariant drain.is_empty() or requested >= @policy.max_workers
    invariant every i in 0..at { @workers[order[i]].is_retiring }

    if requested <= @policy.max_workers { break }
    if @workers[id].is_retiring { continue }

    spec was = self
    @retire(id)
    proof drains_add_up(old self, was, self, drain, [id], now)
    requested -= 1
    drain.push(id)
  }

  // The order names every worker, so one pass is enough to get under the limit.
  prove requested <= @policy.max_workers
    or every id, worker in @workers { order.has(id) and worker.is_retiring }

  drain
}

// Drains the workers that are nearly out of paid time, as long as enough workers and capacity stay.
fn Sizer.drain_surplus(edit self, order: [Text], keep: i128, now: Moment) -> List<Text> {
  proved require @is_listed_in(order)
  claim @has_only_drained(old self, result, now) and (old self).are_nearly_unpaid(result, 0, now)
  claim result.is_empty()
    or (total_capacity(@workers, @policy, @speeds, now) >= keep
      and @requested() >= max(@policy.min_workers, (old self).jobs_under_way()))
  claim not @has_surplus(keep, now)

  // However small the estimate is, there's a use for as many workers as have a job right now. But a
  // stalled job may never end, and says nothing about the work that's coming.
  jobs =
    @workers.count((_, worker) => worker.state() is :busy | :draining and not worker.is_stalled)
  fewest = max(@policy.min_workers, jobs)
  var capacity = @capacity(now), requested = @requested(), drain = List<Text>()
  for at, id in order {
    invariant @has_only_drained(old self, drain, now) and requested == @requested()
    invariant (old self).are_nearly_unpaid(drain, 0, now)
    invariant capacity == total_capacity(@workers, @policy, @speeds, now)
    invariant fewest == max(@policy.min_workers, @jobs_under_way())
    invariant drain.is_empty() or (capacity >= keep and requested >= fewest)
    invariant every i in 0..at {
      @workers[order[i]].is_retiring
        or not @workers[order[i]].is_nearly_unpaid(@policy, now)
        or capacity - @workers[order[i]].capacity(@policy, @speeds, now) < keep
    }

    if requested <= fewest { break }
    worker = @workers[id]
    if worker.is_retiring or not worker.is_nearly_unpaid(@policy, now) { continue }
    without = capacity - worker.capacity(@policy, @speeds, now)
    if without < keep { continue }

    spec was = self
    @retire(id)
    proof drains_add_up(old self, was, self, drain, [id], now)
    capacity = without
    requested -= 1
    drain.push(id)
  }

  drain
}

// Drains the stuck machines that are nearly out of paid time. They do no work, so only the minimum
// needs them.
fn Sizer.drain_stuck(edit self, order: [Text], now: Moment) -> List<Text> {
  proved require @is_listed_in(order)
  claim @has_only_drained(old self, result, now) and (old self).are_nearly_unpaid(result, 0, now)
  claim (old self).are_stuck(result, 0, now)
  claim result.is_empty() or @requested() >= @policy.min_workers
  claim not @has_stuck_surplus(now)

  var requested = @requested(), drain = List<Text>()
  for at, id in order {
    invariant @has_only_drained(old self, drain, now) and requested == @requested()
    invariant (old self).are_nearly_unpaid(drain, 0, now) and (old self).are_stuck(drain, 0, now)
    invariant drain.is_empty() or requested >= @policy.min_workers
    invariant every i in 0..at {
      @workers[order[i]].is_retiring
        or not @workers[order[i]].is_nearly_unpaid(@policy, now)
        or not @workers[order[i]].is_stuck(@policy, now)
    }

    if requested <= @policy.min_workers { break }
    worker = @workers[id]
    if worker.is_retiring or not worker.is_stuck(@policy, now) { continue }
    if not worker.is_nearly_unpaid(@policy, now) { continue }

    spec was = self
    @retire(id)
    proof drains_add_up(old self, was, self, drain, [id], now)
    requested -= 1
    drain.push(id)
  }

  drain
}

fn Sizer.retire(edit self, id: Text) {
  proved require @workers.get(id) is some(worker) and not worker.is_retiring
  claim every now: Moment { @has_only_drained(old self, [id], now) }
  claim every now: Moment {
    total_capacity(@workers, @policy, @speeds, now)
      == total_capacity(old @workers, @policy, @speeds, now)
        - (old @workers)[id].capacity(@policy, @speeds, now)
  }

  @workers[id].is_retiring = true
}
