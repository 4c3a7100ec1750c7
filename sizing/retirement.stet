// Decides which workers to drain.

part of fleet

// Returns the reason that the measurements aren't good enough to shrink on, if there is one.
fn Sizer.hold(self, now: Moment) -> Hold? {
  demand = @fresh_demand(now) else return :queue_stale
  if demand.peak_rate(@policy) is none { return :queue_history_short }

  if @workers.any((_, worker) => not worker.is_retiring and worker.state() is :booting) {
    return :worker_booting
  }

  if @workers.any(
    (_, worker) => not worker.is_retiring and not worker.has_fresh_report(@policy, now)
  ) {
    return :worker_stale
  }

  none
}

// Jobs that are waiting have used up some of their time already. So the workers that stay have to
// be able to clear them this quickly, or each decision would give the backlog a new `clear_within`.
const catch_up_within = 1m

// The capacity that has to stay. It's none if the measurements can't say, and then all of it stays.
fn Sizer.capacity_to_keep(self, now: Moment) -> i128? {
  claim if result is some(keep) { keep >= @needed(now) and @hold(now) is none }

  if @hold(now) is not none { return none }
  demand = try @demand
  arrivals = try demand.peak_rate(@policy)
  headroom = arrivals * F64(@policy.headroom_percent) / 100.0
  backlog = F64(demand.latest.depth) / hours_in(catch_up_within)
  max(i128(work_in(@policy.clear_within, arrivals + headroom + backlog)), @needed(now))
}

// All the workers' IDs, with the best one to retire first.
fn Sizer.retirement_order(self, now: Moment) -> List<Text> {
  claim every id in result { @workers.has(id) }
  claim every id, _ in @workers { result.has(id) }

  @workers.keys().sorted_by(id => {
    worker = @workers.get(id) else panic("the ID came from this map")
    worker.retirement_rank(@policy, now)
  })
}

// Drains the workers that are over the limit, and those that are surplus and nearly out of paid
// time.
fn Sizer.shrink(edit self, now: Moment) -> List<Text> {
  keep = @capacity_to_keep(now)

  // However small the estimate is, there's a use for as many workers as have a job right now.
  fewest =
    max(@policy.min_workers, @workers.count((_, worker) => worker.state() is :busy | :draining))
  var capacity = @capacity(now), requested = @requested()
  var drain = List<Text>()

  order = @retirement_order(now)
  for id in order {
    edit worker = @workers[id]
    if worker.is_retiring { continue }

    without = capacity - worker.capacity(@policy, @speeds, now)
    is_surplus = keep is some(least) and without >= least and requested > fewest
    if requested > @policy.max_workers or (is_surplus and worker.is_nearly_unpaid(@policy, now)) {
      worker.is_retiring = true
      capacity = without
      requested -= 1
      drain.push(id)
    }
  }

  drain
}
