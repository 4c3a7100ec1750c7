// The terms that the claims about growing and shrinking are written in. Some look like the code
// that they check, but they're kept apart from it, or one slip would change both.

part of fleet

spec fn total_capacity(
  workers: Map<Text, Worker>,
  policy: Policy,
  speeds: [Speed],
  now: Moment,
) -> Int {
  require speeds.size == policy.sizes.size
  require every _, worker in workers { worker.size < policy.sizes.size }

  workers.values().sum(worker => worker.capacity(policy, speeds, now))
}

spec fn Sizer.total_tied_up(self, now: Moment) -> Int {
  queue = @fresh_demand(now)?.latest else return 0
  if queue.depth == 0 { return 0 }
  @workers.values().sum(worker => {
    worker.capacity(@policy, @speeds, now)
      - worker.backlog_capacity(queue.at, @policy, @speeds, now)
  })
}

// Whether the capacity that isn't tied up covers all the jobs that are waiting.
spec fn Sizer.free_workers_suffice(self, now: Moment) -> Bool {
  opaque

  queue = @fresh_demand(now)?.latest else return true
  queue.depth * work_per_job
    <= @workers.values().sum(worker => worker.backlog_capacity(queue.at, @policy, @speeds, now))
}

// Whether there's a shortage that another machine is allowed and able to help with, if there's a
// size to order.
spec fn Sizer.is_short(self, now: Moment) -> Bool {
  total_capacity(@workers, @policy, @speeds, now) < @target_capacity(now)
    and @workers.size < @policy.max_workers
    and @unclaimed_jobs(now) > 0
}

spec fn Sizer.has_unheard_worker(self) -> Bool {
  @workers.values().count(worker => not worker.is_retiring and worker.latest is none) > 0
}

spec fn Sizer.machines_of(self, size: Int) -> Int {
  @workers.values().count(worker => worker.size == size)
}

spec fn Sizer.draining_of(self, size: Int) -> Int {
  @workers.values().count(worker => worker.size == size and worker.is_retiring)
}

// How many more machines of this size could be ordered for a shortage.
spec fn Sizer.available(self, size: Int, now: Moment) -> Int {
  require 0 <= size < @policy.sizes.size

  if @is_paused(size, now) { return 0 }
  max(@policy.sizes[size].most_machines() - @machines_of(size), 0)
}

spec fn Sizer.has_open_size(self, now: Moment) -> Bool {
  any size in 0..@policy.sizes.size { @available(size, now) > 0 }
}

// Whether each size has gained no more machines than it was open for.
spec fn Sizer.grew_in_open_sizes(self, before: Sizer, now: Moment) -> Bool {
  every size in 0..before.policy.sizes.size {
    @machines_of(size) - before.machines_of(size) <= before.available(size, now)
  }
}

// Whether each size that has gained a machine is within its limit, apart from the draining ones.
spec fn Sizer.grew_within_limits(self, before: Sizer) -> Bool {
  every size, machine in @policy.sizes {
    @machines_of(size) <= before.machines_of(size)
      or @machines_of(size) - @draining_of(size) <= machine.most_machines()
  }
}

// What a machine of this size would do after its boot, at the speed that's been measured.
spec fn Sizer.work_after_boot(self, size: Int) -> Int {
  require 0 <= size < @speeds.size

  work_in(@policy.clear_within - @policy.sizes[size].boot_time, @speeds[size].jobs_per_hour())
}

// The same, if it were at least as fast as its guess.
spec fn work_by_guess(size: Int, policy: Policy, speeds: [Speed]) -> Int {
  require 0 <= size < speeds.size and size < policy.sizes.size

  speed = max(speeds[size].jobs_per_hour(), policy.sizes[size].jobs_per_hour)
  work_in(policy.clear_within - policy.sizes[size].boot_time, speed)
}

spec fn Sizer.is_offered(self, offers: [Offer], outlook: Outlook, now: Moment) -> Bool {
  offers.size == @speeds.size and every size, offer in offers {
    offer.work
        == if outlook is :bound_to_be_late {
          work_by_guess(size, @policy, @speeds)
        } else {
          @work_after_boot(size)
        }
      and offer.price_per_hour == @policy.sizes[size].price_per_hour
      and offer.is_paused == @is_paused(size, now)
      and offer.room == @policy.sizes[size].most_machines() - @machines_of(size)
      and offer.draining == @draining_of(size)
  }
}

// How many machines may be ordered, whatever their sizes.
spec fn Sizer.slots(self, now: Moment) -> Int {
  room = min(@policy.max_workers - @workers.size, @unclaimed_jobs(now))
  max(room, @policy.min_workers - @requested())
}

// The capacity that the best mix of open sizes would give the fleet, or more.
spec fn Sizer.most_capacity(self, now: Moment) -> Int {
  total_capacity(@workers, @policy, @speeds, now) + best_mix(@offers(:ordinary, now), @slots(now))
}

// Whether no mix of open sizes could clear the backlog in time, or give each waiting job a machine.
spec fn Sizer.is_bound_to_be_late(self, now: Moment) -> Bool {
  opaque

  @fresh_demand(now) is some(demand)
    and 0 < @slots(now) < @unclaimed_jobs(now)
    and @most_capacity(now) < @target_capacity(now) - @headroom_for(demand.latest.depth)
}

spec fn Sizer.total_by_guesses(self) -> Int {
  @workers.values().sum(worker => work_by_guess(worker.size, @policy, @speeds))
}

// Whether the machines that it has gained do as much as any mix of open sizes could have, if each
// size is at least as fast as its guess.
spec fn Sizer.grew_most_by_guesses(self, before: Sizer, now: Moment) -> Bool {
  @total_by_guesses() - before.total_by_guesses()
    >= best_mix(before.offers(:bound_to_be_late, now), before.slots(now))
}

// Whether the fleet would be short without the last of these orders.
spec fn Sizer.needs_last(self, orders: [Order], now: Moment) -> Bool {
  orders.last() is some(order)
    and @workers.get(order.id) is some(worker)
    and total_capacity(@workers, @policy, @speeds, now) - worker.capacity(@policy, @speeds, now)
      < @target_capacity(now)
}

// Whether the measurements are good enough to shrink on.
spec fn Sizer.is_measured(self, now: Moment) -> Bool {
  @has_current_reports(now) and (@demand?.peak_rate(@policy)) is not none
}

spec fn Sizer.jobs_under_way(self) -> Int {
  @workers.values().count(worker => worker.state() is :busy | :draining and not worker.is_stalled)
}

// Whether these workers, apart from the first few, are near the end of their paid time.
spec fn Sizer.are_nearly_unpaid(self, ids: [Text], apart_from: Int, now: Moment) -> Bool {
  every at, id in ids {
    at < apart_from
      or (@workers.get(id) is some(worker)
        and worker.paid_time_left(@policy, now) <= @policy.retire_window)
  }
}

// Whether a worker whose paid time is nearly over could go, and leave enough workers and capacity.
spec fn Sizer.has_surplus(self, keep: Int, now: Moment) -> Bool {
  @requested() > max(@policy.min_workers, @jobs_under_way()) and any _, worker in @workers {
    not worker.is_retiring
      and worker.paid_time_left(@policy, now) <= @policy.retire_window
      and total_capacity(@workers, @policy, @speeds, now) - worker.capacity(@policy, @speeds, now)
        >= keep
  }
}

// Whether these workers, apart from the first few, are stuck in their boot.
spec fn Sizer.are_stuck(self, ids: [Text], apart_from: Int, now: Moment) -> Bool {
  every at, id in ids {
    at < apart_from or (@workers.get(id) is some(worker) and worker.is_stuck(@policy, now))
  }
}

spec fn Sizer.has_stuck_machine(self, now: Moment) -> Bool {
  any _, worker in @workers { not worker.is_retiring and worker.is_stuck(@policy, now) }
}

// Whether a stuck machine whose paid time is nearly over could go, and leave the minimum.
spec fn Sizer.has_stuck_surplus(self, now: Moment) -> Bool {
  @requested() > @policy.min_workers and any _, worker in @workers {
    not worker.is_retiring
      and worker.is_stuck(@policy, now)
      and worker.paid_time_left(@policy, now) <= @policy.retire_window
  }
}

spec fn Sizer.is_listed_in(self, order: [Text]) -> Bool {
  every id in order { @workers.has(id) } and every id, _ in @workers { order.has(id) }
}

// Whether draining these workers is all that has changed, and what that does to the totals.
spec fn Sizer.has_only_drained(self, before: Sizer, drain: [Text], now: Moment) -> Bool {
  opaque

  spec capacity = total_capacity(@workers, @policy, @speeds, now)
  spec capacity_before = total_capacity(before.workers, before.policy, before.speeds, now)
  identical(self, Sizer { ..before, workers: @workers })
    and @follows_from(before, [], drain, now)
    and every id: Text { @workers.has(id) == before.workers.has(id) }
    and if drain.is_empty() { identical(self, before) }
    and @workers.size == before.workers.size
    and @requested() == before.requested() - drain.size
    and @jobs_under_way() == before.jobs_under_way()
    and @total_by_guesses() == before.total_by_guesses()
    and capacity <= capacity_before
    and @total_tied_up(now) <= before.total_tied_up(now)
    and every size: Int {
      @machines_of(size) == before.machines_of(size)
        and @draining_of(size) >= before.draining_of(size)
    }
    and if before.are_stuck(drain, 0, now) {
      capacity == capacity_before
        and @total_tied_up(now) == before.total_tied_up(now)
        and @unclaimed_jobs(now) == before.unclaimed_jobs(now)
    }
}
