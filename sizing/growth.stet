// Decides what to order.

part of fleet

// The work that's due within `clear_within`: the backlog, and the jobs that will keep coming.
fn Sizer.needed(self, now: Moment) -> i128 {
  claim -(1 << 80) <= result <= 1 << 80  // So that a capacity can be subtracted from it.

  // Every waiting job is provided for, and nothing is without a fresh report.
  claim if @demand is some(demand) and @is_recent(demand.latest.at, now) {
    result >= demand.latest.depth * work_per_job
  } else {
    result == 0
  }

  demand = @fresh_demand(now) else return 0
  backlog = demand.latest.depth

  // By the time a new machine turns out to be slower than expected, it's too late to order another.
  headroom = work_of(@policy.headroom_on(F64(backlog)))
  i128(backlog) * work_per_job + headroom + work_in(@policy.clear_within, demand.sustained_rate())
}

// The work that the fleet can do within `clear_within`, counting the machines that are booting.
fn Sizer.capacity(self, now: Moment) -> i128 {
  claim result >= 0 and result == total_capacity(@workers, @policy, @speeds, now)

  @workers.values().sum(worker => i128(worker.capacity(@policy, @speeds, now)))
}

spec fn total_capacity(
  workers: Map<Text, Worker>,
  policy: Policy,
  speeds: [Speed],
  now: Moment,
) -> Int {
  require speeds.size == policy.sizes.size
  require every _, worker in workers { worker.size < policy.sizes.size }

  workers.values().sum(worker => worker.capacity(policy, speeds, now))
}

// The waiting jobs that no worker is about to take. A job can't be split between machines, so it's
// no use ordering more machines than this, however long each job takes.
fn Sizer.unclaimed_jobs(self, now: Moment) -> i128 {
  queue = @fresh_demand(now)?.latest else return 0
  i128(queue.depth)
    - @workers.values().count(worker => worker.will_take_a_job(queue.at, @policy, now))
}

// Whether there's a shortage that another machine is allowed and able to help with.
spec fn Sizer.is_short(self, now: Moment) -> Bool {
  total_capacity(@workers, @policy, @speeds, now) < @needed(now)
    and @workers.size < @policy.max_workers
    and @unclaimed_jobs(now) > 0
}

// Whether the workers that aren't tied up have the capacity for all the jobs that are waiting.
spec fn Sizer.free_workers_suffice(self, now: Moment) -> Bool {
  queue = @fresh_demand(now)?.latest else return true
  queue.depth * work_per_job <= @workers.values().sum(worker => {
    if worker.is_tied_up(queue.at, @policy, @speeds, now) {
      0
    } else {
      worker.capacity(@policy, @speeds, now)
    }
  })
}

// What a machine of this size would do after its boot, at the speed that's been measured.
spec fn Sizer.work_after_boot(self, size: Int) -> Int {
  require 0 <= size < @speeds.size

  work_in(@policy.clear_within - @policy.sizes[size].boot_time, @speeds[size].jobs_per_hour())
}

// Whether the need would be met by ordering as many machines as are allowed, all of some one size.
spec fn Sizer.has_room_to_cover(self, now: Moment) -> Bool {
  room = min(@policy.max_workers - @workers.size, @unclaimed_jobs(now))
  shortage = @needed(now) - total_capacity(@workers, @policy, @speeds, now)
  room > 0 and any size in 0..@speeds.size { shortage <= room * @work_after_boot(size) }
}

// Whether the fleet would be short without the last of these orders.
spec fn Sizer.needs_last(self, orders: [Order], now: Moment) -> Bool {
  orders.last() is some(order)
    and @workers.get(order.id) is some(worker)
    and total_capacity(@workers, @policy, @speeds, now) - worker.capacity(@policy, @speeds, now)
      < @needed(now)
}

spec fn Sizer.has_unheard_worker(self) -> Bool {
  @workers.values().count(worker => not worker.is_retiring and worker.latest is none) > 0
}

fn Sizer.grow(edit self, now: Moment) -> List<Order> {
  claim identical(self, Sizer { ..old self, workers: @workers, next_number: @next_number })
  claim @requested() == (old self).requested() + result.size
  claim @workers.size == (old @workers).size + result.size
  claim @requested() >= @policy.min_workers and not @is_short(now)
  claim result.is_empty()
    or @workers.size <= @policy.max_workers
    or @requested() == @policy.min_workers
  claim result.is_empty()
    == ((old self).requested() >= @policy.min_workers and not (old self).is_short(now))
  claim if result.is_empty() { identical(self, old self) } else { @has_unheard_worker() }
  claim @follows_from(old self, result, [], now)
  claim result.is_empty()
    or @requested() == @policy.min_workers
    or (result.size <= (old self).unclaimed_jobs(now) and @needs_last(result, now))
  claim if (old self).has_room_to_cover(now) {
    total_capacity(@workers, @policy, @speeds, now) >= @needed(now)
  }

  offers = @offers()
  needed = @needed(now)
  var shortage = needed - min(@capacity(now), needed), requested = @requested()
  var room = min(i128(@policy.max_workers) - @workers.size, @unclaimed_jobs(now))
  var orders = List<Order>()

  while requested < @policy.min_workers or (shortage > 0 and room > 0) {
    invariant identical(self, Sizer { ..old self, workers: @workers, next_number: @next_number })
    invariant requested == @requested() and requested == (old self).requested() + orders.size
    invariant @workers.size == (old @workers).size + orders.size
    invariant shortage == max(needed - total_capacity(@workers, @policy, @speeds, now), 0)
    invariant room == min(@policy.max_workers - @workers.size, @unclaimed_jobs(now))
      or (room <= 0 and @fresh_demand(now) is none)
    invariant orders.is_empty()
      or @workers.size <= @policy.max_workers
      or requested <= @policy.min_workers
    invariant if orders.is_empty() {
      identical(self, old self)
    } else {
      (old self).requested() < @policy.min_workers or (old self).is_short(now)
    }

    invariant orders.is_empty() or @has_unheard_worker()
    invariant @follows_from(old self, orders, [], now)
    invariant room <= (old self).unclaimed_jobs(now) - orders.size
    invariant orders.is_empty()
      or requested <= @policy.min_workers
      or (room >= 0 and @needs_last(orders, now))
    invariant if (old self).has_room_to_cover(now) {
      any offer in offers {
        shortage <= max(max(room, @policy.min_workers - requested), 0) * offer.work
      }
    }

    slots = Int(max(room, i128(@policy.min_workers - requested)))
    size = choose(offers, shortage, slots, @aim(requested))
    shortage -= min(i128(@new_capacity(size, now)), shortage)
    requested += 1
    room -= 1
    orders.push(@order(size, now))
  }

  orders
}

// A backlog that builds slowly is always short by one small machine. So the second half of the
// limit is kept for the fastest size, or small ones would fill it and leave no way to grow.
fn Sizer.aim(self, requested: Int) -> Aim {
  if requested < @policy.min_workers { return :cheapest_to_keep }
  if @workers.size < @policy.max_workers.ceil_div(2) { :best_value } else { :most_work }
}

fn Sizer.offers(self) -> List<Offer> {
  claim result.size == @speeds.size
  claim every size, offer in result { offer.work == @work_after_boot(size) }

  List.filled_by(@speeds.size, size => {
    Offer.of(@policy.sizes[size], @speeds[size].jobs_per_hour(), @policy.clear_within)
  })
}

fn Sizer.new_capacity(self, size: Size, now: Moment) -> Work {
  require size < @speeds.size
  claim result >= @work_after_boot(size)

  Worker.ordered(size, @policy, now).capacity(@policy, @speeds, now)
}

fn Sizer.order(edit self, size: Size, now: Moment) -> Order {
  require size < @speeds.size

  id = @new_id(now)
  @workers[id] = Worker.ordered(size, @policy, now)
  Order { id, size: @policy.sizes[size].name }
}

// The time keeps a restarted controller from reusing the IDs of machines that are gone.
fn Sizer.new_id(edit self, now: Moment) -> Text {
  claim not @workers.has(result)
  claim identical(self, Sizer { ..old self, next_number: @next_number })

  loop {
    id = "{@policy.name}-{now.ms()}-{@next_number}"
    @next_number = @next_number.checked_add(1) else panic("no fleet orders 2^63 machines")
    if not @workers.has(id) { return id }
  }
}
