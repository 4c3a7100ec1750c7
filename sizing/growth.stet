// Decides what to order.

part of fleet

// The capacity that the fleet should have. What's tied up in busy workers' own jobs does nothing
// for the backlog, so it needs its own on top of that. It does count for the jobs that keep coming,
// or steady traffic of long jobs would need a second fleet that stood idle.
fn Sizer.needed(self, now: Moment) -> i128 {
  claim -(1 << 80) <= result <= 1 << 120  // So that a capacity can be subtracted from it.

  // Every waiting job is provided for, and nothing is without a fresh report.
  claim if @demand is some(demand) and @is_recent(demand.latest.at, now) {
    result >= demand.latest.depth * work_per_job
  } else {
    result == 0
  }

  // A fleet that has this much leaves none of them to a worker that isn't due to start it in time.
  claim if total_capacity(@workers, @policy, @speeds, now) >= result { @free_workers_suffice(now) }

  demand = @fresh_demand(now) else return 0
  max(@work_due(now), @work_for_backlog(demand.latest.depth) + @tied_up_capacity(now))
}

// The work that's due within `clear_within`: the backlog, and the jobs that will keep coming.
fn Sizer.work_due(self, now: Moment) -> i128 {
  demand = @fresh_demand(now) else return 0
  @work_for_backlog(demand.latest.depth) + work_in(@policy.clear_within, demand.sustained_rate())
}

fn Sizer.work_for_backlog(self, depth: Int) -> i128 {
  i128(depth) * work_per_job + @headroom_for(depth)
}

// By the time a new machine turns out to be slower than expected, it's too late to order another.
fn Sizer.headroom_for(self, depth: Int) -> Work { work_of(@policy.headroom_on(F64(depth))) }

// The part of the capacity that the waiting jobs can't count on, if any are waiting.
fn Sizer.tied_up_capacity(self, now: Moment) -> i128 {
  claim 0 <= result <= 1 << 119 and result == @total_tied_up(now)

  queue = @fresh_demand(now)?.latest else return 0
  if queue.depth == 0 { return 0 }
  @workers.values().sum(worker => {
    i128(worker.capacity(@policy, @speeds, now))
      - worker.backlog_capacity(queue.at, @policy, @speeds, now)
  })
}

spec fn Sizer.total_tied_up(self, now: Moment) -> Int {
  queue = @fresh_demand(now)?.latest else return 0
  if queue.depth == 0 { return 0 }
  @workers.values().sum(worker => {
    worker.capacity(@policy, @speeds, now)
      - worker.backlog_capacity(queue.at, @policy, @speeds, now)
  })
}

// The work that the fleet can do within `clear_within`, counting the machines that are booting.
fn Sizer.capacity(self, now: Moment) -> i128 {
  claim result >= 0 and result == total_capacity(@workers, @policy, @speeds, now)

  @workers.values().sum(worker => i128(worker.capacity(@policy, @speeds, now)))
}

spec fn total_capacity(
  workers: Map<Text, Worker>,
  policy: Policy,
  speeds: [Speed],
  now: Moment,
) -> Int {
  require speeds.size == policy.sizes.size
  require every _, worker in workers { worker.size < policy.sizes.size }

  workers.values().sum(worker => worker.capacity(policy, speeds, now))
}

// The waiting jobs that no worker is about to take. A job can't be split between machines, so it's
// no use ordering more machines than this, however long each job takes.
fn Sizer.unclaimed_jobs(self, now: Moment) -> i128 {
  queue = @fresh_demand(now)?.latest else return 0
  i128(queue.depth)
    - @workers.values().count(worker => worker.will_take_a_job(queue.at, @policy, now))
}

// Whether there's a shortage that another machine is allowed and able to help with, if there's a
// size to order.
spec fn Sizer.is_short(self, now: Moment) -> Bool {
  total_capacity(@workers, @policy, @speeds, now) < @needed(now)
    and @workers.size < @policy.max_workers
    and @unclaimed_jobs(now) > 0
}

spec fn Sizer.machines_of(self, size: Int) -> Int {
  @workers.values().count(worker => worker.size == size)
}

spec fn Sizer.draining_of(self, size: Int) -> Int {
  @workers.values().count(worker => worker.size == size and worker.is_retiring)
}

// How many more machines of this size could be ordered for a shortage.
spec fn Sizer.available(self, size: Int, now: Moment) -> Int {
  require 0 <= size < @policy.sizes.size

  if @is_paused(size, now) { return 0 }
  max(@policy.sizes[size].most_machines() - @machines_of(size), 0)
}

spec fn Sizer.has_open_size(self, now: Moment) -> Bool {
  any size in 0..@policy.sizes.size { @available(size, now) > 0 }
}

// Whether the capacity that isn't tied up covers all the jobs that are waiting.
spec fn Sizer.free_workers_suffice(self, now: Moment) -> Bool {
  opaque

  queue = @fresh_demand(now)?.latest else return true
  queue.depth * work_per_job
    <= @workers.values().sum(worker => worker.backlog_capacity(queue.at, @policy, @speeds, now))
}

// What a machine of this size would do after its boot, at the speed that's been measured.
spec fn Sizer.work_after_boot(self, size: Int) -> Int {
  require 0 <= size < @speeds.size

  work_in(@policy.clear_within - @policy.sizes[size].boot_time, @speeds[size].jobs_per_hour())
}

// The same, if it were at least as fast as its guess.
spec fn work_by_guess(size: Int, policy: Policy, speeds: [Speed]) -> Int {
  require 0 <= size < speeds.size and size < policy.sizes.size

  speed = max(speeds[size].jobs_per_hour(), policy.sizes[size].jobs_per_hour)
  work_in(policy.clear_within - policy.sizes[size].boot_time, speed)
}

spec fn Sizer.total_by_guesses(self) -> Int {
  @workers.values().sum(worker => work_by_guess(worker.size, @policy, @speeds))
}

// Whether the machines that it has gained do as much as any mix of open sizes could have, if each
// size is at least as fast as its guess.
spec fn Sizer.grew_most_by_guesses(self, before: Sizer, now: Moment) -> Bool {
  @total_by_guesses() - before.total_by_guesses()
    >= best_mix(before.offers(now, true), before.slots(now))
}

// How many machines may be ordered, whatever their sizes.
spec fn Sizer.slots(self, now: Moment) -> Int {
  room = min(@policy.max_workers - @workers.size, @unclaimed_jobs(now))
  max(room, @policy.min_workers - @requested())
}

// The capacity that the best mix of open sizes would give the fleet, or more.
spec fn Sizer.most_capacity(self, now: Moment) -> Int {
  total_capacity(@workers, @policy, @speeds, now) + best_mix(@offers(now), @slots(now))
}

// Whether each size has gained no more machines than it was open for.
spec fn Sizer.grew_in_open_sizes(self, before: Sizer, now: Moment) -> Bool {
  every size in 0..before.policy.sizes.size {
    @machines_of(size) - before.machines_of(size) <= before.available(size, now)
  }
}

// Whether each size that has gained a machine is within its limit, apart from the draining ones.
spec fn Sizer.grew_within_limits(self, before: Sizer) -> Bool {
  every size, machine in @policy.sizes {
    @machines_of(size) <= before.machines_of(size)
      or @machines_of(size) - @draining_of(size) <= machine.most_machines()
  }
}

spec fn Sizer.is_offered(self, offers: [Offer], trusts_guesses: Bool, now: Moment) -> Bool {
  offers.size == @speeds.size and every size, offer in offers {
    offer.work
        == if trusts_guesses {
          work_by_guess(size, @policy, @speeds)
        } else {
          @work_after_boot(size)
        }
      and offer.price_per_hour == @policy.sizes[size].price_per_hour
      and offer.is_paused == @is_paused(size, now)
      and offer.room == @policy.sizes[size].most_machines() - @machines_of(size)
      and offer.draining == @draining_of(size)
  }
}

// Whether the fleet would be short without the last of these orders.
spec fn Sizer.needs_last(self, orders: [Order], now: Moment) -> Bool {
  orders.last() is some(order)
    and @workers.get(order.id) is some(worker)
    and total_capacity(@workers, @policy, @speeds, now) - worker.capacity(@policy, @speeds, now)
      < @needed(now)
}

spec fn Sizer.has_unheard_worker(self) -> Bool {
  @workers.values().count(worker => not worker.is_retiring and worker.latest is none) > 0
}

data Growth { orders: List<Order>, wants_a_size: Bool }

fn Sizer.grow(edit self, now: Moment) -> Growth {
  claim identical(self, Sizer { ..old self, workers: @workers, next_number: @next_number })
  claim @requested() == (old self).requested() + result.orders.size
  claim @workers.size == (old @workers).size + result.orders.size
  claim @requested() >= @policy.min_workers and not (@is_short(now) and @has_open_size(now))
  claim result.wants_a_size == @is_short(now)
  claim result.orders.is_empty()
    or @workers.size <= @policy.max_workers
    or @requested() == @policy.min_workers
  claim result.orders.is_empty()
    == ((old self).requested() >= @policy.min_workers
      and not ((old self).is_short(now) and (old self).has_open_size(now)))
  claim if result.orders.is_empty() { identical(self, old self) } else { @has_unheard_worker() }
  claim @follows_from(old self, result.orders, [], now)
  claim result.orders.is_empty()
    or @requested() == @policy.min_workers
    or (result.orders.size <= (old self).unclaimed_jobs(now) and @needs_last(result.orders, now))
  claim total_capacity(@workers, @policy, @speeds, now)
    >= total_capacity(old @workers, @policy, @speeds, now)
  claim if (old self).is_bound_to_be_late(now) {
    total_capacity(@workers, @policy, @speeds, now) >= @needed(now)
      or @grew_most_by_guesses(old self, now)
  } else if (old self).slots(now) > 0 {
    total_capacity(@workers, @policy, @speeds, now)
      >= min(@needed(now), (old self).most_capacity(now))
  }

  claim @grew_in_open_sizes(old self, now)
    or (@requested() == @policy.min_workers and not @has_open_size(now))
  claim @grew_within_limits(old self)

  is_late = @is_bound_to_be_late(now)
  var offers = @offers(now, trusts_guesses: is_late)
  needed = @needed(now)
  var shortage = needed - min(@capacity(now), needed), requested = @requested()
  var room = min(i128(@policy.max_workers) - @workers.size, @unclaimed_jobs(now))
  var orders = List<Order>()
  spec first_slots = @slots(now)
  spec out_of_reach = max(needed - @most_capacity(now), 0)
  spec most_by_guesses = @total_by_guesses() + best_mix(offers, first_slots)

  while requested < @policy.min_workers or (shortage > 0 and room > 0) {
    invariant identical(self, Sizer { ..old self, workers: @workers, next_number: @next_number })
    invariant requested == @requested() and requested == (old self).requested() + orders.size
    invariant @workers.size == (old @workers).size + orders.size
    invariant @total_tied_up(now) == (old self).total_tied_up(now)
    invariant total_capacity(@workers, @policy, @speeds, now)
      >= total_capacity(old @workers, @policy, @speeds, now)
    invariant shortage == max(needed - total_capacity(@workers, @policy, @speeds, now), 0)
    invariant room == min(@policy.max_workers - @workers.size, @unclaimed_jobs(now))
      or (room <= 0 and @fresh_demand(now) is none)
    invariant orders.is_empty()
      or @workers.size <= @policy.max_workers
      or requested <= @policy.min_workers
    invariant if orders.is_empty() {
      identical(self, old self)
    } else {
      (old self).requested() < @policy.min_workers or (old self).is_short(now)
    }

    invariant orders.is_empty() or @has_unheard_worker()
    invariant @follows_from(old self, orders, [], now)
    invariant room <= (old self).unclaimed_jobs(now) - orders.size
    invariant orders.is_empty()
      or requested <= @policy.min_workers
      or (room >= 0 and @needs_last(orders, now))
    invariant @is_offered(offers, is_late, now)
    invariant max(room, @policy.min_workers - requested) == first_slots - orders.size
    invariant if first_slots > 0 { orders.size <= first_slots }
    invariant if is_late {
      most_by_guesses <= @total_by_guesses() + best_mix(offers, first_slots - orders.size)
    } else if first_slots > 0 {
      shortage <= out_of_reach + best_mix(offers, first_slots - orders.size)
    }

    invariant every size in 0..offers.size { @machines_of(size) >= (old self).machines_of(size) }
    invariant @grew_in_open_sizes(old self, now)
      or (requested <= @policy.min_workers and not orders.is_empty() and not @has_open_size(now))
    invariant @grew_within_limits(old self)

    slots = Int(max(room, i128(@policy.min_workers - requested)))
    var choice = choose(offers, shortage, slots, if is_late { :most_work } else { @aim(requested) })
    proof bounds_of_best_mix(offers, slots)
    if choice is none and requested < @policy.min_workers {
      proof minimum_has_room(self)
      choice = choose_for_minimum(offers)
    }

    size = choice else break
    spec rest = after_order(offers, size)
    offers[size].room -= 1
    prove identical(offers[..], rest)
    proof bounds_of_best_mix(offers, slots - 1)
    shortage -= min(i128(@new_capacity(size, now)), shortage)
    requested += 1
    room -= 1
    orders.push(@order(size, now))
  }

  prove if first_slots > 0 and shortage > 0 {
    best_mix(offers, first_slots - orders.size) == 0
  } by {
    bounds_of_best_mix(offers, first_slots - orders.size)
  }

  Growth { orders, wants_a_size: shortage > 0 and room > 0 }
}

// A backlog that builds slowly is always short by one small machine. So the second half of the
// limit is kept for the fastest size, or small ones would fill it and leave no way to grow.
fn Sizer.aim(self, requested: Int) -> Aim {
  if requested < @policy.min_workers { return :cheapest_to_keep }
  if @workers.size < @policy.max_workers.ceil_div(2) { :best_value } else { :most_work }
}

// Whether the measured speeds say that the backlog will be late whatever is ordered, even with no
// headroom. A size may only look slow, and is never measured again unless it's ordered, so this is
// when its guess is worth another try.
fn Sizer.is_bound_to_be_late(self, now: Moment) -> Bool {
  claim result
    == (@fresh_demand(now) is some(demand)
      and 0 < @slots(now) < @unclaimed_jobs(now)
      and @most_capacity(now) < @needed(now) - @headroom_for(demand.latest.depth))

  queue = @fresh_demand(now)?.latest else return false
  slots = max(@policy.max_workers - @workers.size, @policy.min_workers - @requested())
  0 < slots < @unclaimed_jobs(now)
    and most_work(@offers(now), slots) < @needed(now) - @headroom_for(queue.depth) - @capacity(now)
}

// The speed that a size is chosen by. Its machines are always counted at the measured one.
fn Sizer.offered_speed(self, size: Size, trusts_guesses: Bool) -> F64 {
  require size < @speeds.size

  measured = @speeds[size].jobs_per_hour()
  if trusts_guesses { max(measured, @policy.sizes[size].jobs_per_hour) } else { measured }
}

fn Sizer.offers(self, now: Moment, trusts_guesses: Bool = false) -> List<Offer> {
  claim @is_offered(result, trusts_guesses, now)

  machines = @count_by_size(_ => true)
  draining = @count_by_size(worker => worker.is_retiring)
  List.filled_by(@speeds.size, size => {
    offer =
      Offer.of(@policy.sizes[size], @offered_speed(size, trusts_guesses), @policy.clear_within)
    Offer {
      ..offer,
      room: offer.room - machines[size],
      draining: draining[size],
      is_paused: @pauses.end_of(size, now) is not none,
    }
  })
}

fn Sizer.count_by_size(self, matches: fn(Worker) -> Bool) -> List<Size> {
  claim result.size == @speeds.size
  claim every size, count in result {
    count == @workers.values().count(worker => worker.size == size and matches(worker))
  }

  var counts = List<Size>.filled(@speeds.size, 0)
  for _, worker in @workers {
    if matches(worker) { counts[worker.size] += 1 }
  }

  counts
}

fn Sizer.new_capacity(self, size: Size, now: Moment) -> Work {
  require size < @speeds.size
  claim result >= @work_after_boot(size)

  Worker.ordered(size, @policy, now).capacity(@policy, @speeds, now)
}

fn Sizer.order(edit self, size: Size, now: Moment) -> Order {
  require size < @speeds.size

  id = @new_id(now)
  @workers[id] = Worker.ordered(size, @policy, now)
  Order { id, size: @policy.sizes[size].name }
}

// The time keeps a restarted controller from reusing the IDs of machines that are gone.
fn Sizer.new_id(edit self, now: Moment) -> Text {
  claim not @workers.has(result)
  claim identical(self, Sizer { ..old self, next_number: @next_number })

  loop {
    id = "{@policy.name}-{now.ms()}-{@next_number}"
    @next_number = @next_number.checked_add(1) else panic("no fleet orders 2^63 machines")
    if not @workers.has(id) { return id }
  }
}
