// Decides what to order for the minimum and for a shortage.

part of fleet

// A backlog is bound to be late if the measured speeds say so whatever is ordered, even with no
// headroom. A size may only look slow, and is never measured again unless it's ordered, so this is
// when its guess is worth another try.
type Outlook = ordinary | bound_to_be_late

data Growth { orders: List<Order>, wants_a_size: Bool }

fn Sizer.grow(edit self, now: Moment) -> Growth {
  claim identical(self, Sizer { ..old self, workers: @workers, next_number: @next_number })
  claim @requested() == (old self).requested() + result.orders.size
  claim @workers.size == (old @workers).size + result.orders.size
  claim @requested() >= @policy.min_workers and not (@is_short(now) and @has_open_size(now))
  claim result.wants_a_size == @is_short(now)
  claim result.orders.is_empty()
    or @workers.size <= @policy.max_workers
    or @requested() == @policy.min_workers
  claim result.orders.is_empty()
    == ((old self).requested() >= @policy.min_workers
      and not ((old self).is_short(now) and (old self).has_open_size(now)))
  claim if result.orders.is_empty() { identical(self, old self) } else { @has_unheard_worker() }
  claim @follows_from(old self, result.orders, [], now)
  claim result.orders.is_empty()
    or @requested() == @policy.min_workers
    or (result.orders.size <= (old self).unclaimed_jobs(now) and @needs_last(result.orders, now))
  claim total_capacity(@workers, @policy, @speeds, now)
    >= total_capacity(old @workers, @policy, @speeds, now)
  claim if (old self).is_bound_to_be_late(now) {
    total_capacity(@workers, @policy, @speeds, now) >= @target_capacity(now)
      or @grew_most_by_guesses(old self, now)
  } else if (old self).slots(now) > 0 {
    total_capacity(@workers, @policy, @speeds, now)
      >= min(@target_capacity(now), (old self).most_capacity(now))
  }

  claim @grew_in_open_sizes(old self, now)
    or (@requested() == @policy.min_workers and not @has_open_size(now))
  claim @grew_within_limits(old self)

  // The slots are the machines that may still be ordered, for the shortage or for the minimum.
  var requested = @requested()
  room = min(i128(@policy.max_workers) - @workers.size, @unclaimed_jobs(now))
  var slots = Int(max(room, i128(@policy.min_workers - requested)))
  outlook = @outlook(slots, now)
  var offers = @offers(outlook, now)
  target = @target_capacity(now)
  var shortage = target - min(@capacity(now), target)
  var orders = List<Order>()
  spec first_slots = slots
  spec out_of_reach = max(target - @most_capacity(now), 0)
  spec most_by_guesses = @total_by_guesses() + best_mix(offers, first_slots)

  while slots > 0 and (shortage > 0 or requested < @policy.min_workers) {
    invariant identical(self, Sizer { ..old self, workers: @workers, next_number: @next_number })
    invariant requested == @requested() and requested == (old self).requested() + orders.size
    invariant @workers.size == (old @workers).size + orders.size
    invariant @total_tied_up(now) == (old self).total_tied_up(now)
    invariant total_capacity(@workers, @policy, @speeds, now)
      >= total_capacity(old @workers, @policy, @speeds, now)
    invariant shortage == max(target - total_capacity(@workers, @policy, @speeds, now), 0)
    invariant slots == @slots(now) or @fresh_demand(now) is none
    invariant orders.is_empty()
      or @workers.size <= @policy.max_workers
      or requested <= @policy.min_workers
    invariant if orders.is_empty() {
      identical(self, old self)
    } else {
      (old self).requested() < @policy.min_workers or (old self).is_short(now)
    }

    invariant orders.is_empty() or @has_unheard_worker()
    invariant @follows_from(old self, orders, [], now)
    invariant orders.is_empty() or requested <= @policy.min_workers or @needs_last(orders, now)
    invariant @is_offered(offers, outlook, now)
    invariant slots == first_slots - orders.size
    invariant orders.is_empty() or slots >= 0
    invariant if outlook is :bound_to_be_late {
      most_by_guesses <= @total_by_guesses() + best_mix(offers, slots)
    } else if first_slots > 0 {
      shortage <= out_of_reach + best_mix(offers, slots)
    }

    invariant every size in 0..offers.size { @machines_of(size) >= (old self).machines_of(size) }
    invariant @grew_in_open_sizes(old self, now)
      or (requested <= @policy.min_workers and not orders.is_empty() and not @has_open_size(now))
    invariant @grew_within_limits(old self)

    var choice = choose(offers, shortage, slots, @aim(outlook, requested))
    proof bounds_of_best_mix(offers, slots)
    if choice is none and requested < @policy.min_workers {
      proof minimum_has_room(self)
      choice = choose_for_minimum(offers)
    }

    size = choice else break
    spec rest = after_order(offers, size)
    offers[size].room -= 1
    prove identical(offers[..], rest)
    proof bounds_of_best_mix(offers, slots - 1)
    shortage -= min(i128(@new_capacity(size, now)), shortage)
    requested += 1
    slots -= 1
    orders.push(@order(size, now))
  }

  prove if first_slots > 0 and shortage > 0 { best_mix(offers, slots) == 0 } by {
    bounds_of_best_mix(offers, slots)
  }

  Growth { orders, wants_a_size: shortage > 0 and slots > 0 }
}

// A backlog that builds slowly is always short by one small machine. So the second half of the
// limit is kept for the fastest size, or small ones would fill it and leave no way to grow.
fn Sizer.aim(self, outlook: Outlook, requested: Int) -> Aim {
  match outlook {
    :bound_to_be_late => :most_work
    :ordinary if requested < @policy.min_workers => :cheapest_to_keep
    :ordinary if @workers.size < @policy.max_workers.ceil_div(2) => :best_value
    :ordinary => :most_work
  }
}

fn Sizer.outlook(self, slots: Int, now: Moment) -> Outlook {
  proved require slots == @slots(now)
  claim (result is :bound_to_be_late) == @is_bound_to_be_late(now)

  queue = @fresh_demand(now)?.latest else return :ordinary
  if not (0 < slots < @unclaimed_jobs(now)) { return :ordinary }
  shortage = @target_capacity(now) - @headroom_for(queue.depth) - @capacity(now)
  if most_work(@offers(:ordinary, now), slots) < shortage { :bound_to_be_late } else { :ordinary }
}
