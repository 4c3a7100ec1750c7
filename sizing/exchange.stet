// Decides when to exchange a machine for a cheaper one.

part of fleet

data Exchange { retired: Text, ordered: Order }

// The last machines can't be surplus, so a large one would serve a trickle of jobs all night. This
// trades one that's idle and nearly out of paid time for a cheaper open size, if that's enough.
fn Sizer.exchange(edit self, keep: i128, now: Moment) -> Exchange? {
  require keep >= 0

  claim identical(self, Sizer { ..old self, workers: @workers, next_number: @next_number })
  claim if result is none {
    identical(self, old self)
  } else {
    @has_unheard_worker()
      and @requested() == (old self).requested()
      and @workers.size <= @policy.max_workers
      and total_capacity(@workers, @policy, @speeds, now) >= keep
      and @target_capacity(now) <= (old self).target_capacity(now)
      and (old self).has_open_size(now)
  }

  claim @grew_in_open_sizes(old self, now) and @grew_within_limits(old self)

  claim if result is some(exchange) {
    @follows_from(old self, [exchange.ordered], [exchange.retired], now)
      and (old self).are_nearly_unpaid([exchange.retired], 0, now)
  }

  if @workers.size >= @policy.max_workers { return none }
  capacity = @capacity(now)

  // The new machine is judged by just what it will be counted for, as the one that it replaces is.
  var offers = @offers(:ordinary, now)
  for size, edit offer in offers { offer.work = @new_capacity(size, now) }

  for id in @retirement_order(now) {
    invariant identical(self, old self)

    worker = @workers[id]
    if worker.is_retiring or worker.state() is not :idle { continue }
    if not worker.is_nearly_unpaid(@policy, now) { continue }

    shortage = keep - (capacity - worker.capacity(@policy, @speeds, now))
    size = find_cheapest(offers, offer => offer.is_open() and offer.work >= shortage) else continue

    if @policy.sizes[size].price_per_hour < @policy.sizes[worker.size].price_per_hour {
      @workers[id].is_retiring = true
      return Exchange { retired: id, ordered: @order(size, now) }
    }
  }

  none
}
