// Chooses which size of machine to order next.

import ../proofs/mixes {
  after_order, available, best_bar, best_bar_is_best, best_mix, ceiling, lowering_the_bar,
  one_size_does_no_more, order_gives_up_nothing, size_is_under_ceiling,
}
import ./policy { MachineSize }
import ./speed { hours_in }

// Work is counted in thousandths of a job. Estimates are floats, but in whole numbers, totals are
// exact, so rounding can't bring back a shortage that has been covered.
pub const work_per_job = 1000
pub const max_work = 1 << 62
pub type Work = Int where 0 <= it <= max_work

// An estimate past `max_work` is more than any fleet could do, so it stops there.
pub fn work_of(jobs: F64) -> Work {
  (jobs * F64(work_per_job)).round().to_int_clamped(0, max_work)
}

pub fn work_in(time: Duration, jobs_per_hour: F64) -> Work {
  work_of(jobs_per_hour * hours_in(time))
}

pub fn jobs_in(work: i128) -> F64 { F64(work) / F64(work_per_job) }

// What a machine that's ordered now would do in the time allowed, and what it would be billed.
pub data Offer {
  work: Work,
  cost: F64,
  price_per_hour: Int,
  // The machines that its size's limit has room for. It's negative if the size is over its limit.
  room: Int,
  // The machines that use up some of that room, though they're no longer requested.
  draining: Size = 0,
  is_paused: Bool = false,
}

// The offer to a fleet that has no machines and no pauses.
pub fn Offer.of(size: MachineSize, jobs_per_hour: F64, clear_within: Duration) -> Offer {
  require size.billing_period > 0s

  billed = clear_within.round_up(size.billing_period)
  Offer {
    work: work_in(clear_within - size.boot_time, jobs_per_hour),
    cost: F64(size.price_per_hour) * hours_in(billed),
    price_per_hour: size.price_per_hour,
    room: size.most_machines(),
  }
}

pub fn Offer.is_open(self) -> Bool { @room > 0 and not @is_paused }

// A machine that fills the minimum stays for good, so its first bill says little about its cost.
pub type Aim = cheapest_to_keep | best_value | most_work

// Returns the open offer that best meets the aim, given that only `slots` more machines can be
// ordered.
pub fn choose(offers: [Offer], shortage: i128, slots: Int, aim: Aim) -> Size? {
  require slots > 0
  claim if result is some(at) {
    at < offers.size and offers[at].is_open()
  } else {
    every offer in offers { not offer.is_open() }
  }

  // Saving money never uses up a slot that the backlog needs.
  claim if result is some(at) {
    min(shortage, best_mix(offers, slots))
      <= offers[at].work + best_mix(after_order(offers, at), slots - 1)
  }

  claim if result is some(at) and aim is :most_work {
    best_mix(offers, slots) <= offers[at].work + best_mix(after_order(offers, at), slots - 1)
  }

  fastest = try find_fastest(offers)

  // It's safe to count the chosen machine among the rest too. If it's one of them, then it's one of
  // the fastest that are left, and no plan could do better than to order it.
  from_the_rest = if offers[fastest].room >= slots {
    i128(slots - 1) * offers[fastest].work
  } else {
    most_work(offers, slots - 1)
  }

  prove from_the_rest <= best_mix(offers, slots - 1) by {
    if offers[fastest].room >= slots { one_size_does_no_more(offers, fastest, slots - 1) }
  }

  var best = fastest
  for at, offer in offers {
    // These are the two cases of `order_gives_up_nothing`.
    invariant best == fastest
      or (aim is not :most_work and from_the_rest + offers[best].work >= shortage)

    is_enough = offer.is_open() and from_the_rest + offer.work >= shortage
    if is_enough and is_better(offer, offers[best], shortage, aim) { best = at }
  }

  spec wanted = if aim is :most_work { best_mix(offers, slots) } else { shortage }
  proof order_gives_up_nothing(offers, best, slots, wanted)
  best
}

// The most work that so many machines of the open sizes could do.
pub fn most_work(offers: [Offer], slots: Int) -> i128 {
  require slots >= 0
  claim result == best_mix(offers, slots) and 0 <= result <= slots * max_work

  spec bar = best_bar(offers, slots, max_work)
  fastest_first = offers.sorted_by(offer => -offer.work)
  var work: i128 = 0, left = slots
  spec var level: Int = max_work
  for at, offer in fastest_first {
    invariant 0 <= left <= slots and 0 <= work <= (slots - left) * max_work
    invariant work <= ceiling(fastest_first[..at], slots - left, bar)

    // It meets the ceiling whose bar is the work of the last size that had a slot left for it.
    invariant 0 <= level <= max_work and work == ceiling(fastest_first[..at], slots - left, level)
    invariant every i in at..fastest_first.size { fastest_first[i].work <= level }
    invariant if left > 0 {
      slots - left == fastest_first[..at].sum(taken => available(taken))
        and every taken in fastest_first[..at] { taken.work >= level }
    }

    prove if left > 0 {
      work == ceiling(fastest_first[..at], slots - left, offer.work)
    } by {
      lowering_the_bar(fastest_first[..at], level, offer.work)
    }

    spec level = if left > 0 { offer.work } else { level }
    count = if offer.is_open() { min(left, offer.room) } else { 0 }
    proof size_is_under_ceiling(offer, count, bar)
    work += i128(count) * offer.work
    left -= count
  }

  prove if left > 0 { work == ceiling(fastest_first, slots, 0) }

  proof best_bar_is_best(offers, slots, max_work, if left > 0 { 0 } else { level })
  work
}

fn find_fastest(offers: [Offer]) -> Size? {
  claim if result is some(at) {
    at < offers.size
      and offers[at].is_open()
      and every offer in offers { not offer.is_open() or offer.work <= offers[at].work }
  } else {
    every offer in offers { not offer.is_open() }
  }

  var fastest = try offers.find_where(offer => offer.is_open())
  for at, offer in offers {
    if not offer.is_open() { continue }

    best = offers[fastest]
    if offer.work > best.work or (offer.work == best.work and offer.cost < best.cost) {
      fastest = at
    }
  }

  fastest
}

// The minimum has to be reached even if no size is open. Then a pause gives way before a limit
// does.
pub fn choose_for_minimum(offers: [Offer]) -> Size? {
  claim if result is some(at) {
    at < offers.size and offers[at].room + offers[at].draining > 0
  } else {
    every offer in offers { offer.room + offer.draining <= 0 }
  }

  claim if result is some(at) {
    every other, offer in offers {
      if offer.room + offer.draining > 0 {
        (offers[at].room <= 0, offers[at].price_per_hour, at)
          <= (offer.room <= 0, offer.price_per_hour, other)
      }
    }
  }

  find_cheapest(offers, offer => offer.room > 0)
    else find_cheapest(offers, offer => offer.room > -offer.draining)
}

// Returns the first of the matching offers that have the lowest price per hour.
pub fn find_cheapest(offers: [Offer], matches: fn(Offer) -> Bool) -> Size? {
  claim if result is some(best) {
    best < offers.size and matches(offers[best]) and every at, offer in offers {
      not matches(offer) or (offers[best].price_per_hour, best) <= (offer.price_per_hour, at)
    }
  } else {
    every offer in offers { not matches(offer) }
  }

  var cheapest = try offers.find_where(offer => matches(offer))
  for at, offer in offers {
    invariant every i, other in offers {
      if matches(other) and i < max(at, cheapest) {
        (offers[cheapest].price_per_hour, cheapest) <= (other.price_per_hour, i)
      }
    }

    if matches(offer) and offer.price_per_hour < offers[cheapest].price_per_hour { cheapest = at }
  }

  cheapest
}

fn is_better(offer: Offer, other: Offer, shortage: i128, aim: Aim) -> Bool {
  match aim {
    :cheapest_to_keep => (offer.price_per_hour, offer.cost) < (other.price_per_hour, other.cost)
    :best_value => cost_of_useful_work(offer, shortage) < cost_of_useful_work(other, shortage)
    :most_work => false
  }
}

// Capacity beyond the shortage is worth nothing, so a large machine loses for a small shortage.
fn cost_of_useful_work(offer: Offer, shortage: i128) -> F64 {
  offer.cost / F64(min(i128(offer.work), shortage))
}
