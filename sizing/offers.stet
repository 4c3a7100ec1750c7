// Chooses which size of machine to order next.

import ./policy { MachineSize }
import ./speed { hours_in }

// Work is counted in thousandths of a job. Estimates are floats, but in whole numbers, totals are
// exact, so rounding can't bring back a shortage that has been covered.
pub const work_per_job = 1000
const max_work = 1 << 62
pub type Work = Int where 0 <= it <= max_work

// An estimate past `max_work` is more than any fleet could do, so it stops there.
pub fn work_of(jobs: F64) -> Work {
  (jobs * F64(work_per_job)).round().to_int_clamped(0, max_work)
}

pub fn work_in(time: Duration, jobs_per_hour: F64) -> Work {
  work_of(jobs_per_hour * hours_in(time))
}

pub fn jobs_in(work: i128) -> F64 { F64(work) / F64(work_per_job) }

// What a machine that's ordered now would do in the time allowed, and what it would be billed.
pub data Offer { work: Work, cost: F64 }

pub fn Offer.of(size: MachineSize, jobs_per_hour: F64, clear_within: Duration) -> Offer {
  require size.billing_period > 0s

  billed = clear_within.round_up(size.billing_period)
  Offer {
    work: work_in(clear_within - size.boot_time, jobs_per_hour),
    cost: F64(size.price_per_hour) * hours_in(billed),
  }
}

pub type Aim = lowest_cost | best_value | most_work

// Returns the offer that best meets the aim, given that only `slots` more machines can be ordered.
pub fn choose(offers: [Offer], shortage: i128, slots: Int, aim: Aim) -> Size {
  require offers.size > 0 and slots > 0
  claim result < offers.size

  // Saving money never uses up a slot that the backlog needs.
  claim every other in offers {
    if shortage <= slots * other.work {
      any next in offers { shortage <= offers[result].work + (slots - 1) * next.work }
    }
  }

  fastest = find_fastest(offers)
  from_the_rest = i128(slots - 1) * offers[fastest].work
  var best = fastest
  for at, offer in offers {
    is_enough = from_the_rest + offer.work >= shortage
    if is_enough and is_better(offer, offers[best], shortage, aim) { best = at }
  }

  best
}

fn find_fastest(offers: [Offer]) -> Size {
  require offers.size > 0
  claim result < offers.size and every offer in offers { offer.work <= offers[result].work }

  var fastest = 0
  for at, offer in offers {
    best = offers[fastest]
    if offer.work > best.work or (offer.work == best.work and offer.cost < best.cost) {
      fastest = at
    }
  }

  fastest
}

fn is_better(offer: Offer, other: Offer, shortage: i128, aim: Aim) -> Bool {
  match aim {
    :lowest_cost => offer.cost < other.cost
    :best_value => cost_of_useful_work(offer, shortage) < cost_of_useful_work(other, shortage)
    :most_work => false
  }
}

// Capacity beyond the shortage is worth nothing, so a large machine loses for a small shortage.
fn cost_of_useful_work(offer: Offer, shortage: i128) -> F64 {
  offer.cost / F64(min(i128(offer.work), shortage))
}
