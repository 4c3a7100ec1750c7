// The most work that any mix of the open sizes could do.

import ../sizing/offers { Offer, max_work }

pub spec fn available(offer: Offer) -> Int {
  if offer.is_paused { 0 } else { max(offer.room, 0) }
}

// No mix of `slots` machines does more work than this, as `no_mix_does_more` shows.
pub spec fn best_mix(offers: [Offer], slots: Int) -> Int {
  opaque

  ceiling(offers, slots, best_bar(offers, slots, max_work))
}

// Whatever the bar is, a mix does no more than that for each slot, and what its machines do above
// it.
pub spec fn ceiling(offers: [Offer], slots: Int, bar: Int) -> Int {
  slots * bar + work_above(offers, bar)
}

spec fn work_above(offers: [Offer], bar: Int) -> Int {
  claim result >= 0

  offers.sum(offer => size_work_above(offer, bar))
}

spec fn size_work_above(offer: Offer, bar: Int) -> Int {
  claim result >= 0

  if offer.work > bar { available(offer) * (offer.work - bar) } else { 0 }
}

// The bar that gives the lowest ceiling.
pub spec fn best_bar(offers: [Offer], slots: Int, highest: Int) -> Int {
  opaque

  claim 0 <= result <= max(highest, 0)

  if highest <= 0 { return 0 }
  lower = best_bar(offers, slots, highest - 1)
  if ceiling(offers, slots, highest) < ceiling(offers, slots, lower) { highest } else { lower }
}

pub proof fn best_bar_is_best(offers: [Offer], slots: Int, highest: Int, bar: Int) {
  require 0 <= bar <= highest

  claim ceiling(offers, slots, best_bar(offers, slots, highest)) <= ceiling(offers, slots, bar)

  if bar < highest { best_bar_is_best(offers, slots, highest - 1, bar) }
}

// A mix has a number of machines for each size.
spec fn work_of_mix(offers: [Offer], mix: [Int]) -> Int {
  offer = offers.last() else return 0
  count = mix.last() else return 0
  work_of_mix(offers[..offers.size - 1], mix[..mix.size - 1]) + count * offer.work
}

pub proof fn no_mix_does_more(offers: [Offer], slots: Int, mix: [Int]) {
  require mix.size == offers.size and mix.sum() <= slots
  require every at, count in mix { 0 <= count <= available(offers[at]) }

  claim work_of_mix(offers, mix) <= best_mix(offers, slots)

  spec bar = best_bar(offers, slots, max_work)
  mix_is_under_ceiling(offers, mix, bar)
}

proof fn mix_is_under_ceiling(offers: [Offer], mix: [Int], bar: Int) {
  require mix.size == offers.size
  require every at, count in mix { 0 <= count <= available(offers[at]) }

  claim work_of_mix(offers, mix) <= ceiling(offers, mix.sum(), bar)

  if mix.size > 0 {
    spec last = mix.size - 1
    mix_is_under_ceiling(offers[..last], mix[..last], bar)
    size_is_under_ceiling(offers[last], mix[last], bar)
  }
}

pub proof fn size_is_under_ceiling(offer: Offer, count: Int, bar: Int) {
  require 0 <= count <= available(offer)

  claim count * offer.work <= count * bar + size_work_above(offer, bar)
}

pub proof fn lowering_the_bar(offers: [Offer], high: Int, low: Int) {
  require low <= high and every offer in offers { offer.work >= high }

  claim work_above(offers, low)
    == work_above(offers, high) + offers.sum(offer => available(offer)) * (high - low)

  if offers.size > 0 { lowering_the_bar(offers[..offers.size - 1], high, low) }
}

pub proof fn one_size_does_no_more(offers: [Offer], at: Int, slots: Int) {
  require 0 <= at < offers.size and 0 <= slots <= available(offers[at])

  claim slots * offers[at].work <= best_mix(offers, slots)
}

// With no slot or no open size, there's no work to be had.
pub proof fn bounds_of_best_mix(offers: [Offer], slots: Int) {
  require slots >= 0

  claim best_mix(offers, slots) >= 0
  claim if slots == 0 or every offer in offers { not offer.is_open() } {
    best_mix(offers, slots) == 0
  }

  best_bar_is_best(offers, slots, max_work, 0)
}

pub spec fn after_order(offers: [Offer], at: Int) -> [Offer] {
  require 0 <= at < offers.size and offers[at].room > Int.min_value()

  offers.with_item_at(at, Offer { ..offers[at], room: offers[at].room - 1 })
}

// An order gives up nothing that the shortage needs, if it's for the fastest open size or the other
// slots could do the rest.
pub proof fn order_gives_up_nothing(offers: [Offer], at: Int, slots: Int, shortage: Int) {
  require 0 <= at < offers.size and offers[at].is_open() and slots > 0
  require shortage <= offers[at].work + best_mix(offers, slots - 1)
    or every offer in offers { not offer.is_open() or offer.work <= offers[at].work }

  spec work = offers[at].work
  spec rest = after_order(offers, at)
  claim min(shortage, best_mix(offers, slots)) <= work + best_mix(rest, slots - 1)

  spec bar = best_bar(rest, slots - 1, max_work)
  prove size_work_above(rest[at], bar) == size_work_above(offers[at], bar) - max(work - bar, 0)
  prove work_above(rest, bar) == work_above(offers, bar) - max(work - bar, 0)
  prove best_mix(rest, slots - 1) == ceiling(rest, slots - 1, bar)
  best_bar_is_best(offers, slots, max_work, bar)
  best_bar_is_best(offers, slots - 1, max_work, bar)
  if bar > work and shortage > work + best_mix(offers, slots - 1) {
    best_bar_is_best(offers, slots, max_work, work)
    prove work_above(offers, work) == 0
  }
}
