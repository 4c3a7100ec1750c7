import ./samples { large, small }

fn hourly(work: Work, price_per_hour: Int) -> Offer {
  Offer { work, cost: F64(price_per_hour), price_per_hour, room: Int.max_value() }
}

const offers = [hourly(10, 1), hourly(100, 6)]

test "an offer leaves out the boot, and is billed for whole periods" {
  expect Offer.of(small(), 60.0, 30m) == hourly(28_000, 10)
  by_the_second = MachineSize { ..large(), billing_period: 1s }
  expect Offer.of(by_the_second, 600.0, 30m)
    == Offer { work: 250_000, cost: 30.0, price_per_hour: 60, room: Int.max_value() }
}

test "the best value depends on the shortage" {
  expect choose(offers, each(1, 10, 59), 50, :best_value) == 0
  expect choose(offers, each(61, 100, 1000), 50, :best_value) == 1
}

test "with few slots, a dearer size is chosen if only that can cover the shortage" {
  aim = each(Aim.cheapest_to_keep, Aim.best_value)
  expect choose(offers, 10, 1, aim) == 0
  expect choose(offers, each(11, 5000), 1, aim) == 1
}

test "the cheapest is chosen when nothing is short" {
  expect choose(offers, -5, 3, :cheapest_to_keep) == 0
}

test "the cheaper of two equally fast sizes is chosen" {
  expect choose([offers[1], hourly(100, 5)], 1, 9, :most_work) == 1
}

test "a size that does nothing in time is never the best value, even if it's free" {
  expect choose([hourly(0, 0), offers[0]], 5, 9, :best_value) == 1
}
