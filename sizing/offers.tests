import ./samples { large, small }

const offers = [Offer { work: 10, cost: 1.0 }, Offer { work: 100, cost: 6.0 }]

test "an offer leaves out the boot, and is billed for whole periods" {
  expect Offer.of(small(), 60.0, 30m) == Offer { work: 28_000, cost: 10.0 }
  by_the_second = MachineSize { ..large(), billing_period: 1s }
  expect Offer.of(by_the_second, 600.0, 30m) == Offer { work: 250_000, cost: 30.0 }
}

test "the best value depends on the shortage" {
  expect choose(offers, each(1, 10, 59), 50, :best_value) == 0
  expect choose(offers, each(61, 100, 1000), 50, :best_value) == 1
}

test "with few slots, a dearer size is chosen if only that can cover the shortage" {
  aim = each(Aim.lowest_cost, Aim.best_value)
  expect choose(offers, 10, 1, aim) == 0
  expect choose(offers, each(11, 5000), 1, aim) == 1
}

test "the cheapest is chosen when nothing is short" {
  expect choose(offers, -5, 3, :lowest_cost) == 0
}

test "the cheaper of two equally fast sizes is chosen" {
  expect choose([offers[1], Offer { work: 100, cost: 5.0 }], 1, 9, :most_work) == 1
}

test "a size that does nothing in time is never the best value, even if it's free" {
  expect choose([Offer { work: 0, cost: 0.0 }, offers[0]], 5, 9, :best_value) == 1
}
