// How one plan's orders, drains and exchange add up.

part of fleet

proof fn drains_add_up(
  before: Sizer,
  between: Sizer,
  after: Sizer,
  first: [Text],
  second: [Text],
  now: Moment,
) {
  require between.has_only_drained(before, first, now)
  require after.has_only_drained(between, second, now)

  claim after.has_only_drained(before, first + second, now)
  claim if between.are_stuck(second, 0, now) {
    before.are_stuck(first + second, first.size, now)
      and (second.is_empty() or before.has_stuck_machine(now))
  }

  claim if between.are_nearly_unpaid(second, 0, now) {
    before.are_nearly_unpaid(first + second, first.size, now)
  }

  claim if after.has_stuck_machine(now) { before.has_stuck_machine(now) }

  prove between.follows_from(before, [], first, now)
    and after.follows_from(between, [], second, now)
  prove every id in second { not first.has(id) }
  prove (first + second).all_distinct(id => id)
  prove after.follows_from(before, [], first + second, now)
  prove if before.are_stuck(first + second, 0, now) { before.are_stuck(first, 0, now) }
  prove if before.are_stuck(first + second, 0, now) { between.are_stuck(second, 0, now) }
  prove every id, worker in between.workers {
    before.workers.get(id) is some(was)
      and worker.is_stuck(between.policy, now) == was.is_stuck(before.policy, now)
      and (worker.is_retiring or not was.is_retiring)
  }

  prove every id, worker in after.workers {
    between.workers.get(id) is some(was)
      and worker.is_stuck(after.policy, now) == was.is_stuck(between.policy, now)
      and (worker.is_retiring or not was.is_retiring)
  }

  prove second.is_empty()
    or (between.workers.get(second[0]) is some(worker) and not worker.is_retiring)
  prove if between.are_stuck(second, 0, now) { second.is_empty() or between.has_stuck_machine(now) }
  prove if between.has_stuck_machine(now) { before.has_stuck_machine(now) }
}

// A machine that has only just been ordered isn't stuck.
proof fn orders_are_not_stuck(
  before: Sizer,
  grown: Sizer,
  launch: [Order],
  drain: [Text],
  now: Moment,
) {
  require identical(grown.policy, before.policy) and grown.follows_from(before, launch, [], now)

  claim grown.has_stuck_machine(now) == before.has_stuck_machine(now)
  claim every apart_from: Int {
    grown.are_stuck(drain, apart_from, now) == before.are_stuck(drain, apart_from, now)
  }
}

// So a plan that gives up on stuck machines keeps all of its own orders.
proof fn orders_outlast_drains(
  before: Sizer,
  grown: Sizer,
  after: Sizer,
  launch: [Order],
  drain: [Text],
  now: Moment,
) {
  require identical(grown.policy, before.policy) and identical(after.policy, before.policy)
  require grown.follows_from(before, launch, [], now) and after.follows_from(grown, [], drain, now)
  require launch.is_empty() or before.are_stuck(drain, 0, now)

  claim after.follows_from(before, launch, drain, now)
  claim every order in launch { after.workers.get(order.id) == grown.workers.get(order.id) }
  claim launch.is_empty() or after.has_unheard_worker()
}

proof fn exchange_follows_drains(
  before: Sizer,
  shrunk: Sizer,
  after: Sizer,
  drain: [Text],
  exchange: Exchange,
  now: Moment,
) {
  require identical(shrunk.policy, before.policy) and identical(after.policy, before.policy)
  require shrunk.follows_from(before, [], drain, now)
  require after.follows_from(shrunk, [exchange.ordered], [exchange.retired], now)
  require not before.has_stuck_machine(now)

  claim after.follows_from(before, [exchange.ordered], drain + [exchange.retired], now)
  claim not after.has_stuck_machine(now)

  prove every id: Text { shrunk.workers.has(id) == before.workers.has(id) }
  prove not drain.has(exchange.retired)
}

// Orders and drains change no report, so they bring no new stall or failure, and don't set the
// clock back.
proof fn changes_bring_no_news(before: Sizer, after: Sizer, changes: Changes, now: Moment) {
  require identical(after, Sizer {
    ..before,
    workers: after.workers,
    next_number: after.next_number,
  })

  require after.follows_from(before, changes.launch, changes.drain, now)
  require before.is_up_to_date(now)

  claim after.is_up_to_date(now)
  claim if before.has_no_reports() { after.has_no_reports() }

  prove every id, worker in after.workers {
    (worker.latest is none and worker.ready_at >= now)
      or (before.workers.get(id) is some(was)
        and worker == Worker { ..was, is_retiring: worker.is_retiring })
  }
}
