// How the drains that a plan makes for different reasons add up.

part of fleet

proof fn drains_add_up(
  before: Sizer,
  between: Sizer,
  after: Sizer,
  first: [Text],
  second: [Text],
  now: Moment,
) {
  require between.has_only_drained(before, first, now)
  require after.has_only_drained(between, second, now)

  claim after.has_only_drained(before, first + second, now)
  claim if between.are_stuck(second, 0, now) {
    before.are_stuck(first + second, first.size, now)
      and (second.is_empty() or before.has_stuck_machine(now))
  }

  claim if between.are_nearly_unpaid(second, 0, now) {
    before.are_nearly_unpaid(first + second, first.size, now)
  }

  claim if after.has_stuck_machine(now) { before.has_stuck_machine(now) }

  prove between.follows_from(before, [], first, now)
    and after.follows_from(between, [], second, now)
  prove every id in second { not first.has(id) }
  prove (first + second).all_distinct(id => id)
  prove after.follows_from(before, [], first + second, now)
  prove if before.are_stuck(first + second, 0, now) { before.are_stuck(first, 0, now) }
  prove if before.are_stuck(first + second, 0, now) { between.are_stuck(second, 0, now) }
  prove every id, worker in between.workers {
    before.workers.get(id) is some(was)
      and worker.is_stuck(between.policy, now) == was.is_stuck(before.policy, now)
      and (worker.is_retiring or not was.is_retiring)
  }

  prove every id, worker in after.workers {
    between.workers.get(id) is some(was)
      and worker.is_stuck(after.policy, now) == was.is_stuck(between.policy, now)
      and (worker.is_retiring or not was.is_retiring)
  }

  prove second.is_empty()
    or (between.workers.get(second[0]) is some(worker) and not worker.is_retiring)
  prove if between.are_stuck(second, 0, now) { second.is_empty() or between.has_stuck_machine(now) }
  prove if between.has_stuck_machine(now) { before.has_stuck_machine(now) }
}
