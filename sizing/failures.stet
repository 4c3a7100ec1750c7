// Follows the orders that fail, and the sizes that are paused for them.

part of fleet

spec fn Sizer.is_paused(self, size: Size, now: Moment) -> Bool {
  @pauses.latest.get(size) is some(pause) and now < pause.ends_at
}

// An order fails if its machine is lost before it has ever come up. The machine stays in the fleet.
fn Sizer.with_failures_found(take self, now: Moment) -> Sizer {
  claim identical(result, Sizer { ..old self, workers: result.workers, pauses: result.pauses })
  claim result.requested() == (old self).requested()
  claim every id: Text { result.workers.has(id) == (old @workers).has(id) }
  claim every id, was in old @workers {
    result.workers.get(id)
      == if was.delivery is :awaited and was.is_lost(result.policy, now) {
        Worker { ..was, delivery: :failed }
      } else {
        was
      }
  }

  // Just those machines' sizes are paused for it, from now.
  claim every size: Size {
    if any _, was in old @workers { was.size == size and was.is_failing(result.policy, now) } {
      result.pauses.show_failure(old @pauses, size, now, result.policy.retry_after)
    } else {
      result.pauses.latest.get(size) == (old @pauses).latest.get(size)
    }
  }

  // Looking again finds no more.
  claim result.has_no_new_failures(now)
  claim if (old self).has_no_new_failures(now) { identical(result, old self) }

  var sizes = Set<Size>()
  for _, edit worker in @workers {
    if worker.is_failing(@policy, now) {
      worker.delivery = :failed
      sizes.add(worker.size)
    }
  }

  prove every size: Size {
    sizes.has(size)
      == any _, was in old @workers { was.size == size and was.is_failing(@policy, now) }
  }

  @pauses.record_failures(sizes, now, @policy.retry_after)
  self
}

spec fn Sizer.has_no_new_failures(self, now: Moment) -> Bool {
  every _, worker in @workers { not worker.is_failing(@policy, now) }
}

fn Sizer.paused_sizes(self, now: Moment) -> List<PausedSize> {
  claim result == pauses_among(@policy.sizes, @pauses, now)

  var paused = List<PausedSize>()
  for size, machine in @policy.sizes {
    if @pauses.end_of(size, now) is some(until) {
      paused.push(PausedSize { size: machine.name, until })
    }
  }

  paused
}

// The paused sizes, in the policy's order, each with the end of its pause.
spec fn pauses_among(sizes: [MachineSize], pauses: Pauses, now: Moment) -> [PausedSize] {
  last = sizes.last() else return []
  earlier = pauses_among(sizes[..sizes.size - 1], pauses, now)
  if pauses.latest.get(sizes.size - 1) is some(pause) and now < pause.ends_at {
    earlier + [PausedSize { size: last.name, until: pause.ends_at }]
  } else {
    earlier
  }
}
