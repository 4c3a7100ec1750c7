// Finds the workers that have been at one job, or have taken none, for too long.

part of fleet

// A stall is remembered until the worker's own reports end it. Otherwise one stalled job that did
// end would lower the size's speed, and so hide the others. And a worker that takes no jobs would
// be trusted again as soon as others had emptied the queue.
fn Sizer.with_stalls_found(take self) -> Sizer {
  claim identical(result, Sizer { ..old self, workers: result.workers })
  claim result.requested() == (old self).requested()
  claim every id: Text { result.workers.has(id) == (old @workers).has(id) }
  claim every id, was in old @workers {
    result.workers.get(id) == Worker {
      ..was,
      is_stalled: was.is_stalled or was.looks_stalled(result.policy, result.speeds, result.demand),
    }
  }

  // Looking again finds no more.
  claim result.has_no_new_stalls()
  claim if (old self).has_no_new_stalls() { identical(result, old self) }

  for _, edit worker in @workers {
    if worker.looks_stalled(@policy, @speeds, @demand) { worker.is_stalled = true }
  }

  self
}

spec fn Sizer.has_no_new_stalls(self) -> Bool {
  every _, worker in @workers {
    worker.is_stalled or not worker.looks_stalled(@policy, @speeds, @demand)
  }
}
