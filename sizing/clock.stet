// Copes with a controller's clock that's set back.

part of fleet

// Callers' times may come a little out of order, so only a step of over `stale_after` counts.
fn Sizer.is_set_back(self, now: Moment) -> Bool {
  (@decided_at is some(then) and @policy.is_far_ahead(then, now))
    or (@demand is some(demand) and @policy.is_far_ahead(demand.latest.at, now))
    or @pauses.latest.any((_, pause) => @policy.is_far_ahead(pause.began_at, now))
    or @workers.any((_, worker) => {
      worker.latest is some(report) and @policy.is_far_ahead(report.at, now)
    })
}

spec fn Sizer.has_no_reports(self) -> Bool {
  @demand is none and every _, worker in @workers { worker.latest is none }
}

// Once the clock has been set back, a report's date no longer tells its age, nor a pause's its end.
// So this is the fleet as if it had just been adopted, but with its orders, its drains and its
// measured speeds.
fn Sizer.without_reports(self, now: Moment) -> Sizer {
  claim identical(result, Sizer {
    ..self,
    workers: result.workers,
    demand: none,
    pauses: result.pauses,
    decided_at: none,
  })

  claim result.pauses.latest.is_empty()
  claim result.has_no_reports() and result.requested() == @requested()
  claim every id: Text { result.workers.has(id) == @workers.has(id) }
  claim every id, was in @workers {
    result.workers.get(id) is some(worker)
      and worker.size == was.size
      and worker.delivery == was.delivery
      and worker.is_retiring == was.is_retiring
      and worker.launched_at == min(was.launched_at, now)
      and not worker.is_lost(@policy, now)
  }

  var workers = copy @workers
  for _, edit worker in workers {
    unheard = Worker.unheard(worker.size, min(worker.launched_at, now), @policy, now)
    worker = Worker { ..unheard, delivery: worker.delivery, is_retiring: worker.is_retiring }
  }

  Sizer { ..copy self, workers, demand: none, pauses: Pauses {}, decided_at: none }
}
