// The two laws about deciding twice: at the same moment, and after the queue's next report.

part of fleet

// A shortage that has been ordered for is not ordered for again, though no machine has come up.
pub fn deciding_again_adds_nothing(edit sizer: Sizer, now: Moment) -> Bool {
  claim result

  first = sizer.decide(now)
  second = sizer.decide(now)
  second.requested <= first.requested and (first.launch.is_empty() or second.launch.is_empty())
}

// The queue goes on reporting a backlog all through the boot of the machines that were ordered for
// it. While it needs no more than the first plan provided, and no worker is lost or newly
// stalled, no more are added.
pub fn deciding_later_adds_nothing(
  edit sizer: Sizer,
  now: Moment,
  later: Moment,
  queue: QueueReport,
) -> ProofOnly<Bool> {
  claim result

  first = sizer.decide(now)
  spec provided = total_capacity(sizer.workers, sizer.policy, sizer.speeds, now)
  sizer.report_queue(later, queue) catch _ {}
  spec waiting = sizer
  prove if now <= later { not waiting.is_set_back(later) }
  second = sizer.decide(later)

  spec found = waiting.as_found(later)
  prove if second.lost.is_empty() {
    every _, worker in found.workers { not worker.is_lost(found.policy, later) }
  }

  prove if now <= later and second.lost.is_empty() {
    every id, worker in waiting.workers {
      found.workers.has(id) and not worker.is_lost(waiting.policy, later)
    }
  }

  prove if now <= later and second.lost.is_empty() and waiting.has_no_new_stalls() {
    waiting.is_up_to_date(later)
  }

  prove if now <= later and second.lost.is_empty() {
    provided <= total_capacity(waiting.workers, waiting.policy, waiting.speeds, later)
  } by {
    fleet_keeps_capacity(waiting, now, later)
  }

  proof_only(
    if now <= later and second.lost.is_empty() and waiting.has_no_new_stalls() {
      waiting.target_capacity(later) > provided or second.requested <= first.requested
    }
  )
}

proof fn fleet_keeps_capacity(sizer: Sizer, now: Moment, later: Moment) {
  require now <= later
    and every _, worker in sizer.workers { not worker.is_lost(sizer.policy, later) }

  spec policy = sizer.policy
  spec speeds = sizer.speeds
  claim total_capacity(sizer.workers, policy, speeds, now)
    <= total_capacity(sizer.workers, policy, speeds, later)

  prove every worker in sizer.workers.values() {
    worker.capacity(policy, speeds, now) <= worker.capacity(policy, speeds, later)
  } by {
    worker_keeps_capacity(worker, policy, speeds, now, later)
  }
}

proof fn worker_keeps_capacity(
  worker: Worker,
  policy: Policy,
  speeds: [Speed],
  now: Moment,
  later: Moment,
) {
  require policy.is_usable() and worker.size < speeds.size and worker.size < policy.sizes.size
  require now <= later and not worker.is_lost(policy, later)

  claim worker.capacity(policy, speeds, now) <= worker.capacity(policy, speeds, later)

  spec boot_time = policy.sizes[worker.size].boot_time
  more_time_does_no_less(
    policy.clear_within - min(max(worker.ready_at - now, 0s), boot_time),
    policy.clear_within - min(max(worker.ready_at - later, 0s), boot_time),
    speeds[worker.size].jobs_per_hour(),
  )
}
