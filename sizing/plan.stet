// What the controller is asked to do.

pub data Order {
  // The new worker's ID. It also suits the cloud's idempotency key.
  id: Text,
  size: Text,
}

pub data PausedSize {
  size: Text,
  // It can be ordered again from this moment on.
  until: Moment,
}

// Why no surplus can be retired. A report that never came counts as stale. A boot alone doesn't
// keep a stuck machine.
pub type Hold = queue_stale | queue_history_short | worker_booting | worker_stale

pub data Plan {
  // Machines to start. Each is named once, and is in the fleet from now until it's removed.
  launch: List<Order>,
  // Workers to retire: they should finish their jobs and take no more. Each is named once.
  drain: List<Text>,
  // Workers that an earlier plan drained, whose reports don't show it yet.
  drain_again: List<Text>,
  // Workers that have drained. Each is named again until it's removed, or its report is stale.
  stop: List<Text>,
  // Workers that have been silent or booting for too long. Someone has to look into these.
  lost: List<Text>,
  // Workers that aren't lost, but have been at one job for too long, or have taken none while jobs
  // waited. Each is named until that ends, even if it's draining. Someone has to look into these
  // too.
  stalled: List<Text>,
  // The workers that are in service, booting or not, once this plan is carried out.
  requested: Int,
  hold: Hold?,
  // The sizes that aren't being ordered because an order failed, in the policy's order.
  paused: List<PausedSize>,
  // Whether it leaves a shortage that it would have ordered for, if any size had been open.
  wants_a_size: Bool,
  // The backlog and its headroom, plus the jobs expected within `clear_within`, or 0 if unknown.
  needed_jobs: F64,
  // What the requested workers can finish within `clear_within`.
  capacity_jobs: F64,
  // The measured speed of one busy worker, for each of the policy's sizes.
  jobs_per_hour: List<F64>,
  // The rate at which jobs are expected to keep coming, or 0 if that isn't known.
  arrivals_per_hour: F64,
}
