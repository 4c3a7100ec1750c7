// What the controller is asked to do.

pub data Order {
  // The new worker's ID. It also suits the cloud's idempotency key.
  id: Text,
  size: Text,
}

pub data Plan {
  // Machines to start. Each is named once, and is in the fleet from now until it's removed.
  launch: List<Order>,
  // Workers that have drained. Each is named again until it's removed, or its report is stale.
  stop: List<Text>,
  // Workers that have been silent or booting for too long. Someone has to look into these.
  lost: List<Text>,
  // The workers that are booting or in service once this plan is carried out.
  requested: Int,
  // The measured speed of one busy worker, for each of the policy's sizes.
  jobs_per_hour: List<F64>,
  // The rate at which jobs are expected to keep coming, or 0 if that isn't known.
  arrivals_per_hour: F64,
}
