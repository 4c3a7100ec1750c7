// Values that the tests share.

import ./policy { MachineSize, Policy }

// This is 08:00, in every test.
pub const start = Moment.from_seconds(1_800_000_000)
pub const midnight = start - 8h

// In the 30 minutes that a backlog may take, a new one finishes 28 jobs and a running one 30.
pub fn small() -> MachineSize {
  MachineSize {
    name: "small",
    jobs_per_hour: 60.0,
    price_per_hour: 10,
    boot_time: 2m,
    billing_period: 1h,
  }
}

// A new one finishes 250 jobs in time, and each costs less than on a small one.
pub fn large() -> MachineSize {
  MachineSize {
    name: "large",
    jobs_per_hour: 600.0,
    price_per_hour: 60,
    boot_time: 5m,
    billing_period: 1h,
  }
}

pub fn sample_policy(min_workers: Int = 0, max_workers: Int = 100) -> Policy {
  Policy {
    name: "test",
    sizes: [small(), large()],
    min_workers,
    max_workers,
    clear_within: 30m,
    measure_over: 5m,
    stale_after: 2m,
    lost_after: 10m,
    stop_time: 1m,
    retire_window: 5m,
    headroom_percent: 0,
  }
}

// The policy in README.md.
pub fn readme_policy(min_workers: Int = 0) -> Policy {
  Policy {
    ..sample_policy(min_workers, 40),
    name: "render",
    sizes: [
      MachineSize { ..small(), jobs_per_hour: 120.0 },
      MachineSize { ..large(), price_per_hour: 40, boot_time: 4m },
    ],
    clear_within: 20m,
    headroom_percent: 20,
    retry_after: 5m,
  }
}

// The same, with small as its only size, and another guess for that.
pub fn only_small(jobs_per_hour: F64) -> Policy {
  Policy { ..readme_policy(), sizes: [MachineSize { ..small(), jobs_per_hour }] }
}
