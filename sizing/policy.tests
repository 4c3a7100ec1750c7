import ./samples { large, sample_policy, small }

fn with_size(take size: MachineSize) -> Policy { Policy { ..sample_policy(), sizes: [size] } }

test "sensible policies are accepted" {
  sample_policy().check()
  sample_policy(0, 0).check()
  Policy { ..sample_policy(), stop_time: 0s, headroom_percent: 0, lost_after: 2m }.check()
  with_size(MachineSize { ..small(), price_per_hour: 0, boot_time: 0s }).check()
}

test "a policy that makes no sense is refused, with the reason" {
  good = sample_policy()
  expect Policy { ..good, name: "" }.check() fails :no_name
  expect sample_policy(each(-1, 4), 3).check() fails :bad_limits
  expect Policy { ..good, clear_within: 0s }.check() fails :bad_timing
  expect Policy { ..good, measure_over: 0s }.check() fails :bad_timing
  expect Policy { ..good, stale_after: 0s }.check() fails :bad_timing
  expect Policy { ..good, retire_window: 0s }.check() fails :bad_timing
  expect Policy { ..good, stop_time: -1s }.check() fails :bad_timing
  expect Policy { ..good, retry_after: -1us }.check() fails :bad_timing
  expect Policy { ..good, lost_after: 1m }.check() fails :lost_too_soon
  expect Policy { ..good, headroom_percent: -1 }.check() fails :bad_headroom
  expect Policy { ..good, sizes: [] }.check() fails :no_sizes
  expect Policy { ..good, sizes: [small(), large(), small()] }.check() fails :duplicate_size
}

test "a size that makes no sense is refused, with the reason" {
  speed = each(0.0, -1.0, F64.infinity(), 0.0 / 0.0)
  expect with_size(MachineSize { ..small(), name: "" }).check() fails :no_name
  expect with_size(MachineSize { ..small(), jobs_per_hour: speed }).check() fails :bad_speed
  expect with_size(MachineSize { ..small(), price_per_hour: -1 }).check() fails :bad_billing
  expect with_size(MachineSize { ..small(), billing_period: 0s }).check() fails :bad_billing
  expect with_size(MachineSize { ..small(), limit: -1 }).check() fails :bad_size_limit
  expect with_size(MachineSize { ..small(), boot_time: each(-1s, 30m) })
    .check() fails :bad_boot_time
}

fn with_limits(small_limit: Int, large_limit: Int) -> Policy {
  sizes = [
    MachineSize { ..small(), limit: small_limit },
    MachineSize { ..large(), limit: large_limit },
  ]
  Policy { ..sample_policy(5), sizes }
}

test "the sizes' limits have to leave room for the minimum" {
  expect with_limits(2, 2).check() fails :no_room_for_minimum
  with_limits(2, each(3, 0)).check()
  with_limits(Int.max_value(), Int.max_value()).check()
}
