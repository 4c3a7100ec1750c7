// Why a call was refused. A refused call changes nothing.
pub table Problem     | message: Str {
  no_name             | "the fleet's name, a size's name or a worker's ID is empty"
  bad_limits          | "the limits must satisfy 0 <= minimum <= maximum"
  bad_timing          | "the policy's times must be positive, though the stop and retry times may be 0"
  lost_too_soon       | "a worker can't count as lost before its report is stale"
  bad_headroom        | "the headroom can't be negative"
  no_sizes            | "the policy needs at least one machine size"
  duplicate_size      | "two machine sizes have the same name"
  bad_speed           | "a size's jobs per hour must be positive and finite, and at most a million million"
  bad_billing         | "a size needs a positive billing period, and a price that isn't negative"
  bad_boot_time       | "a size's boot time must be at least 0, and less than the time to clear a backlog"
  unknown_size        | "the policy has no machine size of that name"
  known_worker        | "that worker is already in the fleet"
  unknown_worker      | "that worker isn't in the fleet"
  negative_count      | "a count of jobs can't be negative"
  from_the_future     | "the report is dated later than now"
  bad_size_limit      | "a size's limit can't be negative"
  no_room_for_minimum | "the sizes' limits add up to less than the minimum"
  not_awaited         | "that machine was adopted or has come up, so its order can't be refused"
}

Problem is Shown {
  fn text(self) -> Text { @message }
}

// For hosts, which see a Problem as a number.
export fn Problem.describe(self) -> Str { @message }
