// What the owner decides: the limits, the target, and the machines to choose from.

import ./problem { Problem }

// In jobs per hour. A guess is multiplied by a time, so a far higher one could overflow.
const highest_guess = 1e12

pub data MachineSize {
  name: Text,
  // A first guess at one busy worker's speed. Measurements replace it.
  jobs_per_hour: F64,
  // In any unit, as long as all sizes use the same one.
  price_per_hour: Int,
  // The usual time from ordering a machine until it takes jobs.
  boot_time: Duration,
  // A period that has begun is paid for in full.
  billing_period: Duration,
  // The most machines of this size that the fleet may have, in any state. 0 means no limit.
  limit: Int = 0,
}

pub fn MachineSize.most_machines(self) -> Int {
  claim if @limit > 0 { result == @limit }
  claim if @limit == 0 {
    every count: Int { count <= result }
  }

  if @limit == 0 { Int.max_value() } else { @limit }
}

pub data Policy {
  // Begins the ID of each machine that's ordered, so that fleets can share an account.
  name: Text,
  sizes: List<MachineSize>,
  min_workers: Int,
  max_workers: Int,
  // How soon a backlog should be gone.
  clear_within: Duration,
  // The time over which arrivals and speeds are averaged.
  measure_over: Duration,
  // A report that's older than this is stale.
  stale_after: Duration,
  // A worker that's silent, or late from booting, for longer than this no longer counts as
  // capacity.
  lost_after: Duration,
  // The time it takes to drain an idle worker and stop it.
  stop_time: Duration,
  // A surplus worker is retired only if that gives up no more paid time than this.
  retire_window: Duration,
  // A margin for error. It's added to the backlog when growing, and to the arrivals when shrinking.
  headroom_percent: Int,
  // How long a size is paused when an order for it first fails. 0 means no pauses.
  retry_after: Duration = 0s,
}

// The part of `check` that the proofs rely on.
pub spec fn Policy.is_usable(self) -> Bool {
  0 <= @min_workers <= @max_workers
    and 0s < @stale_after <= @lost_after
    and @retry_after >= 0s
    and @sizes.size > 0
    and every size in @sizes {
      size.billing_period > 0s and 0s <= size.boot_time < @clear_within and size.limit >= 0
    }
    and @sizes.sum(size => size.most_machines()) >= @min_workers
}

pub fn Policy.check(self) fails Problem {
  claim if succeeds { @is_usable() }

  if @name.is_empty() { fail :no_name }
  if not (0 <= @min_workers <= @max_workers) { fail :bad_limits }
  times = [@clear_within, @measure_over, @stale_after, @retire_window]
  if times.any(time => time <= 0s) or @stop_time < 0s or @retry_after < 0s { fail :bad_timing }
  if @lost_after < @stale_after { fail :lost_too_soon }
  if @headroom_percent < 0 { fail :bad_headroom }
  if @sizes.is_empty() { fail :no_sizes }

  for at, size in @sizes {
    size.check(@clear_within)
    if @find_size(size.name) != at { fail :duplicate_size }
  }

  if @sizes.sum(size => i128(size.most_machines())) < @min_workers { fail :no_room_for_minimum }
}

fn MachineSize.check(self, clear_within: Duration) fails Problem {
  if @name.is_empty() { fail :no_name }
  if not (0.0 < @jobs_per_hour <= highest_guess) { fail :bad_speed }
  if @billing_period <= 0s or @price_per_hour < 0 { fail :bad_billing }
  if @limit < 0 { fail :bad_size_limit }

  // Such a machine could never help in time, so a shortage would order it up to the limit.
  if not (0s <= @boot_time < clear_within) { fail :bad_boot_time }
}

pub fn Policy.find_size(self, name: Str) -> Size? { @sizes.find_where(size => size.name == name) }

pub fn Policy.headroom_on(self, amount: F64) -> F64 { amount * F64(@headroom_percent) / 100.0 }

// A report that's dated far ahead means that the clock was set back, so its age is unknown.
pub fn Policy.is_fresh(self, at: Moment, now: Moment) -> Bool {
  claim result == (now - at <= @stale_after and at - now <= @stale_after)

  (now - at).abs() <= @stale_after
}

// Whether one report follows another with no silence between them.
pub fn Policy.is_unbroken(self, earlier: Moment, later: Moment) -> Bool {
  0s <= later - earlier <= @stale_after
}

pub fn Policy.is_far_ahead(self, at: Moment, now: Moment) -> Bool { at - now > @stale_after }

// Reports may arrive out of order, and a late one mustn't undo a newer one. But a report from
// before the clock was set back has to give way, or it would shut out the others until the clock
// caught up.
pub fn Policy.supersedes(self, at: Moment, held_at: Moment, now: Moment) -> Bool {
  at >= held_at or @is_far_ahead(held_at, now)
}
