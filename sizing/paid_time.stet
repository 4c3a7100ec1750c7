// The paid time that one worker has left, and its place in the order of retiring.

part of worker

// The paid time that's given up if it's drained now, and stopped `stop_time` later. One that would
// just miss the end of its period gives up nearly all of the next.
pub fn Worker.paid_time_left(self, policy: Policy, now: Moment) -> Duration {
  require @size < policy.sizes.size and policy.sizes[@size].billing_period > 0s

  spec period = policy.sizes[@size].billing_period.micros()
  spec age = (now + policy.stop_time - @launched_at).micros()

  // It runs to the end of the period in which the machine stops, unless that's past the end of
  // time.
  claim if 0 < age <= (1 << 60) - period {
    0 <= result.micros() < period and (age + result.micros()) % period == 0
  }

  claim if age <= 0 { result.micros() >= period }

  age_at_stop = now + policy.stop_time - @launched_at
  max(age_at_stop, 1us).round_up(policy.sizes[@size].billing_period) - age_at_stop
}

pub fn Worker.is_nearly_unpaid(self, policy: Policy, now: Moment) -> Bool {
  require @size < policy.sizes.size and policy.sizes[@size].billing_period > 0s

  @paid_time_left(policy, now) <= policy.retire_window
}

// The lowest is retired first: the least useful, then the nearest to the end of its paid time.
// Among those within the retire window, the dearest goes first.
pub fn Worker.retirement_rank(
  self,
  policy: Policy,
  now: Moment,
) -> (Int, Duration, i128, Duration) {
  require @size < policy.sizes.size and policy.sizes[@size].billing_period > 0s

  usefulness = match @state() {
    _ if @is_lost(policy, now) => 0
    :idle | :booting if @is_stalled => 0
    :idle if @has_fresh_report(policy, now) => 1
    :booting => 2
    else => 3
  }

  left = @paid_time_left(policy, now)
  price = i128(policy.sizes[@size].price_per_hour)
  (usefulness, max(left, policy.retire_window), -price, left)
}
