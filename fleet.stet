// Decides when to add or retire workers. The caller keeps the clock and makes the cloud requests.

// A panic would cost the controller its Sizer, and with it the record of what's been ordered.
must only panic explicitly

import ./sizing/policy { Policy }
import ./sizing/problem { Problem }

pub type Sizer { policy: Policy }
  claim 0 <= @policy.min_workers <= @policy.max_workers and @policy.sizes.size > 0

export fn Sizer.new(take policy: Policy) -> Sizer fails Problem {
  policy.check()
  Sizer { policy }
}
