// Laws about several calls. This file is only here for its proofs.

import ./fleet { Sizer }

// A shortage that has been ordered for is not ordered for again, though no machine has come up.
pub fn deciding_again_adds_nothing(edit sizer: Sizer, now: Moment) -> Bool {
  claim result

  first = sizer.decide(now)
  second = sizer.decide(now)
  second.requested <= first.requested and (first.launch.is_empty() or second.launch.is_empty())
}
