# Notes

## Open questions about the spec
- **What does "on time" mean?** The spec gives no deadline. Here the owner sets `clear_within`, and
  the fleet is sized to get through the backlog, and the jobs that keep coming, in that time.
- **Does one silent worker stop all shrinking?** Yes, on the strictest reading of "missing or stale
  measurements never cause the fleet to shrink". So a dead machine costs money until the controller
  removes it, and each plan names such machines.
- **What if the fleet is over the maximum, and measurements are stale too?** That happens when the
  owner lowers the limit. The limit wins: the excess is drained, and no more than that.
- **Are draining workers part of "the requested worker count"?** No. But they're still paid for, so
  they use up room under the maximum, unless a launch is needed to get back to the minimum.

## Rules that must always hold
1. One shortage is never ordered twice: a machine counts as capacity from the moment it's ordered.
2. Missing or stale measurements never make the fleet shrink.
3. The requested worker count stays within my limits.
4. No job is cut off: a worker is stopped only after it says that it has drained.
5. A backlog gets the capacity to clear it on time, as far as my limits allow, and keeps it.
6. I don't pay for idle machines, and I don't give up time that I've already paid for.
