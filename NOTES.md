# Notes

## Decided by the owner
- **What does "on time" mean?** The spec gives no deadline. Here the owner sets `clear_within`, and
  the fleet is sized to get through the backlog, and the jobs that keep coming, in that time.
- **Does one silent worker stop all shrinking?** Yes, on the strictest reading of "missing or stale
  measurements never cause the fleet to shrink". So a dead machine costs money until the controller
  removes it, and each plan names such machines.
- **What if the fleet is over the maximum, and measurements are stale too?** That happens when the
  owner lowers the limit. The limit wins: the excess is drained, and no more than that.
- **Are draining workers part of "the requested worker count"?** No. But they're still paid for, so
  they use up room under the maximum, unless a launch is needed to get back to the minimum.
- **Is a short job that the reports always catch a long one?** It's taken for one, since the reports
  are the same as a slow worker's. That orders too many machines, where ignoring it could order too
  few. README.md has the rule.
- **What if the clock jumps?** A plan that finds it set back by more than `stale_after` forgets
  every report, as a restart would, and keeps the drains and speeds. Launch times aren't moved,
  unless they're now in the future, so paid time is misjudged by up to a period. A jump forward
  looks like time passing, so one of over `lost_after` orders the booting machines again.
- **Should a backlog that has slipped be hurried?** It isn't, since reports don't give a job's age.
  Each plan allows a whole `clear_within` again, so with a guess that's twice the true speed, a
  10-minute target takes 13. A fixed deadline would need the oldest job's age in the queue's report.
- **What if every job hangs,** as when a database is down? A backlog may grow the fleet to its
  maximum.
- **Should several machines be exchanged at once?** One is, and its boot holds up all retiring. So a
  minimum of 20 large machines that were launched together takes six hours to become small ones.
  Exchanging them all would leave none in service during the boot.
- **Should orders outlast a restart?** Nothing is saved, so an order that the cloud doesn't list yet
  can be made again, and more than the maximum can exist until both are adopted and drained. To
  prevent that, the controller has to save each order before it makes it, and adopt those too.
- **Is a worker still stalled if its size's speed falls,** so that five jobs now take longer than
  its one has? Yes, since it's to be named until its job ends. Judging it afresh in each plan would
  let one slow job that did end take the other hung workers off the list for a while.
- **Does an adopted machine that comes up start its size's doubling again?** No, even if it was
  launched after the pause began. "Ordered" is taken to mean by this sizer, as it does for failures.
- **Has a machine come up if only a late report says so?** No. A report that's older than the one
  that's held is ignored, as before, so that machine's order can still fail.
- **Can a machine be refused after a plan has found it lost?** Yes, if it has never come up. It
  leaves the fleet, but its order has failed already, so no pause begins.
- **Is a stuck machine retired if it's silent?** No. Rule 2 outranks giving up on it, so it needs a
  fresh report that says it's booting. A missing or stale report of the queue, or of any other
  worker in service, keeps it too.
- **Does a machine that's booting, and doesn't report, delay a stuck one?** Yes, by its silence, and
  that can cost another paid period. One that reports its boot doesn't, and nor does an order in the
  same plan. So a controller should report each machine as booting from its launch.
- **Does a stuck machine wait for two periods of the queue's history?** Yes, as any surplus worker
  does after a gap in the queue's reports. Only the waits for jobs and boots are lifted.
- **Who stops a stuck machine that never says it has drained?** The controller has to, by rule 4.
  It's paid for until then, but holds up no other worker.

## Rules that must always hold
1. One shortage is never ordered twice: a machine counts as capacity from the moment it's ordered.
2. Missing or stale measurements never make the fleet shrink.
3. The requested worker count stays within my minimum and maximum, whatever the cloud refuses.
4. No job is cut off: a worker is stopped only after it says that it has drained.
5. A backlog gets the capacity to clear it on time, as far as my limits and the open sizes allow,
   and keeps it, whatever light work came before it. No shortage is left while an open size is
   allowed to help. A size is open if it isn't paused and is under its own limit.
6. I don't pay for idle machines, and I don't give up time that I've already paid for.
7. Jobs that no report caught running never raise a size's speed by themselves.
8. While my limits leave room and a size is open, a waiting job is never left to a worker that's
   stalled, or isn't due to start it within `clear_within`.
9. Every plan names just the workers that are stalled and not lost.
10. No plan orders a size that's paused or at its limit, except to keep my minimum.
11. An order fails once at most, and only if its machine has never come up.
12. Neither a backlog nor a boot keeps a stuck machine in service past its paid time, unless my
    minimum needs it. Missing or stale measurements keep one too. A machine is stuck while it's lost
    and still booting.
13. Giving up on a machine never takes away capacity.
14. Every number in a plan is finite.

## Other rules
- The time to clear a backlog counts from when it's reported, and is about when jobs start. It
  assumes first come, first served.
- Without a fresh queue report, the fleet grows only to its minimum.
- Arrivals are planned for once they've lasted two periods of `measure_over`, at the lower of the
  two rates. A batch whose reports span no more than one period isn't a trend, even if it falls in
  two. Shrinking allows for the highest recent rate.
- A gap in the queue's reports, a restart of its counter or a new Sizer holds up shrinking for two
  periods.
- Only a stuck machine is retired as surplus while a worker is booting, or if fewer workers would
  stay than have a job that hasn't stalled, or if those that stay couldn't clear what's waiting
  within a minute. A stalled worker that's in service is one of those that stay, and counts toward
  the minimum.
- A plan's own orders count toward the minimum when it gives up on a stuck machine, so one plan can
  order for a backlog and drain the stuck machine that was the whole minimum.
- A worker that has already drained is still stopped when other measurements are stale.
- A drain is never taken back. A worker that reports `draining` or `drained` unasked is retired too.
- A lost worker adds no capacity, so a backlog replaces it. It counts toward the minimum until it's
  drained, and toward the maximum and its size's limit until it's removed. It's never stopped
  unheard.
- A worker is stalled once its reports show one job lasting longer than `lost_after`, and longer
  than five jobs should, whether it's busy or draining. A drain doesn't start that time again. Until
  the job ends, it's named unless it's lost, and adds no capacity, so a backlog gets other machines.
- A restart, or a clock that's set back, forgets stalls with the reports, so each job's time starts
  again. So does a worker's counter that restarts, which looks like a new job.
- For a worker with no job, a counter that restarts shows a finished job only if it's above 0. The
  queue's counter restarting doesn't break its run of waiting jobs.
- Stalls are found by plans. So a worker that has taken no jobs isn't stalled if the queue empties
  before a plan sees that it has been too long.
- Above the minimum, no more machines are ordered than there are waiting jobs with no idle or
  booting worker to take them, apart from stalled ones. One that's found at a new job after the
  queue's report has taken one.
- The capacity that a busy worker's own job keeps from the waiting jobs is no help in clearing them
  within a minute either.
- A busy worker is never counted on for more than its speed gives in `clear_within`, even if it's
  due to start more jobs than that.
- A size's guess is tried again only when the measured speeds say that a backlog will be late
  whatever is ordered.
- A stalled worker in a reboot loop isn't retired as surplus while it's booting. It goes when it
  reports idle within its retire window, so it can miss windows, and make the others miss theirs.
- Exchanges always go by the measured speeds, even for a size that looks slower than its guess.
- The minimum is filled with the open size that has the lowest price per hour and leaves the backlog
  coverable. Once half of the maximum is in use, shortages get only the open size that would finish
  the most jobs in time.
- An idle machine at the end of its paid time is exchanged for a cheaper open size if that's enough,
  and there's room under the maximum. Machines are never exchanged for larger ones.
- An ordered machine's paid time counts from its order. A worker is taken to stop `stop_time` after
  it's drained, so a busy one whose job runs longer can begin another paid period.
- Over the maximum, workers that are lost, or stalled with no job, are drained first, then idle
  ones, then booting ones. One whose idle report is stale counts as busy.
- A size's speed is per worker, and a worker is busy if it has any job. So one that runs many jobs
  at once looks slower while it's lightly loaded.
- A steady pace replaces a size's earlier measurements only if its speed is over a twentieth above
  it. A worker of that size that finishes a job without being kept busy starts the two periods
  again, but one that's idle and finishes nothing doesn't.
- The queue's depth plays no part in a speed, so jobs that no report caught don't raise it even
  while others are waiting.
- A report that's dated after `now` is refused. One that's older than the last is ignored, unless
  the clock has been set back by more than `stale_after`.
- After a restart, a drain that never reached its worker is forgotten.
- Pauses are forgotten by the plan that finds the clock set back, so that includes one from a
  refusal just before it. A pause that began more than `stale_after` after a plan's time shows that
  the clock was set back, as a report would. Which orders can still fail isn't forgotten.
- A machine that's ordered at the very moment that a pause begins wasn't ordered later, so it
  doesn't start the doubling again.
- After a restart, every machine is an adopted one, so an order from before then can't fail.
