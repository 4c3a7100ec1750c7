# Notes
There are no open questions about the spec. README.md explains the words that are used here.

## Rules that must always hold
1. One shortage is never ordered twice: a machine counts as capacity from the moment it's ordered.
2. Missing or stale measurements never make the fleet shrink.
3. The requested worker count stays within my minimum and maximum, whatever the cloud refuses.
4. No job is cut off: a worker is stopped only after it says that it has drained.
5. As far as my limits and the open sizes allow, a backlog gets the capacity to clear it on time and
   keeps it, whatever light work came before it. So no shortage is left that an open size may help
   with, and no waiting job is left to a worker that's stalled, or isn't due to start it within
   `clear_within`.
6. I don't pay for idle machines, and I don't give up time that I've already paid for.
7. Jobs that no report caught running never raise a size's speed by themselves.
8. Every plan names just the workers that are stalled and not lost.
9. No plan orders a size that's paused or at its limit, except to keep my minimum.
10. An order fails once at most, and only if its machine has never come up.
11. Only my minimum, or missing or stale measurements, keep a stuck machine in service past its paid
    time. Neither a backlog nor a boot does, and giving up on a machine never takes away capacity.
12. Every number in a plan is finite.

## Other rules
### Growing
- The time to clear a backlog counts from when it's reported, and is about when jobs start. It
  assumes first come, first served, and a start at exactly `clear_within` is in time.
- Every job counts as an arrival. Arrivals are planned for once they've lasted two periods of
  `measure_over`, at the lower of the two rates. A batch whose reports span no more than one period
  isn't a trend, even if it falls in two.
- A waiting job has a worker coming if an idle or booting one can take it, and that one is in
  service and neither lost nor stalled.
- A busy worker counts in full for the expected jobs and in `capacity_jobs`, so a plan can launch
  machines though that's above `needed_jobs`. It's never counted on for more than its speed gives in
  `clear_within`, even if it's due to start more jobs than that.
- The minimum is filled with the open size that has the lowest price per hour and leaves the backlog
  coverable. With none open, it takes a paused size that's under its limit or, failing that, any
  that's under its limit without its draining machines: the cheapest, and then the first.
- Once half of the maximum is in use, or the backlog is bound to be late, orders go to the open size
  that would finish the most jobs in time. Only such a backlog has sizes chosen by their guesses, so
  an exchange never does.

### Shrinking
- Shrinking needs two unbroken periods of the queue's reports. A restart of its counter begins them
  again.
- The reserve covers the highest recent rate of arrivals, its headroom, and clearing what's waiting
  within a minute. The capacity that busy workers' own jobs keep from the waiting ones is no help
  with that minute.
- A lost or stalled worker counts among those that stay, and toward the minimum, until it's drained.
  A plan's own orders count too, so one plan can order for a backlog and drain the stuck machine
  that was the whole minimum.
- Over the maximum, workers that are lost, or stalled with no job, are drained first, then idle
  ones, then booting ones. One whose idle report is stale counts as busy. Being over a size's limit
  drains nothing.
- An exchange takes the cheapest open size that's enough, and needs room under the maximum.
- An ordered machine's paid time counts from its order. A busy worker whose job outlasts `stop_time`
  after its drain can begin another paid period.

### Stalls
- The time for taking no jobs begins at an idle report. An empty queue starts it again, and so does
  a gap in the worker's reports or the queue's. A reboot doesn't, nor a restart of the queue's
  counter.
- A worker's counter that restarts looks like a new job. If it has no job, that shows a finished one
  only if it's above 0.
- Stalls are found by plans. So a worker that has taken no jobs isn't stalled if the queue empties
  before a plan sees that it has been too long.

### Speeds
- A job is measured when it ends, and the queue's depth plays no part.
- Jobs that raise a speed are charged all the time that they could have taken, back to the last idle
  report. One that began before a restart, or in a gap in the reports, never raises it.
- To lower a speed, a busy report counts as work until the next report. The jobs that can't raise it
  are set against that time, and no more than twice `measure_over` of them is kept in hand.
- A speed is per worker, and a worker is busy if it has any job. So one that runs many jobs at once
  looks slower while it's lightly loaded.
- One worker is enough for a steady pace, which replaces a size's earlier measurements only if its
  speed is over a twentieth above it. A worker of that size that finishes a job without being kept
  busy starts the two periods again, but one that's idle and finishes nothing doesn't.

### Clocks and restarts
- A report that's dated after `now` is refused.
- A machine that's adopted after its boot was due is late only from its adoption.
- A restart forgets pauses and their doubling, stalls, each job's time, and any drain that never
  reached its worker. Every machine is then an adopted one, so no earlier order can fail.
