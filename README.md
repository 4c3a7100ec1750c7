# fleet

Decides when to add or retire workers. A Go controller reports the queue's depth, the finished jobs
and each worker's state, and gets back a plan: which machines to launch, drain and stop. The
controller keeps the clock and makes the cloud requests.

It grows to clear the backlog within the time that you set, allowing for boot delays, and picks
sizes by their measured speed and their price. It shrinks at the end of a paid period, idle workers
first, and only on fresh measurements. When the cloud can't supply a size, it orders another. When
a machine never finishes booting, it retires it.

## Build it, and watch a day
You need Go 1.24 or later, and a C compiler for cgo.

    stet release fleet.stet --lib c -o hosts/go/lib
    cd hosts/go
    go run ./demo

The demo runs [a small controller](hosts/go/demo/controller.go), which you can copy, against a
pretend cloud. The day has a batch of jobs at 08:00, large machines sold out from 12:00 to 15:00, a
worker that hangs for two hours from 13:30, and a monitoring outage in the evening.

## Call it from Go
Add `require fleet v0.0.0` and `replace fleet => PATH/hosts/go` to your go.mod.

```go
package main

import (
	"fmt"
	"log"
	"time"

	"fleet"
)

func main() {
	sizer, err := fleet.New(fleet.Policy{
		Name: "render",
		Sizes: []fleet.MachineSize{
			{Name: "small", JobsPerHour: 120, PricePerHour: 10, BootTime: 2 * time.Minute, BillingPeriod: time.Hour},
			{Name: "large", JobsPerHour: 600, PricePerHour: 40, BootTime: 4 * time.Minute, BillingPeriod: time.Hour},
		},
		MinWorkers:      0,
		MaxWorkers:      40,
		ClearWithin:     20 * time.Minute, // How soon a backlog should be gone.
		MeasureOver:     5 * time.Minute,  // Several times as long as a job.
		StaleAfter:      2 * time.Minute,  // Several times the gap between reports.
		LostAfter:       10 * time.Minute, // A silent worker stops counting after this.
		StopTime:        time.Minute,      // About two ticks: one to drain, and one to stop.
		RetireWindow:    5 * time.Minute,  // Longer than a tick, or the window can be missed.
		HeadroomPercent: 20,
		RetryAfter:      5 * time.Minute, // A size's first pause, when an order for it fails.
	})
	if err != nil {
		log.Fatal(err)
	}
	defer sizer.Close()

	now := time.Now()
	if err := sizer.ReportQueue(now, fleet.QueueReport{At: now, Depth: 150}); err != nil {
		log.Fatal(err)
	}
	for range 2 {
		plan, err := sizer.Decide(now)
		if err != nil {
			log.Fatal(err)
		}
		fmt.Println(len(plan.Launch), "to launch,", plan.Requested, "requested")
	}
	// 2 to launch, 2 requested
	// 0 to launch, 2 requested
}
```

| When | Call |
|-|-|
| The controller starts | `Adopt` for every machine that exists, before the first `Decide` |
| A measurement comes | `ReportQueue` or `ReportWorker`, with a `now` that's read after it. If none comes, call nothing |
| A machine that exists gets `ErrUnknownWorker` | `Adopt`, once the cloud lists it |
| Each tick, such as every 30 s | `Decide`, and carry out its `Launch`, `Drain`, `DrainAgain` and `Stop` |
| The cloud refuses an order | `ReportRefusal` |
| A machine is stopped or dead | `Remove` |

Watch `Plan.Lost`, since one silent worker holds up all shrinking until it reports or is removed.
`Plan.Hold` says what's holding it up.

Watch `Plan.Stalled` too. It names each worker, busy or draining, whose job has lasted longer than
`LostAfter` and than five jobs should, until that job ends or the worker is lost or removed. No
worker is stopped for being stalled, since its job may only be long. So you pay for one that has
hung until you end its job, or stop the machine and call `Remove`. It also names a worker that
[takes no jobs](#when-a-worker-takes-no-jobs).

A worker must report `Drained` only once it has no job and will take no more.
[types.go](hosts/go/types.go) describes every field, and [NOTES.md](NOTES.md) has the finer rules.

## When a worker takes no jobs
**A worker is also stalled once, for over `LostAfter`, unbroken reports have shown jobs waiting
while it had none and finished none.** That time begins at an `Idle` report, and a reboot doesn't
start it again. An empty queue does, and so does a gap of over `StaleAfter` in the worker's reports
or the queue's.

Until it has a job, finishes one or has drained, it adds no capacity, isn't expected to take a job,
and is named in `Plan.Stalled` unless it's lost. So the backlog gets other machines. It can be
retired as surplus, though not while it or another worker is booting.

**The limit** is that reports can't say whose fault it is. Jobs that no worker can take stall each
new machine in turn, and may grow the fleet to its maximum.

## When a machine is stuck in its boot
**A machine is stuck while it's lost and still booting,** which is once it's more than `LostAfter`
late, whether it was ordered, was adopted or is rebooting. If it comes up before it's retired, it's
an ordinary worker again.

- **It's drained within `RetireWindow` of the end of its paid time.** It does no work, so no backlog
  or job keeps it, and nor does its own boot or another machine's.
- **It stays if `MinWorkers` needs it,** counting the plan's own orders. Where only some can go, the
  usual order of retiring decides. Nothing is ordered in exchange for it.
- **It holds up the workers that aren't stuck,** up to and including the plan that drains it, whose
  `Hold` is still `WorkerBooting`. They can go from the next plan on.
- **Then it's like any other retired worker.** It's named in `DrainAgain` and `Lost` while it's
  booting, and in `Stop` once it reports `Drained`. Retiring it is no new failure, and pauses
  nothing.

With the policy above, a small machine that's launched at 08:00 is stuck from just after 08:12, and
drained at 08:54. Your controller has two parts to play:

- **Keep reporting `Booting` for each machine, from its launch.** Missing or stale measurements
  never shrink the fleet. So a stuck machine stays while its own report, the queue's or that of any
  worker in service is missing or stale, even one that was ordered a tick ago. It also waits for two
  unbroken periods of the queue's reports. If that makes it miss its window, it waits for the next.
- **Finish the drain.** A stuck machine may never answer, and you pay for it until it's stopped.
  Once you've made sure that it can take no job, report it `Drained`, or stop it and call `Remove`.

## When a size is sold out, or at your quota
**Plans choose among the open sizes.** A size is open if it isn't paused and is under its limit,
counting the plan's own orders. That goes for shortages, the minimum and exchanges. If any mix of
open sizes would cover the need, within all your limits and one machine for each waiting job, the
plan covers it. Otherwise it gets the most capacity that it can.

**An order fails,** once at most, if its machine has never come up, which means reported any state
but `Booting`, and one of these happens:

- You call `ReportRefusal`, and the machine leaves the fleet. That's an error, and changes nothing,
  for one that was adopted or has come up (`ErrNotAwaited`), or isn't in the fleet
  (`ErrUnknownWorker`).
- A plan finds the machine lost. That plan already orders around it, and the machine stays in the
  fleet as lost.

`Remove` is never a failure, and an adopted machine has no order to fail.

**A failure pauses its size** for `RetryAfter`, and it can be ordered again at exactly the pause's
end. A failure during a pause changes nothing about it. Each later pause is twice the one before, up
to eight times `RetryAfter`: 5, 10, 20, 40 and 40 minutes above. That starts again once a machine of
that size comes up that was ordered after its latest pause began, though a pause always runs to its
end. A restart, or a clock that's set back, forgets pauses and their doubling. With a `RetryAfter`
of 0, there are no pauses.

**A size's `Limit`** counts all of its machines in the fleet: booting, draining, lost and adopted
ones too. Being over it drains nothing, and 0 means no limit. A policy is refused if a limit or
`RetryAfter` is negative, or if every size has a limit and they add up to less than `MinWorkers`.

**The minimum outranks both.** Below it, with no size open, a plan still orders just enough to reach
it. It takes a paused size that's under its limit or, failing that, any size that's under its limit
without its draining machines. Among those it takes the cheapest by the hour, and then the first in
the policy. So while the cloud refuses everything, every plan orders the minimum again.

**The plan tells you.** `Plan.Paused` lists the paused sizes in the policy's order, each with the
end of its pause. `Plan.WantsASize` is true if the plan would have ordered another machine for a
shortage, but no size was open.

Small machines that stand in for large ones can fill `MaxWorkers`. They aren't exchanged for large
ones when those are back, so a backlog that they can't keep up with is late. To keep room for large
ones, give small a `Limit`.

## Long jobs
**A busy worker is counted on for no more waiting jobs than it's due to start within
`ClearWithin`.** Its own job is due one job's time, at its size's measured speed, after the first
report that found it, or now if it's overdue but not stalled. Each later one takes one job's time,
and a start at exactly `ClearWithin` is in time. But a worker that's found at its job after the
queue's latest report counts in full, since that may be one of the jobs that were counted.

So a worker that has just begun a 15-minute job is good for one more in 20 minutes, and behind
longer jobs, nearly every waiting job gets a machine. The busy workers still count in full for the
jobs that are expected, so steady traffic keeps no crowd of idle machines. They're also still in
`CapacityJobs`, so a plan can launch machines though that's above `NeededJobs`.

**The limit** is that reports can't say when a job will really end. If it runs longer than most, a
job that was left to its worker waits until it ends or stalls. If it ends early, or began before a
restart of the controller, a machine may be ordered that wasn't needed.

## How speed is measured
**A size's speed rises only as far as the reports prove, and falls as soon as they suggest it.**

- **To raise it,** jobs count only if the report before or after their finish found the worker busy,
  and they're charged all the time that they could have taken, back to the last idle report. Jobs
  that came and went between two idle reports never raise it, and nor does one that began before a
  restart, or in a silence longer than `StaleAfter`.
- **To lower it,** a busy report counts as work until the next report. The jobs that can't raise
  it are set against that time, so light traffic at random roughly evens out. No more than twice
  `MeasureOver` of such work is kept in hand for later.
- **A steady pace outweighs the past.** Once a size's workers have all been busy for two periods of
  `MeasureOver`, each finishing a job at least every `StaleAfter`, its speed is no more than a tenth
  above their pace. One worker is enough. So a batch of quick jobs leaves the next one short of
  machines for about that long. If the next one's jobs are longer than `StaleAfter`, the quick ones
  only give way once up to 120 reports have shown those finishing.
- **A job is measured when it ends.** Until then it doesn't change the speed. But once it has lasted
  longer than `LostAfter`, and than five jobs should, its worker is stalled and adds no capacity.

So workers that are kept busy correct a guess either way, and so do long jobs, whatever the queue's
depth. A night of jobs that come and go between reports leaves the speed as it was. Arrivals count
every job.

**The limit** is that reports can't tell how long a job took between two of them. Where that leaves
doubt, you get too many machines:

- If the reports always catch a short scheduled job running, it looks like a long one. A 2-second
  job that's caught each minute reads as 120 an hour instead of 1,800, and a backlog that needs 23
  more machines gets 99. The speed recovers once workers are kept busy. To avoid it, move the
  schedule off the reports, or report at uneven times.
- Light traffic doesn't fully correct a guess that's too low, and at random it wears a right one
  down. With 2-second jobs and reports every 30 seconds, that's typically by a sixth in a night, and
  a third in a month with no busy spell. Rarer reports make it worse.

The exception is a guess that's too high, which scheduled work may leave as it is until workers are
kept busy. They have to report `Busy` then: one that only reports between jobs is never measured.

## When a size only looks slow
**If the measured speeds say that a backlog will be late whatever is ordered, it gets the fastest
open sizes, taking each to be at least as fast as its guess.** Late means that no mix of open sizes
that fits your limits could do the work in time, even with no headroom, or give each waiting job a
machine.

A hung job or a night of scheduled ones can make a size look slow, and it's only measured again if
it's ordered. The machines are still counted at their measured speed, so you may get too many: with
the policy above, 3,000 jobs get 40 large where 23 would do. Being kept busy then puts the speed
right.

**The limit** is that reports can't tell such a size from one that's really slow. That one is
ordered too, each time that a backlog is bound to be late, which makes it later and dearer. So lower
a guess that `Plan.JobsPerHour` shows to be far too high. And as long as each plan can cover its
shortage at the measured speeds, it follows them. So a backlog that builds slowly can fill
`MaxWorkers` with small machines before large is tried again, unless small has a `Limit`.

## Other limits
- **Slowly rising traffic fills half of `MaxWorkers` with small machines, unless small has a
  `Limit`.** They're never exchanged for large ones, so a load that large ones could serve may fall
  ever further behind.
- A stuck machine that's silent is never retired, and keeps all the others. `Hold` then says
  `WorkerBooting`. The demo's controller only passes on heartbeats, so yours may have to report for
  a machine that can't.
- Such a `Booting` report needs the worker's true `Finished`. If you send 0, and its next report has
  its lifetime count, its size looks far too fast.
- After a restart, a stuck machine counts as capacity for another `LostAfter`.
- A stuck machine holds its place under `MaxWorkers` until it's removed, and isn't replaced if
  `MinWorkers` needs it. So a fleet of one can be left doing no work.
- Each draining worker's job keeps an idle machine running, until it ends or stalls. So does a
  worker that dies while it's draining, until it's removed.
- An exchange ignores the new size's billing period, so it can cost more than it saves.
- An exchange gives up a working machine before the new one is granted. If that size is sold out,
  this can happen in every paid period.

## What's proved
These hold for each call, whatever was reported before it, and they stop at the library's C
interface. A worker is *in service* from its order or adoption until its drain begins, and the
*count* is the number in service. *Capacity* is the work that they can do within `ClearWithin`, and
the *need* is the work that's due in that time. The *reserve* is what shrinking keeps for bursts and
waiting jobs.

Two gaps run through these rules:

- **They take the library's estimates as true.** It isn't proved that a backlog clears on time, or
  that the need and the reserve aren't too large. A wrong speed can make jobs late while every rule
  holds.
- **When a boot is due to end is only tested.** That decides when a booting machine is lost or
  stuck. One that's adopted after its boot was due is late only from its adoption.

The rules are:

- **Limits.** The requested count is between the minimum and the maximum. A launch takes the number
  of machines, with the draining ones, over the maximum only to get back to the minimum.
- **The plan is what was counted.** Each launch has an ID that isn't in the fleet, and the size that
  was counted. Each drain names a worker that was in service. Neither list has an ID twice, and no
  other worker changes, except to be found stalled or to have its order fail. `Stop`, `Lost` and
  `DrainAgain` name all the workers that they should, and no others.
- **Stale measurements.** If the report of the queue, or of any worker in service, is missing or
  stale, no more workers are drained than the fleet is over its maximum.
- **A clock that's set back.** A plan that's dated more than `StaleAfter` before an earlier plan, a
  held report or the start of a size's latest pause first forgets every report and pause, and takes
  any later launch to be now. It keeps every worker and drain, and which orders can still fail. The
  other rules then apply to the fleet as that leaves it.
- **Draining.** A worker is stopped only if the report that's held for it is fresh and says that it
  has drained. Such a worker is never counted as requested, and a drain is never taken back.
- **Stalls.** `Stalled` names, once each, just the workers that have been found stalled and aren't
  lost. A stall lasts until the clock is set back, or a report shows that its job has ended or, if
  it had none, that it has one, has finished one or has drained. Draining doesn't start a job's time
  again. A stalled worker is never stopped, adds no capacity and isn't expected to take a job. When
  a worker is found stalled, with a job or without, is only tested.
- **Reports.** A valid report or adoption is always accepted, and a refused one changes nothing. A
  report always replaces an older one. A late one changes nothing, unless the clock was set back.
- **No double orders.** From its order until it's lost, stalled or retired, a machine counts for at
  least the work that it can do after its boot. Deciding twice at the same moment never raises the
  count, and only one of the two plans launches anything. Nor does the plan after the next queue
  report raise it, if no worker is lost or newly stalled and the earlier plan's capacity still
  covers the need. A worker that's found at a new job after the queue's report doesn't leave one
  more job to order a machine for. The other effects of workers' reports, and that one batch doesn't
  raise the need twice, are only tested.
- **Capacity.** The need includes every job in a fresh queue report, on top of the capacity that
  long jobs keep from them. Above the minimum, the count rises only if the capacity is less than the
  need. It then rises until that's covered, the maximum is reached, every waiting job has a worker
  coming or no size is open, and no further. If any mix of open sizes that fits that room would
  cover the need at their measured speeds, the plan covers it. If none would, and the backlog is
  bound to be late as described above, no such mix would do more if each size were at least as fast
  as its guess. Otherwise none would give more capacity. `WantsASize` is true just when a shortage
  is left only because no size is open.
- **Open sizes.** A plan orders no size that's paused, and none past its limit, unless it's getting
  back to the minimum, goes no further, and leaves no size open. Even then, a size that it orders is
  within its limit apart from its draining machines. A policy that's accepted has no negative limit
  or retry time, and always has a size to fill the minimum with.
- **Failed orders.** A refusal is accepted just for a machine that this sizer ordered and that has
  never come up, and any other changes nothing. Such an order fails when it's refused or a plan
  finds it lost, and only once. Nothing else begins a pause.
- **Pauses.** They begin, double and start again as described above, and only for the machine's own
  size. No report ends one. `Paused` lists just the paused sizes, in order, with their ends.
- **Long jobs.** A worker that had been found at its job by the time of the queue's report is
  counted on for no waiting job that it isn't due to start within `ClearWithin`, unless a job takes
  under a microsecond. If that report is fresh, each plan leaves the workers enough capacity on
  those terms for all the waiting jobs, unless the maximum is reached, every waiting job has a
  worker coming or no size is open. No surplus worker but a stuck one is drained unless they have
  that capacity without it.
- **Retiring.** Apart from as many as the fleet is over its maximum, a worker is drained only within
  `RetireWindow` of the end of its paid time, reckoning that it stops `StopTime` later. Unless it's
  stuck, such a drain leaves enough capacity for the need and for the reserve, counting any machine
  that's ordered in exchange. Nor does it take the count below the number of workers that have a job
  and aren't stalled. If nothing holds up shrinking, a plan that launches nothing drains workers
  until no more can go on those terms and keep the minimum.
- **Stuck machines.** A plan drains each stuck machine that's within its `RetireWindow`, as far as
  the minimum allows, whatever is waiting or booting. That needs enough of the queue's history, and
  fresh reports of the queue and of every worker in service, including the stuck one and any other
  that's booting. Draining it doesn't stop it, or end its bill. A plan that drains only stuck
  machines leaves at least the capacity that it found. A plan that finds one in service drains no
  worker that isn't stuck, apart from as many as the fleet is over its maximum, and orders only for
  the minimum or a shortage.
- **Old arrivals.** When a period of `MeasureOver` ends, the queue's reports from before it began
  are dropped.
- **Unseen jobs.** A worker's report raises a speed, or adds to the jobs that can raise it later,
  only for its own size, and only if it shows jobs finished, follows the last report within
  `StaleAfter`, and one of the two says that the worker has a job.

## What's only tested
- The estimates of speed and arrivals, the headroom, the reserve, and turning a speed into work or a
  job's time. So it's only tested that steady long jobs keep no crowd of idle machines, and that
  backlogs really clear on time. In the simulated days no job waits longer than `ClearWithin`, with
  machines that take 20% longer than the policy says, restarts, crashes and one request in ten going
  wrong. That isn't a guarantee: errors that add up to more than the headroom make jobs late, and so
  can a speed that's far too low, since slower machines may then fill the maximum.
- The rest of how speed is measured. On drawn histories with silences and restarted counters, the
  jobs that can raise a speed are never charged less time than they took. From a right guess, drawn
  nights of scheduled jobs and lost reports never leave it more than 5% above the true speed.
  After drawn pasts, two periods at a steady pace bring it to within a tenth above that pace, and a
  batch is on time however slow a size has looked.
- That every number in a plan is finite, on drawn guesses, periods and counts of every magnitude.
- Adding up the workers that are about to take a job, when a worker is stalled, and when the queue's
  history is long enough to shrink on.
- The order of retiring: a stalled worker with no job first, idle before busy, and then by paid time
  and price. That includes which stuck machines go when only some can.
- That an idle machine is exchanged for a cheaper one, and that the sizes chosen are cheap. The
  choice is greedy, so the mix may not be the cheapest. Which size a plan takes for the minimum when
  none is open.
- That a sensible policy is accepted, and the reasons and estimates that a plan gives for
  information: `Hold`, `NeededJobs` and the like.
- The Go package, including calls from several goroutines and a fleet of 100,000, and the demo's
  controller.

## What's checked at run time
Policies and reports are checked as they come in, and a bad one is refused with an error. That
includes a guess of over a million million jobs an hour. The Go package checks times, states and
text before it passes them on.
