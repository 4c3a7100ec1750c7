# fleet

This library tells a Go program when to add or retire the workers that serve a job queue. Your
program, the controller, reports the queue's depth, the finished jobs and each worker's state. It
gets back a plan that says which machines to launch, which to drain of their jobs and which to stop.
The controller keeps the clock and makes the cloud requests.

The fleet grows to clear a backlog within the time that you set, allowing for boot delays, and sizes
are picked by their measured speed and their price. It shrinks as paid periods end, and only on
fresh measurements. Before you rely on it, read [what can make jobs late or cost
money](#what-can-make-jobs-late-or-cost-money).

## Build it, and watch a day
You need Stet, Go 1.24 or later, and a C compiler for cgo.

    stet release fleet.stet --lib c -o hosts/go/lib
    cd hosts/go
    go run ./demo

The demo runs [a small controller](hosts/go/demo/controller.go), which you can copy, against a
pretend cloud. The day has a batch of jobs at 08:00, large machines sold out from 12:00 to 15:00, a
worker that hangs for two hours from 13:30, and a monitoring outage in the evening. Its figures vary
between runs. The sold-out hours may show no pause, since that takes an order for a large machine.

## Call it from Go
Once the library is built, save this as main.go in a new folder.

```go
package main

import (
	"fmt"
	"log"
	"time"

	"fleet"
)

func main() {
	sizer, err := fleet.New(fleet.Policy{
		Name: "render",
		Sizes: []fleet.MachineSize{
			{Name: "small", JobsPerHour: 120, PricePerHour: 10, BootTime: 2 * time.Minute, BillingPeriod: time.Hour},
			{Name: "large", JobsPerHour: 600, PricePerHour: 40, BootTime: 4 * time.Minute, BillingPeriod: time.Hour},
		},
		MinWorkers:      0,
		MaxWorkers:      40,
		ClearWithin:     20 * time.Minute, // How soon a backlog should be gone.
		MeasureOver:     5 * time.Minute,  // Several times as long as a job.
		StaleAfter:      2 * time.Minute,  // Several times the gap between reports.
		LostAfter:       10 * time.Minute, // How long to count on a silent worker.
		StopTime:        time.Minute,      // About two plans: one to drain, and one to stop.
		RetireWindow:    5 * time.Minute,  // Longer than the gap between plans, or it can be missed.
		HeadroomPercent: 20,
		RetryAfter:      5 * time.Minute, // How long to avoid a size when an order for it fails.
	})
	if err != nil {
		log.Fatal(err)
	}
	defer sizer.Close()

	now := time.Now()
	if err := sizer.ReportQueue(now, fleet.QueueReport{At: now, Depth: 150}); err != nil {
		log.Fatal(err)
	}
	for range 2 {
		plan, err := sizer.Decide(now)
		if err != nil {
			log.Fatal(err)
		}
		fmt.Println(len(plan.Launch), "to launch,", plan.Requested, "requested")
	}
}
```

Run it there, with the path of this project in place of `PROJECT`.

    go mod init example
    go mod edit -require fleet@v0.0.0 -replace fleet=PROJECT/hosts/go
    go run .

It prints two plans. The second orders nothing, because the first one's machines already count.

```text
2 to launch, 2 requested
0 to launch, 2 requested
```

A real controller makes these calls. [types.go](hosts/go/types.go) describes every field.

| When | Call |
|-|-|
| The controller starts | `Adopt` for every machine that exists, before the first `Decide` |
| A measurement comes | `ReportQueue` or `ReportWorker`, with a `now` that's read after it. If none comes, call nothing |
| A machine is booting | `ReportWorker` with `Booting`, from its launch on, even if it can't report for itself |
| A machine that exists gets `ErrUnknownWorker` | `Adopt`, once the cloud lists it |
| Each tick, such as every 30 s | `Decide`, and carry out its `Launch`, `Drain`, `DrainAgain` and `Stop` |
| The cloud refuses an order | `ReportRefusal` |
| A machine is stopped or dead | `Remove` |

A worker must report `Drained` only once it has no job and will take no more. Have someone look into
the workers in `Plan.Lost` and `Plan.Stalled`. If the fleet isn't shrinking, `Plan.Hold` says why.

A bad policy or report is refused with an error. That includes a guess of over a million million
jobs an hour, a negative `Limit` or `RetryAfter`, and limits on every size that add up to less than
`MinWorkers`. The Go package also checks times, states and text.

## The words used here
- A worker is **in service** from its order or adoption until its drain begins. The **count** is the
  number in service. A machine has **come up** once it has reported any state but `Booting`.
- A report is **fresh** for `StaleAfter`, and then **stale**. A longer gap breaks a run of reports.
- A worker is **lost** once it has been silent, or late from a boot or reboot, for over `LostAfter`.
  It's **stuck** while it's lost and still booting.
- A worker is **stalled** once one job has lasted longer than `LostAfter` and than five jobs should.
  It's also stalled if it takes no jobs: for over `LostAfter`, unbroken reports have shown jobs
  waiting while it had none and finished none.
- A size is **paused** for a while after an order for it fails. It's **open** if it isn't paused and
  is under its `Limit`, which counts all of its machines until they're removed. 0 means no limit.
- **Capacity** is the work that the workers in service can do within `ClearWithin`. Lost and stalled
  workers have none. The **target** is the capacity that the backlog, its headroom and the expected
  jobs call for. The **reserve** is what shrinking keeps for bursts and waiting jobs.
- A worker's **window** is when draining it would give up no more than `RetireWindow` of paid time,
  reckoning that it stops `StopTime` later.
- A backlog is **bound to be late** if, at the measured speeds, no mix of open sizes that fits your
  limits could do the work in time, even with no headroom, or give each waiting job a machine.

## What's proved
These rules hold for each call, whatever was reported before it, as far as the library's C
interface. They take its estimates as true, so a wrong speed can make jobs late while they all hold.

### Plans and reports
- The count is between the minimum and the maximum. A launch takes the number of machines, with the
  draining ones, over the maximum only to get back to the minimum.
- Each launch has an ID that isn't in the fleet, and the size that was counted. Each drain names a
  worker that was in service. Neither list has an ID twice, and no other worker changes, except to
  be found stalled or to have its order fail.
- `Lost` names just the lost workers, and `Stalled`, once each, those that were found stalled and
  aren't lost. `DrainAgain` names just those whose reports don't yet show an earlier drain.
- `Stop` names just the workers whose latest report is fresh and says `Drained`. A worker that says
  `Draining` or `Drained` is out of service, and a drain is never taken back.
- A valid report or adoption is always accepted, and a refused one changes nothing. A report always
  replaces an older one. A late one changes nothing, unless the clock was set back.
- A plan finds the clock set back if it's dated over `StaleAfter` before an earlier plan, a held
  report or the start of a size's latest pause. It first forgets every report and pause, and takes
  any later launch to be now. It keeps the workers, drains, speeds and orders that can still fail.

### Growing
- Above the minimum, the count rises only if the capacity is under the target. It then rises until
  that's covered, the maximum is reached, every waiting job has a worker coming or no size is open,
  and no further. `WantsASize` is true just when a shortage is left only because no size is open.
- The target includes every job in a fresh queue report, on top of the capacity that busy workers'
  own jobs keep from them. Without such a report, it's 0.
- If any mix of open sizes within those bounds would cover the target, the plan covers it. Otherwise
  it gets the most capacity that it can. But if the backlog is bound to be late, it gets the mix
  that would do most if each size were at least as fast as its guess, since one may only look slow.
- From its order until it's lost, stalled or drained, a machine counts for at least the work that it
  can do after its boot.
- Deciding twice at the same moment never raises the count, and only one of the plans launches
  anything. Nor does the plan after the next queue report raise it, if no worker is lost or newly
  stalled and the earlier capacity still covers the target.
- A worker that was found at its job by the time of the queue's report is counted on for no waiting
  job that it isn't due to start within `ClearWithin`, unless jobs take under a microsecond. Its own
  is due one job's time after the first report that found it, or now if that has passed.
- A worker that's found at a new job after the queue's report may have taken one of the jobs in it.
  So it counts in full, and doesn't leave one more job to order a machine for.

### Shrinking
A fleet that's over its maximum is always drained down to it. These rules are for any other drain.

- A worker is drained only in its window, and only with fresh reports of the queue and of every
  worker in service, and enough of the queue's history.
- A worker that isn't stuck is drained only if no worker in service is booting. Its drain leaves
  capacity for the target and the reserve, counting a machine that's ordered in exchange. It also
  leaves as many workers as have a job and aren't stalled.
- If nothing holds up shrinking, a plan that launches nothing drains workers until no more can go on
  those terms and keep the minimum.
- With those measurements, a plan drains each stuck machine that's in its window, as far as the
  minimum allows, whatever is waiting or booting. That takes away no capacity, and nothing is
  ordered in exchange. It still holds up the workers that aren't stuck in the plan that drains it.

### Stalls and speeds
- A stalled worker is never stopped, and isn't expected to take a job. Its stall lasts until the
  clock is set back, or a report shows that its job has ended or, if it had none, that it has one,
  has finished one or has drained. Draining doesn't start a job's time again.
- A worker's report raises a speed, or adds to the jobs that can raise it later, only for its own
  size. It has to show jobs finished and follow the last report within `StaleAfter`, and one of the
  two has to say that the worker has a job.
- When a period of `MeasureOver` ends, the queue's reports from before it began are dropped.

### Failed orders
- `ReportRefusal` removes a machine that this sizer ordered and that has never come up. For any
  other, it's an error and changes nothing. Such a machine's order fails, once at most, when it's
  refused or a plan finds it lost. Nothing else begins a pause.
- A failure pauses its own size for `RetryAfter`, unless that's 0 or the size is paused already.
  Each later pause is twice the last, up to eight times `RetryAfter`. That starts again once a
  machine of that size comes up that this sizer ordered after the latest pause began.
- No report ends a pause, and the size can be ordered again at exactly its end. `Paused` lists just
  the paused sizes, in the policy's order, with those ends.
- A plan orders only open sizes, counting its own orders, unless it's getting back to the minimum,
  goes no further and leaves no size open. Even then, a size stays within its limit apart from its
  draining machines. A policy that's accepted always has a size to fill the minimum with.

## What's only tested
[NOTES.md](NOTES.md) has the finer rules behind these.

- **Backlogs really clear on time.** In the simulated days no job waits longer than `ClearWithin`,
  with machines that take 20% longer than the policy says, restarts, crashes and one request in ten
  going wrong.
- **The estimates are sound, and not too large.** They are the speeds, the arrivals, the headroom,
  the reserve, a speed's work and job time, and the workers that are about to take a job. So it's
  only tested that one batch doesn't raise the target twice, that workers' other reports cause no
  double order, and that steady long jobs keep no crowd of idle machines.
- **A speed rises only as far as the reports prove, and falls as soon as they suggest it.** Workers
  that are kept busy correct a guess either way, and so do long jobs. Jobs that come and go between
  reports leave it as it was. On generated nights, with scheduled jobs and missing reports, a right
  guess never ends over 5% above the true speed.
- **A steady pace outweighs the past.** Once a size's workers have all been busy for two periods of
  `MeasureOver`, each finishing a job at least every `StaleAfter`, its speed is no more than a tenth
  above their pace. Generated batches are on time however slow a size has looked.
- **Things are noticed at the right time.** That covers when a boot is due to end, and so when a
  machine is stuck, when a worker is stalled, and when the queue's history is long enough.
- **Workers are retired in the right order.** One that's stalled with no job goes first, then idle
  before busy, and then by paid time and price, which also decides among stuck machines.
- **The sizes chosen are cheap,** including those for the minimum, and an idle machine is exchanged
  for a cheaper one that's enough. The choice is greedy, so the mix may not be the cheapest.
- **The rest works as described.** A sensible policy is accepted, every number in a plan is finite,
  and `Hold`, `NeededJobs` and the like are right. The tests also cover the demo's controller, and
  the Go package with several goroutines and with 100,000 workers.

## What can make jobs late or cost money
### Small machines can fill the fleet
Machines are never exchanged for larger ones, so a load that large ones could serve may fall ever
further behind. Slowly rising traffic fills half of `MaxWorkers` with small machines. They can fill
all of it while large is sold out, or while it looks slow and the backlog builds slowly.

A `Limit` on small keeps room for large ones, but can make more jobs late while large is sold out.
With the policy above, 1,200 jobs then all start within 17 minutes, or 32 if small is limited to 20.

### Speeds can be wrong
Reports can't tell how long a job took between two of them, or when one will end. Errors that add up
to more than the headroom make jobs late.

- A short scheduled job that the reports always catch looks like a long one. A 2-second job that's
  caught each minute reads as 120 an hour instead of 1,800, and a backlog that needs 23 more
  machines gets 99. Move the schedule off the reports, or report at uneven times.
- A size that looks slow is counted as slow until it's kept busy, so 3,000 jobs may get 40 large
  machines where 23 would do. One that really is slow is still ordered for each backlog that's bound
  to be late, which makes it later and dearer. So lower a guess that `Plan.JobsPerHour` shows to be
  far too high.
- Light traffic doesn't fully correct a low guess, and at random it wears a right one down. With
  2-second jobs and reports every 30 seconds, that's typically by a sixth in a night, and a third in
  a month with no busy spell. Rarer reports make it worse.
- Scheduled work may leave a high guess as it is, and a worker that never reports `Busy` is never
  measured.
- A batch of quick jobs leaves the next one short of machines for about two periods. If its jobs are
  longer than `StaleAfter`, that lasts until up to 120 reports have shown them finishing.
- A backlog that has slipped isn't hurried, since each plan allows a whole `ClearWithin` again. With
  a guess that's twice the true speed, a 10-minute backlog takes 13.
- A job that's left to a busy worker waits until that worker's job ends or stalls. If that ends
  early, or began before a restart, a machine may be ordered that wasn't needed.
- A `Booting` report needs the worker's true `Finished`. If you send 0, and its next report has its
  lifetime count, its size looks far too fast.

### Broken workers need you
- One silent worker holds up all shrinking until it reports or is removed. That includes a machine
  that was ordered a tick ago, and a stuck one, for which `Hold` says `WorkerBooting`. The demo's
  controller only passes on heartbeats. A worker that misses its window waits for the next.
- You pay for a stuck machine until it's stopped, and it may never answer its drain. Once it can
  take no job, report it `Drained`, or stop it and call `Remove`. Until then it holds its place
  under `MaxWorkers`. It isn't replaced if `MinWorkers` needs it, so a fleet of one may do no work.
- You pay for a hung worker until you end its job, or stop it and call `Remove`. If every job hangs,
  or no worker can take the waiting ones, each new machine stalls and the fleet may reach its
  maximum.
- A worker in a reboot loop holds up shrinking during each boot, even if it's stalled. It's retired
  only when it reports `Idle` in its window.
- Each draining worker's job keeps an idle machine running until it ends or stalls. So does a worker
  that dies while it's draining, until it's removed.

### Exchanges, refusals and restarts
- An exchange ignores the new size's billing period, so it can cost more than it saves. It also
  gives up a working machine before the new one is granted, which can happen in every paid period if
  that size is sold out.
- Only one machine is exchanged at a time. So a minimum of 20 large machines that were launched
  together takes six hours to become small ones.
- While the cloud refuses everything, every plan orders the minimum again.
- Nothing is saved, so after a restart an order that the cloud doesn't list yet can be made again,
  and more than the maximum can exist for a while. To prevent that, save each order before you make
  it, and adopt those too. A stuck machine also counts as capacity for another `LostAfter`.
- Setting the clock back can misjudge paid time by up to a period. A jump forward of over
  `LostAfter` orders the booting machines again.
