# Reviews

## 2027-01-07, at 0f680b8
I read all of the library and the Go package, and called a release build from Go. I tried stuck
machines with restarts, silences, backlogs and tight limits; hung jobs and scheduled ones, followed
for several days in the demo's world and in one with exact speeds; extreme policies, times and
counts; and 200,000 workers, half of them stuck (1.3 s in all). There was no panic, and I saw no
plan break a proved rule.

Every case uses the README's policy, with reports and plans every 30 seconds.

### Bugs
**1. After one hung job ends, large machines are never ordered again, and every large backlog is
late.**

- **Input.** Adopt a large machine, a, launched at 06:00. It reports `Busy` with 0 finished, and the
  queue is empty. It's named as stalled from 06:10:30, and drained at 06:54. At 07:00 its job ends:
  it reports `Drained` with 1 finished, and is stopped and removed. At 08:00 each day, 3,000 jobs
  come. The machines boot and work exactly as the policy says.
- **Right answer.** The backlog clears within 20 minutes, since the limits allow that and both sizes
  are open (NOTES.md, rule 5). Without machine a, the plan orders 23 large, which take 17½ minutes.
  README.md also says that doubt about a speed gives too many machines, and not too little capacity.
- **What it did.** Large's speed is 47 an hour from 07:00. The 08:00 plan fills the maximum with 40
  small, which take 39½ minutes. It did the same on each of seven mornings, with large still at 47.
- **It isn't just a new Sizer.** Repeat the demo's day, with nothing sold out, and just one hang: a
  large machine's, for six hours from 15:30 on the first day. On the fourth day the longest wait was
  over 20 minutes for 9 seeds of 10. With seed 0 it was 16 minutes on the first day, and 32 on each
  later one.

**2. A night of short scheduled jobs on a large machine makes the morning late, in the same way.**

- **Input.** Adopt a large machine, launched at 00:00. Until 08:00, each report catches it at a
  short scheduled job, so it's `Busy` with one more finished, and the queue is empty. At 08:00,
  3,000 jobs come.
- **Right answer.** They clear within 20 minutes, "whatever light work came before" (rule 5).
  README.md names this very case, and says that it costs only too many machines.
- **What it did.** Large reads as 120 an hour, so the plan orders 39 small, and the backlog takes 36
  minutes. If the scheduled jobs end at 06:00, so that the large machine has been retired by 08:00,
  it takes 39½ minutes, and does so again the next morning.

### For the owner to decide
These are documented or look deliberate. I tried each, and each can cost money or leave jobs late.

1. **A stuck machine that's silent is never retired, and keeps all the others.** A machine that
   can't boot is unlikely to send heartbeats. README.md asks the controller to report `Booting` for
   it, but the controller that it offers for copying only passes on heartbeats. A simulated day with
   a stuck machine costs 4,190. If booting machines send none, it costs 14,940, and 29 machines are
   still running at midnight, which is the ticket's own complaint. A dead worker keeps a stuck
   machine too. In both cases `Hold` is `WorkerBooting`, though it's the silence that keeps the
   stuck machine, and types.go says that a report that never came counts as stale.
2. **A restart gives a stuck machine a new `LostAfter`.** One that was launched at 08:00, and is
   adopted at 08:50 still `Booting`, isn't lost until 09:00:30, and is drained at 09:54. Until it's
   lost it counts in full: with three such large ones adopted at 08:30, and 400 jobs waiting,
   nothing is ordered until 08:40:30. Neither README.md nor NOTES.md gave this rule.
3. **A stuck machine can keep a fleet from doing any work.** With a minimum and maximum of 1, it's
   never drained or replaced, and 100 jobs were still waiting at midnight. With a minimum of 0, it's
   drained, but if it never reports `Drained` it holds the only place just the same. It's named in
   `Lost` throughout.
4. **A `Booting` report needs the worker's true `Finished`,** which a controller that reports for it
   may not know. If it sends 0 for an adopted large machine, and the next heartbeat is `Busy` with
   the lifetime count of 3,000, the speed becomes 30,550 an hour. A backlog of 2,000 then gets no
   order for 26 minutes. That report is wrong, but README.md's advice invites it.

## 2027-01-07, second review, at fcd1f65
I read the library and the Go package, and called a release build from Go. I looked where the first
review didn't: speeds that are too high, jobs just under `ClearWithin`, mixed job lengths, rising
traffic, exchanges, billing periods and the Go package's memory.

These were fine. In 1,500 drawn policies and days, with up to four sizes, equal jobs of a minute or
less and room to grow, no wait passed `ClearWithin` by more than a tenth and a tick, and every fleet
settled at its minimum. Memory was flat over a simulated year and 100,000 closed Sizers. Odd names
came back intact after the caller's strings were overwritten. There was no panic.

Unless it says otherwise, each case uses the README's policy, with reports and plans every 30
seconds, and machines that boot and work exactly as the policy says.

### Bugs
**1. After one batch of quick jobs, an ordinary backlog can wait for over an hour.**

- **Input.** The fleet is empty. At 06:00, 500 jobs come that each take a hundredth of the usual
  time, as cache hits or jobs that fail at once would. They're done by 06:03, and the machines are
  retired at 06:54. At 08:00, 300 ordinary jobs come.
- **Right answer.** They start within 20 minutes, "whatever light work came before" (NOTES.md, rule
  5). If the first batch is ordinary too, the longest wait is 16 minutes. The 08:00 plan can't know
  that the jobs have changed, but the later ones can: README.md says that a speed "falls as soon as
  [the reports] suggest it", and types.go that it's averaged over `MeasureOver`, here 5 minutes.
- **What it did.** Small read as 2,782 an hour, so the 08:00 plan ordered 1 small. From 08:02 it was
  always busy, and every report showed 120 an hour. Yet the speed was still 1,213 at 08:20 and 823
  at 08:40, and `CapacityJobs` was above `NeededJobs`. The next order came at 08:42:30, and the
  longest wait was 68 minutes. No plan named a worker or wanted a size. Restarting the controller at
  08:07 cuts the wait to 24 minutes.
- **It needn't be so extreme.** With the demo's controller, policy and world, and only these two
  batches, a first batch that's 5, 10 or 100 times as quick gave waits of 31 to 34, 39 to 42, and 63
  to 66 minutes, over 10 seeds. An ordinary one gave 17.

**2. A job that waits behind 15-minute jobs starts after 29 minutes, with room for 30 more
machines.**

- **Input.** The only size is small, at 4 jobs an hour, and `MeasureOver` is an hour. Ten jobs come
  at 08:00, and ten machines start them at 08:02. At 08:03, 11 more jobs come.
- **Right answer.** One more machine is ordered, and every job starts within 20 minutes (rule 5).
  The ten are next free at 08:17 and 08:32, so they can start only ten jobs by 08:23. No estimate is
  wrong here. With 12 jobs instead of 11, it does order one, and the longest wait is 17 minutes.
- **What it did.** It ordered nothing, then or later, with `NeededJobs` at 13.2 and `CapacityJobs`
  at 13.3. The last job started at 08:32. With job times that vary by a tenth either way, the wait
  was 26 to 29 minutes for all of 10 seeds. Similar batches of 11- and 12-minute jobs waited 21 and
  23 minutes.

### For the owner to decide
These follow the written rules or look deliberate, but each can leave jobs late or cost money.

1. **A worker that reports but takes no jobs is trusted for ever.** One large machine reported
   `Idle` but took nothing, as if it had lost its connection to the queue. Its 150 waiting jobs were
   all still there 16 hours later, with nothing ordered, nobody named and no `Hold`. So were 100
   jobs behind one in a reboot loop, which reported `Idle` once every 5 minutes and so was never
   stuck.
2. **Traffic that rises slowly fills half of the maximum with small machines, for good.** Arrivals
   rose evenly to 20,000 an hour over six hours, and stayed there, which 34 large could serve. The
   fleet stopped at 20 small and 20 large, or 14,400 an hour. Four hours later 27,000 jobs were
   waiting, for up to 82 minutes. README.md warns of this only for a size that's sold out.
3. **Draining busy workers keeps as many idle ones.** Ten small machines, launched at 08:00, begin
   six-hour jobs at 08:40, and the policy has just that size and speed. Ten idle ones were launched
   at 08:10. The 08:54 plan drains the busy ten, and the idle ten stay until 15:04. That costs
   1,400, against 800 if the launch times are swapped. A worker that dies while `Draining` keeps an
   idle one too, until it's removed. It's in `Lost`, but `Hold` is empty.
4. **An exchange ignores the new size's billing period.** Let small be billed by the day. A large
   machine launched at 08:00 does one job at 08:50, and is exchanged for a small at 08:54. That
   costs 280 in all, where keeping the large until 09:54 costs 80.
5. **An exchange gives up a working machine before its replacement is granted.** With a minimum of
   1, one idle large and small sold out, the large was drained and ordered again every hour. In
   eight hours, no machine could take a job for 36 minutes, or 63 if billing is by the second.
