# Reviews

## 2027-01-07, at 0f680b8
I read all of the library and the Go package, and called a release build from Go. I tried stuck
machines with restarts, silences, backlogs and tight limits; hung jobs and scheduled ones, followed
for several days in the demo's world and in one with exact speeds; extreme policies, times and
counts; and 200,000 workers, half of them stuck (1.3 s in all). There was no panic, and I saw no
plan break a proved rule.

Every case uses the README's policy, with reports and plans every 30 seconds.

### Bugs
**1. After one hung job ends, large machines are never ordered again, and every large backlog is
late.**

- **Input.** Adopt a large machine, a, launched at 06:00. It reports `Busy` with 0 finished, and the
  queue is empty. It's named as stalled from 06:10:30, and drained at 06:54. At 07:00 its job ends:
  it reports `Drained` with 1 finished, and is stopped and removed. At 08:00 each day, 3,000 jobs
  come. The machines boot and work exactly as the policy says.
- **Right answer.** The backlog clears within 20 minutes, since the limits allow that and both sizes
  are open (NOTES.md, rule 5). Without machine a, the plan orders 23 large, which take 17½ minutes.
  README.md also says that doubt about a speed gives too many machines, and not too little capacity.
- **What it did.** Large's speed is 47 an hour from 07:00. The 08:00 plan fills the maximum with 40
  small, which take 39½ minutes. It did the same on each of seven mornings, with large still at 47.
- **It isn't just a new Sizer.** Repeat the demo's day, with nothing sold out, and just one hang: a
  large machine's, for six hours from 15:30 on the first day. On the fourth day the longest wait was
  over 20 minutes for 9 seeds of 10. With seed 0 it was 16 minutes on the first day, and 32 on each
  later one.

**2. A night of short scheduled jobs on a large machine makes the morning late, in the same way.**

- **Input.** Adopt a large machine, launched at 00:00. Until 08:00, each report catches it at a
  short scheduled job, so it's `Busy` with one more finished, and the queue is empty. At 08:00,
  3,000 jobs come.
- **Right answer.** They clear within 20 minutes, "whatever light work came before" (rule 5).
  README.md names this very case, and says that it costs only too many machines.
- **What it did.** Large reads as 120 an hour, so the plan orders 39 small, and the backlog takes 36
  minutes. If the scheduled jobs end at 06:00, so that the large machine has been retired by 08:00,
  it takes 39½ minutes, and does so again the next morning.

### For the owner to decide
These are documented or look deliberate. I tried each, and each can cost money or leave jobs late.

1. **A stuck machine that's silent is never retired, and keeps all the others.** A machine that
   can't boot is unlikely to send heartbeats. README.md asks the controller to report `Booting` for
   it, but the controller that it offers for copying only passes on heartbeats. A simulated day with
   a stuck machine costs 4,190. If booting machines send none, it costs 14,940, and 29 machines are
   still running at midnight, which is the ticket's own complaint. A dead worker keeps a stuck
   machine too. In both cases `Hold` is `WorkerBooting`, though it's the silence that keeps the
   stuck machine, and types.go says that a report that never came counts as stale.
2. **A restart gives a stuck machine a new `LostAfter`.** One that was launched at 08:00, and is
   adopted at 08:50 still `Booting`, isn't lost until 09:00:30, and is drained at 09:54. Until it's
   lost it counts in full: with three such large ones adopted at 08:30, and 400 jobs waiting,
   nothing is ordered until 08:40:30. Neither README.md nor NOTES.md gave this rule.
3. **A stuck machine can keep a fleet from doing any work.** With a minimum and maximum of 1, it's
   never drained or replaced, and 100 jobs were still waiting at midnight. With a minimum of 0, it's
   drained, but if it never reports `Drained` it holds the only place just the same. It's named in
   `Lost` throughout.
4. **A `Booting` report needs the worker's true `Finished`,** which a controller that reports for it
   may not know. If it sends 0 for an adopted large machine, and the next heartbeat is `Busy` with
   the lifetime count of 3,000, the speed becomes 30,550 an hour. A backlog of 2,000 then gets no
   order for 26 minutes. That report is wrong, but README.md's advice invites it.
