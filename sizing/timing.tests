import ./samples { sample_policy, start }
import ./worker { State, Worker }

// Each report is its second, its state and its count of finished jobs. Returns the last one's
// sample.
fn sample_after(reports: [(Int, State, Int)]) -> Sample? {
  var worker = Worker.ordered(0, sample_policy(), start - 1h), sample: Sample? = none
  for (second, state, finished) in reports {
    report = WorkerReport { at: start + second * 1s, state, finished }
    sample = worker.record(report, sample_policy(), waiting_since: none)
  }

  sample
}

fn one_job(busy: Duration, longest: Duration? = none) -> Sample {
  Sample { jobs: 1.0, busy_hours: hours_in(busy), longest_hours: longest.map(hours_in) }
}

// The same, for a worker that's busy again at once.
fn one_of_many(busy: Duration, longest: Duration? = none) -> Sample {
  Sample { ..one_job(busy, longest), kept_busy_for: busy }
}

test "a job that was caught is charged back to the last idle report, even while draining" {
  state = each(State.busy, State.draining)
  expect sample_after([
    (0, :idle, 0),
    (30, :idle, 0),
    (60, state, 0),
    (90, state, 0),
    (120, :drained, 1),
  ]) == one_job(1m, 90s)
  expect sample_after([(0, :idle, 0), (30, state, 1)]) == one_job(0s, 30s)
}

test "a job that came and went between two reports is untimed" {
  expect sample_after([(0, each(State.booting, State.idle), 0), (30, :idle, 1)]) == one_job(0s)
}

test "after a silence, a restarted counter or a clock that's set back, the earlier time is dropped" {
  (second, finished) = each((181, 5), (90, 0), (-3600, 5))
  before: List<(Int, State, Int)> = [(0, :idle, 5), (30, :busy, 5), (60, :busy, 5)]
  expect sample_after(before + [(second, :busy, finished), (second + 10, :busy, finished + 1)])
    == one_of_many(10s)
}

test "a gap of just `stale_after` isn't a silence, and nor is a repeated report" {
  expect sample_after([(0, :idle, 0), (30, :busy, 0), (150, :idle, 1)]) == one_job(2m, 150s)
  expect sample_after([(0, :idle, 0), (30, :busy, 0), (30, :busy, 0), (60, :idle, 1)])
    == one_job(30s, 1m)
}

test "the job after an untimed one is charged from the earliest that it could have begun" {
  expect sample_after([(0, :busy, 0), (30, :busy, 1)]) == one_of_many(30s)
  expect sample_after([(0, :busy, 0), (30, :busy, 1), (60, :busy, 2)]) == one_of_many(30s, 1m)
}

test "a job that's finished between two reports of the same moment is untimed" {
  expect sample_after([(0, :idle, 0), (30, :busy, 1), (30, :busy, 2)]) == one_of_many(0s)
}

test "a job counts in a pace from when it was found, unless that's over `stale_after` ago" {
  (second, expected) = each((120, 2m), (121, 31s))
  sample = sample_after([(0, :busy, 0), (90, :busy, 0), (second, :busy, 1)])
  expect sample?.kept_busy_for == expected
}

type JobTicks = Int where 1 <= it <= 20
type Ticks = Int where 0 <= it <= 15

// A tick is ten seconds, so more than twelve of them make a silence. A worker that's given no jobs
// still finishes the one that it has.
data Stretch { ticks: Ticks, is_given_jobs: Bool, restarts_counter: Bool }

// What was true of the worker, which its reports only show glimpses of.
data Truth { tick: Int = 0, ticks_left: Int = 0, finished: Int = 0 }

fn Truth.pass(edit self, stretch: Stretch, job_ticks: Int) {
  for _ in 0..stretch.ticks {
    @tick += 1
    if @ticks_left == 1 { @finished += 1 }
    if @ticks_left > 0 { @ticks_left -= 1 }
    if @ticks_left == 0 and stretch.is_given_jobs { @ticks_left = job_ticks }
  }

  if stretch.restarts_counter { @finished = 0 }
}

test "the jobs that can raise a speed are never charged less time than they really took" (
  job_ticks: JobTicks,
  stretches: List<Stretch>,
) {
  var worker = Worker.ordered(0, sample_policy(), start), truth = Truth {}
  var ticks_taken = 0.0, ticks_charged = 0.0
  for stretch in stretches {
    truth.pass(stretch, job_ticks)
    state: State = if truth.ticks_left > 0 { :busy } else { :idle }
    report = WorkerReport { at: start + truth.tick * 10s, state, finished: truth.finished }
    sample = worker.record(report, sample_policy(), waiting_since: none) else continue
    hours = sample.longest_hours else continue

    ticks_taken += sample.jobs * F64(job_ticks)
    ticks_charged += (hours * 360.0).round()
    expect ticks_charged >= ticks_taken
  }
}
