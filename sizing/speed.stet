// Measures how fast one size of machine works while it's busy. Idle time is left out, or a quiet
// night would make the machines look slow.
//
// Reports can't tell how long a job took between two of them, so they give two readings. The speed
// rises only to the cautious one, and falls to the hopeful one. They agree for workers that are
// kept busy, and light work moves them apart, which leaves the speed as it was.
//
// It also falls to the pace of workers that have been kept busy for two periods. Then both readings
// start again from that.

part pace

// The jobs that one report shows to be finished.
pub data Sample {
  jobs: F64,
  // The time that followed each report of a busy worker, which is right only on average.
  busy_hours: F64 = 0.0,
  // All the time in which they could have run. They're untimed if no report caught the worker at
  // them, or if their start is unknown.
  longest_hours: F64? = none,
  // If this report and the last both found the worker busy, the time that they count for in its
  // pace.
  kept_busy_for: Duration? = none,
}

data Tally { jobs: F64 = 0.0, hours: F64 = 0.0 }

fn Tally.add(edit self, jobs: F64, hours: F64) {
  @jobs += jobs
  @hours += hours
}

fn Tally.plus(self, other: Tally) -> Tally {
  Tally { jobs: @jobs + other.jobs, hours: @hours + other.hours }
}

fn Tally.rate(self) -> F64 { @jobs / @hours }

data Batch {
  // The jobs that have a longest time, over that time.
  cautious: Tally = Tally {},
  // Those and the untimed ones, over the busy time. When jobs come at random, those that the
  // reports miss make up for the short ones that they catch.
  hopeful: Tally = Tally {},
}

fn Batch.file(edit self, sample: Sample, estimate: F64, measure_over: Duration) {
  if sample.longest_hours is some(longest_hours) {
    @cautious.add(sample.jobs, longest_hours)
    @hopeful.add(sample.jobs, sample.busy_hours)
  } else {
    @hopeful.hours += sample.busy_hours
    @hopeful.jobs += min(sample.jobs, @room_for_untimed(estimate, measure_over))
  }
}

// A whole night's untimed jobs would hide, well into the morning, that the machines are slower than
// the estimate. So a batch is ahead of it by no more than the time that its readings disagree on,
// up to `measure_over`.
fn Batch.room_for_untimed(self, estimate: F64, measure_over: Duration) -> F64 {
  in_doubt = min(max(@cautious.hours - @hopeful.hours, 0.0), hours_in(measure_over))
  max(estimate * (@hopeful.hours + in_doubt) - @hopeful.jobs, 0.0)
}

// The readings cover one full batch of samples and the one that's being filled. Old samples only
// give way to new ones, so a size that's out of use keeps its speed.
pub type Speed {
  estimate: F64,
  full: Batch,
  filling: Batch = Batch {},
  filling_since: Moment? = none,
  sightings_due: Size = batch_sightings,
  run: Run? = none,
}

// Busy time is only known from the states that heartbeats happen to catch, so a batch is mostly
// luck until it has this many samples that caught a worker busy.
const batch_sightings = 60

// The owner's guess weighs at least as much as this many jobs.
const guess_jobs = 5.0

// A pace is only known to within a job or so, which is no reason to forget the readings.
const pace_tolerance = 1.05

pub fn hours_in(time: Duration) -> F64 { time.float_seconds() / 3600.0 }

pub fn Speed.guess(jobs_per_hour: F64, measure_over: Duration) -> Speed {
  hours = max(hours_in(measure_over), guess_jobs / jobs_per_hour)
  guess = Tally { jobs: jobs_per_hour * hours, hours }
  Speed { estimate: jobs_per_hour, full: Batch { cautious: guess, hopeful: guess } }
}

pub fn Speed.jobs_per_hour(self) -> F64 { @estimate }

// How long one job should take. If that's too long for a Duration, it's the longest one.
pub fn Speed.job_time(self) -> Duration {
  Duration.from_float_seconds(3600.0 / @estimate) else Duration.from_seconds(Int.max_value())
}

// Whether the jobs that can raise it are the same as before, though the oldest may have given way.
pub spec fn Speed.has_no_new_timed_jobs(self, before: Speed) -> Bool {
  (identical(@full.cautious, before.full.cautious)
      and identical(@filling.cautious, before.filling.cautious))
    or (identical(@full.cautious, before.filling.cautious)
      and identical(@filling.cautious, Tally {}))
}

pub fn Speed.add(edit self, sample: Sample, at: Moment, measure_over: Duration) {
  // Untimed jobs don't raise it, and aren't saved up to raise it later. A worker that's kept busy
  // can replace the readings, but only with lower ones.
  claim if sample.longest_hours is none {
    not (@estimate > old @estimate)
      and (@has_no_new_timed_jobs(old self)
        or (sample.kept_busy_for is not none and @estimate < old @estimate))
  }

  claim if @estimate > old @estimate { @estimate <= @full.cautious.plus(@filling.cautious).rate() }

  @filling.file(sample, @estimate, measure_over)
  @extend_run(sample, at, measure_over)
  if sample.busy_hours == 0.0 { return }
  @count_sighting(at, measure_over)
  @follow_readings(may_rise: sample.longest_hours is not none)
  @follow_steady_pace(measure_over)
}

fn Speed.follow_readings(edit self, may_rise: Bool) {
  cautious = @full.cautious.plus(@filling.cautious).rate()
  hopeful = @full.hopeful.plus(@filling.hopeful).rate()
  if may_rise and cautious > @estimate { @estimate = cautious }
  if hopeful < @estimate { @estimate = hopeful }
}

// A few workers take a long time to fill two batches, and until then quick jobs that are long over
// would outweigh theirs. So the readings start again from what they've just done.
fn Speed.follow_steady_pace(edit self, measure_over: Duration) {
  claim identical(self, old self)
    or (old @run is not none
      and @estimate < old @estimate
      and @estimate <= @full.cautious.plus(@filling.cautious).rate())

  steady = @run?.tally(measure_over) else return
  pace = steady.rate()
  if 0.0 < pace * pace_tolerance < @estimate {
    prove pace < @estimate
    self = Speed { estimate: pace, full: Batch { cautious: steady, hopeful: steady }, run: @run }
  }
}

fn Speed.extend_run(edit self, sample: Sample, at: Moment, measure_over: Duration) {
  length = sample.kept_busy_for else {
    @run = none
    return
  }

  from = at - length
  if not (@run is some(run) and run.reaches(from, at, measure_over)) { @run = Run.new(from) }
  if edit @run is some(run) { run.add(sample.jobs, from, at, measure_over) }
}

fn Speed.count_sighting(edit self, at: Moment, measure_over: Duration) {
  since = min(@filling_since else at, at)
  @filling_since = since
  if @sightings_due > 0 { @sightings_due -= 1 }
  if @sightings_due == 0 and at - since >= measure_over {
    self = Speed { estimate: @estimate, full: @filling, run: @run }
  }
}
