// Measures how fast one size of machine works while it's busy. Idle time is left out, or a quiet
// night would make the machines look slow.

// Some finished jobs, and the busy time that they took.
pub data Sample { jobs: F64 = 0.0, hours: F64 = 0.0 }

// The estimate covers one full batch of samples and the one that's being filled. Old samples only
// give way to new ones, so a size that's out of use keeps its speed.
pub type Speed {
  full: Sample,
  filling: Sample = Sample {},
  filling_since: Moment? = none,
  sightings_due: Size = batch_sightings,
}

// Busy time is only known from the states that heartbeats happen to catch, so a batch is mostly
// luck until it has this many samples that caught a worker busy.
const batch_sightings = 60

// The owner's guess weighs at least as much as this many jobs.
const guess_jobs = 5.0

pub fn hours_in(time: Duration) -> F64 { time.float_seconds() / 3600.0 }

pub fn Speed.guess(jobs_per_hour: F64, measure_over: Duration) -> Speed {
  hours = max(hours_in(measure_over), guess_jobs / jobs_per_hour)
  Speed { full: Sample { jobs: jobs_per_hour * hours, hours } }
}

pub fn Speed.jobs_per_hour(self) -> F64 {
  (@full.jobs + @filling.jobs) / (@full.hours + @filling.hours)
}

pub fn Speed.add(edit self, sample: Sample, at: Moment, measure_over: Duration) {
  @filling.jobs += sample.jobs
  @filling.hours += sample.hours
  since = min(@filling_since else at, at)
  @filling_since = since

  if sample.hours > 0.0 and @sightings_due > 0 { @sightings_due -= 1 }
  if @sightings_due == 0 and at - since >= measure_over { self = Speed { full: @filling } }
}
