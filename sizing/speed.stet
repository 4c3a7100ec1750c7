// Measures how fast one size of machine works while it's busy. Idle time is left out, or a quiet
// night would make the machines look slow.

// Some finished jobs, and the busy time that they took.
pub data Sample { jobs: F64 = 0.0, hours: F64 = 0.0 }

// The estimate covers one full batch of samples and the one that's being filled. Old samples only
// give way to new ones, so a size that's out of use keeps its speed.
pub type Speed { full: Sample, filling: Sample = Sample {}, filling_since: Moment? = none }

// With fewer jobs than this, a batch would be mostly luck.
const batch_jobs = 20.0

// The owner's guess weighs at least as much as this many jobs.
const guess_jobs = 5.0

pub fn hours_in(time: Duration) -> F64 { time.float_seconds() / 3600.0 }

pub fn Speed.guess(jobs_per_hour: F64, measure_over: Duration) -> Speed {
  hours = max(hours_in(measure_over), guess_jobs / jobs_per_hour)
  Speed { full: Sample { jobs: jobs_per_hour * hours, hours } }
}

pub fn Speed.jobs_per_hour(self) -> F64 {
  (@full.jobs + @filling.jobs) / (@full.hours + @filling.hours)
}

pub fn Speed.add(edit self, sample: Sample, at: Moment, measure_over: Duration) {
  @filling.jobs += sample.jobs
  @filling.hours += sample.hours
  since = min(@filling_since else at, at)
  @filling_since = since

  has_enough = @filling.jobs >= batch_jobs and @filling.hours >= hours_in(measure_over)
  if has_enough and at - since >= measure_over { self = Speed { full: @filling } }
}
