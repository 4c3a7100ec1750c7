// Measures the latest pace of a size's workers, while they're all kept busy.

part of speed

// Samples that began at about the same time. They're added up so that a large fleet takes no more
// memory than a small one.
data Stretch { from: Moment, tally: Tally = Tally {} }

const stretches_per_period = 4

// A run of samples with no gap in it, which all found their workers kept busy.
type Run {
  since: Moment,
  until: Moment,
  // Those that began in the last two periods.
  stretches: List<Stretch> = [],
}

fn Run.new(since: Moment) -> Run { Run { since, until: since } }

// Whether a sample carries on from the run. Some workers' reports may come later than others', but
// one that's over a period behind is taken to be from a clock that was set back.
fn Run.reaches(self, from: Moment, until: Moment, measure_over: Duration) -> Bool {
  from <= @until and @until - until <= measure_over
}

fn Run.add(edit self, jobs: F64, from: Moment, until: Moment, measure_over: Duration) {
  @until = max(@until, until)
  @stretches.retain(stretch => until - stretch.from <= measure_over * 2)

  var stretch = Stretch { from }
  if @stretches.last() is some(last) and from - last.from <= measure_over / stretches_per_period {
    stretch = last
    _ = @stretches.pop()
  }

  stretch.tally.add(jobs, hours_in(until - from))
  @stretches.push(stretch)
}

// The work of the last two periods. It's none until the run has lasted that long.
fn Run.tally(self, measure_over: Duration) -> Tally? {
  if @until - @since < measure_over * 2 { return none }
  var total = Tally {}
  for stretch in @stretches { total.add(stretch.tally.jobs, stretch.tally.hours) }
  total
}
