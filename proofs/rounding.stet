// Why a machine never counts for less as its boot goes on, though work is rounded.

import ../sizing/offers { max_work, work_in, work_of }
import ../sizing/speed { hours_in }

// Rounding never makes a longer time worth less work, whatever the speed is.
pub proof fn more_time_does_no_less(less: Duration, more: Duration, jobs_per_hour: F64) {
  require 0s < less <= more

  claim work_in(less, jobs_per_hour) <= work_in(more, jobs_per_hour)

  prove 1e-10 <= hours_in(less) <= hours_in(more) and hours_in(more) <= 1e9

  spec few = jobs_per_hour * hours_in(less)
  spec many = jobs_per_hour * hours_in(more)
  if jobs_per_hour > 0.0 {
    prove 0.0 <= few <= many
    more_jobs_are_no_less_work(few, many)
  } else {
    prove not (few > 0.0)
    prove work_of(few) == 0
  }
}

proof fn more_jobs_are_no_less_work(few: F64, many: F64) {
  require 0.0 <= few <= many

  claim work_of(few) <= work_of(many)

  if many < 1e17 {
    prove 0.0 <= few * 1000.0 <= many * 1000.0 and many * 1000.0 <= 1e21
    prove (few * 1000.0).round() <= (many * 1000.0).round()
  } else {
    prove many * 1000.0 >= 1e19
    prove (many * 1000.0).round() >= 1e19
    prove work_of(many) == max_work
  }
}
