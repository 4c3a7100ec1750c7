// Speeds that quick jobs have left too high.

import ../sizing/samples { readme_policy, start }
import ./farm { Farm }

test "after a batch of quick jobs, an ordinary one soon has the right speed and more machines" {
  var farm = Farm.new(readme_policy(), start - 2h)
  farm.submit(500, each(1, 10))
  farm.play(start)
  farm.submit(300)
  farm.play(start + 15m)
  expect 108.0 <= farm.round().jobs_per_hour[0] <= 132.0
  farm.play(start + 2h)
  expect farm.longest_wait <= 35m
  expect 108.0 <= farm.round().jobs_per_hour[0] <= 132.0
}
