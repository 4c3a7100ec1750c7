// Judges the sizes that are ordered against every mix that was allowed. The sums here are in whole
// jobs, and use none of the library's helpers.

import ../fleet { Sizer }
import ../sizing/policy { MachineSize, Policy }
import ../sizing/samples { sample_policy, small, start }
import ./helpers { tell_queue }

type Few = Int where 0 <= it <= 3
type Jobs = Int where 1 <= it <= 9
type Room = Int where 0 <= it <= 8

// A new machine does `jobs` in time. Those that were `adopted` are lost, so they do none.
data Kind { jobs: Jobs, price: Jobs, limit: Few, adopted: Few }
data Catalog { first: Kind, second: Kind, third: Kind, fourth: Kind? }

fn Kind.room(self, slots: Int) -> Int {
  if @limit == 0 { slots } else { (@limit - @adopted).clamp(0, slots) }
}

fn most_jobs(kinds: [Kind], slots: Int) -> Int {
  kind = kinds.first() else return 0
  var most = 0
  for count in 0..=kind.room(slots) {
    most = max(most, count * kind.jobs + most_jobs(kinds[1..], slots - count))
  }

  most
}

// The maximum has room for `room` more machines, and the minimum needs `fewest`.
fn judge(take sizer: Sizer, kinds: [Kind], room: Int, fewest: Int, depth: Int) {
  tell_queue(edit sizer, start, depth)
  plan = sizer.decide(start)
  var jobs = 0, is_any_open = false
  for at, kind in kinds {
    count = plan.launch.count(order => order.size == "{at}")
    jobs += count * kind.jobs
    expect count <= kind.room(room)
    if count < kind.room(room + 1) { is_any_open = true }
  }

  slots = max(min(room, depth), fewest)
  expect fewest <= plan.launch.size <= slots
  expect min(jobs, depth) == min(most_jobs(kinds, slots), depth)
  expect plan.wants_a_size == (jobs < depth and plan.launch.size < slots and not is_any_open)
}

test "a plan covers the need if any mix would, and otherwise gets the most that any would" (
  catalog: Catalog,
  room: Room,
  below_minimum: Few,
) {
  var kinds: List<Kind> = [catalog.first, catalog.second, catalog.third]
  if catalog.fourth is some(kind) { kinds.push(kind) }
  sizes = List.filled_by(kinds.size, at => MachineSize {
    ..small(),
    name: "{at}",
    jobs_per_hour: F64(2 * kinds[at].jobs),
    price_per_hour: kinds[at].price,
    boot_time: 0s,
    limit: kinds[at].limit,
  })

  adopted = kinds.sum(kind => kind.adopted)
  allowed = kinds.sum(kind => if kind.limit == 0 { adopted + room } else { kind.limit })
  min_workers = min(adopted + min(below_minimum, room), allowed)
  var sizer = Sizer.new(Policy { ..sample_policy(min_workers, adopted + room), sizes })
  for at, kind in kinds {
    for n in 0..kind.adopted { sizer.adopt(start - 1h, "{at}-{n}", "{at}", start - 1h) }
  }

  // The choice only matters when the need is close to the most that can be had.
  for depth in 0..=most_jobs(kinds, room) + 1 {
    judge(sizer, kinds, room, min_workers - adopted, depth)
  }
}
