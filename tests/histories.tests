// Plays generated histories, and judges each plan by a ledger of what the controller has seen.

import ../fleet { Sizer }
import ../sizing/plan { Plan }
import ../sizing/samples { sample_policy, start }
import ../sizing/worker { State }
import ./helpers { tell, tell_queue }

type Few = Int where 0 <= it <= 5

type Step =
  | pass(u8)
  | set_clock_back(u8)
  | queue(u16)
  | report(u8, State)
  | adopt(Bool, u8)
  | remove(u8)
  | quiet_spell(Few)

data Entry {
  id: Text,
  launched_at: Moment,
  heard: (Moment, State)? = none,
  is_retired: Bool = false,
}

type World {
  sizer: Sizer,
  min_workers: Int,
  max_workers: Int,
  now: Moment = start,
  decided_at: Moment? = none,
  queue_at: Moment? = none,
  finished: Int = 0,
  ledger: List<Entry> = [],
  used_ids: Set<Text> = Set(),
}

// A report is ignored if it's a little older than the one before. One that's much older shows that
// the clock was set back.
fn is_ignored(at: Moment, held_at: Moment) -> Bool { at < held_at <= at + 2m }

fn World.hear(edit self, at: Size, state: State) {
  edit entry = @ledger[at]
  tell(edit @sizer, @now, entry.id, state)
  if entry.heard is some((held_at, _)) and is_ignored(@now, held_at) { return }
  entry.heard = (@now, state)
  if state is :draining | :drained { entry.is_retired = true }
}

fn World.hear_queue(edit self, depth: Int) {
  tell_queue(edit @sizer, @now, depth, @finished)
  if not (@queue_at is some(held_at) and is_ignored(@now, held_at)) { @queue_at = @now }
}

fn World.play(edit self, step: Step) {
  match step {
    :pass(count) => @now += Int(count) * 10s
    :set_clock_back(count) => @now -= Int(count) * 10s
    :queue(depth) => @hear_queue(depth)
    :report(pick, state) => if not @ledger.is_empty() { @hear(Int(pick) % @ledger.size, state) }
    :adopt(is_large, minutes) => {
      entry = Entry { id: "old-{@used_ids.size}", launched_at: @now - Int(minutes) * 1m }
      @sizer.adopt(@now, entry.id, if is_large { "large" } else { "small" }, entry.launched_at)
      @used_ids.add(entry.id)
      @ledger.push(entry)
    }
    :remove(pick) => if not @ledger.is_empty() {
      @sizer.remove(@ledger.remove(Int(pick) % @ledger.size).id)
    }
    // Random steps would seldom leave every measurement fresh, which shrinking needs.
    :quiet_spell(jobs_per_minute) => for _ in 0..55 {
      @now += 1m
      @finished += jobs_per_minute
      @hear_queue(0)
      for at in 0..@ledger.size { @hear(at, :idle) }
    }
  }
}

// Once the clock is set far back, nothing that was heard counts, and no launch is still to come.
fn World.read_clock(edit self) {
  if @decided_at is some(then) and then - @now > 2m {
    @decided_at = none
    @queue_at = none
    for edit entry in @ledger {
      entry.heard = none
      entry.launched_at = min(entry.launched_at, @now)
    }
  }

  @decided_at = max(@decided_at else @now, @now)
}

fn World.judge(edit self, plan: Plan) {
  in_service = @ledger.filter(entry => not entry.is_retired)
  excess = max(in_service.size - @max_workers, 0)
  is_current = @queue_at is some(at)
    and @now - at <= 2m
    and in_service.all(entry => entry.heard is some((heard_at, _)) and @now - heard_at <= 2m)
  if not is_current { expect plan.drain.size == excess }

  drained = @ledger.filter(entry => entry.heard is some((at, :drained)) and (@now - at).abs() <= 2m)
  expect plan.stop.sorted() == drained.map(entry => entry.id).sorted()

  var retired_early = 0
  for id in plan.drain {
    edit entry = @ledger.first_where(each => each.id == id) else panic("{id} isn't in the fleet")
    expect not entry.is_retired
    entry.is_retired = true
    into_period = (@now - entry.launched_at).seconds().floor_mod(3600)
    if not (54 * 60 <= into_period <= 59 * 60) { retired_early += 1 }
  }

  expect retired_early <= excess

  for order in plan.launch {
    expect not @used_ids.has(order.id)
    @used_ids.add(order.id)
    @ledger.push(Entry { id: order.id, launched_at: @now })
  }

  requested = @ledger.count(entry => not entry.is_retired)
  expect plan.requested == requested and @min_workers <= requested <= @max_workers
  expect plan.launch.is_empty() or @ledger.size <= @max_workers or requested == @min_workers
}

test "every plan keeps the rules, whatever came before" (
  fewest: Few,
  more: Few,
  steps: List<Step>,
) {
  sizer = Sizer.new(sample_policy(fewest, fewest + more))
  var world = World { sizer, min_workers: fewest, max_workers: fewest + more }
  for step in steps {
    world.play(step)
    world.read_clock()
    world.judge(world.sizer.decide(world.now))
  }
}

test "a backlog from nothing is covered, with no more than a machine to spare" (depth: u16) {
  var sizer = Sizer.new(sample_policy(0, 1000))
  tell_queue(edit sizer, start, depth)
  in_time = sizer.decide(start).launch.map(order => if order.size == "large" { 250 } else { 28 })
  expect in_time.sum() >= depth
  if in_time.last() is some(last) { expect in_time.sum() - last < depth }
}
