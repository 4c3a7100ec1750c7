// Plays generated histories, and judges each plan by a ledger of what the controller has seen.

import ../fleet { Sizer }
import ../sizing/plan { PausedSize, Plan }
import ../sizing/policy { Policy }
import ../sizing/samples { sample_policy, start }
import ../sizing/worker { State }
import ./helpers { plan_for_backlog, tell, tell_queue }

type Few = Int where 0 <= it <= 5

const both_sizes: List<Size> = [0, 1]
const boot_times = [2m, 5m]

type Step =
  | pass(u8)
  | set_clock_back(u8)
  | queue(u16)
  | report(u8, State)
  | adopt(Bool, u8)
  | remove(u8)
  | refuse(u8)
  | refuse_all
  | quiet_spell(Few)
  | stuck_spell(Few, Few)

data Entry {
  id: Text,
  // Its position in the policy.
  size: Size,
  launched_at: Moment,
  // When its latest boot should end.
  ready_at: Moment,
  can_be_refused: Bool = false,
  has_failed: Bool = false,
  heard: (Moment, State)? = none,
  is_retired: Bool = false,
}

fn Entry.is_booting(self) -> Bool { @heard is none | some((_, :booting)) }

// A size's latest pause.
data Spell { began_at: Moment, length: Duration, starts_again: Bool = false }

type World {
  sizer: Sizer,
  policy: Policy,
  spells: [Spell?; 2] = [none, none],
  now: Moment = start,
  decided_at: Moment? = none,
  queue_at: Moment? = none,
  finished: Int = 0,
  ledger: List<Entry> = [],
  used_ids: Set<Text> = Set(),
}

// A report is ignored if it's a little older than the one before. One that's much older shows that
// the clock was set back.
fn is_ignored(at: Moment, held_at: Moment) -> Bool { at < held_at <= at + 2m }

fn World.hear(edit self, at: Size, state: State) {
  edit entry = @ledger[at]
  tell(edit @sizer, @now, entry.id, state)
  if entry.heard is some((held_at, _)) and is_ignored(@now, held_at) { return }
  if state is :booting and not entry.is_booting() { entry.ready_at = @now + boot_times[entry.size] }
  entry.heard = (@now, state)
  if state is :draining | :drained { entry.is_retired = true }
  if state is not :booting and replace(edit entry.can_be_refused, false) {
    if edit @spells[entry.size] is some(spell) and entry.launched_at > spell.began_at {
      spell.starts_again = true
    }
  }
}

fn World.pause_end(self, size: Size) -> Moment? {
  spell = try @spells[size]
  if @now < spell.began_at + spell.length { spell.began_at + spell.length } else { none }
}

fn World.fail_order(edit self, at: Size) {
  size = @ledger[at].size
  if replace(edit @ledger[at].has_failed, true) or @pause_end(size) is not none { return }
  var length = @policy.retry_after
  if @spells[size] is some(last) and not last.starts_again {
    length = min(last.length * 2, length * 8)
  }

  if length > 0s { @spells[size] = Spell { began_at: @now, length } }
}

fn World.refuse(edit self, at: Size) {
  if not @ledger[at].can_be_refused {
    expect @sizer.report_refusal(@now, @ledger[at].id) fails :not_awaited
    return
  }

  @fail_order(at)
  @sizer.report_refusal(@now, @ledger.remove(at).id)
}

fn World.hear_queue(edit self, depth: Int) {
  tell_queue(edit @sizer, @now, depth, @finished)
  if not (@queue_at is some(held_at) and is_ignored(@now, held_at)) { @queue_at = @now }
}

fn World.play(edit self, step: Step) {
  match step {
    :pass(count) => @now += Int(count) * 10s
    :set_clock_back(count) => @now -= Int(count) * 10s
    :queue(depth) => @hear_queue(depth)
    :report(pick, state) => if not @ledger.is_empty() { @hear(Int(pick) % @ledger.size, state) }
    :adopt(is_large, minutes) => {
      size = if is_large { 1 } else { 0 }
      launched_at = @now - Int(minutes) * 1m
      ready_at = max(@now, launched_at + boot_times[size])
      entry = Entry { id: "old-{@used_ids.size}", size, launched_at, ready_at }
      @sizer.adopt(@now, entry.id, @policy.sizes[size].name, entry.launched_at)
      @used_ids.add(entry.id)
      @ledger.push(entry)
    }
    :remove(pick) => if not @ledger.is_empty() {
      @sizer.remove(@ledger.remove(Int(pick) % @ledger.size).id)
    }
    :refuse(pick) => if not @ledger.is_empty() { @refuse(Int(pick) % @ledger.size) }
    :refuse_all => for at in reverse 0..@ledger.size { @refuse(at) }
    // Random steps would seldom leave every measurement fresh, which shrinking needs.
    :quiet_spell(jobs_per_minute) => for _ in 0..55 {
      @now += 1m
      @finished += jobs_per_minute
      @hear_queue(0)
      for at in 0..@ledger.size { @hear(at, :idle) }
    }
    // The first few machines keep booting, and there's a plan every minute.
    :stuck_spell(booting, depth) => for _ in 0..60 {
      @now += 1m
      @hear_queue(depth * 20)
      for at in 0..@ledger.size {
        @hear(at, if at < booting { :booting } else { :idle })
      }

      @plan()
    }
  }
}

// Once the clock is set far back, nothing that was heard counts, and no launch is still to come.
fn World.read_clock(edit self) {
  if @decided_at is some(then) and then - @now > 2m {
    @decided_at = none
    @queue_at = none
    @spells = [none, none]
    for edit entry in @ledger {
      entry.heard = none
      entry.launched_at = min(entry.launched_at, @now)
      entry.ready_at = max(@now, entry.launched_at + boot_times[entry.size])
    }
  }

  @decided_at = max(@decided_at else @now, @now)
}

// Whether the size's limit has room for another machine, beside those that are counted.
fn World.has_room(self, size: Size, counts: fn(Entry) -> Bool) -> Bool {
  limit = @policy.sizes[size].limit
  limit == 0 or @ledger.count(entry => entry.size == size and counts(entry)) < limit
}

fn World.open_sizes(self) -> List<Size> {
  both_sizes.filter(size => @pause_end(size) is none and @has_room(size, _ => true))
}

// Small is the cheaper, so it's the first choice.
fn World.size_for_minimum(self) -> Size? {
  both_sizes.first_where(size => @has_room(size, _ => true))
    else both_sizes.first_where(size => @has_room(size, entry => not entry.is_retired))
}

fn World.judge_pauses(edit self, plan: Plan) {
  for at in 0..@ledger.size {
    if @ledger[at].can_be_refused and plan.lost.has(@ledger[at].id) { @fail_order(at) }
  }

  expect plan.paused == both_sizes.filter_map(size => {
    @pause_end(size).map(until => PausedSize { size: @policy.sizes[size].name, until })
  })
}

fn World.is_stuck(self, entry: Entry) -> Bool { entry.is_booting() and @now - entry.ready_at > 10m }

fn World.is_due(self, entry: Entry) -> Bool {
  54 * 60 <= (@now - entry.launched_at).seconds().floor_mod(3600) <= 59 * 60
}

// While a machine is booting, only stuck ones go, and they do unless the minimum needs them.
fn World.judge_boots(self, plan: Plan, excess: Int, is_current: Bool) {
  in_service = @ledger.filter(entry => not entry.is_retired)
  if in_service.any(entry => entry.is_booting()) {
    expect in_service.count(entry => plan.drain.has(entry.id) and not @is_stuck(entry)) <= excess
  }

  if is_current and plan.hold != :queue_history_short and plan.requested > @policy.min_workers {
    for entry in in_service {
      if @is_stuck(entry) and @is_due(entry) { expect plan.drain.has(entry.id) }
    }
  }
}

fn World.judge(edit self, plan: Plan) {
  @judge_pauses(plan)
  in_service = @ledger.filter(entry => not entry.is_retired)
  excess = max(in_service.size - @policy.max_workers, 0)
  is_current = @queue_at is some(at)
    and @now - at <= 2m
    and in_service.all(entry => entry.heard is some((heard_at, _)) and @now - heard_at <= 2m)
  if not is_current { expect plan.drain.size == excess }
  @judge_boots(plan, excess, is_current)

  drained = @ledger.filter(entry => entry.heard is some((at, :drained)) and (@now - at).abs() <= 2m)
  expect plan.stop.sorted() == drained.map(entry => entry.id).sorted()

  var retired_early = 0
  for id in plan.drain {
    at = @ledger.find_where(entry => entry.id == id) else panic("{id} isn't in the fleet")
    expect not replace(edit @ledger[at].is_retired, true)
    if not @is_due(@ledger[at]) { retired_early += 1 }
  }

  expect retired_early <= excess

  for order in plan.launch {
    expect not @used_ids.has(order.id)
    @used_ids.add(order.id)
    size = if order.size == "large" { 1 } else { 0 }
    if not @open_sizes().has(size) {
      expect @open_sizes().is_empty() and size == @size_for_minimum()
      expect plan.drain.is_empty() and plan.requested == @policy.min_workers
    }

    ready_at = @now + boot_times[size]
    @ledger.push(Entry { id: order.id, size, launched_at: @now, ready_at, can_be_refused: true })
  }

  requested = @ledger.count(entry => not entry.is_retired)
  expect plan.requested == requested and @policy.min_workers <= requested <= @policy.max_workers
  expect plan.launch.is_empty()
    or @ledger.size <= @policy.max_workers
    or requested == @policy.min_workers
  if plan.wants_a_size {
    expect @open_sizes().is_empty() and @ledger.size < @policy.max_workers
  }
}

fn World.plan(edit self) {
  @read_clock()
  @judge(@sizer.decide(@now))
}

data Supply { retry_minutes: Few, small_limit: Few, large_limit: Few }

test "every plan keeps the rules, whatever came before" (
  fewest: Few,
  more: Few,
  supply: Supply?,
  steps: List<Step>,
) {
  var policy = sample_policy(fewest, fewest + more)
  if supply is some(terms) {
    policy.retry_after = terms.retry_minutes * 1m
    policy.sizes[0].limit = terms.small_limit
    policy.sizes[1].limit = terms.large_limit
    if min(terms.small_limit, terms.large_limit) > 0
        and terms.small_limit + terms.large_limit < fewest {
      expect Sizer.new(policy) fails :no_room_for_minimum
      return
    }
  }

  var world = World { sizer: Sizer.new(policy), policy }
  for step in steps {
    world.play(step)
    world.plan()
  }
}

test "a backlog from nothing is covered, with no more than a machine to spare" (depth: u16) {
  plan = plan_for_backlog(sample_policy(0, 1000), depth)
  in_time = plan.launch.map(order => if order.size == "large" { 250 } else { 28 })
  expect in_time.sum() >= depth
  if in_time.last() is some(last) { expect in_time.sum() - last < depth }
}
