// Keeps a size from being ordered for a while after one of its orders fails.

// A pause's length, as a multiple of the retry time.
const longest = 8
type Multiple = Int where 1 <= it <= longest

pub data Pause { began_at: Moment, ends_at: Moment, next_multiple: Multiple }

// Each size's latest pause, by its position in the policy. One that has ended is kept, since it
// sets the length of the next.
pub data Pauses { latest: Map<Size, Pause> = Map() }

// It's none unless the size is paused.
pub fn Pauses.end_of(self, size: Size, now: Moment) -> Moment? {
  pause = try @latest.get(size)
  if now < pause.ends_at { pause.ends_at } else { none }
}

pub fn Pauses.record_failure(edit self, size: Size, now: Moment, retry_after: Duration) {
  claim @show_failure(old self, size, now, retry_after) and @are_same_but_for(size, old self)

  if retry_after == 0s or @end_of(size, now) is not none { return }
  multiple = @latest.get(size)?.next_multiple else 1
  @latest[size] = Pause {
    began_at: now,
    ends_at: now + retry_after * multiple,
    next_multiple: min(2 * multiple, longest),
  }
}

pub fn Pauses.record_failures(edit self, sizes: Set<Size>, now: Moment, retry_after: Duration) {
  claim every size: Size {
    if sizes.has(size) {
      @show_failure(old self, size, now, retry_after)
    } else {
      @latest.get(size) == (old @latest).get(size)
    }
  }

  claim if sizes.is_empty() { identical(self, old self) }

  for size in sizes {
    invariant every other: Size {
      if sizes.has(other) and not _rest.has(other) {
        @show_failure(old self, other, now, retry_after)
      } else {
        @latest.get(other) == (old @latest).get(other)
      }
    }

    @record_failure(size, now, retry_after)
  }
}

// A machine from before the latest pause says nothing about what the cloud can supply now.
pub fn Pauses.record_delivery(edit self, size: Size, ordered_at: Moment) {
  claim @show_delivery(old self, size, ordered_at) and @are_same_but_for(size, old self)

  edit pause = @latest.get(size) else return
  if ordered_at > pause.began_at { pause.next_multiple = 1 }
}

// Whether this size's pause is what a failure at `now` makes of the one before.
pub spec fn Pauses.show_failure(
  self,
  before: Pauses,
  size: Size,
  now: Moment,
  retry_after: Duration,
) -> Bool {
  if retry_after == 0s { return @latest.get(size) == before.latest.get(size) }
  pause = @latest.get(size) else return false
  was = before.latest.get(size)
    else return pause == Pause { began_at: now, ends_at: now + retry_after, next_multiple: 2 }

  if now < was.ends_at { return pause == was }
  pause.began_at == now
    and pause.ends_at == now + retry_after * was.next_multiple
    and pause.next_multiple == min(2 * was.next_multiple, 8)
}

// Whether this size's pause is what's left of the one before, once a machine has come up.
pub spec fn Pauses.show_delivery(self, before: Pauses, size: Size, ordered_at: Moment) -> Bool {
  if before.latest.get(size) is some(was) and ordered_at > was.began_at {
    @latest.get(size) == Pause { ..was, next_multiple: 1 }
  } else {
    @latest.get(size) == before.latest.get(size)
  }
}

pub spec fn Pauses.are_same_but_for(self, size: Size, before: Pauses) -> Bool {
  every other: Size {
    other == size or @latest.get(other) == before.latest.get(other)
  }
}
