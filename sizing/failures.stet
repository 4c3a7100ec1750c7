// Follows the orders that fail, and the sizes that are paused for them.

part of fleet

spec fn Sizer.is_paused(self, size: Size, now: Moment) -> Bool {
  @pauses.latest.get(size) is some(pause) and now < pause.ends_at
}

fn Sizer.paused_sizes(self, now: Moment) -> List<PausedSize> {
  var paused = List<PausedSize>()
  for size, machine in @policy.sizes {
    if @pauses.end_of(size, now) is some(until) {
      paused.push(PausedSize { size: machine.name, until })
    }
  }

  paused
}
