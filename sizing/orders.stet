// What each size has to offer, and how a machine is ordered, whether to grow or in an exchange.

part of fleet

fn Sizer.offers(self, outlook: Outlook, now: Moment) -> List<Offer> {
  claim @is_offered(result, outlook, now)

  machines = @count_by_size(_ => true)
  draining = @count_by_size(worker => worker.is_retiring)
  List.filled_by(@speeds.size, size => {
    offer = Offer.of(@policy.sizes[size], @offered_speed(size, outlook), @policy.clear_within)
    Offer {
      ..offer,
      room: offer.room - machines[size],
      draining: draining[size],
      is_paused: @pauses.end_of(size, now) is not none,
    }
  })
}

// The speed that a size is chosen by. Its machines are always counted at the measured one.
fn Sizer.offered_speed(self, size: Size, outlook: Outlook) -> F64 {
  require size < @speeds.size

  measured = @speeds[size].jobs_per_hour()
  match outlook {
    :ordinary => measured
    :bound_to_be_late => max(measured, @policy.sizes[size].jobs_per_hour)
  }
}

fn Sizer.count_by_size(self, matches: fn(Worker) -> Bool) -> List<Size> {
  claim result.size == @speeds.size
  claim every size, count in result {
    count == @workers.values().count(worker => worker.size == size and matches(worker))
  }

  var counts = List<Size>.filled(@speeds.size, 0)
  for _, worker in @workers {
    if matches(worker) { counts[worker.size] += 1 }
  }

  counts
}

fn Sizer.new_capacity(self, size: Size, now: Moment) -> Work {
  require size < @speeds.size
  claim result >= @work_after_boot(size)

  Worker.ordered(size, @policy, now).capacity(@policy, @speeds, now)
}

fn Sizer.order(edit self, size: Size, now: Moment) -> Order {
  require size < @speeds.size

  id = @new_id(now)
  @workers[id] = Worker.ordered(size, @policy, now)
  Order { id, size: @policy.sizes[size].name }
}

// The time keeps a restarted controller from reusing the IDs of machines that are gone.
fn Sizer.new_id(edit self, now: Moment) -> Text {
  claim not @workers.has(result)
  claim identical(self, Sizer { ..old self, next_number: @next_number })

  loop {
    id = "{@policy.name}-{now.ms()}-{@next_number}"
    @next_number = @next_number.checked_add(1) else panic("no fleet orders 2^63 machines")
    if not @workers.has(id) { return id }
  }
}
