// Why there's always a size to fill the minimum with.

part of fleet

proof fn minimum_has_room(sizer: Sizer) {
  require sizer.requested() < sizer.policy.min_workers

  claim any size, machine in sizer.policy.sizes {
    sizer.machines_of(size) - sizer.draining_of(size) < machine.most_machines()
  }

  spec sizes = sizer.policy.sizes
  spec workers = sizer.workers.values()
  if every size, machine in sizes {
    sizer.machines_of(size) - sizer.draining_of(size) >= machine.most_machines()
  } {
    full_sizes_add_up(workers, sizes)
  }
}

proof fn full_sizes_add_up(workers: [Worker], sizes: [MachineSize]) {
  require every size, machine in sizes {
    workers.count(worker => worker.size == size)
        - workers.count(worker => worker.size == size and worker.is_retiring)
      >= machine.most_machines()
  }

  claim workers.count(worker => worker.size < sizes.size and not worker.is_retiring)
    >= sizes.sum(machine => machine.most_machines())

  if sizes.size > 0 {
    full_sizes_add_up(workers, sizes[..sizes.size - 1])
    one_more_size(workers, sizes.size - 1)
  }
}

proof fn one_more_size(workers: [Worker], size: Int) {
  claim workers.count(worker => worker.size < size + 1 and not worker.is_retiring)
    == workers.count(worker => worker.size < size and not worker.is_retiring)
      + workers.count(worker => worker.size == size)
      - workers.count(worker => worker.size == size and worker.is_retiring)
}
