test "batches that are kept whole let the next ones grow to their full size" {
  var budget = Budget.new(), sizes = List<Int>()
  for _ in 0..19 {
    budget.start_batch(1)
    count = budget.start_loop(1_000_000_000, 4, 12, lane_count)
    budget.end_batch(count)
    sizes.push(count)
  }

  expect sizes == List.filled(12, 0) + [12, 24, 48, 96, 192, 384, 512]
}

data Attempt { passes: u32, loop_count: u8, kept: u8 }

test "batches never start more than the free work or the work that was done" (
  attempts: List<Attempt>,
) {
  var budget = Budget.new(), done = 0
  for Attempt { passes, loop_count, kept } in attempts {
    work = Int(passes) + 1
    loops = Int(loop_count % 2) + 1
    budget.start_batch(loops)
    var count = lane_count
    for _ in 0..loops {
      count = budget.start_loop(work, 1, 1, count)
      expect count * work <= max(free_work, done)
    }

    budget.end_batch(min(count, kept))
    done += loops * work * if count == 0 { 1 } else { min(count, kept) }
  }
}
