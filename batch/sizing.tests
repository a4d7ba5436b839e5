fn inner_loop(step_count: Size) -> InnerLoop {
  InnerLoop {
    start: 0,
    end: 0,
    bound_steps: [],
    known_before: 0,
    first_step: 1,
    end_step: step_count,
    arrays_read: [],
    carries: [],
    has_own_batches: false,
  }
}

fn full_quota() -> Quota {
  Quota.new(Plan { source: :endless }, lane_count, 0, Backoff {})
}

fn Quota.end_batch(self, kept: Lanes, edit budget: Budget) {
  var backoff = Backoff {}
  _ = @settle(kept, kept, edit budget, edit backoff)
}

test "batches that are kept whole let the next ones grow to their full size" {
  loop_count = each(1..=3)
  var budget = Budget.new(), sizes = List<Int>()
  for _ in 0..19 {
    var quota = full_quota()
    for _ in 0..loop_count { quota.add_inner_loop(inner_loop(4), 1_000_000_000) }
    count = quota.stake(budget, lane_count)
    quota.end_batch(count, edit budget)
    sizes.push(count)
  }

  expect sizes == List.filled(12, 0) + [12, 24, 48, 96, 192, 384, 512]
}

test "they also grow if a second inner loop's length is only known after the first" {
  lengths = each([10, 1 << 30], [1 << 30, 1 << 30], [1 << 30, 10])
  var budget = Budget.new(), count = 0
  for _ in 0..25 {
    var quota = full_quota()
    count = lane_count
    for passes in lengths {
      quota.add_inner_loop(inner_loop(4), passes)
      count = quota.stake(budget, count)
      if count == 0 { break }
    }

    quota.end_batch(count, edit budget)
  }

  expect count == lane_count
}

test "a loop whose batches always come to nothing doesn't keep saving up for them" {
  inner = InnerLoop { ..inner_loop(4), has_own_batches: true }
  var budget = Budget.new(), backoff = Backoff {}, wasted_lanes = 0
  for _ in 0..10_000 {
    if backoff.wait > 0 {
      backoff.wait -= 1
      continue
    }

    var quota = full_quota()
    for _ in 0..2 { quota.add_inner_loop(inner, 1_000_000) }
    wasted_lanes += quota.stake(budget, lane_count)
    expect not quota.settle(0, 0, edit budget, edit backoff)
  }

  expect 0 < wasted_lanes < 10_000 / 8
}

// Runs a loop whose stores may all be safe, or none. Returns the passes that its batches kept and
// those that they lost.
fn run_at_risk(pass_count: Int, are_safe: Bool) -> (Int, Int) {
  var budget = Budget.new(), backoff = Backoff {}, passes = 0, batched = 0
  while passes < pass_count {
    var quota = Quota.new(Plan { source: :endless }, lane_count, 0, backoff)
    quota.add_inner_loop(inner_loop(4), 100)
    started = quota.narrow(0, quota.stake(budget, lane_count))
    kept = if are_safe { started } else { 0 }
    has_next = quota.settle(kept, kept, edit budget, edit backoff)
    batched += kept
    passes += kept + if has_next { 0 } else { 1 + backoff.wait }
  }

  (batched, budget.lost_passes)
}

test "a loop that risks its batches loses few passes, and soon runs them all if it keeps them" {
  pass_count = each(24, 100, 300, 1000, 100_000)
  expect run_at_risk(pass_count, are_safe: false).1 <= pass_count / 16
  expect run_at_risk(pass_count, are_safe: true).0 >= pass_count - 256
}

data Attempt { passes: u32, loop_count: u8, kept: u8 }

test "batches never start more than the free work or the work that was done" (
  attempts: List<Attempt>,
) {
  var budget = Budget.new(), done = 0
  for Attempt { passes, loop_count, kept } in attempts {
    work = Int(passes) + 1
    loops = Int(loop_count % 2) + 1
    var quota = full_quota(), count = lane_count
    for started in 1..=loops {
      quota.add_inner_loop(inner_loop(1), work)
      count = quota.stake(budget, count)
      expect count * work * started <= max(free_work, done)
    }

    quota.end_batch(min(count, kept), edit budget)
    done += loops * work * if count == 0 { 1 } else { min(count, kept) }
  }
}
