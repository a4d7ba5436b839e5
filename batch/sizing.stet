// Decides how many passes a batch gets, and when its loop tries another. It gets the least of:
//
// - the passes that its loop has left, up to a column's lanes.
// - those whose literals fit in about a megabyte, since nothing is freed during a batch.
// - those whose inner loops the budget can pay for. A batch runs an inner loop for all of its lanes
//   before it knows whether an early one will fault. So it may only stake a few milliseconds on
//   that, or as much work as the host's call has already done in such loops.
// - those before the first store that it can't make, as far as that shows before its inner loops
//   have run. If it depends on what they work out, the batch may risk the lanes that its loop has
//   credit for.
//
// If that's too few to be worth a batch, the interpreter runs the pass. So a loop with long passes
// starts with one at a time, and its batches then grow. A batch's own steps may still end it early.

import ../arrays/heap { Heap }
import ../value { Value }
import ./column { Lanes, lane_count }
import ./plan { InnerLoop, Plan }

// For fewer passes than this, the interpreter is quicker.
pub const min_lanes = 12

// An inner loop that's this long is better left to run batches of its own if they'd have many more
// lanes, or if it reads from another array in each lane, since they could read along each array.
pub const min_long_loop = 32

// A literal takes a word of memory for each item, and up to `literal_weight` more if its gaps make
// it sparse.
const max_batch_weight = 1 << 17
const literal_weight = 80

// Work is counted in steps for one lane.
const free_work = 1 << 24

pub type Budget {
  // The work that one of the host's calls has done in inner loops, less any that it has wasted.
  earned: Int = 0,
  // How many passes its batches have started and not kept, less any that they risked and kept. Only
  // the tests read this.
  pub readonly lost_passes: Int = 0,
}

pub fn Budget.new() -> Budget { Budget {} }

// After an attempt that wasn't worth it, a loop waits for some passes before the next, and twice as
// many each time up to `max_wait`.
pub data Backoff {
  wait: u16 = 0,
  last_wait: u16 = 0,
  // How many lanes it may risk. It gains one for each that it risks and keeps, and for each
  // `wait_per_credit` passes that it waits, and it pays for each that it loses.
  credit: u16 = 0,
}

const max_wait: u16 = 1023
const wait_per_credit = 16
const max_credit = 4 * lane_count

// What one batch may have.
pub type Quota {
  pub readonly lanes: Lanes,
  passes_left: Lanes,
  credit: u16,
  // The rest is about the inner loops whose lengths are known. This is their work in each lane.
  pass_work: Int = 0,
  fewest_lanes: Lanes = min_lanes,
  // The lanes that were last allowed to start them, and the work in all of those.
  started: Lanes = 0,
  staked: Int = 0,
  // The lanes past these are at risk.
  sure: Lanes = lane_count,
  // Whether the batch is only waiting for the interpreter to earn its stake.
  is_put_off: Bool = false,
}

// `done` counts the passes that batches have run since the interpreter's last.
pub inline fn Quota.new(plan: Plan, passes_left: Lanes, done: Int, backoff: Backoff) -> Quota {
  lanes = min(passes_left, room_for_literals(plan))
  credit = backoff.credit
  Quota { lanes: if done + lanes < min_lanes { 0 } else { lanes }, passes_left, credit }
}

// Counts no more than a batch can hold.
pub fn passes_left(plan: Plan, registers: [Value], heap: Heap) -> Lanes {
  match plan.source {
    :range(counter, end) => {
      :int(next) = registers[counter] else return 0
      :int(limit) = registers[end] else return 0
      limit.saturating_sub(next).clamp(0, lane_count)
    }
    :elements(cursor, array) => {
      :int(next) = registers[cursor] else return 0
      :array(id) = registers[array] else return 0
      source = heap.array(id)
      element_limit = max(source.cell_count() - next, 0) + source.outlier_count()
      min(source.length() - next, element_limit).clamp(0, lane_count)
    }
    :endless => lane_count
  }
}

fn room_for_literals(plan: Plan) -> Lanes {
  if plan.literals.is_empty() { return lane_count }
  weight = plan.literals.sum(literal => literal_weight + literal.items.size)
  min(max_batch_weight / weight, lane_count)
}

pub fn Quota.add_inner_loop(edit self, inner: InnerLoop, passes: Int) {
  require passes > 0

  step_count = inner.end_step - inner.first_step + 1
  @pass_work = @pass_work.saturating_add(passes.saturating_mul(step_count))
  if inner.has_own_batches and passes >= min_long_loop {
    @fewest_lanes = max(@fewest_lanes, min(passes, lane_count / 4))
  }
}

// Returns how many of the batch's lanes may run the inner loops that have been added.
pub fn Quota.stake(edit self, budget: Budget, lanes: Lanes) -> Lanes {
  if lanes < @fewest_lanes { return 0 }
  affordable = max(free_work, budget.earned) / @pass_work
  if affordable < @fewest_lanes {
    // It may try again after each pass, if getting this far costs about as little as a pass does.
    @is_put_off = @staked / min_lanes <= @pass_work
    return 0
  }

  @lanes = min(@lanes, affordable)
  @started = min(lanes, @lanes)
  @staked = @started * @pass_work
  @started
}

// Takes how many of the staked lanes may store at worst and at best, before any inner loop has
// started. Returns how many should go on, and takes back the stake on the rest.
pub fn Quota.narrow(edit self, sure: Lanes, possible: Lanes) -> Lanes {
  lanes = max(sure, min(possible, @credit))
  @sure = sure
  @started = if lanes < @fewest_lanes { 0 } else { lanes }
  @staked = @started * @pass_work
  if 0 < @started < possible { @lanes = @started }  // If it keeps them all, a larger batch follows.
  @started
}

// Takes the passes that the batch kept, which `done` includes. Returns whether another should
// follow at once.
pub fn Quota.settle(
  self,
  kept: Lanes,
  done: Int,
  edit budget: Budget,
  edit backoff: Backoff,
) -> Bool {
  if @started > 0 {
    lost = @started - kept - max(kept - @sure, 0)
    budget.lost_passes += lost
    backoff.add_credit(-lost)
  }

  if @is_put_off {
    budget.earned = budget.earned.saturating_add(@pass_work)  // The interpreter runs the pass.
    return false
  }

  useful = kept * @pass_work
  wasted = @staked - useful
  budget.earned = max(budget.earned.saturating_add(useful - wasted), 0)
  if done < max(min_lanes, @lanes / 4) {
    // Inner loops that have batches of their own lose little by a long wait, and much by a retry.
    is_costly = @fewest_lanes > min_lanes and wasted > free_work
    backoff.last_wait = if is_costly { max_wait } else { min(2 * backoff.last_wait + 1, max_wait) }
    backoff.wait = backoff.last_wait
    backoff.add_credit((backoff.wait + 1) / wait_per_credit)
    return false
  }

  backoff.wait = 0
  backoff.last_wait = 0
  kept == @lanes and (kept < @passes_left or @passes_left == lane_count)
}

fn Backoff.add_credit(edit self, lanes: Int) {
  @credit = u16((@credit + lanes).clamp(0, max_credit))
}
