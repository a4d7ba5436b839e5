// Limits how far batches work ahead.
//
// A batch runs an inner loop for all of its lanes before it knows whether an early one will fault.
// So it may only stake a few milliseconds on that, or as much work as the host's call has already
// done in such loops. A loop with long passes starts with one at a time, and its batches then grow.

import ./column { Lanes, lane_count }

// Work is counted in steps for one lane.
const free_work = 1 << 24

pub type Budget {
  earned: Int = 0,
  // The rest is about the batch that's being run. This is what its inner loops take in each lane.
  lane_work: Int = 0,
  may_stake_earnings: Bool = false,
  pub readonly allowed: Lanes = lane_count,
  started: Lanes = 0,
}

pub fn Budget.new() -> Budget { Budget {} }

// A batch with several inner loops stakes no earnings, since it would lose them whenever it could
// afford the first loop and not the next.
pub fn Budget.start_batch(edit self, loop_count: Size) {
  self = Budget { earned: @earned, may_stake_earnings: loop_count == 1 }
}

// Returns how many lanes may start an inner loop, which is none if it can't afford `fewest`.
pub fn Budget.start_loop(
  edit self,
  passes: Int,
  step_count: Size,
  fewest: Int,
  asked: Lanes,
) -> Lanes {
  @lane_work = @lane_work.saturating_add(passes.saturating_mul(step_count))
  stake = if @may_stake_earnings { max(free_work, @earned) } else { free_work }
  affordable = min(stake / @lane_work, lane_count)
  @allowed = if affordable < fewest { 0 } else { affordable }
  @started = min(asked, @allowed)
  @started
}

// Whether the batch is only put off until the interpreter has run more of its passes.
pub fn Budget.is_saving_up(self) -> Bool { @allowed == 0 and @may_stake_earnings }

// Adds the work of the passes that the batch kept, or of the one that the interpreter will run in
// its place, and takes away that of any which it started for nothing.
pub fn Budget.end_batch(edit self, kept: Lanes) {
  gain = if @is_saving_up() { 1 } else { kept - (@started - kept) }
  @earned = max(@earned.saturating_add(@lane_work.saturating_mul(gain)), 0)
}
