// Elements that are on their way into an array. Gaps take no room here, however many there are.

import ./values { Values }

// The indexes from `start` to just before `end`, whose values follow each other from `first` on.
pub data Run { start: Int, end: Int, first: Size } where 0 <= start < end

// The runs are in order of index, and any index that none of them has is a gap.
pub data Runs { list: [Run], values: Values }

pub inline fn Runs.values_of(self, run: Run) -> Values {
  @values.part(run.first, run.first + (run.end - run.start))
}
