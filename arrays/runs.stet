// Elements that are on their way into an array. Gaps take no room here, however many there are.

import ./cells { Cells, Stored }
import ./values { Values }

// The indexes from `start` to just before `end`, whose values follow each other from `first` on.
pub data Run { start: Int, end: Int, first: Size } where 0 <= start < end

// The runs are in order of index, and any index that none of them has is a gap.
pub data Runs { list: [Run], values: Values }

pub inline fn Runs.values_of(self, run: Run) -> Values {
  @values.part(run.first, run.first + (run.end - run.start))
}

// Copies of elements, in the narrowest storage that holds them. They're added in order of index.
pub type Piece { list: List<Run>, cells: Cells }

pub fn Piece.new() -> Piece { Piece { list: [], cells: Cells.new(:bytes) } }

pub fn Piece.runs(self) -> Runs { Runs { list: @list, values: Values.of(@cells) } }

pub fn Piece.into_cells(take self) -> Cells { take @cells }

pub fn Piece.add(edit self, start: Int, values: Values) {
  if values.count() == 0 { return }
  first = @cells.count()
  values.splice_into(edit @cells, first, first)
  @note_run(Run { start, end: start + values.count(), first })
}

pub inline fn Piece.add_one(edit self, index: Int, value: Stored) {
  first = @cells.count()
  @cells.make_fit(value)
  if not @cells.try_push(value) { panic("the cells were just made to fit") }
  @note_run(Run { start: index, end: index + 1, first })
}

inline fn Piece.note_run(edit self, run: Run) {
  if edit @list.last() is some(last) and last.end == run.start {
    last.end = run.end
  } else {
    @list.push(run)
  }
}
