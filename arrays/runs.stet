// Elements that are on their way into an array. Gaps take no room here, however many there are.

import ../value { Value }
import ./cells { Cells, Stored }
import ./counting { count_below, count_stops_at, counts_follow, index_limit }
import ./values { Values }

// The indexes from `start` to just before `end`, whose values follow each other from `first` on.
pub data Run { start: Int, end: Int, first: Size } where 0 <= start < end

// The runs are in order of index, and any index that none of them has is a gap.
pub data Runs { list: [Run], values: Values }

pub inline fn Runs.values_of(self, run: Run) -> Values {
  claim result.count() == run.end - run.start
  claim every at in 0..result.count() {
    identical(result.value_at(at), @values.value_at(run.first + at))
  }

  @values.part(run.first, run.first + (run.end - run.start))
}

// Copies of elements, in the narrowest storage that holds them. They're added in order of index.
pub type Piece { list: List<Run>, cells: Cells }
  claim are_in_order(@list)
  claim every run in @list { run.first + (run.end - run.start) <= @cells.count() }
  claim every number, run in @list { run.first == cells_used(@list, number) }
  claim @cells.count() == cells_used(@list, @list.size)

pub fn Piece.new() -> Piece {
  claim result.end() == 0 and every at: Int { result.value_at(at) is :gap }

  Piece { list: [], cells: Cells.new(:bytes) }
}

pub fn Piece.runs(self) -> Runs {
  claim result.are_in_order()
  claim every run in result.list { run.end <= @end() and @value_at(run.start) is not :gap }
  claim every at: Int { identical(result.value_at(at), @value_at(at)) }

  Runs { list: @list, values: Values.of(@cells) }
}

pub fn Piece.into_cells(take self) -> Cells {
  claim every value: Value {
    value is :gap
      or result.times_below(result.count(), value)
        == count_below(index_limit, at => @holds(at, value))
  }

  prove every value: Value {
    if value is not :gap {
      @cells.times_below(@cells.count(), value) == count_below(index_limit, at => @holds(at, value))
    }
  } by {
    @counts_runs(@list.size, index_limit, value)
  }

  take @cells
}

pub fn Piece.add(edit self, start: Int, values: Values) {
  proved require @end() <= start
  claim @has_added(old self, at => values.value_at(at), 0, values.count(), start)

  if values.count() == 0 { return }
  first = @cells.count()
  values.splice_into(edit @cells, first, first)
  note_run(edit @list, Run { start, end: start + values.count(), first })
}

pub inline fn Piece.add_one(edit self, index: Int, value: Stored) {
  proved require @end() <= index
  claim @has_added(old self, _ => value, 0, 1, index)

  first = @cells.count()
  @cells.make_fit(value)
  if not @cells.try_push(value) { panic("the cells were just made to fit") }
  note_run(edit @list, Run { start: index, end: index + 1, first })
}

inline fn note_run(edit list: List<Run>, run: Run) {
  if edit list.last() is some(last) and last.end == run.start {
    last.end = run.end
  } else {
    list.push(run)
  }
}

// The claims above are in these terms.

spec fn are_in_order(list: [Run]) -> Bool {
  every j in 0..list.size {
    every i in 0..j { list[i].end <= list[j].start }
  }
}

// Each run has its values, too.
pub spec fn Runs.are_in_order(self) -> Bool {
  are_in_order(@list) and every run in @list {
    every at in run.first..run.first + (run.end - run.start) { @values.value_at(at) is not :gap }
  }
}

pub spec fn Runs.lie_in(self, from: Int, to: Int) -> Bool {
  @are_in_order() and every run in @list { from <= run.start and run.end <= to }
}

// The index after the first `count` runs.
pub spec fn Runs.end_of(self, count: Int) -> Int { @list.get(count - 1)?.end else 0 }

// The cell after the last that the first `count` runs use.
spec fn cells_used(list: [Run], count: Int) -> Int {
  if list.get(count - 1) is some(run) { run.first + (run.end - run.start) } else { 0 }
}

// Which of the runs has an index.
spec fn run_with(list: [Run], index: Int) -> Int? {
  list.find_where(run => run.start <= index < run.end)
}

pub spec fn Runs.value_at(self, index: Int) -> Value {
  opaque

  number = run_with(@list, index) else return :gap
  run = @list[number]
  @values.value_at(run.first + (index - run.start))
}

pub spec fn Piece.value_at(self, index: Int) -> Value {
  opaque

  claim result is :gap or 0 <= index < @end()

  number = run_with(@list, index) else return :gap
  run = @list[number]
  @cells.get(run.first + (index - run.start)) else :gap
}

// The index after the last element.
pub spec fn Piece.end(self) -> Int { @list.last()?.end else 0 }

// Whether it has gained what a range has, with `shift` added to each index.
pub spec fn Piece.has_added(
  self,
  before: Piece,
  source: fn(Int) -> Value,
  from: Int,
  to: Int,
  shift: Int,
) -> Bool {
  @end() <= max(from, to) + shift and every at: Int {
    identical(
      @value_at(at),
      if from + shift <= at < to + shift { source(at - shift) } else { before.value_at(at) },
    )
  }
}

pub proof fn Runs.reads_run(self, number: Int) {
  require @are_in_order(), 0 <= number < @list.size

  spec run = @list[number]

  claim every at in run.start..run.end {
    identical(@value_at(at), @values.value_at(run.first + (at - run.start)))
      and @value_at(at) is not :gap
  }
}

// Only gaps come between a run and the one before it, or after the last.
pub proof fn Runs.reads_gaps_before(self, number: Int) {
  require @are_in_order(), 0 <= number <= @list.size
  claim every at: Int {
    if at >= @end_of(number) and (number == @list.size or at < @list[number].start) {
      @value_at(at) is :gap
    }
  }
}

pub spec fn Piece.holds(self, index: Int, value: Value) -> Bool {
  identical(@value_at(index), value)
}

// The cells have each value as many times as the runs do.
proof fn Piece.counts_runs(self, count: Int, end: Int, value: Value) {
  require value is not :gap, 0 <= count <= @list.size
  require (@list.get(count - 1)?.end else 0) <= end <= (@list.get(count)?.start else index_limit)
  claim count_below(end, at => @holds(at, value))
    == @cells.times_below(cells_used(@list, count), value)

  count_stops_at(@list.get(count - 1)?.end else 0, end, at => @holds(at, value))
  if @list.get(count - 1) is some(run) {
    @counts_runs(count - 1, run.start, value)
    counts_follow(
      run.end - run.start,
      run.start,
      run.first,
      at => @holds(at, value),
      at => @cells.holds(at, value),
    )
  }
}
