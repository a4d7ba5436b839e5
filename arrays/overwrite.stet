// Replaces what a range of a holey array has. Where each element will go is worked out first, so
// that the cells are converted at most once, and only for the elements that end up in them.

part of holey

// Puts values at the start of a range, and gaps in the rest of it. The length grows to include it.
pub fn HoleyArray.overwrite(edit self, from: Length, to: Length, values: Values) {
  require values.count() <= to - from
  proved require values.has_no_gaps()
  claim @length == max(old @length, to)
  claim every at: Int {
    identical(
      @value_at(at),
      if from <= at < to { values.value_at(at - from) } else { (old self).value_at(at) },
    )
  }

  // Replacing an outlier can't change the layout, and is quicker than removing and adding it.
  var done = 0
  while done < values.count() and @outliers.try_replace(from + done, values.at(done)) {
    invariant 0 <= done <= values.count() and are_in_order(@dense, @outliers, @length)
    invariant every at: Int {
      identical(
        @value_at(at),
        if from <= at < from + done { values.value_at(at - from) } else { (old self).value_at(at) },
      )
    }

    done += 1
  }

  var list = List<Run>()
  if done < values.count() {
    list.push(Run { start: from + done, end: from + values.count(), first: done })
  }

  @put_runs(from + done, to, Runs { list, values }, max(@length, to))
}

// Makes the indexes from `from` to just before `to` have the runs' elements, and gaps between them.
pub fn HoleyArray.put_runs(edit self, from: Length, to: Length, runs: Runs, length: Length) {
  proved require runs.lie_in(from, min(to, length)),
    length >= @length or from <= length <= @length <= to
  claim @length == length
  claim every at: Int {
    identical(
      @value_at(at),
      if from <= at < to { runs.value_at(at) } else { (old self).value_at(at) },
    )
  }

  @length = length
  @changes += runs.values.count()
  @outliers.remove_range(from, to)
  var near_count = 0
  if cell_limit(@dense, @outliers, from, to, runs.list) is some(limit) {
    near_count = runs.list.partition_point(run => run.start < limit)
    is_joining = @outliers.first_index() is some(first) and first < limit
    prepare_cells(edit @dense, edit @outliers, runs, near_count, is_joining)
    put_near_runs(edit @dense, from, to, runs, near_count)
  } else {
    @dense.remove_range(from, to)
    give_up_cells(edit @dense, edit @outliers)
  }

  proof runs.reads_gaps_before(0)
  proof runs.reads_gaps_before(near_count)
  proof runs.reads_gaps_before(runs.list.size)
  put_far_runs(edit @outliers, runs, near_count)
  rebalance(edit @dense, edit @outliers)
}

// Returns the index below which runs and outliers get cells, or none if that would leave the cells
// thin. It follows the thresholds as `set` would for each run in turn. The range has no outliers.
fn cell_limit(dense: Dense, outliers: Outliers, from: Length, to: Length, runs: [Run]) -> Int? {
  proved require are_apart(dense, outliers), every at in from..to { not outliers.has(at) }
  proved require every run in runs { from <= run.start and run.end <= to }
  claim if result is some(limit) {
    limit >= dense.cell_count()
      and ((every at: Int { at < limit or not outliers.has(at) })
        or every at: Int { at >= limit or not outliers.has(at) })
  }

  cell_count = dense.cell_count()
  kept = dense.element_count() - dense.count_in(from, to)
  var forecast = Forecast {
    end: if to < cell_count { cell_count } else { min(from, cell_count) },
    near_count: kept,
    far: Span.of(outliers),
  }

  forecast.join_if_due()
  for run in runs {
    invariant forecast.keeps_together(outliers)

    forecast.add(run, cell_count)
    forecast.join_if_due()
  }

  Forecast { end, near_count, .. } = forecast
  if near_count > kept and is_thin(end, near_count) { none } else { max(end, cell_count) }
}

// Where the elements would be if some runs had been written. `near_count` of them have cells, which
// stop at `end`, and the rest are far.
type Forecast { end: Int, near_count: Int, far: Span }

// The lowest and the highest index of some elements, and how many there are.
type Span { first: Int = index_limit, last: Int = -1, count: Int = 0 }

fn Span.of(outliers: Outliers) -> Span {
  first = outliers.first_index() else return Span {}
  Span { first, last: outliers.last_index() else first, count: outliers.count() }
}

// `cell_count` is how many cells the array had to start with.
inline fn Forecast.add(edit self, run: Run, cell_count: Size) {
  size = run.end - run.start
  reach = max(@end, cell_count)
  gets_cells = run.start < reach
    or (run.start < @far.first
      and run.start - reach <= max_skip
      and not is_thin(run.end, @near_count + size))

  if gets_cells {
    @end = max(@end, run.end)
    @near_count += size
  } else {
    @far = Span {
      first: min(@far.first, run.start),
      last: max(@far.last, run.end - 1),
      count: @far.count + size,
    }
  }
}

inline fn Forecast.join_if_due(edit self) {
  if @far.count > 0 and would_join(@end, @far.last, @far.count) {
    self = Forecast { end: @far.last + 1, near_count: @near_count + @far.count, far: Span {} }
  }
}

// The outliers that the array started with have either all got cells, or are all still far.
spec fn Forecast.keeps_together(self, outliers: Outliers) -> Bool {
  if outliers.first_index() is some(first) and outliers.last_index() is some(last) {
    @end > last or (@end <= first and @far.first <= first and @far.last >= last)
  } else {
    true
  }
}

// Converts the cells for all that will arrive in them, and then lets the outliers join them.
fn prepare_cells(
  edit dense: Dense,
  edit outliers: Outliers,
  runs: Runs,
  near_count: Size,
  is_joining: Bool,
) {
  proved require are_apart(dense, outliers)
  claim are_apart(dense, outliers)
  claim every at: Int {
    identical(value_among(dense, outliers, at), value_among(old dense, old outliers, at))
  }

  claim if is_joining {
    (every at: Int { not outliers.has(at) })
      and (dense.cell_count() <= (old dense).cell_count()
        or (old outliers).has(dense.cell_count() - 1))
  } else {
    identical(outliers, old outliers) and dense.cell_count() <= (old dense).cell_count()
  }

  dense.convert_to(
    dense.storage().after_storing_all(
      each => runs.list[..near_count].all(run => runs.values_of(run).fit(each))
        and (not is_joining or outliers.fit(each)),
      is_empty: dense.cell_count() == 0,
    )
  )

  if is_joining { replace(edit outliers, Outliers.new()).move_into(edit dense) }
}

// Gaps are opened last, since removing the last element would also drop the cells of any long gap
// before it, only for a run to need them again.
fn put_near_runs(edit dense: Dense, from: Length, to: Length, runs: Runs, near_count: Size) {
  proved require runs.lie_in(from, to), near_count <= runs.list.size
  claim every at: Int {
    identical(
      dense.value_at(at),
      if not from <= at < to {
        (old dense).value_at(at)
      } else if at < runs.end_of(near_count) {
        runs.value_at(at)
      } else {
        :gap
      },
    )
  }

  for number in 0..near_count {
    invariant every at: Int {
      from <= at < to or identical(dense.value_at(at), (old dense).value_at(at))
    }

    invariant every at in from..runs.end_of(number) {
      runs.value_at(at) is :gap or identical(dense.value_at(at), runs.value_at(at))
    }

    proof runs.reads_run(number)
    proof runs.reads_gaps_before(number)
    dense.put_run(runs.list[number].start, runs.values_of(runs.list[number]))
  }

  var next = from
  for number in 0..near_count {
    invariant next == max(from, runs.end_of(number))
    invariant every at: Int {
      from <= at < to or identical(dense.value_at(at), (old dense).value_at(at))
    }

    invariant every at in from..max(next, runs.end_of(near_count)) {
      (at >= next and runs.value_at(at) is :gap) or identical(dense.value_at(at), runs.value_at(at))
    }

    proof runs.reads_gaps_before(number)
    dense.remove_range(next, runs.list[number].start)
    next = runs.list[number].end
  }

  dense.remove_range(next, to)
}

fn put_far_runs(edit outliers: Outliers, runs: Runs, near_count: Size) {
  proved require runs.are_in_order(), near_count <= runs.list.size
  claim every at: Int {
    identical(
      outliers.value_at(at),
      if at >= runs.end_of(near_count) and runs.value_at(at) is not :gap {
        runs.value_at(at)
      } else {
        (old outliers).value_at(at)
      },
    )
  }

  for number in near_count..runs.list.size {
    invariant every at: Int {
      identical(
        outliers.value_at(at),
        if runs.end_of(near_count) <= at < runs.end_of(number) and runs.value_at(at) is not :gap {
          runs.value_at(at)
        } else {
          (old outliers).value_at(at)
        },
      )
    }

    outliers.put_run(runs.list[number].start, runs.values_of(runs.list[number]))
  }
}
