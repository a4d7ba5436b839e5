// Replaces what a range of a holey array has. Where each element will go is worked out first, so
// that the cells are converted at most once, and only for the elements that end up in them.

part of holey

// Puts values at the start of a range, and gaps in the rest of it. The length grows to include it.
pub fn HoleyArray.overwrite(edit self, from: Length, to: Length, values: Values) {
  // Replacing an outlier can't change the layout, and is quicker than removing and adding it.
  var done = 0
  while done < values.count() and @outliers.try_replace(from + done, values.at(done)) { done += 1 }

  var list = List<Run>()
  if done < values.count() {
    list.push(Run { start: from + done, end: from + values.count(), first: done })
  }

  @put_runs(from + done, to, Runs { list, values }, max(@length, to))
}

// Makes the indexes from `from` to just before `to` have the runs' elements, and gaps between them.
pub fn HoleyArray.put_runs(edit self, from: Length, to: Length, runs: Runs, length: Length) {
  @length = length
  @changes += runs.values.count()
  @outliers.remove_range(from, to)
  placing = place(@dense, @outliers, from, to, runs.list)
  near_count = if placing.is_thin { 0 } else { placing.near_count }
  if placing.is_thin {
    @dense.remove_range(from, to)
    give_up_cells(edit @dense, edit @outliers)
  } else {
    near = Runs { list: runs.list[..near_count], values: runs.values }
    overwrite_cells(edit @dense, edit @outliers, from, to, near, placing.is_joining)
  }

  for run in runs.list[near_count..] { @outliers.put_run(run.start, runs.values_of(run)) }
  rebalance(edit @dense, edit @outliers)
}

// The first `near_count` runs get cells, and so do the outliers if `is_joining`. But if that
// `is_thin`, nothing does.
data Placing { near_count: Size, is_joining: Bool, is_thin: Bool }

// Follows the thresholds as `set` would for each run in turn. The range has no outliers by now.
fn place(dense: Dense, outliers: Outliers, from: Length, to: Length, runs: [Run]) -> Placing {
  var end = if to < dense.cell_count() { dense.cell_count() } else { min(from, dense.cell_count()) }
  var count = dense.element_count() - dense.count_in(from, to), near_count = 0
  var far_count = outliers.count()
  var first_far = outliers.first_index() else index_limit, last_far = outliers.last_index() else -1
  for number in 0..=runs.size {
    if far_count > 0 and would_join(end, last_far, far_count) {
      (end, count, near_count) = (last_far + 1, count + far_count, number)
      (far_count, first_far) = (0, index_limit)
    }

    run = runs.get(number) else break
    size = run.end - run.start
    reach = max(end, dense.cell_count())
    if run.start < reach
        or (run.start < first_far
          and run.start - reach <= max_skip
          and not is_thin(run.end, count + size)) {
      (end, count, near_count) = (max(end, run.end), count + size, number + 1)
    } else {
      (first_far, last_far) = (min(first_far, run.start), max(last_far, run.end - 1))
      far_count += size
    }
  }

  is_joining = outliers.first_index() is some(first) and first < end
  Placing {
    near_count,
    is_joining,
    is_thin: (near_count > 0 or is_joining) and is_thin(end, count),
  }
}

// Gaps are opened last, since removing the last element would also drop the cells of any long gap
// before it, only for a run to need them again.
fn overwrite_cells(
  edit dense: Dense,
  edit outliers: Outliers,
  from: Length,
  to: Length,
  runs: Runs,
  is_joining: Bool,
) {
  is_emptied = to >= dense.cell_count() and (dense.first_from(0) else from) >= from
  storage = dense.storage().after_storing_all(
    each => runs.list.all(run => runs.values_of(run).fit(each))
      and (not is_joining or outliers.fit(each)),
    is_empty: is_emptied,
  )

  if is_emptied and storage != dense.storage() {
    dense = Dense.new(storage)
  } else {
    dense.widen_to(storage)
  }

  if is_joining { replace(edit outliers, Outliers.new()).move_into(edit dense) }
  for run in runs.list { dense.put_run(run.start, runs.values_of(run)) }
  var next = from
  for run in runs.list {
    dense.remove_range(next, run.start)
    next = run.end
  }

  dense.remove_range(next, to)
}
