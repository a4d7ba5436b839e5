import random { Rng }

import ./samples { is_same, tricky_values }

// Cells of any storage, which may be wider than their values need.
fn any_cells(edit rng: Rng) -> Cells {
  kinds = List.filled_by(1 + rng.below(2), _ => rng.choice(tricky_values) else :gap)
  var cells = Cells.new(:bytes)
  for _ in 0..[0, 1, 5, 40][rng.below(4)] {
    value = rng.choice(kinds) else :gap
    cells.make_fit(value)
    expect cells.try_push(value)
  }

  if rng.below(3) == 0 {
    cells.convert_to(cells.storage().widened_for(rng.choice(tricky_values) else :gap))
  }

  cells
}

fn listed(values: Values) -> List<Value> { List.filled_by(values.count(), at => values.at(at)) }

test "values replace a range of cells exactly, and widen them no further than needed" (seed: u64) {
  var rng = random.new(seed), cells = any_cells(edit rng)
  source = any_cells(edit rng)
  whole: Values = if rng.below(4) == 0 {
    :repeated(rng.choice(tricky_values) else :int(0), 3)
  } else {
    Values.of(source)
  }

  values = whole.part(rng.below(whole.count() + 1), whole.count())
  start = [0, rng.below(cells.count() + 1)][rng.below(2)]
  end = [cells.count(), start + rng.below(cells.count() - start + 1)][rng.below(2)]
  (before, old_storage) = (listed(Values.of(cells)), cells.storage())
  values.splice_into(edit cells, start, end)

  expected = before[..start] + listed(values) + before[end..]
  expect cells.count() == expected.size
  for at, value in expected { expect is_same(cells.get(at) else :gap, value) }
  expect cells.storage() == [old_storage, :bytes, :floats, :ints, :mixed].first_where(storage => {
    expected.all(value => storage.fits(value)) and (before.size == 0 or storage.covers(old_storage))
  })
}
