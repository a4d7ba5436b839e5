// Puts values in ascending order. Those that are equal keep their order, and so do NaNs.

import sorted/numbers

import ../arrays/bulk { value_from }
import ../arrays/cells { Cells, Stored }
import ../arrays/counting { counts_items }
import ../fault { Fault }
import ../value { Value, type_of }
import ../word { float_of, value_of }
import ./operators { is_less }
import ./texts { Texts }

// They have to be all numbers or all texts.
pub fn sort(edit cells: Cells, texts: Texts) fails Fault {
  claim cells.count() == (old cells).count() and is_permutation(listed(cells), listed(old cells))
  claim every value: Value {
    cells.times_below(cells.count(), value) == (old cells).times_below(cells.count(), value)
  } by {
    counts_listed(cells, value)
    counts_listed(old cells, value)
    permutation_count_of(listed(cells), listed(old cells), value)
  }

  match edit cells {
    :bytes(items) => items.sort()
    :ints(words) => numbers.sort_ints(edit words)
    :floats(words) => words.sort_by_int(rank_of_float)
    :mixed(items) => sort_mixed(edit items, texts)
    :tagged(tagged) => {
      var items = List.filled_by(
        tagged.words.size,
        at => Stored(value_of(tagged.types[at], tagged.words[at])),
      )
      sort_mixed(edit items, texts)
      cells = :mixed(items)
    }
  }
}

fn sort_mixed(edit items: [Stored], texts: Texts) fails Fault {
  claim is_permutation(items, old items)

  if items.all(item => item is :text(_)) {
    return items.sort_with((a, b) => contents_of(a, texts).bytes < contents_of(b, texts).bytes)
  }

  if items.first_where(item => item is not (:int(_) | :float(_))) is some(odd) {
    fail Fault.not_a_number(type_of(odd))
  }

  items.sort_with((a, b) => comes_before(a, b))
}

fn contents_of(text: Value, texts: Texts) -> Str {
  :text(id) = text else panic("they're all texts")
  texts.get(id) else panic("the machine has checked each text")
}

inline fn comes_before(a: Value, b: Value) -> Bool {
  if is_nan(b) {
    not is_nan(a)
  } else {
    is_less(a, b) catch _ { panic("they're all numbers") }
  }
}

inline fn is_nan(value: Value) -> Bool { value is :float(x) and x.is_nan() }

// A float's bits are a sign and a magnitude. Both zeros get one rank, and all NaNs the highest.
inline fn rank_of_float(word: Int) -> Int {
  if float_of(word).is_nan() { return Int.max_value() }
  if word < 0 { -(word & Int.max_value()) } else { word }
}

spec fn listed(cells: Cells) -> [Value] {
  match cells {
    :bytes(items) => items.map(n => Value.int(n))
    :ints(words) => words.map(n => value_from(:int, n))
    :floats(words) => words.map(word => value_from(:float, word))
    :mixed(items) => items
    :tagged(tagged) => range_list(0, tagged.words.size).map(at => tagged.get(at) else :gap)
  }
}

proof fn counts_listed(cells: Cells, value: Value) {
  claim cells.times_below(cells.count(), value) == listed(cells).count_of(value)

  counts_items(
    listed(cells),
    cells.count(),
    item => identical(item, value),
    at => cells.holds(at, value),
  )
}
