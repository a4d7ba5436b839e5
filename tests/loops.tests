// A conversion during a loop never skips or repeats an element.

import morph { Layout, Machine, Storage, Value }
import morph/script {
  Statement, assign, bool, float, for_each, for_each_backward, for_range, function, gap, give_back,
  int, local, new_array, repeat_while, when,
}

const xs = local("xs")

data Walk { indexes: List<Value>, items: List<Value>, layout: Layout }

// Fills xs with the bytes 0 to 99, runs `setup`, and then loops over xs. When the loop is at the
// index `trigger`, it runs `change`.
fn walk(setup: [Statement], trigger: Int, change: [Statement], is_backward: Bool = false) -> Walk {
  fill = for_range("n", int(0), int(100), [xs.push(local("n"))])
  body: List<Statement> = [
    local("indexes").push(local("index")),
    local("items").push(local("item")),
    when(local("index").equals(int(trigger)), copy change),
  ]

  visit = if is_backward {
    for_each_backward("index", "item", xs, body)
  } else {
    for_each("index", "item", xs, body)
  }

  var machine =
    Machine.new([function("walk", ["xs", "indexes", "items"], [fill] + setup + [visit])])
  arrays = List.filled_by(3, _ => machine.new_array())
  _ = machine.call("walk", arrays)
  Walk {
    indexes: machine.elements(arrays[1]).map(element => element.value),
    items: machine.elements(arrays[2]).map(element => element.value),
    layout: machine.layout(arrays[0]),
  }
}

fn counting(start: Int, end: Int) -> List<Value> {
  List.filled_by(end - start, n => Value.int(start + n))
}

test "a loop carries on through a conversion to ints or to mixed" {
  trigger = each(0, 50, 99)
  to_ints = walk([], trigger, [xs.set(int(0), int(1000))])
  expect to_ints.items == counting(0, 100) and to_ints.layout.storage == :ints
  to_mixed = walk([], trigger, [xs.set(int(0), float(0.5))])
  expect to_mixed.items == counting(0, 100) and to_mixed.layout.storage == :mixed
}

test "a loop sees what's written ahead of it, with its type" {
  seen = walk([], 10, [xs.set(int(99), float(99.0)), xs.push(bool(true))])
  expect seen.items == counting(0, 99) + [Value.float(99.0), :bool(true)]
}

test "a loop carries on when its array turns sparse, and leaps the gap" {
  seen = walk([], 50, [xs.set(int(1 << 60), int(7))])
  expect seen.indexes == counting(0, 100) + [Value.int(1 << 60)] and seen.layout.is_sparse()
}

test "a loop carries on when its array gives up its cells" {
  seen = walk([], 50, [for_range("n", int(0), int(97), [xs.set(local("n"), gap())])])
  expect seen.items == counting(0, 51) + counting(97, 100) and seen.layout.cell_count == 0
}

test "a loop that's among the outliers carries on when they turn dense" {
  setup = [xs.set(int(300), int(300)), xs.set(int(301), int(301))]
  seen = walk(setup, 300, [for_range("n", int(100), int(300), [xs.set(local("n"), int(0))])])
  expect seen.items == counting(0, 100) + counting(300, 302) and not seen.layout.is_sparse()
}

test "a loop ends when its array is cut short" {
  expect walk([], 50, [xs.resize(int(10))]).items == counting(0, 51)
}

test "a loop isn't moved by assigning to its variables" {
  seen = walk([], 50, [assign("xs", new_array()), assign("index", int(0))])
  expect seen.indexes == counting(0, 100)
}

test "a backward loop carries on through a conversion to ints or to mixed" {
  (item, storage) = each((int(1000), Storage.ints), (float(0.5), Storage.mixed))
  seen = walk([], each(99, 50, 0), [xs.set(int(99), item)], is_backward: true)
  expect seen.items == counting(0, 100).reversed() and seen.layout.storage == storage
}

test "a backward loop carries on when its array gives up its cells" {
  change = for_range("n", int(3), int(99), [xs.set(local("n"), gap())])
  seen = walk([], 50, [change], is_backward: true)
  expect seen.items == (counting(0, 3) + counting(50, 100)).reversed()
  expect seen.layout.cell_count == 0
}

test "a backward loop that's among the outliers carries on when they turn dense" {
  setup = [xs.set(int(300), int(300)), xs.set(int(301), int(301))]
  change = for_range("n", int(100), int(300), [xs.set(local("n"), local("n"))])
  seen = walk(setup, 301, [change], is_backward: true)
  expect seen.items == counting(0, 302).reversed() and not seen.layout.is_sparse()
}

test "a backward loop starts at the highest index that there can be, and leaps the gap" {
  highest = Int.max_value() - 1
  seen = walk([xs.set(int(highest), int(7))], 0, [], is_backward: true)
  expect seen.indexes == [Value.int(highest)] + counting(0, 100).reversed()
}

// The loops below are long enough for batches of 512 passes, and end on either side of their edges.

// Runs a loop that pushes onto `seen`, and returns what it pushed.
fn seen_by(visit: Statement, indexes: [Int]) -> List<Value> {
  var machine = Machine.new([function("visit", ["xs", "seen", "i"], [visit])])
  array = machine.new_array()
  for index in indexes { machine.set(array, index, :int(1)) }
  seen = machine.new_array()
  _ = machine.call("visit", [array, seen, :int(0)])
  machine.elements(seen).map(element => element.value)
}

const note = local("seen").push(local("i"))

test "a long range or while loop makes each pass once" {
  count = each(511, 512, 513, 1024, 1025, 1600)
  step = assign("i", local("i").plus(int(1)))
  expect seen_by(for_range("i", int(0), int(count), [note]), []) == counting(0, count)
  expect seen_by(repeat_while(local("i").is_less_than(int(count)), [note, step]), [])
    == counting(0, count)
}

test "a long loop visits each element once, wherever it's kept and whenever it's converted" {
  // These make cells without gaps, cells with them, a window and a hash table.
  (start, stride) = each((0, 1), (0, 3), (1 << 30, 2), (0, 1 << 30))
  indexes = List.filled_by(each(512, 513, 1100), n => start + n * stride)
  trigger = int(start + each(0, 511, 512) * stride)
  convert = when(local("i").equals(trigger), [xs.set(int(start), each(int(1000), float(0.5)))])
  expect seen_by(for_each("i", "x", xs, [note, convert]), indexes)
    == indexes.map(index => Value.int(index))
}

test "a long loop crosses from cells to a table, into a window and out again" {
  parts = [(0, 2), (1 << 30, 1), (1 << 20, 1000), (1 << 40, 1000)]
  indexes = parts.flat_map(((start, stride)) => List.filled_by(600, n => start + n * stride))
  expect seen_by(for_each("i", "x", xs, [note]), indexes)
    == indexes.sorted().map(index => Value.int(index))
  expect seen_by(for_each_backward("i", "x", xs, [note]), indexes)
    == indexes.sorted().reversed().map(index => Value.int(index))
}
