// Works on ranges of arrays in every form, and compares them with the plain version. Random
// programs seldom make arrays that are long enough to cross the thresholds.

import morph { Layout, Machine, Storage, Value }
import morph/script { Function, for_each, for_each_backward, function, give_back, local, new_array }

import ../arrays/samples as array_samples { is_same }
import ./dice { Dice }
import ./plain { PlainArray, PlainValue }

const samples: List<PlainValue> = [
  :int(0),
  :int(1),
  :int(255),
  :int(256),
  :int(-1),
  :int((1 << 53) + 1),
  :float(0.0),
  :float(-0.0),
  :float(1.0),
  :float(F64(1 << 53)),
  :float(F64.from_bits(0x7ff8_0000_0000_0001)),
  :float(F64.from_bits(0xfff7_ffff_ffff_ffff)),
  :text("a"),
  :text("b"),
  :bool(true),
]

// Each of the two arrays starts out from a site of its own.
data Pair { dice: Dice, machine: Machine, arrays: List<Value>, plain: List<PlainArray>, usual: Int }

fn Pair.new(seed: u64) -> Pair {
  var dice = Dice.new(seed)
  makers = ["a", "b"].map(name => function(name, [], [give_back(new_array())]))
  var machine = Machine.new(makers + [both_ways()])
  arrays: List<Value> = [machine.call("a"), machine.call("b")]
  usual = dice.below(samples.size - 2)
  Pair { dice, machine, arrays, plain: [PlainArray {}, PlainArray {}], usual }
}

// Loops over an array each way, and lists the index and the value of each pass.
fn both_ways() -> Function {
  (xs, i, x, up, down) = (local("xs"), local("i"), local("x"), local("up"), local("down"))
  function(
    "both_ways",
    ["xs", "up", "down"],
    [
      for_each_backward("i", "x", xs, [down.push(x), down.push(i)]),
      for_each("i", "x", xs, [up.push(i), up.push(x)]),
    ],
  )
}

fn Pair.sample(edit self) -> PlainValue {
  if @dice.below(8) == 0 { @dice.pick(samples) } else { samples[@usual + @dice.below(2)] }
}

fn Pair.real(edit self, value: PlainValue) -> Value {
  match value {
    :gap => :gap
    :bool(truth) => :bool(truth)
    :int(n) => :int(n)
    :float(x) => :float(x)
    :text(contents) => @machine.text(contents)
    :array(_) => panic("no sample is an array")
  }
}

// It's often at an edge of the cells or of an element, or on either side of a threshold.
fn Pair.index(edit self, one: Int) -> Int {
  indexes = @plain[one].elements.keys()
  near = if indexes.is_empty() { 0 } else { @dice.pick(indexes) }
  cell_count = @machine.layout(@arrays[one]).cell_count
  @dice.pick([0, near, near, cell_count, @plain[one].length])
    + @dice.pick([0, 0, 0, 1, 3, 64, 65, 300])
}

fn Pair.write_run(edit self, one: Int) {
  first = @dice.pick([@index(one), @index(one), @index(one), 1 << 40])
  (stride, value) = (@dice.pick([1, 1, 1, 2, 5, 9, 70]), @dice.pick([@sample(), @sample(), :gap]))
  for n in 0..@dice.pick([1, 3, 40, 120]) {
    real = @real(value)
    @machine.set(@arrays[one], first + n * stride, real)
    @plain[one].set(first + n * stride, value)
  }
}

fn Pair.expect_same(edit self, array: Value, plain: PlainArray) {
  elements = @machine.elements(array)
  expect @machine.length(array) == plain.length
  expect elements.map(element => element.index) == plain.elements.keys().sorted()
  for element in elements {
    expected = @real(plain.get(element.index))
    if element.value is :float(x) and expected is :float(y) {
      expect x.bits() == y.bits()
    } else {
      expect element.value == expected
    }
  }
}

fn holds(storage: Storage, value: Value) -> Bool {
  match storage {
    :bytes => value is :int(0..=255)
    :floats => value is :float(_)
    :ints => value is :int(_)
    :mixed => true
  }
}

// Only the elements that have cells may change the storage, and the thresholds hold.
fn expect_sound_layout(machine: Machine, array: Value, before: Layout) {
  Layout { storage, cell_count, outlier_count } = machine.layout(array)
  elements = machine.elements(array)
  in_cells = elements[..elements.size - outlier_count].map(element => element.value)
  expect cell_count <= 8 * in_cells.size + 64
  if outlier_count > 0 {
    expect elements[elements.size - 1].index - cell_count >= 4 * outlier_count
  }

  // Cells that have elements can only be widened, and the site may know that bytes won't do.
  wider: Storage = if before.storage is :bytes { :ints } else { :mixed }
  choices: List<Storage> = if before.cell_count == 0 { Storage.all.list() } else { [wider, :mixed] }
  needed = ([before.storage].list() + choices).first_where(each => {
    in_cells.all(value => holds(each, value))
  })

  expect storage == needed
    or (before.storage is :floats and needed is some(:bytes) and storage is :ints)
}

fn Pair.operate(edit self, one: Int) {
  (array, length) = (@arrays[one], @plain[one].length)
  (a, b) = (@index(one), @index(one))
  (start, end) = (min(a, b), @dice.pick([min(a, b), max(a, b), max(a, b)]))
  (from, to) = (min(start, length), min(end, length))
  before = @machine.layout(array)
  conversions = @machine.sites()[one].conversions
  match @dice.below(6) {
    0 => {
      slice = @machine.slice(array, start, end)
      @expect_same(slice, @plain[one].slice(from, to))
      expect_sound_layout(@machine, slice, Layout {
        storage: :bytes,
        cell_count: 0,
        outlier_count: 0,
      })
    }
    1 | 2 => {
      other = @dice.below(2)
      if @plain[other].elements.size > 500 { return }
      @machine.splice(array, start, end, @arrays[other])
      second = copy @plain[other]
      @plain[one].splice(from, to, second)
    }
    3 => {
      value = if end - start > 500 or @dice.below(3) == 0 { PlainValue.gap } else { @sample() }
      real = @real(value)
      @machine.fill(array, start, end, real)
      @plain[one].fill(start, end, value)
    }
    4 => {
      wanted = @dice.pick([@sample(), @sample(), :gap])
      (real, expected) = (@real(wanted), @real(@plain[one].find(from, to, wanted)))
      expect @machine.find(array, start, end, real) == expected
    }
    else => {
      is_sorted = {
        @machine.sort(array, start, end)
        true
      } catch _ {
        false
      }

      expect is_sorted
        == ({
          @plain[one].sort(from, to)
          true
        } catch _ {
          false
        })
    }
  }

  for each in 0..2 { @expect_same(@arrays[each], copy @plain[each]) }
  expect_sound_layout(@machine, array, before)
  (after, site) = (@machine.layout(array).storage, @machine.sites()[one])
  expect site.conversions <= conversions + Int(after != before.storage)
  expect after is :bytes | :floats or site.storage == after or site.storage == :mixed
}

test "operations on ranges agree with the plain version, in every form of array" (seed: u64) {
  set_time_limit(120s)
  var pair = Pair.new(seed)
  for _ in 0..30 {
    one = pair.dice.below(2)
    if pair.dice.below(3) == 0 { pair.write_run(one) } else { pair.operate(one) }
  }
}

test "a backward loop sees what a forward one does, in every form of array" (seed: u64) {
  set_time_limit(120s)
  var pair = Pair.new(seed)
  for _ in 0..10 {
    if pair.dice.below(3) > 0 { pair.write_run(0) } else { pair.operate(0) }
    (array, up, down) = (pair.arrays[0], pair.machine.new_array(), pair.machine.new_array())
    layout = pair.machine.layout(array)
    _ = pair.machine.call("both_ways", [array, up, down])
    forward = pair.machine.elements(up).map(element => element.value)
    backward = pair.machine.elements(down).map(element => element.value)
    expect backward.size == forward.size and pair.machine.layout(array) == layout
    for at, value in backward.reversed() { expect is_same(value, forward[at]) }
  }
}

test "a distant fill leaves the layout that its loop would, whatever lies before it" (seed: u64) {
  var dice = Dice.new(seed), machine = Machine.new([]), end = 0
  (filled, looped) = (machine.new_array(), machine.new_array())
  spacing = dice.pick([1, 5, 20, 100])
  for _ in 0..dice.below(60) {
    end += 1 + dice.below(spacing)
    for array in [filled, looped] { machine.set(array, end - 1, :int(1)) }
  }

  start = end + 65 + dice.below(200)
  count = 1 + dice.below(dice.pick([100, 600]))
  machine.fill(filled, start, start + count, :int(1))
  for index in start..start + count { machine.set(looped, index, :int(1)) }
  expect machine.layout(filled) == machine.layout(looped)
}
