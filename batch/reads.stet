// Reads elements into a column. Each function returns how many lanes it read, which is fewer than
// `count` if the next has another type or might fault.

import ../arrays/array { Array }
import ../arrays/cells { Cells }
import ../arrays/heap { Heap }
import ../arrays/holey { HoleyArray, Index, Length }
import ../arrays/scattered { lookahead }
import ../value { ArrayId, Type, Value, type_of }
import ../word { array_of, value_of, word_of }
import ./column { Column, Lanes, lane_count }

// Finds the indexes of a loop's next elements.
pub fn read_indexes(
  edit heap: Heap,
  id: ArrayId,
  from: Length,
  edit out: Column,
  count: Lanes,
) -> Lanes {
  spec source = (old heap).array_at(id)

  // The lanes have the next elements, in order, with none left out.
  claim heap.has_only_read(old heap, id) and result <= count and out.kind is :int
  claim every lane in 0..result {
    after_last = if lane == 0 { from } else { out.word(lane - 1) + 1 }
    out.word(lane) >= after_last
      and source.has(out.word(lane))
      and every at in after_last..out.word(lane) { not source.has(at) }
  }

  array = heap.array(id)
  run = min(count, array.cell_count() - from)
  if run > 0
      and array.cells_without_gaps(from, from + run) is not none
      and out.count_from(from, 1, run) {
    return run
  }

  out.start(:int)
  heap.list_indexes(id, from, edit out.words[..count])
}

pub fn read_elements(
  heap: Heap,
  arrays: Column,
  indexes: Column,
  edit out: Column,
  count: Lanes,
) -> Lanes {
  require count > 0

  // Each lane has exactly what reading its own index of its own array would give.
  claim result <= count
  claim every lane in 0..result {
    arrays.at(lane) is :array(id)
      and indexes.at(lane) is :int(index)
      and 0 <= index < Int.max_value()
      and identical(out.at(lane), heap.array_at(id).value_at(index))
  }

  if arrays.kind is not :array or indexes.kind is not :int { return 0 }
  array = heap.array(array_of(arrays.words[0]))
  from = Index.of(indexes.words[0]) else return 0
  first = array.get(from)
  if arrays.is_constant() and indexes.is_constant() {
    out.fill(first)
    return count
  }

  out.start(type_of(first))
  if not arrays.is_constant() {
    return read_from_each(heap, arrays, indexes, edit out, count)
  }

  if from < array.cell_count() {
    is_run = indexes.stride == 1
    end = if is_run { min(from + count, array.cell_count()) } else { array.cell_count() }
    if array.cells_without_gaps(if is_run { from } else { 0 }, end) is some(cells) {
      if is_run { return read_run(cells, from, edit out, end - from) }

      return read_cells(cells, indexes, edit out, count)
    }
  }

  if array.form is :holey(holey) { return read_holey(holey, indexes, edit out, count) }
  out.map(indexes, count, (_, index) => any_word(array, index, type_of(first)))
}

fn read_holey(holey: HoleyArray, indexes: Column, edit out: Column, count: Lanes) -> Lanes {
  claim result <= count and out.kind == old out.kind and out.stride == old out.stride
  claim every lane in 0..result {
    0 <= indexes.word(lane) < Int.max_value()
      and has_in(out, lane, holey.value_at(indexes.word(lane)))
  }

  kind = out.kind
  are_ints_listed = kind is :int and indexes.stride is none
  done = if are_ints_listed {
    holey.read_ints(indexes.words[..count], edit out.words[..count])
  } else {
    0
  }

  for lane in done..count {
    if lane + lookahead < count { holey.prefetch(indexes.word(lane + lookahead)) }
    index = Index.of(indexes.word(lane)) else return lane
    out.words[lane] = word_if(holey.get(index), kind) else return lane
  }

  count
}

pub fn read_lengths(heap: Heap, arrays: Column, edit out: Column, count: Lanes) -> Lanes {
  claim result <= count
  claim every lane in 0..result {
    arrays.at(lane) is :array(id) and out.at(lane) == :int(heap.array_at(id).length())
  }

  if arrays.kind is not :array { return 0 }
  if arrays.is_constant() {
    out.fill(:int(heap.array(array_of(arrays.words[0])).length()))
    return count
  }

  out.start(:int)
  out.map(arrays, count, (_, word) => heap.array(array_of(word)).length())
}

simd fn read_run(cells: Cells, from: Size, edit out: Column, count: Lanes) -> Lanes {
  proved require cells.get(from) is some(first) and type_of(first) == out.kind
  claim result <= count and out.kind == old out.kind and out.stride == old out.stride
  claim every lane in 0..result {
    cells.get(from + lane) is some(value) and has_in(out, lane, value)
  }

  match cells {
    :bytes(items) => for lane, item in items[from..from + count] { out.words[lane] = item }
    :floats(words) | :ints(words) => out.words[..count].copy_from(words[from..from + count])
    :mixed(items) => {
      run = items[from..from + count]
      if out.kind is :array {
        return each_word(edit out, count, lane => word_if(run[lane], :array))
      }

      kind = out.kind
      return each_word(edit out, count, lane => word_if(run[lane], kind))
    }
    :tagged(tagged) => {
      out.words[..count].copy_from(tagged.words[from..from + count])
      return tagged.types[from..from + count].find_where(kind => kind != out.kind) else count
    }
  }

  count
}

fn read_cells(cells: Cells, indexes: Column, edit out: Column, count: Lanes) -> Lanes {
  proved require cells.get(indexes.words[0]) is some(first) and type_of(first) == out.kind
  claim result <= count and out.kind == old out.kind and out.stride == old out.stride
  claim every lane in 0..result {
    cells.get(indexes.word(lane)) is some(value) and has_in(out, lane, value)
  }

  kind = out.kind
  match cells {
    :bytes(items) => out.map(indexes, count, (_, index) => Int(try items.get(index)))
    :floats(words) | :ints(words) => out.map(indexes, count, (_, index) => try words.get(index))
    else => out.map(indexes, count, (_, index) => word_if(try cells.get(index), kind))
  }
}

// Each lane has its own array, as with a matrix's column or a table's field.
fn read_from_each(
  heap: Heap,
  arrays: Column,
  indexes: Column,
  edit out: Column,
  count: Lanes,
) -> Lanes {
  require arrays.stride is none
  claim result <= count and out.kind == old out.kind and out.stride == old out.stride
  claim every lane in 0..result {
    index = indexes.word(lane)
    0 <= index < Int.max_value()
      and has_in(out, lane, heap.array_at(array_of(arrays.words[lane])).value_at(index))
  }

  kind = out.kind
  out.map(indexes, count, (lane, index) => {
    if lane + lookahead < count { heap.prefetch(array_of(arrays.words[lane + lookahead])) }
    quick_word(heap.array(array_of(arrays.words[lane])), index, kind)
  })
}

inline fn quick_word(array: Array, index: Int, kind: Type) -> Int? {
  claim if result is some(word) { is_word_at(array, index, kind, word) }

  match array.form {
    :packed(:floats(words)) if kind is :float => try words.get(index)
    :packed(:ints(words)) if kind is :int => try words.get(index)
    :packed(:bytes(items)) if kind is :int => Int(try items.get(index))
    :short(short) if index >= 0 and kind is not :gap => word_if(short.get(index), kind)
    else => any_word(array, index, kind)
  }
}

fn any_word(array: Array, index: Int, kind: Type) -> Int? {
  claim if result is some(word) { is_word_at(array, index, kind, word) }

  word_if(array.get(try Index.of(index)), kind)
}

inline fn word_if(value: Value, kind: Type) -> Int? {
  claim if result is some(word) { identical(value_of(kind, word), value) }

  if type_of(value) == kind { word_of(value) } else { none }
}

inline fn each_word(edit out: Column, count: Lanes, word_at: fn(Int) -> Int?) -> Lanes {
  claim result <= count and out.kind == old out.kind and out.stride == old out.stride
  claim every lane in 0..result { word_at(lane) == out.words[lane] }

  for lane in 0..count { out.words[lane] = word_at(lane) else return lane }
  count
}

spec fn has_in(out: Column, lane: Int, value: Value) -> Bool {
  0 <= lane < lane_count and identical(value_of(out.kind, out.words[lane]), value)
}

spec fn is_word_at(array: Array, index: Int, kind: Type, word: Int) -> Bool {
  0 <= index < Int.max_value() and identical(value_of(kind, word), array.value_at(index))
}
