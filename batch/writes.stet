// A batch's changes to arrays, which are made one statement at a time. safety.stet says when they
// may be.

import ../arrays/bulk { Steps }
import ../arrays/heap { Heap }
import ../value { ArrayId }
import ../word { array_of, word_of }
import ./column { Column, Lanes }
import ./plan { Literal, Node, Write }

// Creates an array for each lane, one after another, since its site may learn from each.
pub fn create(
  literal: Literal,
  columns: [Column],
  edit out: Column,
  edit heap: Heap,
  count: Lanes,
) {
  for lane in 0..count {
    id = heap.create_from(literal.site, literal.items.size, n => columns[literal.items[n]].at(lane))
    out.words[lane] = word_of(:array(id))
  }
}

// The lanes that a mask picks are gathered in spare columns.
pub const spare_count = 2

pub fn apply(
  write: Write,
  edit columns: [Column],
  edit spares: [Column],
  edit heap: Heap,
  count: Lanes,
) {
  require write.array < columns.size, write.item < columns.size
  require (write.index else 0) < columns.size, (write.mask else 0) < columns.size
  spec target = array_of((old columns)[write.array].words[0])
  spec before = (old heap).array_at(target)
  spec item_type = (old columns)[write.item].kind
  spec items = chosen_words(write, old columns, write.item, count)

  // It does what each lane's store would do in turn, if the mask picks that lane.
  claim heap.has_changed_only(old heap, target)
  claim if write.mask is some(mask) and not (old columns)[mask].are_bools(count) {
    true
  } else if write.index is some(index) {
    indexes = chosen_words(write, old columns, index, count)
    heap.array_at(target).has_stored_each(before, indexes, item_type, items, items.size)
  } else {
    heap.array_at(target).has_stored_run(before, before.length(), item_type, items)
  }

  proof if write.mask is some(mask) {
    columns[write.item].picks_all_or_none(columns[mask], count)
    columns[write.index else 0].picks_all_or_none(columns[mask], count)
  }

  if first_lane(write, columns, count) == count { return }
  id = array_of(columns[write.array].words[0])
  kind = columns[write.item].kind
  if write.mask is some(mask) and not columns[mask].is_constant() {
    selected = spares[0].select(columns[write.item], columns[mask], count)
    index = write.index else return heap.push_all(id, kind, spares[0].words[..selected])
    indexed = spares[1].select(columns[index], columns[mask], count)
    return heap.set_all(id, spares[1].words[..indexed], kind, spares[0].words[..selected])
  }

  if write.index is some(index) {
    return set_each(edit columns, index, write.item, edit heap, id, count)
  }

  columns[write.item].write_out(count)
  heap.push_all(id, kind, columns[write.item].words[..count])
}

inline fn set_each(
  edit columns: [Column],
  index: Node,
  item: Node,
  edit heap: Heap,
  id: ArrayId,
  count: Lanes,
) {
  require index < columns.size, item < columns.size, count > 0
  spec before = (old heap).array_at(id)
  spec indexes = (old columns)[index].first_words(count)
  spec items = (old columns)[item].first_words(count)

  claim heap.has_changed_only(old heap, id)
  claim heap.array_at(id).has_stored_each(before, indexes, (old columns)[item].kind, items, count)

  kind = columns[item].kind
  from = columns[index].words[0]
  if columns[index].stride is some(stride) and columns[item].is_constant() {
    steps = Steps { from, stride, count }
    if heap.try_replace_steps(id, steps, columns[item].at(0)) {
      prove every lane in 0..count { indexes[lane] == steps.at(lane) }

      proof bulk.finds_stores(indexes, count)
      return
    }
  }

  columns[item].write_out(count)
  prove columns[item].words[..count] == items
  if columns[index].stride == 1 and from >= heap.array(id).cell_count() {
    heap.set_run(id, from, kind, columns[item].words[..count])
    prove every lane in 0..count { indexes[lane] == from + lane }
    proof bulk.finds_stores(indexes, count)
    return
  }

  columns[index].write_out(count)
  prove columns[index].words[..count] == indexes and columns[item].words[..count] == items
  heap.set_all(id, columns[index].words[..count], kind, columns[item].words[..count])
}

// A column's words in the lanes that make a write.
spec fn chosen_words(write: Write, columns: [Column], node: Node, count: Lanes) -> [Int] {
  require node < columns.size, (write.mask else 0) < columns.size

  if write.mask is some(mask) {
    columns[node].words_where(columns[mask], count)
  } else {
    columns[node].first_words(count)
  }
}

// Returns the first lane that makes the write, or `count` if none does.
pub fn first_lane(write: Write, columns: [Column], count: Lanes) -> Lanes {
  if write.mask is some(mask) { columns[mask].find(1, count) } else { 0 }
}
