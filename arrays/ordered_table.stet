// A hash table of elements, whose order is only worked out when something needs it.
// outliers.stet shows where this fits in.

import ../value { Value }
import ./additions { Additions }
import ./counting { index_limit }
import ./index_order { IndexOrder }
import ./next { are_next, is_next, is_previous }
import ./scattered { Scattered }

// How many elements ahead of a loop to start loading.
const lookahead = 8

pub type OrderedTable {
  pub readonly elements: Scattered,
  order: IndexOrder?,
  // How many indexes have been added to the order or removed from it since it was last searched.
  unseen_changes: Int,
}
  claim if @order is some(order) {
    every at: Int { order.has(at) == @elements.has(at) }
  }

pub fn OrderedTable.new() -> OrderedTable {
  claim every at: Int { not result.has(at) }

  OrderedTable { elements: Scattered.new(), order: none, unseen_changes: 0 }
}

pub spec fn OrderedTable.value_at(self, index: Int) -> Value { @elements.value_at(index) }
pub spec fn OrderedTable.has(self, index: Int) -> Bool { @elements.has(index) }

pub inline fn OrderedTable.try_replace(edit self, index: Int, value: Value) -> Bool {
  claim @elements.count == old @elements.count
  claim if result { (old self).has(index) and value is not :gap }
  claim every at: Int {
    identical(@value_at(at), if result and at == index { value } else { (old self).value_at(at) })
  }

  @elements.try_replace(index, value)
}

// It stops at an index that isn't from `lowest` to `highest`.
pub fn OrderedTable.add_words(edit self, additions: Additions, lowest: Int, highest: Int) -> Size {
  proved require lowest >= 0, highest < index_limit
  claim result <= additions.indexes.size
  claim every k in 0..result { lowest <= additions.indexes[k] <= highest }
  claim every at: Int {
    if (old self).has(at) { @has(at) } else { not @has(at) or lowest <= at <= highest }
  }

  claim every at: Int {
    additions.turn(result, at, (old self).value_at(at), @value_at(at))
  }

  // A new index would have to be added to the order too.
  allowed = Additions { ..additions, fills_gaps: additions.fills_gaps and @order is none }
  @elements.add_words(allowed, lowest, highest)
}

pub fn OrderedTable.put(edit self, index: Int, value: Value) {
  proved require 0 <= index < index_limit, value is not :gap
  claim every at: Int {
    identical(@value_at(at), if at == index { value } else { (old self).value_at(at) })
  }

  @drop_unused_order()
  if @elements.put(index, value) and edit @order is some(order) {
    order.add(index)
    @unseen_changes += 1
  }
}

pub fn OrderedTable.remove(edit self, index: Int) {
  claim every at: Int {
    identical(@value_at(at), if at == index { :gap } else { (old self).value_at(at) })
  }

  @drop_unused_order()
  if @elements.remove(index) and edit @order is some(order) {
    order.remove(index)
    @unseen_changes += 1
  }
}

// These four edit only the bookkeeping that makes the next search quick.
pub inline fn OrderedTable.first_from(edit self, from: Int) -> Int? {
  claim identical(@elements, old @elements) and is_next(at => @has(at), from, result)

  proof @elements.counts_elements()
  if @elements.count == 0 { return none }
  @prepare_search()
  edit order = @order else panic("it was just sorted")
  found = order.first_from(from)
  if order.upcoming(lookahead) is some(later) { @elements.prefetch(later) }
  found
}

pub inline fn OrderedTable.last_before(edit self, end: Int) -> Int? {
  claim identical(@elements, old @elements) and is_previous(at => @has(at), end, result)

  proof @elements.counts_elements()
  if @elements.count == 0 { return none }
  @prepare_search()
  edit order = @order else panic("it was just sorted")
  found = order.last_before(end)
  if order.upcoming(-lookahead) is some(later) { @elements.prefetch(later) }
  found
}

pub fn OrderedTable.last(edit self) -> Int? {
  claim identical(@elements, old @elements)
  claim if result is some(last) { @has(last) }
  claim every at: Int {
    if @has(at) { result is some(last) and at <= last }
  }

  @prepare_search()
  (@order else panic("it was just sorted")).last()
}

// Lists the indexes from `lowest` to `highest`, as far as there's room, and returns how many.
pub fn OrderedTable.list(edit self, lowest: Int, highest: Int, edit out: [Int]) -> Size {
  claim identical(@elements, old @elements) and are_next(at => @has(at), lowest, out, result)
  claim every k in 0..result { out[k] <= highest }

  @prepare_search()
  (@order else panic("it was just sorted")).list(lowest, highest, edit out)
}

inline fn OrderedTable.prepare_search(edit self) {
  claim identical(@elements, old @elements) and @order is not none

  @unseen_changes = 0
  if @order is none { @order = IndexOrder.of(@elements.indexes()) }
}

// The order is dropped once keeping it up to date has cost about as much as sorting again would.
inline fn OrderedTable.drop_unused_order(edit self) {
  if @unseen_changes >= 64 + @elements.count / 8 {
    @order = none
    @unseen_changes = 0
  }
}
