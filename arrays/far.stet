// One or more outliers, in a hash table. Their order is only worked out when something needs it.

import ../value { Value }
import ./index_order { IndexOrder }
import ./scattered { Scattered }

// How many elements ahead of a loop to start loading.
const lookahead = 8

pub type Far {
  scattered: Scattered,
  order: IndexOrder?,
  // How many indexes have been added to the order or removed from it since it was last searched.
  unseen_changes: Int,
  pub readonly first: Int,
  pub readonly last: Int,
}

pub fn Far.of(index: Int, value: Value) -> Far {
  var scattered = Scattered.new()
  _ = scattered.put(index, value)
  Far { scattered, order: none, unseen_changes: 0, first: index, last: index }
}

pub fn Far.count(self) -> Int { @scattered.count }
pub inline fn Far.get(self, index: Int) -> Value { @scattered.get(index) }

pub inline fn Far.try_replace(edit self, index: Int, value: Value) -> Bool {
  @scattered.try_replace(index, value)
}

pub fn Far.each(self, visit: fn(Int, Value)) { @scattered.each(visit) }

// Returns the first index, at or after this one, that has an element.
pub inline fn Far.first_from(edit self, from: Int) -> Int? {
  if from <= @first { return @first }
  if from > @last { return none }
  @search(from)
}

pub fn Far.put(edit self, index: Int, value: Value) {
  @first = min(@first, index)
  @last = max(@last, index)
  if @scattered.put(index, value) and edit @order_to_update() is some(order) { order.add(index) }
}

// Removes an element, which mustn't be the only one.
pub fn Far.remove(edit self, index: Int) {
  if not @scattered.remove(index) { return }
  if edit @order_to_update() is some(order) { order.remove(index) }
  if index == @first { @first = @search(index) else panic("it wasn't the only one") }
  if index == @last {
    @last = @order_to_search().last() else panic("it wasn't the only one")
  }
}

fn Far.search(edit self, from: Int) -> Int? {
  found = @order_to_search().first_from(from)
  if @order?.upcoming(lookahead) is some(later) { @scattered.prefetch(later) }
  found
}

inline fn Far.order_to_search(edit self) -> edit IndexOrder {
  @unseen_changes = 0
  if @order is none { @sort() }
  @order else panic("it was just sorted")
}

fn Far.sort(edit self) {
  var indexes = List<Int>()
  indexes.reserve_exact(@scattered.count)
  @scattered.each((index, _) => indexes.push(index))
  @order = IndexOrder.of(indexes)
}

// The order is dropped once keeping it up to date has cost about as much as sorting again would.
inline fn Far.order_to_update(edit self) -> edit IndexOrder? {
  if @order is none { return none }
  @unseen_changes += 1
  if @unseen_changes > 64 + @scattered.count / 8 { @order = none }
  @order
}
