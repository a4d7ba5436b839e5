// One or more outliers.
//
// If they lie close together they get cells of their own, in a window that starts at the first of
// them. Any that are outside the window go in a hash table, whose order is only worked out when
// something needs it.

import ../value { Value }
import ./additions { Additions }
import ./dense { Dense }
import ./index_order { IndexOrder }
import ./scattered { Scattered }

// A window is made when it would have an element in one cell of 8, and given up at one in 16.
const cells_per_joining_element = 8
const max_cells_per_element = 16

// How many elements ahead of a loop to start loading.
const lookahead = 8

pub type Far {
  window_start: Int,
  // The index of the window's first element. The cells before it aren't used again, so that the
  // search for the next one passes each gap only once.
  window_first: Int,
  window: Dense,
  scattered: Scattered,
  order: IndexOrder?,
  // How many indexes have been added to the order or removed from it since it was last searched.
  unseen_changes: Int,
  pub readonly first: Int,
  pub readonly last: Int,
}

pub fn Far.of(index: Int, value: Value) -> Far {
  var scattered = Scattered.new()
  _ = scattered.put(index, value)
  Far {
    window_start: 0,
    window_first: 0,
    window: Dense.new(:bytes),
    scattered,
    order: none,
    unseen_changes: 0,
    first: index,
    last: index,
  }
}

pub fn Far.count(self) -> Int { @window.element_count() + @scattered.count }

pub inline fn Far.get(self, index: Int) -> Value {
  if @is_in_window(index) { @window.at(index - @window_start) } else { @scattered.get(index) }
}

pub fn Far.read_ints(self, indexes: [Int], edit out: [Int]) -> Size {
  if @is_in_window(indexes[0]) { return @window.read_ints(indexes, @window_start, edit out) }
  @scattered.read_ints(indexes, edit out)
}

pub inline fn Far.try_replace(edit self, index: Int, value: Value) -> Bool {
  if @is_in_window(index) { return @window.try_replace(index - @window_start, value) }
  @scattered.try_replace(index, value)
}

// It only adds elements between the first and the last.
pub fn Far.add_words(edit self, additions: Additions) -> Size {
  next = additions.indexes[0]
  if @is_in_window(next) {
    return @window.add_words(additions, @window_start, @window_first)
  }

  allowed = Additions { ..additions, fills_gaps: additions.fills_gaps and @order is none }
  if @window.cell_count() == 0 { return @scattered.add_words(allowed, @first, @last) }
  if next < @window_first {
    return @scattered.add_words(allowed, @first, @window_first - 1)
  }

  @scattered.add_words(allowed, @window_start + @window.cell_count(), @last)
}

pub fn Far.each(self, visit: fn(Int, Value)) {
  @window.each((offset, value) => visit(@window_start + offset, value))
  for index in @scattered.indexes() { visit(index, @scattered.get(index)) }
}

// Returns the first index, at or after this one, that has an element.
pub inline fn Far.first_from(edit self, from: Int) -> Int? {
  if from <= @first { return @first }
  if from > @last { return none }
  @search(from)
}

// Lists the indexes of the next few elements, and returns how many. It stops at the window's edges.
pub fn Far.list_indexes(edit self, from: Int, edit out: [Int]) -> Size {
  next = @first_from(from) else return 0
  if @is_in_window(next) {
    return @window.list_indexes(next - @window_start, @window_start, edit out)
  }

  is_before_window = next < @window_first and @window.cell_count() > 0
  highest = if is_before_window { @window_first - 1 } else { @last }
  @order_to_search().list(next, highest, edit out)
}

pub inline fn Far.prefetch(self, index: Int) {
  if not @is_in_window(index) { @scattered.prefetch(index) }
}

pub fn Far.put(edit self, index: Int, value: Value) {
  // This comes first, so that a distant write can't add to the window.
  if @scattered.is_full() and @is_worth_a_window() { @make_window() }

  @first = min(@first, index)
  @last = max(@last, index)
  offset = index - @window_start
  if @is_in_window(index) or (offset == @window.cell_count() and @scattered.count == 0) {
    @window.put(offset, value)
  } else if @scattered.put(index, value) and edit @order_to_update() is some(order) {
    order.add(index)
  }
}

// Removes an element, which mustn't be the only one.
pub fn Far.remove(edit self, index: Int) {
  if @is_in_window(index) {
    @window.remove(index - @window_start)
    @window_first = @window_start + (@window.first_from(@window_first - @window_start) else 0)
  } else if @scattered.remove(index) and edit @order_to_update() is some(order) {
    order.remove(index)
  }

  if index == @first { @first = @search(index) else panic("it wasn't the only one") }
  if index == @last { @last = @search_for_last() }
  if @window.cell_count() > @window.element_count() * max_cells_per_element { @replace_window() }
}

inline fn Far.is_in_window(self, index: Int) -> Bool {
  index >= @window_first and index - @window_start < @window.cell_count()
}

// It copies the old window too, so it waits until the table has a fair share of the elements.
fn Far.is_worth_a_window(self) -> Bool { @is_close_together() and @scattered.count >= @count() / 2 }

fn Far.is_close_together(self) -> Bool { @last - @first < @count() * cells_per_joining_element }

fn Far.make_window(edit self) {
  var window = Dense.new(:bytes)
  window.put(@last - @first, @get(@last))
  @each((index, value) => window.put(index - @first, value))
  @window_start = @first
  @window_first = @first
  @window = window
  @scattered = Scattered.new()
  @order = none
}

// A queue's elements move along, and leave gaps behind them. Its window follows.
fn Far.replace_window(edit self) {
  if @is_close_together() { return @make_window() }
  window = replace(edit @window, Dense.new(:bytes))
  window.each((offset, value) => _ = @scattered.put(@window_start + offset, value))
  @order = none
}

fn Far.search(edit self, from: Int) -> Int? {
  if @is_in_window(from) {
    return @window_start + try @window.first_from(from - @window_start)
  }

  found = @order_to_search().first_from(from)
  if @order?.upcoming(lookahead) is some(later) { @scattered.prefetch(later) }
  if from >= @window_first or @window.cell_count() == 0 { return found }
  min(found else @window_first, @window_first)
}

fn Far.search_for_last(edit self) -> Int {
  in_table = @order_to_search().last() else -1
  if @window.cell_count() == 0 { return in_table }
  max(in_table, @window_start + @window.cell_count() - 1)
}

inline fn Far.order_to_search(edit self) -> edit IndexOrder {
  @unseen_changes = 0
  if @order is none { @sort() }
  @order else panic("it was just sorted")
}

fn Far.sort(edit self) { @order = IndexOrder.of(@scattered.indexes()) }

// The order is dropped once keeping it up to date has cost about as much as sorting again would.
inline fn Far.order_to_update(edit self) -> edit IndexOrder? {
  if @order is none { return none }
  @unseen_changes += 1
  if @unseen_changes > 64 + @scattered.count / 8 { @order = none }
  @order
}
