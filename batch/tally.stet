// Adds to an element for each of a batch's lanes, in order.

import ../arrays/additions { Additions }
import ../arrays/heap { Heap }
import ../arrays/holey { Index }
import ../engine/operators
import ../value { ArrayId, Value }
import ../word { array_of }
import ./column { Column, Lanes }
import ./plan { Tally }

// Returns how many lanes it ran. It's the first part of a batch to take effect, so it can still end
// the batch. It only stops partway for a pass that will fault, after which no variable matters.
pub fn run(
  tally: Tally,
  edit columns: [Column],
  edit registers: [Value],
  edit heap: Heap,
  count: Lanes,
) -> Lanes {
  id = array_of(columns[tally.array].words[0])
  first = if tally.if_gap is :store(item) { item } else { tally.amount }
  for node in [tally.index, tally.amount, first] { columns[node].write_out(count) }

  // The last lane is run by itself, to see what it leaves in the variable.
  quick_count = if columns[tally.amount].kind is :int { count - 1 } else { 0 }
  additions = Additions {
    indexes: columns[tally.index].words[..quick_count],
    amounts: columns[tally.amount].words[..quick_count],
    firsts: columns[first].words[..quick_count],
    fills_gaps: tally.if_gap is not :fault and columns[first].kind is :int,
  }

  var lane = 0
  while lane < count {
    if lane < quick_count { lane += heap.add_words(id, additions.after(lane)) }
    seen = run_lane(tally, columns, edit heap, id, lane) else return lane
    if tally.variable is some(variable) { registers[variable] = seen }
    lane += 1
  }

  count
}

// Returns what the pass leaves in the tally's variable, or none if it would fault.
fn run_lane(tally: Tally, columns: [Column], edit heap: Heap, id: ArrayId, lane: Int) -> Value? {
  index = try Index.of(columns[tally.index].word(lane))
  amount = columns[tally.amount].at(lane)
  seen = heap.array(id).get(index)
  if seen is not :gap {
    heap.set(id, index, try sum_of(seen, amount))
    return seen
  }

  match tally.if_gap {
    :fault => return none
    :store(item) => heap.set(id, index, columns[item].at(lane))
    :store_zero | :assign_zero => {
      if tally.if_gap is :store_zero { heap.set(id, index, :int(0)) }
      heap.set(id, index, sum_of(:int(0), amount) else panic("the amount is a number"))
    }
  }

  if tally.if_gap is :assign_zero { :int(0) } else { :gap }
}

inline fn sum_of(a: Value, b: Value) -> Value? {
  operators.add(a, b) catch _ { none }
}
