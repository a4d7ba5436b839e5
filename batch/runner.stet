// Runs loops in batches, as their plans say.

import ../arrays/heap { Heap }
import ../value { Value }
import ../word { value_of }
import ./arithmetic { calculate, running_remainder, running_total }
import ./budget { Budget }
import ./column { Column, Lanes, lane_count }
import ./conditions { combine, compare, negate }
import ./plan { InnerLoop, Node, Plan, Remainder, Step, Stepping, Total }
import ./reads { read_elements, read_indexes, read_lengths }
import ./tally as tallies
import ./writes

// For fewer passes than this, the interpreter is quicker.
const min_lanes = 12

// An inner loop that's this long is better left to run batches of its own if they'd have many more
// lanes, or if it reads from another array in each lane, since they could read along each array.
const min_long_loop = 32

// After an attempt that wasn't worth it, a loop waits for some passes before the next, and twice as
// many each time up to this.
const max_wait: u16 = 1023

// Nothing is freed during a batch, so its literals may only take about this many words of memory.
// Each has one for each item, and up to `literal_weight` more if its gaps make it sparse.
const max_batch_weight = 1 << 17
const literal_weight = 80

pub data Backoff { wait: u16 = 0, last_wait: u16 = 0 }

pub type Runner { columns: List<Column> = [], pub backoffs: List<Backoff>, pub budget: Budget }

pub fn Runner.new(plan_count: Size) -> Runner {
  Runner { backoffs: List.filled(plan_count, Backoff {}), budget: Budget.new() }
}

// Runs the loop's next passes, until they run out or one of them needs the interpreter. So
// does a collection, which comes before the loop's next store or batch.
pub fn Runner.run(edit self, plans: [Plan], number: u32, edit registers: [Value], edit heap: Heap) {
  plan = plans[number]
  most = max_lanes(plan)
  var done = 0
  loop {
    asked = min(passes_left(plan, registers, heap), most)
    if asked < min_lanes and done == 0 { return @backoffs[number].lengthen() }
    if asked == 0 { break }
    @budget.start_batch(plan.inner_loops.size)
    count = @run_batch(plan, edit registers, edit heap, asked)
    @budget.end_batch(count)
    if @budget.is_saving_up() { return }
    allowed = min(asked, @budget.allowed)
    done += count
    if done < max(min_lanes, allowed / 4) { return @backoffs[number].lengthen() }
    if count < allowed or asked < most or heap.is_collection_due() { break }
  }

  @backoffs[number] = Backoff {}
}

fn Backoff.lengthen(edit self) {
  @last_wait = min(2 * @last_wait + 1, max_wait)
  @wait = @last_wait
}

fn max_lanes(plan: Plan) -> Lanes {
  if plan.literals.is_empty() { return lane_count }
  weight = plan.literals.sum(literal => literal_weight + literal.items.size)
  min(max_batch_weight / weight, lane_count)
}

// Counts no more than a batch can hold.
fn passes_left(plan: Plan, registers: [Value], heap: Heap) -> Lanes {
  match plan.source {
    :range(counter, end) => {
      :int(next) = registers[counter] else return 0
      :int(limit) = registers[end] else return 0
      limit.saturating_sub(next).clamp(0, lane_count)
    }
    :elements(cursor, array) => {
      :int(next) = registers[cursor] else return 0
      :array(id) = registers[array] else return 0
      source = heap.array(id)
      element_limit = max(source.cell_count() - next, 0) + source.outlier_count()
      min(source.length() - next, element_limit).clamp(0, lane_count)
    }
    :endless => lane_count
  }
}

// Returns how many passes it ran.
fn Runner.run_batch(
  edit self,
  plan: Plan,
  edit registers: [Value],
  edit heap: Heap,
  asked: Lanes,
) -> Lanes {
  used = plan.steps.size
  while @columns.size < used + writes.spare_count { @columns.push(Column {}) }
  var count = asked, node = 0
  for inner in plan.inner_loops {
    count = @work_out_steps(plan, node, inner.first_step - 1, registers, edit heap, count)
    if count > 0 {
      count = @run_inner_loop(plan, inner, registers, edit heap, count)
    }

    if count == 0 { return 0 }
    node = inner.end_step
  }

  count = @work_out_steps(plan, node, used, registers, edit heap, count)
  if count == 0 { return 0 }

  count = writes.safe_lanes(plan, @columns, heap, count)
  if count > 0 and plan.tally is some(tally) {
    count = tallies.run(plan, tally, edit @columns, edit registers, edit heap, count)
  }

  if count == 0 { return 0 }
  for literal in plan.literals {
    writes.create(literal, @columns[..literal.node], edit @columns[literal.node], edit heap, count)
  }

  for write in plan.writes {
    writes.apply(write, edit @columns[..used], edit @columns[used..], edit heap, count)
  }

  for (variable, last) in plan.results { registers[variable] = @columns[last].at(count - 1) }
  if plan.source is :range(position, _) | :elements(position, _) {
    registers[position] = :int(@columns[0].word(count - 1) + 1)
  }

  count
}

// These three return how many of the lanes the batch can still have.
fn Runner.work_out_steps(
  edit self,
  plan: Plan,
  first: Node,
  end: Node,
  registers: [Value],
  edit heap: Heap,
  asked: Lanes,
) -> Lanes {
  var count = asked
  for node in first..end {
    count =
      work_out(plan.steps[node], registers, edit heap, @columns[..node], edit @columns[node], count)
    if count == 0 { break }
  }

  count
}

fn Runner.run_inner_loop(
  edit self,
  plan: Plan,
  inner: InnerLoop,
  registers: [Value],
  edit heap: Heap,
  asked: Lanes,
) -> Lanes {
  start = @columns[inner.start].constant_int() else return 0
  end = @columns[inner.end].constant_int() else return 0
  if start >= end { return 0 }
  passes = end.saturating_sub(start)
  is_long = passes >= min_long_loop
  fewest = if is_long and inner.has_own_batches { min(passes, lane_count / 4) } else { min_lanes }
  if asked < fewest { return 0 }
  var count = @budget.start_loop(passes, inner.end_step - inner.first_step + 1, fewest, asked)
  if count == 0 { return 0 }
  for pass in start..end {
    if pass > start {
      for (carried, next) in inner.carries {
        @columns.edit_two(carried, next, (to, from) => to.copy_lanes(from, count))
      }
    }

    @columns[inner.first_step - 1].fill(:int(pass))
    count = @work_out_steps(plan, inner.first_step, inner.end_step, registers, edit heap, count)
    if count < min_lanes { return 0 }
    for step in plan.steps[inner.first_step..inner.end_step] {
      (:element(node, _) | :length(node)) = step else continue
      arrays = @columns[node]
      if is_long and not arrays.is_constant() { return 0 }
      if plan.writes.any(write => arrays.has_array(@columns[write.array].words[0], count)) {
        return 0
      }
    }
  }

  count
}

inline fn work_out(
  step: Step,
  registers: [Value],
  edit heap: Heap,
  columns: [Column],
  edit out: Column,
  count: Lanes,
) -> Lanes {
  match step {
    :constant(kind, word) => out.fill(value_of(kind, word))
    :register(register) => out.fill(registers[register])
    :counter(register) => {
      if not (registers[register] is :int(first) and out.count_from(first, 1, count)) { return 0 }
    }
    :next_indexes(cursor, array) => {
      (:int(from), :array(id)) = (registers[cursor], registers[array]) else return 0
      return read_indexes(edit heap, id, from, edit out, count)
    }
    :stepping(stepping) => if not try_stepping(stepping, registers, columns, edit out, count) {
      return 0
    }
    :arithmetic(operator, a, b) =>
      return calculate(operator, columns[a], columns[b], edit out, count)
    :running_total(Total { variable, is_subtracting, amount, mask }) => {
      bools: read Column? = if mask is some(node) { columns[node] } else { none }
      return running_total(
        registers[variable],
        is_subtracting,
        columns[amount],
        bools,
        edit out,
        count,
      )
    }
    :running_remainder(Remainder { variable, factor, amount, modulus }) => {
      start = registers[variable]
      return running_remainder(
        start,
        columns[factor],
        columns[amount],
        columns[modulus],
        edit out,
        count,
      )
    }
    :compare(comparison, a, b) =>
      return compare(comparison, columns[a], columns[b], edit out, count)
    :type_test(a, kind) => out.fill(:bool(columns[a].kind == kind))
    :negated(a) => negate(columns[a], edit out, count)
    :both(a, b) => combine(columns[a], columns[b], needs_both: true, edit out, count)
    :either(a, b) => combine(columns[a], columns[b], needs_both: false, edit out, count)
    :element(a, b) => return read_elements(heap, columns[a], columns[b], edit out, count)
    :length(a) => return read_lengths(heap, columns[a], edit out, count)
    :inner_loop(_) => panic("run_inner_loop counts the passes")
    :carried(before) => out.copy_lanes(columns[before], count)
    :literal(_) => out.start(:array)
    :need_bools(a) => if columns[a].kind is not :bool { return 0 }
    :stop_at(a, truth) => return columns[a].find(Int(truth), count)
  }

  count
}

fn try_stepping(
  stepping: Stepping,
  registers: [Value],
  columns: [Column],
  edit out: Column,
  count: Lanes,
) -> Bool {
  :int(first) = registers[stepping.variable] else return false
  :int(amount) = columns[stepping.amount].at(0) else return false
  stride = if stepping.is_subtracting { 0.checked_sub(amount) else return false } else { amount }
  out.count_from(first, stride, count)
}
