// Runs loops in batches, as their plans say. sizing.stet decides how many passes each one gets.

import ../arrays/heap { Heap }
import ../value { Value }
import ../word { value_of }
import ./arithmetic { calculate, running_remainder, running_total }
import ./column { Column, Lanes }
import ./conditions { combine, compare, negate }
import ./plan { InnerLoop, Node, Plan, Remainder, Stage, Step, Stepping, Total }
import ./reads { read_elements, read_indexes, read_lengths }
import ./safety { safe_lanes }
import ./sizing { Backoff, Budget, Quota, min_lanes, min_long_loop, passes_left }
import ./tally as tallies
import ./writes

pub type Runner { columns: List<Column> = [], pub backoffs: List<Backoff>, pub budget: Budget }

pub fn Runner.new(plan_count: Size) -> Runner {
  Runner { backoffs: List.filled(plan_count, Backoff {}), budget: Budget.new() }
}

// Runs the loop's next passes, until they run out or one of them needs the interpreter. So
// does a collection, which comes before the loop's next store or batch.
pub fn Runner.run(edit self, plans: [Plan], number: u32, edit registers: [Value], edit heap: Heap) {
  plan = plans[number]
  var done = 0
  loop {
    var quota = Quota.new(plan, passes_left(plan, registers, heap), done, @backoffs[number])
    kept = @run_batch(plan, edit quota, edit registers, edit heap)
    done += kept
    has_next = quota.settle(kept, done, edit @budget, edit @backoffs[number])
    if not has_next or heap.is_collection_due() { return }
  }
}

// Returns how many passes it ran.
fn Runner.run_batch(
  edit self,
  plan: Plan,
  edit quota: Quota,
  edit registers: [Value],
  edit heap: Heap,
) -> Lanes {
  var count = quota.lanes
  if count == 0 { return 0 }
  used = plan.steps.size
  while @columns.size < used + writes.spare_count { @columns.push(Column {}) }
  count = if plan.inner_loops.is_empty() {
    @work_out_steps(plan, 0, used, registers, edit heap, count)
  } else {
    @work_out_in_stages(plan, edit quota, registers, edit heap, count)
  }

  if count == 0 { return 0 }

  count = safe_lanes(plan, @columns, heap, :all_known, count)
  if count > 0 and plan.tally is some(tally) {
    count = tallies.run(tally, edit @columns, edit registers, edit heap, count)
  }

  if count == 0 { return 0 }
  for literal in plan.literals {
    writes.create(literal, @columns[..literal.node], edit @columns[literal.node], edit heap, count)
  }

  for write in plan.writes {
    writes.apply(write, edit @columns[..used], edit @columns[used..], edit heap, count)
  }

  for (variable, last) in plan.results { registers[variable] = @columns[last].at(count - 1) }
  if plan.source is :range(position, _) | :elements(position, _) {
    registers[position] = :int(@columns[0].word(count - 1) + 1)
  }

  count
}

// Works out a plan that has inner loops. Returns how many lanes the batch can still have.
fn Runner.work_out_in_stages(
  edit self,
  plan: Plan,
  edit quota: Quota,
  registers: [Value],
  edit heap: Heap,
  asked: Lanes,
) -> Lanes {
  var count = @work_out_stage(plan, :early, 0, plan.steps.size, registers, edit heap, asked)
  var node = 0
  for number, inner in plan.inner_loops {
    count = @work_out_stage(plan, :late, node, inner.first_step - 1, registers, edit heap, count)
    if count > 0 and inner.known_before == number {
      if not @measure_loops(plan, number, edit quota, count) { return 0 }
      count = quota.stake(@budget, count)
    }

    if count > 0 and number == 0 { count = @look_ahead(plan, edit quota, heap, count) }
    if count > 0 {
      count = @run_inner_loop(plan, inner, registers, edit heap, count)
    }

    if count == 0 { return 0 }
    node = inner.end_step
  }

  @work_out_stage(plan, :late, node, plan.steps.size, registers, edit heap, count)
}

// Tells the quota the length of each inner loop that's known before this one starts. Returns false
// if one of them can't be batched.
inline fn Runner.measure_loops(
  edit self,
  plan: Plan,
  number: Size,
  edit quota: Quota,
  count: Lanes,
) -> Bool {
  for inner in plan.inner_loops {
    if inner.known_before != number { continue }
    for node in inner.bound_steps {
      // The pass may replace that element first, and the loop would then have another length.
      if plan.steps[node] is :element(arrays, _) and @is_written(plan, arrays, count) {
        return false
      }
    }

    (start, end) = @bounds_of(inner) else return false
    quota.add_inner_loop(inner, end.saturating_sub(start))
  }

  true
}

// Returns how many lanes are worth starting the inner loops for, as far as the early columns show.
fn Runner.look_ahead(self, plan: Plan, edit quota: Quota, heap: Heap, count: Lanes) -> Lanes {
  for inner in plan.inner_loops {
    is_long = inner.known_before == 0 and @is_long(inner)
    for arrays in inner.arrays_read {
      if plan.is_late(arrays) { continue }
      if not @may_read(plan, arrays, is_long, count) { return quota.narrow(0, 0) }
    }
  }

  sure = safe_lanes(plan, @columns, heap, :worst, count)
  if sure == count { return count }

  // An inner loop that hasn't been measured may want more lanes, after the earlier ones have run.
  if plan.inner_loops.any(inner => inner.known_before > 0) { return quota.narrow(0, 0) }
  quota.narrow(sure, safe_lanes(plan, @columns, heap, :best, count))
}

inline fn Runner.is_long(self, inner: InnerLoop) -> Bool {
  @bounds_of(inner) is some((start, end)) and end.saturating_sub(start) >= min_long_loop
}

// Whether an inner loop may read the arrays that are in this column.
inline fn Runner.may_read(self, plan: Plan, arrays: Node, is_long: Bool, count: Lanes) -> Bool {
  (not is_long or @columns[arrays].is_constant()) and not @is_written(plan, arrays, count)
}

// Whether the batch may change an array that's in this column.
inline fn Runner.is_written(self, plan: Plan, arrays: Node, count: Lanes) -> Bool {
  plan.writes.any(write => @columns[arrays].has_array(@columns[write.array].words[0], count))
}

// Returns none unless every lane has the same range for an inner loop, and it isn't empty.
inline fn Runner.bounds_of(self, inner: InnerLoop) -> (Int, Int)? {
  (start, end) = (try @columns[inner.start].constant_int(), try @columns[inner.end].constant_int())
  if start < end { (start, end) } else { none }
}

// These four return how many of the lanes the batch can still have.
fn Runner.work_out_steps(
  edit self,
  plan: Plan,
  first: Node,
  end: Node,
  registers: [Value],
  edit heap: Heap,
  asked: Lanes,
) -> Lanes {
  var count = asked
  for node in first..end {
    count =
      work_out(plan.steps[node], registers, edit heap, @columns[..node], edit @columns[node], count)
    if count == 0 { break }
  }

  count
}

fn Runner.work_out_stage(
  edit self,
  plan: Plan,
  stage: Stage,
  first: Node,
  end: Node,
  registers: [Value],
  edit heap: Heap,
  asked: Lanes,
) -> Lanes {
  var count = asked
  for node in first..end {
    if count > 0 and plan.stages[node] == stage {
      count = @work_out_steps(plan, node, node + 1, registers, edit heap, count)
    }
  }

  count
}

fn Runner.run_inner_loop(
  edit self,
  plan: Plan,
  inner: InnerLoop,
  registers: [Value],
  edit heap: Heap,
  asked: Lanes,
) -> Lanes {
  (start, end) = @bounds_of(inner) else panic("its passes were counted")
  is_long = @is_long(inner)
  var count = asked
  for pass in start..end {
    if pass > start {
      for (carried, next) in inner.carries {
        @columns.edit_two(carried, next, (to, from) => to.copy_lanes(from, count))
      }
    }

    @columns[inner.first_step - 1].fill(:int(pass))
    count = @work_out_steps(plan, inner.first_step, inner.end_step, registers, edit heap, count)
    if count < min_lanes { return 0 }
    for arrays in inner.arrays_read {
      if not @may_read(plan, arrays, is_long, count) { return 0 }
    }
  }

  count
}

inline fn work_out(
  step: Step,
  registers: [Value],
  edit heap: Heap,
  columns: [Column],
  edit out: Column,
  count: Lanes,
) -> Lanes {
  match step {
    :constant(kind, word) => out.fill(value_of(kind, word))
    :register(register) => out.fill(registers[register])
    :counter(register) => {
      if not (registers[register] is :int(first) and out.count_from(first, 1, count)) { return 0 }
    }
    :next_indexes(cursor, array) => {
      (:int(from), :array(id)) = (registers[cursor], registers[array]) else return 0
      return read_indexes(edit heap, id, from, edit out, count)
    }
    :stepping(stepping) => if not try_stepping(stepping, registers, columns, edit out, count) {
      return 0
    }
    :arithmetic(operator, a, b) =>
      return calculate(operator, columns[a], columns[b], edit out, count)
    :running_total(Total { variable, is_subtracting, amount, mask }) => {
      bools: read Column? = if mask is some(node) { columns[node] } else { none }
      return running_total(
        registers[variable],
        is_subtracting,
        columns[amount],
        bools,
        edit out,
        count,
      )
    }
    :running_remainder(Remainder { variable, factor, amount, modulus }) => {
      start = registers[variable]
      return running_remainder(
        start,
        columns[factor],
        columns[amount],
        columns[modulus],
        edit out,
        count,
      )
    }
    :compare(comparison, a, b) =>
      return compare(comparison, columns[a], columns[b], edit out, count)
    :type_test(a, kind) => out.fill(:bool(columns[a].kind == kind))
    :negated(a) => negate(columns[a], edit out, count)
    :both(a, b) => combine(columns[a], columns[b], needs_both: true, edit out, count)
    :either(a, b) => combine(columns[a], columns[b], needs_both: false, edit out, count)
    :element(a, b) => return read_elements(heap, columns[a], columns[b], edit out, count)
    :length(a) => return read_lengths(heap, columns[a], edit out, count)
    :inner_loop(_) => panic("run_inner_loop counts the passes")
    :carried(before) => out.copy_lanes(columns[before], count)
    :literal(_) => out.start(:array)
    :need_bools(a) => if columns[a].kind is not :bool { return 0 }
    :stop_at(a, truth) => return columns[a].find(Int(truth), count)
  }

  count
}

fn try_stepping(
  stepping: Stepping,
  registers: [Value],
  columns: [Column],
  edit out: Column,
  count: Lanes,
) -> Bool {
  :int(first) = registers[stepping.variable] else return false
  :int(amount) = columns[stepping.amount].at(0) else return false
  stride = if stepping.is_subtracting { 0.checked_sub(amount) else return false } else { amount }
  out.count_from(first, stride, count)
}
