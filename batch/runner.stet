// Runs loops in batches, as their plans say.

import ../value { Value }
import ./arithmetic { calculate, running_total }
import ./column { Column, Lanes, lane_count }
import ./plan { Plan, Step }

// For fewer passes than this, the interpreter is quicker.
const min_lanes = 12

// After an attempt that wasn't worth it, a loop waits for some passes before the next, and twice as
// many each time up to this.
const max_wait: u16 = 1023

pub data Backoff { wait: u16 = 0, last_wait: u16 = 0 }

pub type Runner { columns: List<Column> = [], pub backoffs: List<Backoff> }

pub fn Runner.new(plan_count: Size) -> Runner {
  Runner { backoffs: List.filled(plan_count, Backoff {}) }
}

// Runs the loop's next passes, until they run out or one of them needs the interpreter.
pub fn Runner.run(edit self, plans: [Plan], number: u32, edit registers: [Value]) {
  plan = plans[number]
  var done = 0
  loop {
    asked = passes_left(plan, registers)
    if asked < min_lanes and done == 0 { return @backoffs[number].lengthen() }
    if asked == 0 { break }
    count = @run_batch(plan, edit registers, asked)
    done += count
    if done < max(min_lanes, asked / 4) { return @backoffs[number].lengthen() }
    if count < lane_count { break }
  }

  @backoffs[number] = Backoff {}
}

fn Backoff.lengthen(edit self) {
  @last_wait = min(2 * @last_wait + 1, max_wait)
  @wait = @last_wait
}

// Counts no more than a batch can hold.
fn passes_left(plan: Plan, registers: [Value]) -> Lanes {
  match plan.source {
    :range(counter, end) => {
      :int(next) = registers[counter] else return 0
      :int(limit) = registers[end] else return 0
      limit.saturating_sub(next).clamp(0, lane_count)
    }
  }
}

// Returns how many passes it ran.
fn Runner.run_batch(edit self, plan: Plan, edit registers: [Value], asked: Lanes) -> Lanes {
  while @columns.size < plan.steps.size { @columns.push(Column {}) }
  var count = asked
  for node, step in plan.steps {
    count = work_out(step, registers, @columns[..node], edit @columns[node], count)
    if count == 0 { return 0 }
  }

  for (variable, node) in plan.results { registers[variable] = @columns[node].at(count - 1) }
  :range(position, _) = plan.source
  if edit registers[position] is :int(next) { next += count }
  count
}

// Returns how many of the lanes the batch can still have.
inline fn work_out(
  step: Step,
  registers: [Value],
  columns: [Column],
  edit out: Column,
  count: Lanes,
) -> Lanes {
  match step {
    :register(register) => {
      out.fill(registers[register], count)
      count
    }
    :counter(register) => {
      if registers[register] is :int(first) and out.count_from(first, 1, count) { count } else { 0 }
    }
    :arithmetic(operator, a, b) => calculate(operator, columns[a], columns[b], edit out, count)
    :running_total(total) => {
      start = registers[total.variable]
      running_total(start, total.is_subtracting, columns[total.amount], none, edit out, count)
    }
  }
}
