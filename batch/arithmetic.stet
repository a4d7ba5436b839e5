// Arithmetic on columns. Each function returns how many lanes it worked out, which is fewer than
// `count` if the next might fault.

import ../engine/operators
import ../script { Arithmetic }
import ../value { Value }
import ../word { float_of, word_of_float }
import ./column { Column, Lanes }
import ./divisor { Divisor }
import ./small

pub fn calculate(
  operator: Arithmetic,
  a: Column,
  b: Column,
  edit out: Column,
  count: Lanes,
) -> Lanes {
  if a.is_constant() and b.is_constant() {
    out.fill(calculate_one(operator, a.at(0), b.at(0)) else return 0)
    return count
  }

  if a.kind is :int and b.kind is :int { return on_ints(operator, a, b, edit out, count) }
  if operator is :remainder { return 0 }
  match (a.kind, b.kind) {
    (:float, :float) => on_floats(operator, a, b, edit out, count)
    (:float, :int) => on_floats(operator, a, to_floats(b, count), edit out, count)
    (:int, :float) => on_floats(operator, to_floats(a, count), b, edit out, count)
    else => return 0
  }

  count
}

// Gives each lane the total so far. Where the mask is false, the lane's amount is left out.
pub fn running_total(
  start: Value,
  is_subtracting: Bool,
  amounts: Column,
  mask: read Column?,
  edit out: Column,
  count: Lanes,
) -> Lanes {
  is_uniform = mask?.is_constant() else true
  if is_uniform and mask?.words[0] == 0 {
    out.fill(start)
    return count
  }

  bools: read Column? = if is_uniform { none } else { mask }
  match (start, amounts.kind) {
    (:int(n), :int) => int_totals(n, is_subtracting, amounts, bools, edit out, count)
    (:float(x), :float) => float_totals(x, is_subtracting, amounts, bools, edit out, count)
    (:float(x), :int) =>
      float_totals(x, is_subtracting, to_floats(amounts, count), bools, edit out, count)
    else => 0
  }
}

// Gives each lane `(previous * factor + amount) % modulus`, as a hash or a random generator does.
pub fn running_remainder(
  start: Value,
  factors: Column,
  amounts: Column,
  moduli: Column,
  edit out: Column,
  count: Lanes,
) -> Lanes {
  :int(first) = start else return 0
  modulus = as_divisor(moduli) else return 0
  if factors.kind is not :int or amounts.kind is not :int { return 0 }
  out.start(:int)
  if small.try_scramble(first, factors, amounts, modulus, edit out, count) { return count }
  var previous = first
  out.zip(factors, amounts, count, (factor, amount) => {
    previous = modulus.remainder(try (try previous.checked_mul(factor)).checked_add(amount))
    previous
  })
}

fn calculate_one(operator: Arithmetic, a: Value, b: Value) -> Value? {
  match operator {
    :add => operators.add(a, b)
    :subtract => operators.subtract(a, b)
    :multiply => operators.multiply(a, b)
    :divide => operators.divide(a, b)
    :remainder => operators.remainder(a, b)
  } catch _ {
    none
  }
}

fn on_ints(operator: Arithmetic, a: Column, b: Column, edit out: Column, count: Lanes) -> Lanes {
  if stride_of(operator, a, b) is some(stride)
      and calculate_one(operator, a.at(0), b.at(0)) is some(:int(first))
      and out.count_from(first, stride, count) {
    return count
  }

  out.start(:int)
  if small.try_calculate(operator, a, b, edit out, count) { return count }
  match operator {
    :add => out.zip(a, b, count, (m, n) => m.checked_add(n))
    :subtract => out.zip(a, b, count, (m, n) => m.checked_sub(n))
    :multiply => out.zip(a, b, count, (m, n) => m.checked_mul(n))
    :divide if as_divisor(b) is some(by) => out.map(a, count, (_, m) => by.quotient(m))
    :divide => out.zip(a, b, count, (m, n) => m.checked_div(n))
    :remainder if as_divisor(b) is some(by) => out.map(a, count, (_, m) => by.remainder(m))
    :remainder => out.zip(a, b, count, (m, n) => m - n * try m.checked_div(n))
  }
}

fn as_divisor(column: Column) -> Divisor? { Divisor.of(try column.constant_int()) }

// Keeping track of strides lets an index such as `row * width + i` be read as one run.
fn stride_of(operator: Arithmetic, a: Column, b: Column) -> Int? {
  match operator {
    :add => (try a.stride).checked_add(try b.stride)
    :subtract => (try a.stride).checked_sub(try b.stride)
    :multiply if a.is_constant() => a.words[0].checked_mul(try b.stride)
    :multiply if b.is_constant() => b.words[0].checked_mul(try a.stride)
    else => none
  }
}

simd fn on_floats(operator: Arithmetic, a: Column, b: Column, edit out: Column, count: Lanes) {
  out.start(:float)
  match operator {
    :add => each_float(a, b, edit out, count, (x, y) => x + y)
    :subtract => each_float(a, b, edit out, count, (x, y) => x - y)
    :multiply => each_float(a, b, edit out, count, (x, y) => x * y)
    :divide => each_float(a, b, edit out, count, (x, y) => x / y)
    :remainder => panic("only integers have remainders")
  }
}

inline fn each_float(
  a: Column,
  b: Column,
  edit out: Column,
  count: Lanes,
  apply: fn(F64, F64) -> F64,
) {
  _ = out.zip(a, b, count, (m, n) => word_of_float(apply(float_of(m), float_of(n))))
}

fn to_floats(ints: Column, count: Lanes) -> Column {
  var floats = Column { kind: :float }
  _ = floats.map(ints, count, (_, n) => word_of_float(F64(n)))
  floats
}

fn int_totals(
  start: Int,
  is_subtracting: Bool,
  amounts: Column,
  mask: read Column?,
  edit out: Column,
  count: Lanes,
) -> Lanes {
  out.start(:int)
  var total = start
  if mask is none and not is_subtracting {
    return out.map(amounts, count, (_, amount) => {
      total = try total.checked_add(amount)
      total
    })
  }

  out.map(amounts, count, (lane, word) => {
    // A true lane gives a word of all ones. A branch here would be as hard to predict as the data.
    amount = word & (if mask is some(bools) { -bools.words[lane] } else { -1 })
    total = try (if is_subtracting { total.checked_sub(amount) } else { total.checked_add(amount) })
    total
  })
}

// The amounts are added in order, so that each is rounded just as it would be in its own pass.
fn float_totals(
  start: F64,
  is_subtracting: Bool,
  amounts: Column,
  mask: read Column?,
  edit out: Column,
  count: Lanes,
) -> Lanes {
  out.start(:float)
  var total = start
  if mask is none and not is_subtracting {
    return out.map(amounts, count, (_, word) => {
      total += float_of(word)
      word_of_float(total)
    })
  }

  out.map(amounts, count, (lane, word) => {
    if mask?.words[lane] != 0 {
      total += if is_subtracting { -float_of(word) } else { float_of(word) }
    }

    word_of_float(total)
  })
}
