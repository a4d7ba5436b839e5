// The plain version of the machine. It walks the program as it was built, keeps every array in a
// hash map, and never frees one. It shares no code with the real machine.

import morph/script { Arithmetic, Comparison, Expr, Function, Statement, Type }

pub type PlainValue = gap | bool(Bool) | int(Int) | float(F64) | text(Text) | array(Int)
pub data PlainArray { elements: Map<Int, PlainValue> = Map(), length: Int = 0 }
pub data PlainMachine { program: List<Function>, arrays: List<PlainArray> = [] }
pub data Faulted {}

type Variables = Map<Text, PlainValue>
type Flow = carry_on | leave | answer(PlainValue)

pub fn PlainMachine.call(edit self, name: Str, arguments: [PlainValue]) -> PlainValue
    fails Faulted {
  function = copy (@program.first_where(each => each.name == name) else panic("it was loaded"))
  var variables = Variables()
  for position, parameter in function.parameters { variables[parameter] = arguments[position] }
  if @run(function.body, edit variables) is :answer(value) { value } else { :gap }
}

fn PlainMachine.run(edit self, body: [Statement], edit variables: Variables) -> Flow fails Faulted {
  for statement in body {
    flow = @step(statement, edit variables)
    if flow is not :carry_on { return flow }
  }

  :carry_on
}

fn PlainMachine.step(edit self, statement: Statement, edit variables: Variables) -> Flow
    fails Faulted {
  match statement {
    :assign(name, expr) => {
      value = @value(expr, variables)
      variables[name] = value
    }
    :give_back(expr) => return :answer(@value(expr, variables))
    :evaluate(expr) => _ = @value(expr, variables)
    :leave_loop => return :leave
    :when(condition, then, otherwise) => {
      if truth(@value(condition, variables)) { return @run(then, edit variables) }
      return @run(otherwise, edit variables)
    }
    :repeat_while(condition, body) => while truth(@value(condition, variables)) {
      if after_pass(@run(body, edit variables)) is some(flow) { return flow }
    }
    :for_range(name, start, end, body) => {
      bounds = @values([start, end], variables)
      for n in integer(bounds[0])..integer(bounds[1]) {
        variables[name] = :int(n)
        if after_pass(@run(body, edit variables)) is some(flow) { return flow }
      }
    }
    :for_each(index_name, item_name, source, body) => {
      id = array_id(@value(source, variables))
      var previous = -1
      while @arrays[id].elements.keys().filter(key => key > previous).min() is some(index) {
        variables[index_name] = :int(index)
        variables[item_name] = @arrays[id].get(index)
        previous = index
        if after_pass(@run(body, edit variables)) is some(flow) { return flow }
      }
    }
    :for_each_backward(index_name, item_name, source, body) => {
      id = array_id(@value(source, variables))
      var next = @arrays[id].elements.keys().max()
      while next is some(index) {
        variables[index_name] = :int(index)
        variables[item_name] = @arrays[id].get(index)
        if after_pass(@run(body, edit variables)) is some(flow) { return flow }
        next = @arrays[id].elements.keys().filter(key => key < index).max()
      }
    }
    :set(array, index, item) => {
      parts = @values([array, index, item], variables)
      @arrays[array_id(parts[0])].set(integer(parts[1]), parts[2])
    }
    :push(array, item) => {
      parts = @values([array, item], variables)
      edit target = @arrays[array_id(parts[0])]
      target.set(target.length, parts[1])
    }
    :resize(array, length) => {
      parts = @values([array, length], variables)
      @arrays[array_id(parts[0])].resize(integer(parts[1]))
    }
    :splice(array, start, end, source) => {
      parts = @values([array, start, end, source], variables)
      (id, from, to) = @clamped_range(parts)
      second = copy @arrays[array_id(parts[3])]
      @arrays[id].splice(from, to, second)
    }
    :insert(array, index, item) => {
      parts = @values([array, index, item], variables)
      (id, from, to) = @clamped_range([parts[0], parts[1], parts[1]])
      var second = PlainArray {}
      second.set(0, parts[2])
      @arrays[id].splice(from, to, second)
    }
    :remove(array, start, end) => {
      parts = @values([array, start, end], variables)
      (id, from, to) = @clamped_range(parts)
      @arrays[id].splice(from, to, PlainArray {})
    }
    :sort(array, start, end) => {
      parts = @values([array, start, end], variables)
      (id, from, to) = @clamped_range(parts)
      @arrays[id].sort(from, to)
    }
    :fill(array, start, end, item) => {
      parts = @values([array, start, end, item], variables)
      (id, from, to) = range_of(parts)
      @arrays[id].fill(from, to, parts[3])
    }
  }

  :carry_on
}

// Returns how a loop ends, or none if it goes on.
fn after_pass(flow: Flow) -> Flow? {
  match flow {
    :carry_on => none
    :leave => :carry_on
    :answer(_) => flow
  }
}

fn PlainMachine.values(edit self, exprs: [Expr], variables: Variables) -> List<PlainValue>
    fails Faulted {
  exprs.map(expr => @value(expr, variables))
}

fn PlainMachine.value(edit self, expr: Expr, variables: Variables) -> PlainValue fails Faulted {
  match expr {
    :gap => :gap
    :bool(b) => :bool(b)
    :int(n) => :int(n)
    :float(x) => :float(x)
    :text(contents) => :text(contents)
    :local(name) => variables.get(name) else :gap
    :arithmetic(operator, a, b) => calculate(operator, @value(a, variables), @value(b, variables))
    :compare(comparison, a, b) =>
      :bool(compare(comparison, @value(a, variables), @value(b, variables)))
    :type_test(a, wanted) => :bool(type_of(@value(a, variables)) == wanted)
    :negated(a) => :bool(not truth(@value(a, variables)))
    :both(a, b) => :bool(truth(@value(a, variables)) and truth(@value(b, variables)))
    :either(a, b) => :bool(truth(@value(a, variables)) or truth(@value(b, variables)))
    :call(name, arguments) => @call(name, @values(arguments, variables))
    :array_of(items, _) => {
      var array = PlainArray {}
      for index, item in @values(items, variables) { array.set(index, item) }
      @arrays.push(array)
      :array(@arrays.size - 1)
    }
    :element(array, index) => {
      parts = @values([array, index], variables)
      @arrays[array_id(parts[0])].get(integer(parts[1]))
    }
    :length_of(array) => {
      id = array_id(@value(array, variables))
      :int(@arrays[id].length)
    }
    :slice_of(array, start, end, _) => {
      parts = @values([array, start, end], variables)
      (id, from, to) = @clamped_range(parts)
      @arrays.push(@arrays[id].slice(from, to))
      :array(@arrays.size - 1)
    }
    :find_in(array, start, end, item) => {
      parts = @values([array, start, end, item], variables)
      (id, from, to) = @clamped_range(parts)
      @arrays[id].find(from, to, parts[3])
    }
    :pop_from(array) => {
      id = array_id(@value(array, variables))
      length = max(@arrays[id].length - 1, 0)
      last = @arrays[id].get(length)
      @arrays[id].resize(length)
      last
    }
  }
}

// Checks an array, a start and an end.
fn range_of(parts: [PlainValue]) -> (Int, Int, Int) fails Faulted {
  (id, start, end) = (array_id(parts[0]), integer(parts[1]), integer(parts[2]))
  if start < 0 or end < start { fail Faulted {} }
  (id, start, end)
}

fn PlainMachine.clamped_range(self, parts: [PlainValue]) -> (Int, Int, Int) fails Faulted {
  (id, start, end) = range_of(parts)
  (id, min(start, @arrays[id].length), min(end, @arrays[id].length))
}

fn PlainArray.indexes_in(self, start: Int, end: Int) -> List<Int> {
  @elements.keys().filter(index => start <= index < end).sorted()
}

pub fn PlainArray.find(self, start: Int, end: Int, wanted: PlainValue) -> PlainValue fails Faulted {
  // The first gap is at the start, or just after an element.
  candidates = [start] + @indexes_in(start, end).flat_map(index => [index, index + 1])
  for index in candidates {
    if index < end and compare(:equal, @get(index), wanted) { return :int(index) }
  }

  :gap
}

pub fn PlainArray.slice(self, start: Int, end: Int) -> PlainArray fails Faulted {
  var slice = PlainArray { length: end - start }
  for index in @indexes_in(start, end) { slice.set(index - start, @get(index)) }
  slice
}

pub fn PlainArray.splice(edit self, start: Int, end: Int, second: PlainArray) fails Faulted {
  length = (@length - (end - start)).checked_add(second.length) else fail Faulted {}
  var elements = Map<Int, PlainValue>()
  for index, value in second.elements { elements[start + index] = value }
  for index, value in @elements {
    if index < start { elements[index] = value }
    if index >= end { elements[index - end + start + second.length] = value }
  }

  self = PlainArray { elements, length }
}

pub fn PlainArray.fill(edit self, start: Int, end: Int, value: PlainValue) fails Faulted {
  if start == end { return }
  @elements.retain((index, _) => not start <= index < end)
  for index in (if value is :gap { end - 1 } else { start })..end { @set(index, value) }
}

pub fn PlainArray.sort(edit self, start: Int, end: Int) fails Faulted {
  items = @indexes_in(start, end).map(index => @get(index))
  texts =
    items.filter_map(item => if item is :text(contents) { some(copy contents.bytes) } else { none })
  order = if texts.size == items.size {
    texts.sorted_indexes((a, b) => a < b)
  } else {
    keys =
      items.map(item => if number(item).is_nan() { (1, (0, 0.0)) } else { (0, sort_key(item)) })
    keys.sorted_indexes((a, b) => a < b)
  }

  @fill(start, end, :gap)
  for offset, position in order { @set(start + offset, items[position]) }
}

pub fn PlainArray.get(self, index: Int) -> PlainValue fails Faulted {
  if index < 0 or index == Int.max_value() { fail Faulted {} }
  @elements.get(index) else :gap
}

pub fn PlainArray.set(edit self, index: Int, value: PlainValue) fails Faulted {
  if index < 0 or index == Int.max_value() { fail Faulted {} }
  if value is :gap { _ = @elements.swap_remove(index) } else { @elements[index] = value }
  @length = max(@length, index + 1)
}

fn PlainArray.resize(edit self, length: Int) fails Faulted {
  if length < 0 { fail Faulted {} }
  @elements.retain((index, _) => index < length)
  @length = length
}

fn calculate(operator: Arithmetic, a: PlainValue, b: PlainValue) -> PlainValue fails Faulted {
  if a is :int(m) and b is :int(n) {
    if operator is :divide | :remainder and n == 0 { fail Faulted {} }
    exact = match operator {
      :add => i128(m) + n
      :subtract => i128(m) - n
      :multiply => i128(m) * n
      :divide => i128(m) / n
      :remainder => i128(m) % n
    }

    return :int(Int.of(exact) else fail Faulted {})
  }

  :float(match operator {
    :add => number(a) + number(b)
    :subtract => number(a) - number(b)
    :multiply => number(a) * number(b)
    :divide => number(a) / number(b)
    :remainder => fail Faulted {}
  })
}

fn compare(comparison: Comparison, a: PlainValue, b: PlainValue) -> Bool fails Faulted {
  if comparison is :equal and not [a, b].all(v => v is :int(_) | :float(_)) { return a == b }
  if number(a).is_nan() | number(b).is_nan() { return false }
  match comparison {
    :less => sort_key(a) < sort_key(b)
    :at_most => sort_key(a) <= sort_key(b)
    :greater => sort_key(a) > sort_key(b)
    :at_least => sort_key(a) >= sort_key(b)
    :equal => sort_key(a) == sort_key(b)
  }
}

// Splits a number into the nearest integer toward zero that fits, and a float that breaks ties.
fn sort_key(value: PlainValue) -> (Int, F64) fails Faulted {
  if value is :int(n) { return (n, 0.0) }
  x = number(value)
  whole = x.trunc().to_int() else return (x.to_int_clamped(), x)
  (whole, x - x.trunc())
}

fn type_of(value: PlainValue) -> Type {
  match value {
    :gap => :gap
    :bool(_) => :bool
    :int(_) => :int
    :float(_) => :float
    :text(_) => :text
    :array(_) => :array
  }
}

fn truth(value: PlainValue) -> Bool {
  if value is :bool(b) { b } else { fail Faulted {} }
}

fn integer(value: PlainValue) -> Int {
  if value is :int(n) { n } else { fail Faulted {} }
}

fn array_id(value: PlainValue) -> Int {
  if value is :array(id) { id } else { fail Faulted {} }
}

fn number(value: PlainValue) -> F64 {
  if value is :float(x) { x } else { F64(integer(value)) }
}
