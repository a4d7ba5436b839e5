// Makes each operation on a range by the host's own call or by a script, so that one test covers
// both.

import morph { Fault, Machine, Value }
import morph/script { Statement, function, give_back, local }

pub data Caller { machine: Machine, is_script: Bool }

pub fn Caller.new(is_script: Bool) -> Caller {
  (xs, start, end, other) = (local("xs"), local("start"), local("end"), local("other"))
  bodies: List<(Text, Statement)> = [
    ("slice", give_back(xs.slice(start, end))),
    ("find", give_back(xs.find(start, end, other))),
    ("fill", xs.fill(start, end, other)),
    ("splice", xs.splice(start, end, other)),
    ("insert", xs.insert(start, other)),
    ("remove", xs.remove(start, end)),
    ("sort", xs.sort(start, end)),
  ]

  program = bodies.map(((name, body)) => function(name, ["xs", "start", "end", "other"], [body]))
  Caller { machine: Machine.new(program), is_script }
}

// A test that calls this is run both ways.
pub fn either_caller() -> Caller { Caller.new(each(false, true)) }

pub fn Caller.call(edit self, name: Str, arguments: [Value]) -> Value fails Fault {
  @machine.call(name, arguments) catch failure { fail failure.fault }
}

// An operation ignores `other` if it takes no value or second array.
pub fn Caller.apply(
  edit self,
  name: Str,
  array: Value,
  start: Int,
  end: Int,
  other: Value = :gap,
) -> Value fails Fault {
  if @is_script { return @call(name, [array, :int(start), :int(end), other]) }
  match name {
    "slice" => return @machine.slice(array, start, end)
    "find" => return @machine.find(array, start, end, other)
    "fill" => @machine.fill(array, start, end, other)
    "splice" => @machine.splice(array, start, end, other)
    "sort" => @machine.sort(array, start, end)
    "insert" => @machine.splice(array, start, start, @machine.new_array([other]))
    "remove" => @machine.splice(array, start, end, @machine.new_array())
    else => panic("there's no such operation")
  }

  :gap
}

// Makes an array from words such as `5 _ 2.5 true pear`, where `_` is a gap.
pub fn Caller.array(edit self, words: Str) -> Value {
  var items = List<Value>()
  for word in words.words() { items.push(@value(word)) }
  @machine.new_array(items)
}

pub fn Caller.value(edit self, word: Str) -> Value {
  if word.to_int() is some(n) { return :int(n) }
  match word {
    "_" => :gap
    "true" => :bool(true)
    "NaN" => :float(F64.nan())
    else => if word.to_float() is some(x) { :float(x) } else { @machine.text(word) }
  }
}

// Shows an array in the same words.
pub fn Caller.show(self, array: Value) -> Text {
  List.filled_by(@machine.length(array), index => @word(@machine.get(array, index))).join(" ")
}

fn Caller.word(self, value: Value) -> Text {
  match value {
    :gap => "_"
    :text(_) => @machine.read_text(value)
    :float(x) if x.bits() == (-0.0).bits() => "-0.0"
    else => "{value}"
  }
}
