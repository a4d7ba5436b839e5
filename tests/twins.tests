// Runs a program on the machine and on its plain version, and compares all that they leave.

import morph { Machine, Value }
import morph/script { Function, float, for_range, function, give_back, int, local }

import ./plain { PlainArray, PlainMachine, PlainValue }

// Each function takes this array last, and only passes it along, for "churn" to fill.
pub const junk = local("junk")

// `arrays` are the machine's twins of the plain version's first two.
pub type Twins { machine: Machine, plain: PlainMachine, arrays: List<Value>, junk: Value }

// The program may call "churn".
pub fn Twins.new(program: [Function]) -> Twins {
  plain_program = program + [function("churn", ["v", "junk"], [give_back(local("v"))])]
  plain = PlainMachine { program: plain_program, arrays: [PlainArray {}, PlainArray {}] }
  var machine = Machine.new(program + [churn()])
  arrays = List.filled_by(2, _ => machine.new_array())
  spare = machine.new_array()
  Twins { machine, plain, arrays, junk: spare }
}

// Leave `junk` out of the arguments.
pub fn Twins.expect_same_call(edit self, name: Str, arguments: [PlainValue]) {
  twins = arguments.map(argument => @twin_of(argument))
  answer: Value? = @machine.call(name, twins + [@junk]) catch _ { none }
  expected: PlainValue? = @plain.call(name, arguments + [PlainValue.gap]) catch _ { none }
  @machine.collect()
  var paired = Map<Int, Value>()
  for id, array in @arrays { @expect_same(array, :array(id), edit paired) }
  expect (answer is none) == (expected is none)
  if answer is some(value) and expected is some(plain_value) {
    @expect_same(value, plain_value, edit paired)
    @machine.release(value)
  }
}

fn Twins.twin_of(self, argument: PlainValue) -> Value {
  match argument {
    :gap => :gap
    :int(n) => :int(n)
    :array(id) => @arrays[id]
    else => panic("no test passes one of those")
  }
}

// `paired` has the arrays that were already compared, which checks that the same ones are shared.
fn Twins.expect_same(self, value: Value, expected: PlainValue, edit paired: Map<Int, Value>) {
  match expected {
    :gap => expect value == :gap
    :bool(truth) => expect value == :bool(truth)
    :int(n) => expect value == :int(n)
    // Which NaN a calculation gives is up to the compiler.
    :float(x) => expect value is :float(y) and (x.bits() == y.bits() or (x.is_nan() and y.is_nan()))
    :text(contents) => expect @machine.read_text(value) == contents
    :array(id) => {
      if paired.get(id) is some(partner) {
        expect value == partner
        return
      }

      paired[id] = value
      array = @plain.arrays[id]
      elements = @machine.elements(value)
      expect @machine.length(value) == array.length
      expect elements.map(element => element.index) == array.elements.keys().sorted()
      for element in elements {
        item = array.elements.get(element.index) else panic("the indexes are the same")
        @expect_same(element.value, item, edit paired)
      }
    }
  }
}

// Gives back v. A collection comes as it pushes, and its conversion leaves the next one due.
fn churn() -> Function {
  function(
    "churn",
    ["v", "junk"],
    [
      junk.resize(int(0)),
      junk.push(float(0.5)),  // This has it start over as bytes.
      junk.resize(int(0)),
      for_range("i", int(0), int(80_000), [junk.push(int(0))]),
      junk.set(int(0), int(1000)),
      give_back(local("v")),
    ],
  )
}
