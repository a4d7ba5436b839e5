import morph { CallFailed, InvalidProgram, Machine }
import morph/script {
  Statement, assign, call, float, function, give_back, int, leave_loop, local, text,
}

import ./helpers { run, value_of }

test "a function computes with its arguments and variables" {
  var machine = Machine.new([
    function(
      "area",
      ["width", "height"],
      [
        assign("width", local("width").plus(int(2).times(int(3)))),
        give_back(local("width").times(local("height").minus(int(1)))),
      ],
    ),
  ])

  expect machine.call("area", [:int(4), :int(3)]) == :int(20)
  expect machine.call("area", [:float(0.5), :int(2)]) == :float(6.5)
  expect machine.call("area", [:int(4)]) fails CallFailed { fault: :wrong_argument_count, .. }
  expect machine.call("volume") fails CallFailed { function: "volume", fault: :unknown_function }
}

test "a variable is a gap until it's assigned, and so is a missing result" {
  expect run([give_back(local("x")), assign("x", int(1))]) == :gap
  expect run([]) == :gap
}

test "constants that are equal but not the same stay apart" {
  expect run([assign("x", float(0.0)), give_back(int(1).divided_by(float(-0.0)))])
    == :float(-F64.infinity())
  expect run([assign("x", int(0)), give_back(float(0.0))]) == :float(0.0)
}

test "a fault names its function" {
  expect value_of(int(1).remainder(int(0))) fails CallFailed {
    function: "main",
    fault: :division_by_zero,
  }
}

test "a text is the same value in the script and in the host" {
  var machine = Machine.new([function("greeting", [], [give_back(text("hello"))])])
  greeting = machine.call("greeting")
  expect machine.read_text(greeting) == "hello" and machine.text("hello") == greeting
  expect machine.text("goodbye") != greeting
  expect machine.read_text(:int(0)) fails :wrong_type(:text, :int)
}

test "a mistake with names is found when the program is loaded" {
  expect run([give_back(local("x"))]) fails InvalidProgram { mistake: :unknown_variable("x"), .. }
  expect Machine.new([function("f", ["a", "b", "a"], [])]) fails InvalidProgram {
    function: "f",
    mistake: :duplicate_parameter("a"),
  }

  expect Machine.new([function("f", [], []), function("f", [], [])]) fails InvalidProgram {
    function: "f",
    mistake: :duplicate_function,
  }
}

fn refusal(take parameters: List<Text>, take body: List<Statement>) -> Text {
  _ = Machine.new([function("f", parameters, body)]) catch failure { return "{failure}" }
  panic("it was loaded")
}

// Each is also tried late in a function whose calls share its frame.
test "a mistake is put in words" {
  start = List.filled_by(each(0, 100), number => assign("v{number}", int(1)))
  expect refusal(["a", "a"], start) == "f has two parameters named a"
  expect refusal([], start + [give_back(local("x"))]) == "f reads x, and never assigns it"
  expect refusal([], start + [give_back(call("g"))]) == "f calls g, which isn't in the program"
  expect refusal([], start + [leave_loop()]) == "f has a leave_loop that isn't in a loop"
}
