// Checks that time and memory follow what a script does and holds. Its argument names the check to
// run. Each one times itself, and test/large.sh watches its peak memory.

import morph { Machine, Value }
import morph/script { Function, array_of, assign, function, give_back, int, local, repeat_while }

const xs = local("xs")
const x = local("x")
const i = local("i")
const zero = int(0)
const one = int(1)

type Missed { what: Text }

Missed is Shown {
  fn text(self) -> Text { "expected {@what}" }
}

fn ensure(is_met: Bool, what: Str) {
  if not is_met { fail Missed { what } }
}

fn ensure_within_a_second(what: Str, start: MonotonicTime) {
  taken = Clock.monotonic() - start
  ensure(taken < 1s, "{what} within a second, and it took {taken}")
}

// Finds each x in turn, and gives back how many there were and the index of the last.
fn find_each() -> Function {
  function(
    "find_each",
    ["xs", "x"],
    [
      assign("count", zero),
      assign("i", xs.find(zero, xs.length(), x)),
      repeat_while(i.has_type(:int), [
        assign("count", local("count").plus(one)),
        assign("last", i),
        assign("i", xs.find(i.plus(one), xs.length(), x)),
      ]),
      give_back(array_of([local("count"), local("last")])),
    ],
  )
}

fn check_late_gap() {
  var machine = Machine.new([find_each()])
  cases: List<(Int, Value, Value)> = [
    (4_000_000, :float(0.5), :float(1.5)),
    (4_000_000, machine.text("word"), :int(10)),
    (20_000_000, :int(97), :int(10)),
  ]

  for (size, usual, rare) in cases {
    array = machine.new_array()
    machine.fill(array, 0, size, usual)
    for index in 0..size by 40 { machine.set(array, index, rare) }
    machine.set(array, size - 2, :gap)
    start = Clock.monotonic()
    answer = machine.call("find_each", [array, rare])
    ensure_within_a_second("each {rare} among {size}", start)
    ensure(machine.get(answer, 0) == :int(size / 40), "a match at every 40th index")
    ensure(machine.get(answer, 1) == :int(size - 40), "the last match at {size - 40}")
    ensure(machine.find(array, 0, size, :gap) == :int(size - 2), "a gap at {size - 2}")
  }
}

fn main() -> u8 {
  match Env.args() {
    [name] if name == "late_gap" => check_late_gap()
    else => {
      Log.line("usage: costs CHECK")
      return 2
    }
  }

  0
}
