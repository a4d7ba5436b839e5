// A find examines nothing past its match.

import morph { Machine, Value }
import morph/script { Function, array_of, assign, function, give_back, local, repeat_while }

import ../bench/suite { Suite, ensure, ensure_little_cost, ensure_within_a_second, time }
import ../bench/words { i, one, x, xs, zero }

pub fn offer_checks(edit suite: Suite) {
  suite.job("find_stops_at_its_match/late_gap", () => check_late_gap())
  suite.job("find_stops_at_its_match/every_form", () => check_every_form())
}

// Finds each x in turn, and gives back how many there were and the index of the last.
fn find_each() -> Function {
  function(
    "find_each",
    ["xs", "x"],
    [
      assign("count", zero),
      assign("i", xs.find(zero, xs.length(), x)),
      repeat_while(i.has_type(:int), [
        assign("count", local("count").plus(one)),
        assign("last", i),
        assign("i", xs.find(i.plus(one), xs.length(), x)),
      ]),
      give_back(array_of([local("count"), local("last")])),
    ],
  )
}

fn check_late_gap() {
  var machine = Machine.new([find_each()])
  cases: List<(Int, Value, Value)> = [
    (4_000_000, :float(0.5), :float(1.5)),
    (4_000_000, machine.text("word"), :int(10)),
    (20_000_000, :int(97), :int(10)),
  ]

  for (size, usual, rare) in cases {
    array = machine.new_array()
    machine.fill(array, 0, size, usual)
    for index in 0..size by 40 { machine.set(array, index, rare) }
    machine.set(array, size - 2, :gap)
    var answer = Value.gap
    ensure_within_a_second("each {rare} among {size}", () => {
      answer = machine.call("find_each", [array, rare])
    })

    ensure(machine.get(answer, 0) == :int(size / 40), "a match at every 40th index")
    ensure(machine.get(answer, 1) == :int(size - 40), "the last match at {size - 40}")
    ensure(machine.find(array, 0, size, :gap) == :int(size - 2), "a gap at {size - 2}")
  }
}

// Tries every storage in every form of array, with gaps in any place past the match.
fn check_every_form() {
  size = 300_000
  var machine = Machine.new([])
  pairs: List<(Value, Value)> = [
    (:int(97), :int(10)),
    (:int(1000), :int(10)),
    (:int(1000), :float(10.0)),
    (:float(0.5), :float(1.5)),
    (machine.text("word"), :int(10)),
    (:int(97), :gap),
  ]

  // These give cells, a window and a hash table.
  for (first, stride) in [(0, 1), (1 << 40, 1), (0, 1000)] {
    for (usual, rare) in pairs {
      array = machine.new_array()
      for at in 0..size { machine.set(array, first + at * stride, usual) }
      goal = first + 20 * stride
      machine.set(array, goal, rare)
      for gap_at in [size, size - 2, size / 2, 100] {
        machine.set(array, first + gap_at * stride, :gap)
        ensure_little_cost("finds of {rare} among {usual}, with a gap at {gap_at},", is_long => {
          end = if is_long { machine.length(array) } else { goal + 1 }
          time(() => {
            for _ in 0..20_000 { _ = machine.find(array, first, end, rare) }
          })
        })
      }

      machine.release(array)
    }
  }
}
