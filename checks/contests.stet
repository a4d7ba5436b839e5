// Each operation on a range keeps up with the loop that it replaces, and leaves the same elements.

import morph { Machine, Value }
import morph/script {
  Function, Statement, assign, call, evaluate, for_range, function, gap, give_back, int, leave_loop,
  local, new_array, repeat_while, when,
}

import ../bench/suite { Missed, Suite, ensure, time }
import ../bench/words { each_index, i, j, n, one, x, xs, ys, zero }
import ./draws { Kind, draws }

pub fn offer_slow_checks(edit suite: Suite) {
  for contest in contests() {
    suite.job("range_keeps_up_with_its_loop/{contest.name}", () => {
      for kind in Kind.all {
        for size in [1000, 1_000_000] { contest.check(kind, size) }
      }
    })
  }
}

// Both bodies start with n elements in xs, the same in ys, and in x a value of their kind that
// isn't among them. `times_as_fast` is for ints.
data Contest {
  name: Text,
  at_once: List<Statement>,
  by_loop: List<Statement>,
  times_as_fast: Int = 1,
}

fn contests() -> List<Contest> {
  last = xs.length().minus(one)
  below = last.minus(i)
  [
    Contest {
      name: "slice",
      at_once: [assign("ys", xs.slice(zero, n))],
      by_loop: [assign("ys", new_array()), each_index([ys.push(xs.at(i))])],
    },
    Contest {
      name: "append",
      at_once: [xs.splice(xs.length(), xs.length(), ys)],
      by_loop: [each_index([xs.push(ys.at(i))])],
    },
    Contest {
      name: "replace",
      at_once: [xs.splice(zero, n, ys)],
      by_loop: [each_index([xs.set(i, ys.at(i))])],
    },
    Contest {
      name: "shift",
      at_once: [xs.insert(zero, x), xs.remove(zero, one)],
      by_loop: [
        xs.push(x),
        each_index([xs.set(below, xs.at(below.minus(one)))]),
        xs.set(zero, x),
        each_index([xs.set(i, xs.at(i.plus(one)))]),
        evaluate(xs.pop()),
      ],
      times_as_fast: 10,
    },
    Contest { name: "fill", at_once: [xs.fill(zero, n, x)], by_loop: [each_index([xs.set(i, x)])] },
    Contest {
      name: "grow",
      at_once: [xs.fill(xs.length(), xs.length().plus(n), x)],
      by_loop: [each_index([xs.push(x)])],
    },
    Contest {
      name: "find",
      at_once: [assign("found", xs.find(zero, n, x))],
      by_loop: [each_index([when(xs.at(i).equals(x), [assign("found", i), leave_loop()])])],
    },
    Contest {
      name: "sort",
      at_once: [assign("xs", ys.slice(zero, n)), xs.sort(zero, n)],
      by_loop: [assign("xs", ys.slice(zero, n)), evaluate(call("quicksort", [xs, zero, last]))],
      times_as_fast: 2,
    },
  ]
}

fn quicksort() -> Function {
  (low, high, pivot) = (local("low"), local("high"), local("pivot"))
  (up, down) = (assign("i", i.plus(one)), assign("j", j.minus(one)))
  function(
    "quicksort",
    ["xs", "low", "high"],
    [
      when(low.is_at_least(high), [give_back(gap())]),
      assign("pivot", xs.at(low.plus(high).divided_by(int(2)))),
      assign("i", low),
      assign("j", high),
      repeat_while(i.is_at_most(j), [
        repeat_while(xs.at(i).is_less_than(pivot), [up]),
        repeat_while(xs.at(j).is_greater_than(pivot), [down]),
        when(i.is_at_most(j), [assign("x", xs.at(i)), xs.set(i, xs.at(j)), xs.set(j, x), up, down]),
      ]),
      evaluate(call("quicksort", [xs, low, j])),
      evaluate(call("quicksort", [xs, i, high])),
    ],
  )
}

// Returns the nanoseconds for each element, and a sample of what xs has afterward.
fn time_each(body: [Statement], kind: Kind, size: Int) -> (F64, List<Value>) {
  rounds = 1_000_000 / size
  repeats = for_range("k", zero, int(rounds), body)
  var machine =
    Machine.new([function("main", ["xs", "ys", "n", "x"], [repeats, give_back(xs)]), quicksort()])
  (first, second) = (draws(edit machine, kind, size), draws(edit machine, kind, size))
  var answer = Value.gap
  taken = time(() => {
    answer = machine.call("main", [first, second, :int(size), kind.absent()])
  })

  nanoseconds = taken.float_seconds() * 1e9 / F64(rounds * size)
  (nanoseconds, List.filled_by(100, at => machine.get(answer, machine.length(answer) * at / 100)))
}

// Where both just wait for fresh memory they tie, so an operation that only has to be as fast as
// its loop is allowed a quarter more. It gets ten tries, for a busy machine.
fn Contest.check(self, kind: Kind, size: Int) {
  share = if kind is :ints and @times_as_fast > 1 { 1.0 / F64(@times_as_fast) } else { 1.25 }
  for _ in 0..10 {
    (at_once, sample) = time_each(@at_once, kind, size)
    (by_loop, expected) = time_each(@by_loop, kind, size)
    Console.print(
      "{@name} {size} {kind.name}: {at_once.to_fixed(2)} ns each, and {by_loop.to_fixed(2)} by a loop"
    )
    ensure(sample == expected, "the same elements as the loop leaves")
    if at_once <= share * by_loop { return }
  }

  fail Missed { what: "{@name} in {share} of its loop's time" }
}
