// A script that's timed, and whose answer is checked.

import morph { Machine, Value }
import morph/script { Function, Statement, assign, function, give_back, new_array }

import ./suite { Suite, ensure, ensure_little_cost, time }
import ./words { total, zero }

// The program's "main" is called with `size` as n, and has to give back `expected`.
pub data Workload { program: List<Function>, size: Int, expected: Value }

// The body starts with an empty array in xs and 0 in total, and has to leave `expected` there.
pub fn Workload.of(
  size: Int,
  body: [Statement],
  expected: Int,
  helpers: [Function] = [],
) -> Workload {
  start: List<Statement> = [assign("xs", new_array()), assign("total", zero)]
  main = function("main", ["n"], start + body + [give_back(total)])
  Workload { program: [main] + helpers, size, expected: :int(expected) }
}

// Returns how long the call took.
pub fn Workload.run(self) -> Duration {
  var machine = Machine.new(@program)
  time(() => {
    answer = machine.call("main", [:int(@size)])
    ensure(answer == @expected, "the answer {@expected}, and not {answer}")
  })
}

// Offers a job that runs this once, within a limit on its memory.
pub fn Workload.offer_within(self, edit suite: Suite, name: Str, megabytes: Int) {
  suite.job_within(name, megabytes, () => { _ = @run() })
}

// Checks that each element takes about as long when there are many times as many.
pub fn ensure_steady_cost(sizes: (Int, Int), workload: fn(Int) -> Workload, percent: Int = 400) {
  (few, many) = sizes
  ensure_little_cost(
    "{many} elements at about the cost for each of {few},",
    is_long => if is_long { workload(many).run() } else { workload(few).run() * many / few },
    percent,
  )
}
