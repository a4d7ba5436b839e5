// Times the machine on large arrays, and checks each answer. Its arguments are the number of
// elements and, optionally, the name of the one workload to run.

import morph { Machine }
import morph/script {
  Expr, Function, Statement, array_of, assign, call, float, for_each, for_each_backward, for_range,
  function, gap, give_back, int, leave_loop, local, new_array, repeat_while, when,
}

// The workloads' sums have to fit in an Int.
type ElementCount = Int where 1 <= it <= 1 << 30

const n = local("n")
const i = local("i")
const xs = local("xs")
const ys = local("ys")
const total = local("total")
const far = int(1 << 40)

// Each workload starts with an empty array in xs and 0 in total, and has to leave `expected` there.
data Workload { name: Text, body: List<Statement>, expected: Int }

fn each_index(take body: List<Statement>) -> Statement { for_range("i", int(0), n, body) }
fn add(amount: Expr) -> Statement { assign("total", total.plus(amount)) }
fn add_elements() -> Statement { for_each("i", "x", xs, [add(local("x"))]) }
fn put_back(index: Expr) -> List<Statement> { [xs.set(index, gap()), xs.set(index, int(1))] }

// Gives each i another index in its own block. The step has to be odd, and the block a power of 2.
fn shuffled(block: Int, step: Int) -> Expr {
  offset = i.remainder(int(block))
  i.minus(offset).plus(offset.plus(int(1)).times(int(step)).remainder(int(block)))
}

// Holds an array of bytes, while it makes a tenth as many small ones in ys and drops them.
fn litter(form: Str, fill: [Statement]) -> Workload {
  make = [assign("ys", new_array())] + fill
  Workload {
    name: "drop_{form}",
    body: [each_index([xs.push(int(0))]), for_range("i", int(0), n.divided_by(int(10)), make)],
    expected: 0,
  }
}

// Takes the first element after the index `start`, and adds how far past that it was.
fn take_after(start: Expr) -> Statement {
  for_each("i", "x", xs, [
    when(i.is_greater_than(start), [add(i.minus(start)), xs.set(i, gap()), leave_loop()]),
  ])
}

// Takes the last element before the index `end`, and adds how far short of that it was.
fn take_before(end: Expr) -> Statement {
  for_each_backward("i", "x", xs, [
    when(i.is_less_than(end), [add(end.minus(i)), xs.set(i, gap()), leave_loop()]),
  ])
}

// Fills the indexes from `start` on, and then has as many rounds to empty them in.
fn worklist(name: Str, size: Int, start: Expr, take round: List<Statement>) -> Workload {
  Workload {
    name,
    body: [each_index([xs.set(start.plus(i), int(1))]), for_range("k", int(0), n, round)],
    expected: size * (size - 1) / 2,
  }
}

// Empties the first three quarters of an array, apart from a few elements that are spread evenly.
// Each round puts one back somewhere among the gaps, loops across them all, and takes it out again.
// There are as many steps as elements, so a longer array only gives each step more gaps to pass.
// For a backward loop, it's all mirrored.
fn crossing(
  form: Str,
  size: Int,
  spared: Int,
  index_of: fn(Expr) -> Expr,
  is_backward: Bool = false,
) -> Workload {
  end = size - size / 4
  spacing = int(end / spared + 1)
  places = [i, local("k").times(int(7919)).remainder(int(end)), int(end)]
  indexes = places.map(at => index_of(if is_backward { int(size - 1).minus(at) } else { at }))
  (emptied, returned, goal) = (indexes[0], indexes[1], indexes[2])
  cross = if is_backward {
    for_each_backward("i", "x", xs, [when(i.is_at_most(goal), [leave_loop()])])
  } else {
    for_each("i", "x", xs, [when(i.is_at_least(goal), [leave_loop()])])
  }

  Workload {
    name: if is_backward { "back_{form}" } else { "cross_{form}_{spared}" },
    body: [
      each_index([xs.set(index_of(i), int(1))]),
      for_range("i", int(0), int(end), [
        when(i.remainder(spacing).is_greater_than(int(0)), [xs.set(emptied, gap())]),
      ]),
      for_range("k", int(0), int(size / spared), [
        assign("was", xs.at(returned)),
        xs.set(returned, int(1)),
        cross,
        xs.set(returned, local("was")),
        add(int(1)),
      ]),
    ],
    expected: size / spared,
  }
}

// Leaves a long gap before an array's last two elements. Each round works on ranges that span it,
// and moves those two, so a longer array only gives it more gaps to span.
fn spanning(form: Str, size: Int, index_of: fn(Expr) -> Expr) -> Workload {
  (start, end) = (index_of(int(size / 4)), index_of(n))
  Workload {
    name: "span_{form}",
    body: [
      for_range("i", int(0), n.plus(int(2)), [xs.set(index_of(i), int(1))]),
      xs.fill(start, end, gap()),
      for_range("k", int(0), int(size / 10), [
        xs.insert(start, int(2)),
        assign("ys", xs.slice(start, xs.length())),
        add(xs.find(start.plus(int(1)), xs.length(), int(1)).minus(end)),
        xs.sort(start, end),
        xs.fill(start.plus(int(1)), end, gap()),
        xs.splice(start, xs.length(), ys),
        xs.remove(start, start.plus(int(1))),
      ]),
    ],
    expected: size / 10,
  }
}

// Adds to the end of an array in each way, with these two items at a time.
fn appending(form: Str, size: Int, take items: List<Expr>) -> Workload {
  end = xs.length()
  Workload {
    name: "add_{form}",
    body: [
      assign("ys", array_of(items)),
      for_range("k", int(0), int(size / 4), [
        xs.splice(end, end, ys),
        xs.insert(end, int(1)),
        xs.fill(end, end.plus(int(1)), int(1)),
      ]),
      add(end),
    ],
    expected: size / 4 * 4,
  }
}

fn workloads(size: Int) -> List<Workload> {
  sum = size * (size - 1) / 2
  take_lowest = for_each("i", "x", xs, [add(i), xs.set(i, gap()), leave_loop()])
  billion = int(1_000_000_000)
  last = int(size - 1)
  [
    Workload { name: "loop", body: [each_index([add(i)])], expected: sum },
    Workload {
      name: "bytes",
      body: [each_index([xs.push(int(3))]), add_elements()],
      expected: 3 * size,
    },
    Workload { name: "ints", body: [each_index([xs.push(i)]), add_elements()], expected: sum },
    Workload {
      name: "floats",
      body: [
        each_index([xs.push(float(0.5))]),
        for_each("i", "x", xs, [when(local("x").is_less_than(float(1.0)), [add(int(1))])]),
      ],
      expected: size,
    },
    Workload {
      name: "mixed",
      body: [
        each_index([xs.push(i)]),
        xs.set(int(0), float(0.5)),
        xs.set(int(0), int(0)),
        add_elements(),
      ],
      expected: sum,
    },
    Workload {
      name: "indexed",
      body: [
        each_index([xs.push(int(1))]),
        each_index([xs.set(i, xs.at(i).plus(int(1)))]),
        each_index([add(xs.at(i))]),
      ],
      expected: 2 * size,
    },
    Workload {
      name: "stack",
      body: [each_index([xs.push(i)]), each_index([add(xs.pop())])],
      expected: sum,
    },
    Workload {
      name: "queue",
      body: [
        each_index([xs.push(i), when(i.is_at_least(int(100)), [xs.set(i.minus(int(100)), gap())])]),
        for_each("i", "x", xs, [add(int(1))]),
      ],
      expected: min(size, 100),
    },
    Workload {
      name: "backward",
      body: [each_index([xs.set(n.minus(i), int(3))]), add_elements()],
      expected: 3 * size,
    },
    Workload {
      name: "back_sum",
      body: [each_index([xs.push(i)]), for_each_backward("i", "x", xs, [add(local("x"))])],
      expected: sum,
    },
    Workload {
      name: "back_remove",
      body: [
        each_index([xs.push(i)]),
        for_each_backward("i", "x", xs, [add(local("x")), xs.remove(i, i.plus(int(1)))]),
      ],
      expected: sum,
    },
    // In these three, a write keeps opening the array's only gaps, and later ones fill them.
    Workload {
      name: "pairs",
      body: [each_index([xs.set(shuffled(2, 1), int(1))]), add_elements()],
      expected: size,
    },
    Workload {
      name: "blocks",
      body: [each_index([xs.set(shuffled(8, 5), int(1))]), add_elements()],
      expected: size,
    },
    Workload {
      name: "put_back",
      body: [each_index([xs.push(int(1))]), each_index(put_back(i)), add_elements()],
      expected: size,
    },
    // This one takes out the first of some far elements, when a long gap has opened behind it.
    Workload {
      name: "far_first",
      body: [
        each_index([xs.set(far.plus(i), int(1))]),
        for_range("i", int(1), n.divided_by(int(2)), [xs.set(far.plus(i), gap())]),
        each_index(put_back(far)),
        add_elements(),
      ],
      expected: size - max(size / 2 - 1, 0),
    },
    Workload {
      name: "far_queue",
      body: [
        each_index([xs.set(i.times(int(1000)), int(1))]),
        each_index([xs.set(i.times(int(1000)), gap())]),
        add_elements(),
      ],
      expected: 0,
    },
    // This one finds the first element 2000 times, when half of the array before it is gaps.
    Workload {
      name: "find_first",
      body: [
        each_index([xs.push(int(1))]),
        for_range("i", int(0), n.divided_by(int(2)), [xs.set(i, gap())]),
        for_range("k", int(0), int(2000), [for_each("i", "x", xs, [add(i), leave_loop()])]),
      ],
      expected: 2000 * (size / 2),
    },
    worklist("take_first", size, int(0), [take_lowest]),
    worklist("take_again", size, int(0), [take_lowest, xs.set(int(0), int(1)), take_lowest]),
    worklist("take_second", size, int(0), [take_after(int(0))]),
    worklist("take_far", size, billion, [take_after(billion)]),
    worklist("back_take", size, int(0), [take_before(last)]),
    worklist("back_again", size, int(0), [xs.set(last, gap()), take_before(last), xs.set(last, i)]),
    worklist("back_far", size, billion, [take_before(billion.plus(last))]),
    // A loop takes its steps one at a time among 2 elements, and in batches among 200.
    crossing("cells", size, 2, at => at),
    crossing("cells", size, 200, at => at),
    crossing("window", size, 2, at => at.plus(far)),
    crossing("window", size, 200, at => at.plus(far)),
    crossing("table", size, 2, at => at.times(int(1000))),
    crossing("table", size, 200, at => at.times(int(1000))),
    crossing("cells", size, 2, at => at, is_backward: true),
    crossing("window", size, 2, at => at.plus(far), is_backward: true),
    crossing("table", size, 2, at => at.times(int(1000)), is_backward: true),
    spanning("cells", size, at => at),
    spanning("window", size, at => at.plus(far)),
    spanning("table", size, at => at.times(int(1000))),
    appending("cells", size, [int(1), int(1)]),
    appending("gaps", size, [gap(), int(1)]),
    Workload {
      name: "sparse",
      body: [
        each_index([
          xs.set(i.times(int(2_654_435_761)).remainder(int(1 << 32)).times(int(1 << 20)), i),
        ]),
        add_elements(),
      ],
      expected: sum,
    },
    Workload {
      name: "garbage",
      body: [each_index([add(array_of([int(1), int(1000), i]).at(int(2)))])],
      expected: sum,
    },
    // Unlike the one above, this is run in batches.
    Workload {
      name: "dropped",
      body: [each_index([assign("xs", array_of([i, i])), add(i)])],
      expected: sum,
    },
    litter("empty", []),
    litter("cells", List.filled(4, ys.push(i))),
    litter("gaps", [ys.set(int(64), i)]),
    litter("table", [ys.set(far, i)]),
    litter("window", List.filled_by(6, at => ys.set(far.plus(int(at * 7)), i))),
    Workload {
      name: "nested",
      body: [
        each_index([assign("xs", array_of([xs]))]),
        repeat_while(xs.length().equals(int(1)), [assign("xs", xs.at(int(0))), add(int(1))]),
      ],
      expected: size,
    },
    Workload { name: "calls", body: [each_index([add(call("depth", [int(0)]))])], expected: 0 },
    Workload { name: "recursion", body: [add(call("depth", [n]))], expected: size },
  ]
}

fn program(body: [Statement]) -> List<Function> {
  [
    function(
      "main",
      ["n"],
      [assign("xs", new_array()), assign("total", int(0))] + body + [give_back(total)],
    ),
    function(
      "depth",
      ["n"],
      [
        when(n.equals(int(0)), [give_back(n)]),
        give_back(call("depth", [n.minus(int(1))]).plus(int(1))),
      ],
    ),
  ]
}

fn main() -> u8 {
  arguments = Env.args()
  size = ElementCount.of(arguments.first()?.to_int() else 0) else {
    Log.line("usage: bench ELEMENTS [WORKLOAD]")
    return 2
  }

  chosen = workloads(size).filter(each => arguments.size < 2 or arguments[1] == each.name)
  if chosen.is_empty() {
    Log.line("there's no such workload")
    return 2
  }

  for workload in chosen {
    var machine = Machine.new(program(workload.body))
    start = Clock.monotonic()
    answer = machine.call("main", [:int(size)])
    nanoseconds = (Clock.monotonic() - start).float_seconds() * 1e9 / F64(size)
    if answer != :int(workload.expected) {
      Log.line("{workload.name} gave {answer}, and not {workload.expected}")
      return 1
    }

    Console.print(
      "{workload.name.pad_end(12)} {nanoseconds.to_fixed(1).pad_start(7)} ns per element"
    )
  }

  0
}
