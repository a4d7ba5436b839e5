// However deeply a program is nested, loading it gives a machine or an error.

import morph { Machine }
import morph/script { Statement, bool, for_range, function, give_back, int, when }

import ./helpers { run }

fn long_sum(additions: Int) -> Statement {
  var sum = int(0)
  for _ in 0..additions { sum = sum.plus(int(1)) }
  give_back(sum)
}

fn nested(count: Int, around: fn(take Statement) -> Statement) -> Statement {
  var statement = give_back(int(0))
  for _ in 0..count { statement = around(statement) }
  statement
}

fn loop_around(take inner: Statement) -> Statement { for_range("i", int(0), int(1), [inner]) }

// Returns why a program can't be loaded, if its second function has this statement.
fn refusal(take statement: Statement) -> Text? {
  _ = Machine.new([function("flat", [], []), function("deep", [], [statement])]) catch failure {
    return "{failure}"
  }

  none
}

const too_deep = "deep is nested more than 10,000 deep"

test "a sum that's too deep is refused, and the host carries on" {
  set_time_limit(120s)
  expect refusal(long_sum(each(9999, 1_000_000))) == too_deep
  expect run([long_sum(9998)]) == :int(9998)
}

test "loops and branches that are too deep are refused" {
  set_time_limit(120s)
  expect run([nested(9998, loop_around)]) == :int(0)
  expect refusal(nested(9999, loop_around)) == too_deep
  expect refusal(nested(300_000, inner => when(bool(true), [inner]))) == too_deep
}
