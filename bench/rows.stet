// Fills many rows with a million integers each, and drops each before the next, so that
// test/large.sh can check the peak memory. All of the rows are created before the first is filled.

import morph { Machine, Value }
import morph/script {
  Expr, Function, Statement, assign, call, for_each, for_range, function, gap, give_back, int,
  local, new_array,
}

const row_size = 1_000_000
const row_sum = 500_999_500_000

const i = local("i")
const k = local("k")
const row = local("row")
const rows = local("rows")
const total = local("total")
const item = i.plus(int(1000))

fn add(amount: Expr) -> Statement { assign("total", total.plus(amount)) }

fn fill(take store: Statement) -> Function {
  function(
    "fill",
    ["row"],
    [
      for_range("i", int(0), int(row_size), [store]),
      assign("total", int(0)),
      for_each("i", "x", row, [add(local("x"))]),
      give_back(total),
    ],
  )
}

fn dropped_by_script(count: Int, take store: Statement) -> Bool {
  body: List<Statement> = [
    assign("rows", new_array()),
    for_range("k", int(0), int(count), [rows.push(new_array())]),
    assign("total", int(0)),
    for_range("k", int(0), int(count), [
      assign("row", rows.at(k)),
      rows.set(k, gap()),
      add(call("fill", [row])),
    ]),
    give_back(total),
  ]

  var machine = Machine.new([function("main", [], body), fill(store)])
  machine.call("main") == :int(count * row_sum)
}

fn released_by_host(count: Int) -> Bool {
  var machine = Machine.new([fill(row.push(item))])
  for array in List.filled_by(count, _ => machine.new_array()) {
    if machine.call("fill", [array]) != :int(row_sum) { return false }
    machine.release(array)
  }

  true
}

fn main() -> u8 {
  is_right = match Env.args() {
    [name] if name == "pushed" => dropped_by_script(100, row.push(item))
    [name] if name == "backward" => dropped_by_script(30, row.set(int(row_size - 1).minus(i), item))
    [name] if name == "spread" => dropped_by_script(30, row.set(i.times(int(1000)), item))
    [name] if name == "released" => released_by_host(100)
    else => {
      Log.line("usage: rows pushed|backward|spread|released")
      return 2
    }
  }

  if not is_right { Log.line("the sum is wrong") }
  if is_right { 0 } else { 1 }
}
