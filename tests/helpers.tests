import morph { Machine, Value }
import morph/script { Expr, Statement, function, give_back }

// Runs statements as the body of a function with no parameters.
pub fn run(body: [Statement]) -> Value {
  var machine = Machine.new([function("main", [], body)])
  machine.call("main")
}

pub fn value_of(expr: Expr) -> Value { run([give_back(expr)]) }

// Runs statements that give back an array, and returns what's at each of its indexes.
pub fn items_of(body: [Statement]) -> List<Value> {
  var machine = Machine.new([function("main", [], body)])
  array = machine.call("main")
  List.filled_by(machine.length(array), index => machine.get(array, index))
}
