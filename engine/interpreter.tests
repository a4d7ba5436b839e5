import ../batch/sizing { Budget }

pub fn budget_of(interpreter: Interpreter) -> Budget { interpreter.runner.budget }
